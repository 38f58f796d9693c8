// What a researcher can say about two coins.
import json { Json }
import unicode

pub const max_coin_bytes = 64

// A coin's name, such as its inventory number.
pub type Coin = Text where 1 <= it.size <= max_coin_bytes

// Gives one spelling to names that differ only in ways that a reader can't see. Otherwise a stray
// space would make a second coin, and hide a contradiction.
pub fn coin_named(typed: Str) -> Coin? {
  var visible = ""
  for c in typed.chars {
    if not unicode.is_default_ignorable(c) { visible.push_char(c) }
  }

  name = unicode.nfc(unicode.words(visible).join(" "))
  if name.chars.any(c => c.is_unsafe_to_print()) { return none }
  Coin.of(name)
}

pub type Side = front | back
pub Side is Json

pub type Verdict = same | different
pub Verdict is Json

// That one side of coin `a`, and that side of coin `b`, came from the same die or different dies.
pub data Judgment { a: Coin, b: Coin, side: Side, verdict: Verdict }

// Whether this says that the coins share their die on that side.
pub fn Judgment.links(self, side: Side) -> Bool { @side == side and @verdict is :same }

// The coin that this compares with `coin`.
pub fn Judgment.other(self, coin: Coin) -> Coin {
  if coin == @a { @b } else { @a }
}

// Where a judgment was uploaded: its batch's id, and its index there. One that a request gives may
// have no judgment, so the index can be any number.
pub data Place { batch: Text, index: Int }

// Places sort in the order of their upload, since batches' ids do.
pub Place is Ordered
