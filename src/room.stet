// The room for what's stored. Uploads may fill only a share of the memory, so that reads and
// decisions keep what they need.
//
// This counts what's stored, and doesn't measure the memory in use, which swings with each large
// request. So an upload gets the same answer after a restart, or among others that come at once.
import error
import server/store
import ./judgments { Coin, Judgment }
import ./state { BatchKey, State }

// These allow for the longest title or reason, and for a batch's later signatures.
const bytes_per_batch = 2_000
const bytes_per_retraction = 1_000

// Apart from its coins' names, and with its place in `left_out`.
const bytes_per_judgment = 72

// The store keeps no large reply for a repeat once half of the memory is in use. This leaves enough
// of that half for its own buffers and the members, and with 1 GB it holds 16 full studies.
fn share_of(memory_limit: Int) -> Int { memory_limit / 16 * 5 }

fn bytes_of_name(coin: Coin) -> Size { coin.size.round_up(16) }

fn bytes_of_batch(judged: [Judgment]) -> Size {
  bytes_per_batch + judged.sum(it => bytes_per_judgment + bytes_of_name(it.a) + bytes_of_name(it.b))
}

// The store keeps the total of all the batches under this one key.
const everything = 0

pub data Sizes { bytes: store.Index<Int> }

pub Sizes is store.Indexes<BatchKey, List<Judgment>> {
  fn add_keys(edit self, _key: BatchKey, judged: List<Judgment>) {
    @bytes.add_amount(everything, bytes_of_batch(judged))
  }
}

// About how much memory the studies take. Withdrawn batches are kept, so they count.
pub fn bytes_held(saved: State) -> Int {
  saved.judgments.sum_by(it => it.bytes, everything)
    + saved.retractions.size() * bytes_per_retraction
}

// Fails with 507 if a batch of these judgments wouldn't fit.
pub fn check_fits(saved: State, added: [Judgment], memory_limit: Int?) {
  limit = memory_limit else return
  if bytes_held(saved) + bytes_of_batch(added) > share_of(limit) {
    fail error.with_client_message(
      error.new(507, "Uploads have filled their share of STET_MEMORY.", code: "memory_full"),
      "The server has no room for this batch. Ask whoever runs it to give it more memory.",
    )
  }
}
