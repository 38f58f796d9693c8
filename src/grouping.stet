// Sorts coins' numbers into groups, such as dies or chains. `keys` has a key for each number.

pub spec fn is_ascending(numbers: [Size]) -> Bool {
  every j in 0..numbers.size, i in 0..j { numbers[i] < numbers[j] }
}

pub spec fn with_key_of<K: Exact>(numbers: [Size], keys: [K], first: Int) -> [Size] {
  numbers.filter(number => keys.get(number) == keys.get(first))
}

// Whether `groups` has one group for each key of these numbers, and everything is in order.
pub spec fn are_groups<K: Exact>(groups: [List<Size>], numbers: [Size], keys: [K]) -> Bool {
  (every group in groups {
    group.size > 0 and group == with_key_of(numbers, keys, group[0])
  })
    and (every number in numbers {
      any group in groups { keys.get(group[0]) == keys.get(number) }
    })
    and every j in 0..groups.size, i in 0..j {
      groups[i][0] < groups[j][0] and keys.get(groups[i][0]) != keys.get(groups[j][0])
    }
}

pub fn by_key<K: Key + Copy>(numbers: [Size], keys: [K]) -> List<List<Size>> {
  proved require is_ascending(numbers)
  claim are_groups(result, numbers, keys)
  claim every group in result { is_ascending(group) }

  var groups = List<List<Size>>(), places = Map<K, Size>()
  for done, number in numbers {
    invariant are_groups(groups, numbers[..done], keys)
    invariant every group in groups { is_ascending(group) }
    invariant every key, place in places {
      place < groups.size and keys.get(groups[place][0]) == key
    }

    invariant every group in groups { keys.get(group[0]) is some(key) and places.has(key) }

    prove every first: Size {
      with_key_of(numbers[..done + 1], keys, first)
        == with_key_of(numbers[..done], keys, first)
          + if keys.get(number) == keys.get(first) { [number] } else { [] }
    }

    if places.get(keys[number]) is some(place) {
      groups[place].push(number)
    } else {
      prove every earlier in numbers[..done] { keys.get(earlier) != keys.get(number) }
      prove with_key_of(numbers[..done], keys, number).size == 0
      places[keys[number]] = groups.size
      groups.push([number])
    }
  }

  groups
}

// The groups have just the numbers, and the first number is in the first of them.
pub proof fn covers<K: Exact>(groups: [List<Size>], numbers: [Size], keys: [K]) {
  require are_groups(groups, numbers, keys), is_ascending(numbers), numbers.size > 0
  claim every group in groups {
    every number in group { numbers.has(number) }
  }

  claim every number in numbers {
    any group in groups { group.has(number) }
  }

  claim groups.size > 0 and groups[0][0] == numbers[0]

  prove every group in groups {
    numbers.has(group[0])
      and numbers[0] <= group[0]
      and (keys.get(group[0]) != keys.get(numbers[0]) or group[0] == numbers[0])
  }
}

// Whether no smaller number has this one's key.
pub spec fn is_first_with_key<K: Exact>(keys: [K], number: Int) -> Bool {
  every earlier in 0..number { keys.get(earlier) != keys.get(number) }
}

pub spec fn first_count<K: Exact>(numbers: [Size], keys: [K]) -> Int {
  numbers.count(number => is_first_with_key(keys, number))
}

spec fn belongs<K: Exact>(number: Int, group: [Size], keys: [K]) -> Bool {
  group.first() is some(first) and keys.get(number) == keys.get(first)
}

// A count can be taken group by group.
proof fn count_by_groups<K: Exact>(
  groups: [List<Size>],
  numbers: [Size],
  keys: [K],
  test: fn(Size) -> Bool,
) {
  require every group in groups {
    group.size > 0 and group == with_key_of(numbers, keys, group[0])
  }

  require every j in 0..groups.size, i in 0..j { keys.get(groups[i][0]) != keys.get(groups[j][0]) }
  claim groups.sum(group => group.count(test)) == numbers.count(number => {
    test(number) and any group in groups { belongs(number, group, keys) }
  })

  if groups.last() is some(last) {
    earlier = groups[..groups.size - 1]
    count_by_groups(earlier, numbers, keys, test)
  }
}

pub proof fn sizes_add_up<K: Exact>(groups: [List<Size>], numbers: [Size], keys: [K]) {
  require are_groups(groups, numbers, keys)
  claim groups.sum(group => group.size) == numbers.size

  count_by_groups(groups, numbers, keys, _ => true)
}

pub proof fn firsts_add_up<K: Exact, L: Exact>(
  groups: [List<Size>],
  numbers: [Size],
  keys: [K],
  others: [L],
) {
  require are_groups(groups, numbers, keys)
  claim groups.sum(group => first_count(group, others)) == first_count(numbers, others)

  count_by_groups(groups, numbers, keys, number => is_first_with_key(others, number))
}

// If the numbers include all that have their keys, then each group has just one first number.
pub proof fn one_first_each<K: Exact>(groups: [List<Size>], numbers: [Size], keys: [K]) {
  require are_groups(groups, numbers, keys), every group in groups { is_ascending(group) }
  require every number in numbers {
    every earlier in 0..number {
      if keys.get(earlier) == keys.get(number) {
        any it in numbers { it == earlier }
      }
    }
  }

  claim groups.size == first_count(numbers, keys)

  firsts_add_up(groups, numbers, keys, keys)
  prove every group in groups { first_count(group, keys) == 1 } by {
    prove every number in group {
      numbers.has(number) and keys.get(number) == keys.get(group[0])
    }

    prove every earlier in 0..group[0] { keys.get(earlier) != keys.get(group[0]) }
  }
}

// Two lists have the same sum or count if their items do, one by one.
pub proof fn sums_agree<A: Exact, B: Exact>(a: [A], f: fn(A) -> Int, b: [B], g: fn(B) -> Int) {
  require a.size == b.size, every at in 0..a.size { f(a[at]) == g(b[at]) }
  claim a.sum(f) == b.sum(g)

  if a.size > 0 { sums_agree(a[..a.size - 1], f, b[..b.size - 1], g) }
}

pub proof fn counts_agree<A: Exact, B: Exact>(a: [A], f: fn(A) -> Bool, b: [B], g: fn(B) -> Bool) {
  require a.size == b.size, every at in 0..a.size { f(a[at]) == g(b[at]) }
  claim a.count(f) == b.count(g)

  if a.size > 0 { counts_agree(a[..a.size - 1], f, b[..b.size - 1], g) }
}
