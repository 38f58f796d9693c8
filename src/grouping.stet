// Sorts coins' numbers into groups, such as dies or chains. `keys` has a key for each number.

pub spec fn is_ascending(numbers: [Size]) -> Bool {
  every j in 0..numbers.size, i in 0..j { numbers[i] < numbers[j] }
}

pub spec fn with_key_of<K: Exact>(numbers: [Size], keys: [K], first: Int) -> [Size] {
  numbers.filter(number => keys.get(number) == keys.get(first))
}

// Whether `groups` has one group for each key of these numbers, and everything is in order.
pub spec fn are_groups<K: Exact>(groups: [List<Size>], numbers: [Size], keys: [K]) -> Bool {
  (every group in groups {
    group.size > 0 and group == with_key_of(numbers, keys, group[0])
  })
    and (every number in numbers {
      any group in groups { keys.get(group[0]) == keys.get(number) }
    })
    and every j in 0..groups.size, i in 0..j {
      groups[i][0] < groups[j][0] and keys.get(groups[i][0]) != keys.get(groups[j][0])
    }
}

pub fn by_key<K: Key + Copy>(numbers: [Size], keys: [K]) -> List<List<Size>> {
  proved require is_ascending(numbers)
  claim are_groups(result, numbers, keys)
  claim every group in result { is_ascending(group) }

  var groups = List<List<Size>>(), places = Map<K, Size>()
  for done, number in numbers {
    invariant are_groups(groups, numbers[..done], keys)
    invariant every group in groups { is_ascending(group) }
    invariant every key, place in places {
      place < groups.size and keys.get(groups[place][0]) == key
    }

    invariant every group in groups { keys.get(group[0]) is some(key) and places.has(key) }

    prove every first: Size {
      with_key_of(numbers[..done + 1], keys, first)
        == with_key_of(numbers[..done], keys, first)
          + if keys.get(number) == keys.get(first) { [number] } else { [] }
    }

    if places.get(keys[number]) is some(place) {
      groups[place].push(number)
    } else {
      prove every earlier in numbers[..done] { keys.get(earlier) != keys.get(number) }
      prove with_key_of(numbers[..done], keys, number).size == 0
      places[keys[number]] = groups.size
      groups.push([number])
    }
  }

  groups
}

// The groups have just the numbers, and the first number is in the first of them.
pub proof fn covers<K: Exact>(groups: [List<Size>], numbers: [Size], keys: [K]) {
  require are_groups(groups, numbers, keys), is_ascending(numbers), numbers.size > 0
  claim every group in groups {
    every number in group { numbers.has(number) }
  }

  claim every number in numbers {
    any group in groups { group.has(number) }
  }

  claim groups.size > 0 and groups[0][0] == numbers[0]

  prove every group in groups {
    numbers.has(group[0])
      and numbers[0] <= group[0]
      and (keys.get(group[0]) != keys.get(numbers[0]) or group[0] == numbers[0])
  }
}
