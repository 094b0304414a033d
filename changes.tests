import ./helpers { highest, lowest, withdrawing }

fn sharing(address: Int, other_index: Int) -> SharedAddress? {
  SharedAddress { address, other_index }
}

fn shared_in(changes: [Change]) -> List<SharedAddress?> {
  shared_addresses(changes, change_order(changes))
}

test "changes that only touch share nothing" {
  expect shared_in([withdrawing(10, 19), withdrawing(0, 9), withdrawing(20, 20)])
    == [none, none, none]
  expect shared_in([]).is_empty()
}

test "identical changes share their first address" {
  expect shared_in([withdrawing(5, 9), withdrawing(5, 9)]) == [sharing(5, 1), sharing(5, 0)]
}

test "a wide change shares an address with each one inside it, and not just with the next" {
  expect shared_in([withdrawing(50, 59), withdrawing(lowest, highest), withdrawing(10, 19)])
    == [sharing(50, 1), sharing(10, 2), sharing(10, 1)]
}

test "a backward change shares nothing, and doesn't hide the changes on either side of it" {
  expect shared_in([withdrawing(0, 9), withdrawing(5, 4), withdrawing(7, 12)])
    == [sharing(7, 2), none, sharing(7, 0)]
}

test "four small changes share the addresses that a search of every address finds" {
  var choices: List<Change> = [withdrawing(2, 1)]
  for first in 0..4 {
    for last in first..4 { choices.push(withdrawing(first, last)) }
  }

  for a in choices {
    for b in choices {
      for c in choices {
        for d in choices { expect_plainly_shared([a, b, c, d]) }
      }
    }
  }
}

fn expect_plainly_shared(changes: [Change]) {
  for index, found in shared_in(changes) {
    lowest_shared = [0, 1, 2, 3].find_where(n => {
      changes[index].first <= n <= changes[index].last
        and changes.count(change => change.first <= n <= change.last) > 1
    })

    expect found?.address == lowest_shared
    if found is some(SharedAddress { address, other_index }) {
      expect other_index != index
      expect changes[other_index].first <= address <= changes[other_index].last
    }
  }
}
