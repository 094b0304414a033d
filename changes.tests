fn span(first: Int, last: Int) -> Change { Change { first, last, action: :withdraw } }

fn sharing(address: Int, other_index: Int) -> SharedAddress? {
  SharedAddress { address, other_index }
}

fn shared_in(changes: [Change]) -> List<SharedAddress?> {
  shared_addresses(changes, change_order(changes))
}

test "changes that only touch share nothing" {
  expect shared_in([span(10, 19), span(0, 9), span(20, 20)]) == [none, none, none]
  expect shared_in([]).is_empty()
}

test "identical changes share their first address" {
  expect shared_in([span(5, 9), span(5, 9)]) == [sharing(5, 1), sharing(5, 0)]
}

test "a wide change shares an address with each one inside it, and not just with the next" {
  expect shared_in([span(50, 59), span(Int.min_value(), Int.max_value()), span(10, 19)])
    == [sharing(50, 1), sharing(10, 2), sharing(10, 1)]
}

test "a backward change shares nothing, and doesn't hide the changes on either side of it" {
  expect shared_in([span(0, 9), span(5, 4), span(7, 12)]) == [sharing(7, 2), none, sharing(7, 0)]
}

test "four small changes share the addresses that a search of every address finds" {
  var spans: List<Change> = [span(2, 1)]
  for first in 0..4 {
    for last in first..4 { spans.push(span(first, last)) }
  }

  for a in spans {
    for b in spans {
      for c in spans {
        for d in spans { expect_plainly_shared([a, b, c, d]) }
      }
    }
  }
}

fn expect_plainly_shared(changes: [Change]) {
  for index, found in shared_in(changes) {
    lowest = [0, 1, 2, 3].find_where(n => {
      changes[index].first <= n <= changes[index].last
        and changes.count(change => change.first <= n <= change.last) > 1
    })

    expect found?.address == lowest
    if found is some(SharedAddress { address, other_index }) {
      expect other_index != index
      expect changes[other_index].first <= address <= changes[other_index].last
    }
  }
}
