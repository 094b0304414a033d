import ./helpers { refusal_of, span }

test "ranges are put in address order, and may touch" {
  expect address_order([span(20, 29), span(-5, 9), span(10, 10)]) == [1, 2, 0]
  expect address_order([]).is_empty()
}

test "an overlap is refused, with each range's index in the caller's list" {
  // One shared address, one range inside another, the same start, and an exact repeat.
  clash = each(span(19, 25), span(12, 13), span(10, 10), span(10, 19))
  expect address_order([span(50, 59), span(10, 19), span(0, 9), clash]) fails :overlap(
    ListedRange { index: 1, .. },
    ListedRange { index: 3, .. },
  )
}

test "a range that holds several others is refused" {
  everything = span(Int.min_value(), Int.max_value())
  expect address_order([span(5, 6), span(1, 2), everything]) fails :overlap(
    ListedRange { index: 2, .. },
    ListedRange { index: 1, .. },
  )
}

test "a backward range is refused" {
  expect address_order([span(0, 9), span(11, 10)]) fails :backward(ListedRange { index: 1, .. })
}

test "of several mistakes, a backward range is reported first, and then the lowest clash" {
  clashing = [span(50, 59), span(55, 56), span(0, 9), span(9, 12)]
  expect address_order(clashing) fails :overlap(
    ListedRange { index: 2, .. },
    ListedRange { index: 3, .. },
  )

  expect address_order(clashing + [span(90, 80), span(70, 60)]) fails :backward(ListedRange {
    index: 4,
    ..,
  })
}

test "a refusal says which ranges to mend" {
  overlap = refusal_of(() => address_order([span(150, 250, 2), span(100, 199, 7)]))
  expect "{overlap}"
    == "range 1 (100 to 199, zone 7) and range 0 (150 to 250, zone 2) both cover address 150"

  backward = refusal_of(() => address_order([span(9, 3)]))
  expect "{backward}" == "range 0 (9 to 3, zone 1) ends before it starts"
}

test "three small ranges are refused just when an address is in two of them" {
  var spans = List<AddressRange>()
  for first in 0..5 {
    for last in first..5 { spans.push(span(first, last)) }
  }

  for a in spans {
    for b in spans {
      for c in spans {
        is_shared = [0, 1, 2, 3, 4].any(n => [a, b, c].count(r => r.first <= n <= r.last) > 1)
        if is_shared {
          expect address_order([a, b, c]) fails :overlap(_, _)
        } else {
          expect address_order([a, b, c]) succeeds
        }
      }
    }
  }
}

// Tries every address from the lowest up, and returns the words that a refusal has to end with, or
// none if the ranges are sound.
fn plain_mistake(ranges: [AddressRange], lowest: Int, highest: Int) -> Text? {
  if ranges.find_where(range => range.last < range.first) is some(index) {
    return "{ListedRange { index, range: ranges[index] }} ends before it starts"
  }

  for address in lowest..=highest {
    if ranges.count(range => range.first <= address <= range.last) > 1 {
      return "both cover address {address}"
    }
  }

  none
}

test "a refusal reports the mistake that a plain search finds first" (ends: List<(u8, u8)>) {
  // Negative addresses take the other sort, and a width of -1 makes a backward range.
  base = each(0, -100)
  least_width = each(0, -1)
  ranges = ends.map(((at, width)) => span(base + at, base + at + least_width + width % 8))
  match plain_mistake(ranges, base, base + 300) {
    some(mistake) => expect "{refusal_of(() => address_order(ranges))}".ends_with(mistake)
    none => expect address_order(ranges) succeeds
  }
}

// The plain version of `indexes_by_first`.
fn plainly_sorted(ranges: [AddressRange]) -> List<Int> {
  ranges.sorted_indexes((a, b) => a.first < b.first)
}

test "packed keys sort as the plain version does, ties included" (firsts: List<u8>, is_high: Bool) {
  base = if is_high { address_limit - 256 } else { 0 }
  ranges = firsts.map(first => span(base + first, base + first))
  expect indexes_by_first(ranges) == plainly_sorted(ranges)
}

test "addresses that don't fit beside an index are sorted too" {
  first = each(Int.min_value(), -1, 0, address_limit - 1, address_limit, Int.max_value())
  ranges = [span(7, 7), span(first, first), span(3, 3), span(first, first), span(7, 7)]
  expect indexes_by_first(ranges) == plainly_sorted(ranges)
}
