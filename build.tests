import ./helpers { span }

test "a map isn't built from ranges that clash" {
  expect ZoneMap.new([span(5, 9, 1), span(20, 29, 2), span(0, 5, 1)]) fails :overlap(
    ListedRange { index: 2, .. },
    ListedRange { index: 0, .. },
  )
}

test "thinly spread ranges get no pages, which would be nearly empty" {
  ranges = List.filled_by(5000, i => span(i * (1 << 32), i * (1 << 32) + 9, 1))
  expect ZoneMap.new(ranges).below is :stretches(_)
}

test "large zones get pages too, until there are more zones than labels" {
  set_time_limit(120s)

  // Having no zone takes a label too.
  count = each(65_535, 65_536)
  ranges = List.filled_by(count, i => span(i, i, Zone(1_000_000 + 7 * i)))
  map = ZoneMap.new(ranges)
  expect (map.below is :pages(_, _)) == (count == 65_535)
  expect map.find_all(List.filled_by(count + 2, i => i - 1))
    == List.filled_by(count + 2, i => binary_search(ranges, i - 1))
  expect map.list() == ranges
}
