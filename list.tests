import ./helpers { highest, lowest, span }

test "a listing is in address order, and joins ranges that touch and have the same zone" {
  for map in all_layouts(sample_ranges) {
    expect map.list() == [span(100, 249, 7), span(300, 349, 2), span(350, 399, 0)]
  }
}

test "a map of no ranges lists nothing" { expect map_in_each_layout([]).list().is_empty() }

test "a range that the pages cut at their blocks is listed whole" {
  first = each(lowest, lowest + 1, -(1 << 40), -(1 << 31), 0)
  last = each((1 << 31) - 1, 1 << 31, 1 << 40, highest - 1, highest)
  ranges = [span(first, last, each(0, u32.max_value()))]
  expect map_in_each_layout(ranges).list() == ranges
}

test "a listing of some addresses cuts the ranges at both ends" {
  for map in all_layouts(sample_ranges) {
    expect map.list_between(240, 309) == [span(240, 249, 7), span(300, 309, 2)]
    expect map.list_between(350, 350) == [span(350, 350, 0)]
    expect map.list_between(250, 299).is_empty()
  }
}
