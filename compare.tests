import ./helpers { highest, lowest, span }

test "maps with the same answers have no differences, however their ranges were cut" {
  before = map_in_each_layout(sample_ranges)
  expect before.compare(map_in_each_layout(before.list())).is_empty()
}

test "runs that touch are one only if both of their answers are the same" {
  before = ZoneMap.new([span(0, 4, 1), span(5, 9, 1), span(10, 19, 2), span(30, 39, 2)])
  after = ZoneMap.new([span(0, 14, 3), span(15, 34, 0), span(35, 39, 2)])
  expect before.compare(after) == [
    run(0, 9, 1, 3),
    run(10, 14, 2, 3),
    run(15, 19, 2, 0),
    run(20, 29, none, 0),
    run(30, 34, 2, 0),
  ]
}

test "a run may take in every address" {
  empty = map_in_each_layout([])
  full = map_in_each_layout([span(lowest, highest, u32.max_value())])
  expect empty.compare(full) == [run(lowest, highest, none, u32.max_value())]
  expect full.compare(empty) == [run(lowest, highest, u32.max_value(), none)]
}

test "a comparison agrees with one of each address in turn" (was: Model, now: Model) {
  before = was.map(answer => answer.zone)
  after = now.map(answer => answer.zone)
  for start in model_starts {
    for old_map in all_layouts(single_addresses(start, before)) {
      expect old_map.list() == joined(single_addresses(start, before))
      for new_map in all_layouts(joined(single_addresses(start, after))) {
        expect old_map.compare(new_map) == plain_differences(start, before, after)
      }
    }
  }
}
