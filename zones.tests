// The helpers and slow models that the tests of this module's parts share. Each part has its tests
// beside it.
import ./helpers { highest, lowest, span }

fn run(first: Int, last: Int, before: Zone?, after: Zone?) -> Difference {
  Difference { first, last, before, after }
}

// Returns the map that a caller gets, and then one with pages if the ranges fit in a hundred. A few
// ranges would never get pages otherwise.
fn all_layouts(ranges: [AddressRange]) -> List<ZoneMap> {
  var maps: List<ZoneMap> = [ZoneMap.new(ranges)]
  if with_pages(ranges, address_order(ranges), 100) is some(map) { maps.push(map) }
  maps
}

// Makes the test run twice, first on a map without pages and then on one with them. It's for fewer
// ranges than get pages by themselves.
fn map_in_each_layout(ranges: [AddressRange]) -> ZoneMap { all_layouts(ranges)[each(0, 1)] }

// They're out of order, and have a gap, zone 0, and neighbors with the same zone and with different
// ones.
const sample_ranges = [span(300, 349, 2), span(100, 199, 7), span(350, 399, 0), span(200, 249, 7)]

// This makes the test run in each layout too.
fn sample_map() -> ZoneMap { map_in_each_layout(sample_ranges) }

const full_size_start = 10_000_000_000

// Returns a hundred thousand sorted ranges of 50 addresses, each with a gap of 50 after it.
fn full_size_ranges() -> List<AddressRange> {
  List.filled_by(100_000, i => {
    first = full_size_start + 100 * i
    span(first, first + 49, Zone(i % 5000))
  })
}

// The plain version, which says what every answer has to be.
fn binary_search(sorted: [AddressRange], address: Int) -> Zone? {
  var low = 0, high = sorted.size
  while low < high {
    middle = (low + high) / 2
    range = sorted[middle]
    if address < range.first {
      high = middle
    } else if address > range.last {
      low = middle + 1
    } else {
      return range.zone
    }
  }

  none
}

// The plain version of `list`.
fn joined(sorted: [AddressRange]) -> List<AddressRange> {
  var ranges = List<AddressRange>(), start = 0
  for i, range in sorted {
    if sorted.get(i + 1) is some(next)
        and next.first - 1 == range.last
        and next.zone == range.zone {
      continue
    }

    ranges.push(span(sorted[start].first, range.last, range.zone))
    start = i + 1
  }

  ranges
}

// A model is the answers of a few neighboring addresses. It starts at one of these, so that it's at
// an end of the line, or crosses 0 or the end of a block.
const model_size = 16
const model_starts = [lowest, -8, (1 << 31) - 8, highest - (model_size - 1)]

// With so few answers, neighbors often have the same one.
table Answer | zone: Zone? {
  gap        | none
  small      | 0
  large      | u32.max_value()
}

type Model = [Answer; model_size]

// Returns a range for each address that has a zone.
fn single_addresses(start: Int, answers: [Zone?]) -> List<AddressRange> {
  var ranges = List<AddressRange>()
  for i, answer in answers {
    if answer is some(zone) { ranges.push(span(start + i, start + i, zone)) }
  }

  ranges
}

// The plain version of `compare`.
fn plain_differences(start: Int, before: [Zone?], after: [Zone?]) -> List<Difference> {
  var differences = List<Difference>()
  for same in List.filled_by(model_size, i => i).chunks_by(i => (before[i], after[i])) {
    i = same[0]
    if before[i] != after[i] {
      differences.push(run(start + i, start + same[same.size - 1], before[i], after[i]))
    }
  }

  differences
}
