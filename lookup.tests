import random
import ./helpers { highest, lowest, span }

// Returns sorted ranges that each have their own zone. Some touch, and some hold a single address.
fn made_up_ranges(count: Int, edit rng: random.Rng, width_bits: Int = 36) -> List<AddressRange> {
  var ranges = List<AddressRange>(), first = rng.between(-5000, 5000)
  for zone in 0..count {
    last = first + rng.below(1 << rng.below(width_bits))
    ranges.push(span(first, last, Zone(zone)))
    first = last + 1 + rng.below(3)
  }

  ranges
}

// Returns the addresses at, beside and halfway between each range's ends, and the two extremes.
fn telling_addresses(ranges: [AddressRange]) -> List<Int> {
  var addresses: List<Int> = [lowest, highest]
  for range in ranges {
    addresses.extend([range.first, range.first / 2 + range.last / 2, range.last])
    if range.first > lowest { addresses.push(range.first - 1) }
    if range.last < highest { addresses.push(range.last + 1) }
  }

  addresses
}

fn expect_same_as_binary_search(sorted: [AddressRange], edit rng: random.Rng) {
  var shuffled = copy sorted
  rng.shuffle(edit shuffled)
  var addresses = telling_addresses(sorted)
  rng.shuffle(edit addresses)
  expected = addresses.map(address => binary_search(sorted, address))
  for map in all_layouts(shuffled) {
    expect addresses.map(address => map.find(address)) == expected
    expect map.find_all(addresses) == expected
    expect map.list() == joined(sorted)
  }
}

test "a range covers its first and last address, and nothing beside them" {
  map = ZoneMap.new([span(300, 300, 0), span(100, 199, 7), span(200, 249, 2)])
  expect [99, 100, 199, 200, 249, 250, 299, 300, 301].map(address => map.find(address))
    == [none, 7, 7, 2, 2, none, none, 0, none]
}

test "a map of no ranges has no zones" {
  expect ZoneMap.new([]).find(each(lowest, -1, 0, highest)) is none
}

test "the extreme addresses and zones are like any others" {
  map = ZoneMap.new([span(lowest, lowest, u32.max_value()), span(highest, highest, 0)])
  expect map.find(lowest) == u32.max_value() and map.find(highest) == 0
  expect map.find(lowest + 1) is none and map.find(highest - 1) is none
}

test "it agrees with a binary search, however full the last node is" {
  var rng = random.new(1)
  for count in 0..=150 {
    ranges = made_up_ranges(count, edit rng)
    expect all_layouts(ranges).size == 2
    expect_same_as_binary_search(ranges, edit rng)
  }
}

test "it agrees with a binary search on a hundred thousand ranges" {
  set_time_limit(120s)
  var rng = random.new(2)
  expect_same_as_binary_search(made_up_ranges(100_000, edit rng), edit rng)
}

test "it agrees with a binary search wherever the ranges end" (ends: List<Int>, seed: u32) {
  var rng = random.new(seed), ranges = List<AddressRange>()
  points = Set.of(ends).keys().sorted()
  var at = 0
  while at < points.size {
    last_at = min(at + rng.below(2), points.size - 1)
    ranges.push(span(points[at], points[last_at], Zone(at)))
    at = last_at + 1
  }

  expect_same_as_binary_search(ranges, edit rng)
}

test "find_all answers every address, however many are left over from its groups" {
  map = map_in_each_layout(List.filled_by(600, i => span(i, i, Zone(i))))
  for count in 0..=2 * group_size + 1 {
    expect map.find_all(List.filled_by(count, i => i)) == List.filled_by(count, i => some(Zone(i)))
  }
}

test "a depot's ranges get pages, and it agrees with a binary search on them" {
  set_time_limit(120s)
  var rng = random.new(3)
  ranges = made_up_ranges(100_000, edit rng, width_bits: 25).map(
    range => span(range.first + 10_000_000_000, range.last + 10_000_000_000, range.zone % 5000)
  )

  expect ZoneMap.new(ranges).below is :pages(_, _)
  expect_same_as_binary_search(ranges, edit rng)
}

test "a zone near the largest label isn't taken for another, or for none" {
  zone: Zone = each(65_534, 65_535, 65_536, u32.max_value())
  var rng = random.new(4)
  expect_same_as_binary_search([span(0, 9, zone), span(10, 19, 0), span(30, 39, zone)], edit rng)
}
