import random

const lowest = Int.min_value()
const highest = Int.max_value()

fn span(first: Int, last: Int, zone: Zone) -> AddressRange { AddressRange { first, last, zone } }

// The plain version, which says what every answer has to be.
fn binary_search(sorted: [AddressRange], address: Int) -> Zone? {
  var low = 0, high = sorted.size
  while low < high {
    middle = (low + high) / 2
    range = sorted[middle]
    if address < range.first {
      high = middle
    } else if address > range.last {
      low = middle + 1
    } else {
      return range.zone
    }
  }

  none
}

// Returns sorted ranges that each have their own zone. Some touch, and some hold a single address.
fn made_up_ranges(count: Int, edit rng: random.Rng, width_bits: Int = 36) -> List<AddressRange> {
  var ranges = List<AddressRange>(), first = rng.between(-5000, 5000)
  for zone in 0..count {
    last = first + rng.below(1 << rng.below(width_bits))
    ranges.push(span(first, last, Zone(zone)))
    first = last + 1 + rng.below(3)
  }

  ranges
}

// Returns the addresses at, beside and halfway between each range's ends, and the two extremes.
fn telling_addresses(ranges: [AddressRange]) -> List<Int> {
  var addresses: List<Int> = [lowest, highest]
  for range in ranges {
    addresses.extend([range.first, range.first / 2 + range.last / 2, range.last])
    if range.first > lowest { addresses.push(range.first - 1) }
    if range.last < highest { addresses.push(range.last + 1) }
  }

  addresses
}

// Returns the map that a caller gets. A few ranges would never get pages, so they're given some
// too.
fn every_layout(ranges: [AddressRange]) -> List<ZoneMap> {
  var maps: List<ZoneMap> = [ZoneMap.new(ranges)]
  if with_pages(ranges, address_order(ranges), 100) is some(map) { maps.push(map) }
  maps
}

// The plain version of `list`.
fn joined(sorted: [AddressRange]) -> List<AddressRange> {
  var ranges = List<AddressRange>(), start = 0
  for i, range in sorted {
    if sorted.get(i + 1) is some(next)
        and next.first - 1 == range.last
        and next.zone == range.zone {
      continue
    }

    ranges.push(span(sorted[start].first, range.last, range.zone))
    start = i + 1
  }

  ranges
}

fn expect_same_as_binary_search(sorted: [AddressRange], edit rng: random.Rng) {
  var shuffled = copy sorted
  rng.shuffle(edit shuffled)
  var addresses = telling_addresses(sorted)
  rng.shuffle(edit addresses)
  expected = addresses.map(address => binary_search(sorted, address))
  for map in every_layout(shuffled) {
    expect addresses.map(address => map.find(address)) == expected
    expect map.find_all(addresses) == expected
    expect map.list() == joined(sorted)
  }
}

test "a range covers its first and last address, and nothing beside them" {
  map = ZoneMap.new([span(300, 300, 0), span(100, 199, 7), span(200, 249, 2)])
  expect [99, 100, 199, 200, 249, 250, 299, 300, 301].map(address => map.find(address))
    == [none, 7, 7, 2, 2, none, none, 0, none]
}

test "a map of no ranges has no zones" {
  expect ZoneMap.new([]).find(each(lowest, -1, 0, highest)) is none
}

test "the extreme addresses and zones are like any others" {
  map = ZoneMap.new([span(lowest, lowest, u32.max_value()), span(highest, highest, 0)])
  expect map.find(lowest) == u32.max_value() and map.find(highest) == 0
  expect map.find(lowest + 1) is none and map.find(highest - 1) is none
}

test "a map isn't built from ranges that clash" {
  expect ZoneMap.new([span(5, 9, 1), span(20, 29, 2), span(0, 5, 1)]) fails :overlap(
    ListedRange { index: 2, .. },
    ListedRange { index: 0, .. },
  )
}

test "it agrees with a binary search, however full the last node is" {
  var rng = random.new(1)
  for count in 0..=150 {
    ranges = made_up_ranges(count, edit rng)
    expect every_layout(ranges).size == 2
    expect_same_as_binary_search(ranges, edit rng)
  }
}

test "it agrees with a binary search on a hundred thousand ranges" {
  set_time_limit(120s)
  var rng = random.new(2)
  expect_same_as_binary_search(made_up_ranges(100_000, edit rng), edit rng)
}

test "it agrees with a binary search wherever the ranges end" (ends: List<Int>, seed: u32) {
  var rng = random.new(seed), ranges = List<AddressRange>()
  points = Set.of(ends).keys().sorted()
  var at = 0
  while at < points.size {
    last_at = min(at + rng.below(2), points.size - 1)
    ranges.push(span(points[at], points[last_at], Zone(at)))
    at = last_at + 1
  }

  expect_same_as_binary_search(ranges, edit rng)
}

test "find_all answers every address, however many are left over from its groups" {
  map = every_layout(List.filled_by(600, i => span(i, i, Zone(i))))[each(0, 1)]
  for count in 0..=2 * group_size + 1 {
    expect map.find_all(List.filled_by(count, i => i)) == List.filled_by(count, i => some(Zone(i)))
  }
}

test "a depot's ranges get pages, and it agrees with a binary search on them" {
  set_time_limit(120s)
  var rng = random.new(3)
  ranges = made_up_ranges(100_000, edit rng, width_bits: 25).map(
    range => span(range.first + 10_000_000_000, range.last + 10_000_000_000, range.zone % 5000)
  )

  expect ZoneMap.new(ranges).below is :pages(_, _)
  expect_same_as_binary_search(ranges, edit rng)
}

test "thinly spread ranges get no pages, which would be nearly empty" {
  ranges = List.filled_by(5000, i => span(i * (1 << 32), i * (1 << 32) + 9, 1))
  expect ZoneMap.new(ranges).below is :stretches(_)
}

test "a zone near the largest label isn't taken for another, or for none" {
  zone: Zone = each(65_534, 65_535, 65_536, u32.max_value())
  var rng = random.new(4)
  expect_same_as_binary_search([span(0, 9, zone), span(10, 19, 0), span(30, 39, zone)], edit rng)
}

test "large zones get pages too, until there are more zones than labels" {
  set_time_limit(120s)

  // Having no zone takes a label too.
  count = each(65_535, 65_536)
  ranges = List.filled_by(count, i => span(i, i, Zone(1_000_000 + 7 * i)))
  map = ZoneMap.new(ranges)
  expect (map.below is :pages(_, _)) == (count == 65_535)
  expect map.find_all(List.filled_by(count + 2, i => i - 1))
    == List.filled_by(count + 2, i => binary_search(ranges, i - 1))
  expect map.list() == ranges
}

const table_a = [span(300, 349, 2), span(100, 199, 7), span(350, 399, 0), span(200, 249, 7)]

test "a listing is in address order, and joins ranges that touch and have the same zone" {
  for map in every_layout(table_a) {
    expect map.list() == [span(100, 249, 7), span(300, 349, 2), span(350, 399, 0)]
  }
}

test "a map of no ranges lists nothing" { expect every_layout([])[each(0, 1)].list().is_empty() }

test "a range that the pages cut at their blocks is listed whole" {
  first = each(lowest, lowest + 1, -(1 << 40), -(1 << 31), 0)
  last = each((1 << 31) - 1, 1 << 31, 1 << 40, highest - 1, highest)
  ranges = [span(first, last, each(0, u32.max_value()))]
  expect every_layout(ranges)[each(0, 1)].list() == ranges
}

test "a listing of some addresses cuts the ranges at both ends" {
  for map in every_layout(table_a) {
    expect map.list_between(240, 309) == [span(240, 249, 7), span(300, 309, 2)]
    expect map.list_between(350, 350) == [span(350, 350, 0)]
    expect map.list_between(250, 299).is_empty()
  }
}

fn run(first: Int, last: Int, before: Zone?, after: Zone?) -> Difference {
  Difference { first, last, before, after }
}

test "maps with the same answers have no differences, however their ranges were cut" {
  before = every_layout(table_a)[each(0, 1)]
  expect before.compare(every_layout(before.list())[each(0, 1)]).is_empty()
}

test "runs that touch are one only if both of their answers are the same" {
  before = ZoneMap.new([span(0, 4, 1), span(5, 9, 1), span(10, 19, 2), span(30, 39, 2)])
  after = ZoneMap.new([span(0, 14, 3), span(15, 34, 0), span(35, 39, 2)])
  expect before.compare(after) == [
    run(0, 9, 1, 3),
    run(10, 14, 2, 3),
    run(15, 19, 2, 0),
    run(20, 29, none, 0),
    run(30, 34, 2, 0),
  ]
}

test "a run may take in every address" {
  empty = every_layout([])[each(0, 1)]
  full = every_layout([span(lowest, highest, u32.max_value())])[each(0, 1)]
  expect empty.compare(full) == [run(lowest, highest, none, u32.max_value())]
  expect full.compare(empty) == [run(lowest, highest, u32.max_value(), none)]
}

// A model is the answers of a few neighboring addresses. It starts at one of these, so that it's at
// an end of the line, or crosses 0 or the end of a block.
const model_size = 16
const model_starts = [lowest, -8, (1 << 31) - 8, highest - (model_size - 1)]

// With so few answers, neighbors often have the same one.
table Answer | zone: Zone? {
  gap        | none
  small      | 0
  large      | u32.max_value()
}

type Model = [Answer; model_size]

// Returns a range for each address that has a zone.
fn single_addresses(start: Int, answers: [Zone?]) -> List<AddressRange> {
  var ranges = List<AddressRange>()
  for i, answer in answers {
    if answer is some(zone) { ranges.push(span(start + i, start + i, zone)) }
  }

  ranges
}

// The plain version of `compare`.
fn plain_differences(start: Int, before: [Zone?], after: [Zone?]) -> List<Difference> {
  var differences = List<Difference>()
  for same in List.filled_by(model_size, i => i).chunks_by(i => (before[i], after[i])) {
    i = same[0]
    if before[i] != after[i] {
      differences.push(run(start + i, start + same[same.size - 1], before[i], after[i]))
    }
  }

  differences
}

test "a comparison agrees with one of each address in turn" (was: Model, now: Model) {
  before = was.map(answer => answer.zone)
  after = now.map(answer => answer.zone)
  for start in model_starts {
    for old_map in every_layout(single_addresses(start, before)) {
      expect old_map.list() == joined(single_addresses(start, before))
      for new_map in every_layout(joined(single_addresses(start, after))) {
        expect old_map.compare(new_map) == plain_differences(start, before, after)
      }
    }
  }
}

fn opening(first: Int, last: Int, zone: Zone) -> Change {
  Change { first, last, action: :open(zone) }
}

fn moving(first: Int, last: Int, zone: Zone) -> Change {
  Change { first, last, action: :move(zone) }
}

fn withdrawing(first: Int, last: Int) -> Change { Change { first, last, action: :withdraw } }

fn map_a() -> ZoneMap { every_layout(table_a)[each(0, 1)] }

fn refusal_of(map: ZoneMap, changes: [Change]) -> AmendRefusal {
  _ = map.amend(changes) catch refusal { return refusal }
  panic("the changes were accepted")
}

test "an empty list of changes is accepted, and changes nothing" {
  a = map_a()
  expect a.amend([]).list() == a.list()
  expect a.compare(a.amend([])).is_empty()
}

test "changes cut ranges and cross gaps, in any order, and the old map keeps its answers" {
  var changes: List<Change> = [moving(240, 309, 5), withdrawing(150, 159), opening(400, 449, 0)]
  changes.swap(0, each(0, 1, 2))
  changes.swap(1, each(1, 2))
  a = map_a()
  b = a.amend(changes)
  expect b.list() == [
    span(100, 149, 7),
    span(160, 239, 7),
    span(240, 249, 5),
    span(300, 309, 5),
    span(310, 349, 2),
    span(350, 449, 0),
  ]

  expect b.find_all([155, 275, 309, 310]) == [none, none, 5, 2]
  expect a.find(155) == 7

  differences = [
    run(150, 159, 7, none),
    run(240, 249, 7, 5),
    run(300, 309, 2, 5),
    run(400, 449, none, 0),
  ]

  expect a.compare(b) == differences
  expect b.compare(a) == differences.map(it => run(it.first, it.last, it.after, it.before))
}

test "a move leaves gaps as they are, and may cover addresses that are in its zone already" {
  a = map_a()
  moved = a.amend([moving(0, 999, 2)])
  expect moved.list() == [span(100, 249, 2), span(300, 399, 2)]
  expect a.compare(moved) == [run(100, 249, 7, 2), run(350, 399, 0, 2)]
  expect a.amend([moving(310, 319, 2)]).list() == a.list()
}

test "a refusal gives every faulty change once, and prints a line for each" {
  refusal = refusal_of(map_a(), [
    opening(250, 300, 4),
    withdrawing(120, 110),
    moving(100, 130, 1),
    withdrawing(130, 140),
    withdrawing(500, 599),
    opening(600, 699, 3),
  ])

  expect refusal.faults == [
    Fault { index: 0, reason: :has_zone(ZonedAddress { address: 300, zone: 2 }) },
    Fault { index: 1, reason: :backward },
    Fault { index: 2, reason: :shared(SharedAddress { address: 130, other_index: 3 }) },
    Fault { index: 3, reason: :shared(SharedAddress { address: 130, other_index: 2 }) },
    Fault { index: 4, reason: :no_zone },
  ]

  expect "{refusal}".split('\n').list() == [
    "change 0 opens address 300, which is in zone 2",
    "change 1 ends before it starts",
    "change 2 shares address 130 with change 3",
    "change 3 shares address 130 with change 2",
    "change 4 has no address with a zone",
  ]
}

test "sharing an address is reported before what the map has there" {
  changes = [withdrawing(100, 399), opening(110, 119, 1), moving(260, 269, 1)]
  expect "{refusal_of(map_a(), changes)}".lines() == [
    "change 0 shares address 110 with change 1",
    "change 1 shares address 110 with change 0",
    "change 2 shares address 260 with change 0",
  ]
}

test "changes may name every address, or just the extreme ones" {
  zone = u32.max_value()
  full = every_layout([])[each(0, 1)].amend([opening(lowest, highest, zone)])
  expect full.list() == [span(lowest, highest, zone)]

  cut = full.amend([withdrawing(lowest, lowest), withdrawing(0, 0), withdrawing(highest, highest)])
  expect cut.list() == [span(lowest + 1, -1, zone), span(1, highest - 1, zone)]
}

test "a zone is found beyond a gap that the pages cut at their blocks" {
  map = every_layout([span(0, 9, 1), span(1 << 50, 1 << 50, 2)])[each(0, 1)]
  expect "{refusal_of(map, [opening(10, highest, 3), moving(lowest, -1, 3)])}".lines() == [
    "change 0 opens address {1 << 50}, which is in zone 2",
    "change 1 has no address with a zone",
  ]
}

// A change within a model. A width of 0 makes a backward one.
data Draft { at: u8, width: u8, answer: Answer, opens: Bool }

// Its addresses are counted from the model's start. Most are narrow, so that many lists are sound.
fn Draft.change(self) -> Change {
  at = Int(@at) % model_size
  end = min(at + [1, 2, 3, 1, 2, 6, model_size, 0][@width % 8] - 1, model_size - 1)
  (first, last) = if end < 0 { (1, 0) } else { (at, end) }
  zone = @answer.zone else return withdrawing(first, last)
  if @opens { opening(first, last, zone) } else { moving(first, last, zone) }
}

// Tries each address in turn, and returns every fault that a refusal may give for this change.
fn plain_faults(start: Int, answers: [Zone?], changes: [Change], index: Int) -> List<Fault> {
  Change { first, last, action } = changes[index]
  if last < first { return [Fault { index, reason: :backward }] }

  for address in first..=last {
    var faults = List<Fault>()
    for other_index, other in changes {
      if other_index != index and other.first <= address <= other.last {
        faults.push(Fault { index, reason: :shared(SharedAddress { address, other_index }) })
      }
    }

    if not faults.is_empty() { return faults }
  }

  for address in first..=last {
    zone = answers[address - start] else continue
    if action is not :open(_) { return [] }
    return [Fault { index, reason: :has_zone(ZonedAddress { address, zone }) }]
  }

  if action is :open(_) { [] } else { [Fault { index, reason: :no_zone }] }
}

fn plainly_amended(start: Int, answers: [Zone?], changes: [Change]) -> List<Zone?> {
  var amended = copy answers
  for change in changes {
    for i in change.first - start..=change.last - start {
      match change.action {
        :open(zone) => amended[i] = zone
        :move(zone) => if answers[i] is not none { amended[i] = zone }
        :withdraw => amended[i] = none
      }
    }
  }

  amended
}

// Expects the model's refusal if any change is faulty, and returns the changes that aren't.
fn sound_changes(map: ZoneMap, start: Int, answers: [Zone?], changes: [Change]) -> List<Change> {
  var sound = List<Change>(), expected = List<List<Fault>>()
  for index, change in changes {
    allowed = plain_faults(start, answers, changes, index)
    if allowed.is_empty() { sound.push(change) } else { expected.push(allowed) }
  }

  if not expected.is_empty() {
    faults = refusal_of(map, changes).faults
    expect faults.size == expected.size
    for i, fault in faults { expect expected[i].has(fault) }
  }

  sound
}

test "amendments agree with a model of each address" (model: Model, days: List<[Draft; 4]>) {
  start = model_starts[each(0..model_starts.size)]
  var answers = model.map(answer => answer.zone)
  var map = every_layout(single_addresses(start, answers))[each(0, 1)]
  for drafts in days {
    changes = drafts.map(draft => {
      change = draft.change()
      Change { ..change, first: start + change.first, last: start + change.last }
    })

    // One round of corrections is enough, so the list is accepted without its faulty changes.
    sound = sound_changes(map, start, answers, changes)
    amended = map.amend(sound)
    after = plainly_amended(start, answers, sound)
    expect amended.find_all(List.filled_by(model_size, i => start + i)) == after
    expect amended.list() == joined(single_addresses(start, after))
    expect map.compare(amended) == plain_differences(start, answers, after)
    map = amended
    answers = after
  }
}

test "a hundred thousand ranges are amended by as many changes, or by one wide one" {
  set_time_limit(120s)
  starts = List.filled_by(100_000, i => 10_000_000_000 + 100 * i)
  zones = List.filled_by(starts.size, i => Zone(i % 5000))
  map = ZoneMap.new(List.filled_by(starts.size, i => span(starts[i], starts[i] + 49, zones[i])))

  filled =
    map.amend(List.filled_by(starts.size, i => opening(starts[i] + 50, starts[i] + 99, zones[i])))

  expect filled.list()
    == List.filled_by(starts.size, i => span(starts[i], starts[i] + 99, zones[i]))
  expect map.compare(filled)
    == List.filled_by(starts.size, i => run(starts[i] + 50, starts[i] + 99, none, zones[i]))

  expect map.amend([withdrawing(10_000_000_025, 10_009_999_924)]).list()
    == [span(10_000_000_000, 10_000_000_024, 0), span(10_009_999_925, 10_009_999_949, 4999)]
}

test "a map that's often amended is laid out just like one built from its listing" {
  var map = ZoneMap.new([span(0, 99_999, 1)])
  for day in 0..6 {
    // The first days cut it into enough ranges for pages, and the rest put it back together.
    zone: Zone = if day < 3 { 2 } else { 1 }
    map = map.amend(
      List.filled_by(2000, i => moving(50 * i + 10 * (day % 3), 50 * i + 10 * (day % 3) + 4, zone))
    )
    expect map.below == ZoneMap.new(map.list()).below
    expect (map.below is :pages(_, _)) == (1 <= day <= 3)
  }

  expect map.list() == [span(0, 99_999, 1)]
}

test "a renumbering moves just what's in the block, and the old map keeps its answers" {
  a = map_a()
  b = a.renumber(240, 309, 1000)
  expect b.list() == [
    span(100, 239, 7),
    span(310, 349, 2),
    span(350, 399, 0),
    span(1240, 1249, 7),
    span(1300, 1309, 2),
  ]

  expect b.find_all([245, 1275, 1309]) == [none, none, 2]
  expect a.find(245) == 7
  expect b.renumber(1240, 1309, -1000).list() == a.list()
  expect b.amend([withdrawing(0, 1299)]).list() == [span(1300, 1309, 2)]
}

test "a block may reuse its own old numbers" {
  a = map_a()
  b = a.renumber(300, 399, 20)
  expect b.list() == [span(100, 249, 7), span(320, 369, 2), span(370, 419, 0)]
  expect a.compare(b) == [run(300, 319, 2, none), run(350, 369, 0, 2), run(400, 419, none, 0)]
  expect a.renumber(150, 320, 0).list() == a.list()
}

test "a block may take in every address, since its gaps carry nothing with them" {
  expect map_a().renumber(lowest, highest, -200).list()
    == [span(-100, 49, 7), span(100, 149, 2), span(150, 199, 0)]
}

test "a renumbered range joins one that it touches and that has its zone" {
  expect map_a().renumber(200, 249, -150).list()
    == [span(50, 199, 7), span(300, 349, 2), span(350, 399, 0)]
}

test "a range stays as it is when one of the block's gaps lands on it" {
  map = every_layout([span(0, 9, 1), span(20, 29, 2), span(110, 119, 3)])[each(0, 1)]
  expect map.renumber(0, 29, 100).list()
    == [span(100, 109, 1), span(110, 119, 3), span(120, 129, 2)]
}

test "a block that's backward or has no zone is refused, wherever it would go" {
  offset = each(1000, 0, lowest, highest)
  a = map_a()
  expect a.renumber(120, 110, offset) fails :backward
  expect a.renumber(250, 299, offset) fails :no_zone
}

test "a range may go to either end of the line, and no farther" {
  a = map_a()
  expect a.renumber(350, 399, highest - 399).list()
    == [span(100, 249, 7), span(300, 349, 2), span(highest - 49, highest, 0)]
  expect a.renumber(350, 399, highest - 398) fails :above_highest

  map = ZoneMap.new([span(-1, highest, 1)])
  expect map.renumber(0, 9, lowest).list()
    == [span(lowest, lowest + 9, 1), span(-1, -1, 1), span(10, highest, 1)]
  expect map.renumber(-1, 9, lowest) fails :below_lowest
}

fn landing(address: Int, moved: AddressRange, staying: AddressRange) -> RenumberRefusal {
  :overlap(Landing { address, moved, staying })
}

fn renumber_refusal(map: ZoneMap, first: Int, last: Int, offset: Int) -> RenumberRefusal {
  _ = map.renumber(first, last, offset) catch refusal { return refusal }
  panic("the renumbering was accepted")
}

test "a range may not land on one that stays, even if they have the same zone" {
  a = map_a()
  expect renumber_refusal(a, 200, 249, 51) == landing(300, span(251, 300, 7), span(300, 349, 2))
  expect renumber_refusal(a, 200, 249, 120) == landing(320, span(320, 369, 7), span(300, 349, 2))
  expect renumber_refusal(a, 200, 249, -1) == landing(199, span(199, 248, 7), span(100, 199, 7))
}

test "going off the line is reported before landing on a range" {
  full = ZoneMap.new([span(lowest, highest, 1)])
  expect full.renumber(0, 9, highest - 5) fails :above_highest
  expect full.renumber(-5, 9, lowest) fails :below_lowest
}

test "a refused renumbering prints as one line" {
  a = map_a()
  expect "{renumber_refusal(a, 120, 110, 1000)}" == "the block ends before it starts"
  expect "{renumber_refusal(a, 250, 299, 1000)}" == "the block has no address with a zone"
  expect "{RenumberRefusal.below_lowest}"
    == "an address with a zone would go below the lowest possible address"
  expect "{renumber_refusal(a, 350, 399, highest)}"
    == "an address with a zone would go above the highest possible address"
  expect "{renumber_refusal(a, 200, 249, 60)}"
    == "a renumbered range (260 to 309, zone 7) and one that stays (300 to 349, zone 2) would both cover address 300"
}

type Outcome = renumbered(List<AddressRange>) | refused(RenumberRefusal)

// The plain version of `renumber`. It takes and gives a range for each address that has a zone.
fn plainly_renumbered(singles: [AddressRange], first: Int, last: Int, offset: Int) -> Outcome {
  if last < first { return :refused(:backward) }

  var moved = List<AddressRange>(), staying = List<AddressRange>()
  for single in singles {
    if not (first <= single.first <= last) {
      staying.push(single)
    } else if single.first.checked_add(offset) is some(address) {
      moved.push(span(address, address, single.zone))
    } else {
      return :refused(if offset < 0 { :below_lowest } else { :above_highest })
    }
  }

  if moved.is_empty() { return :refused(:no_zone) }

  for address in moved.map(single => single.first) {
    if range_at(address, moved) is some(a) and range_at(address, staying) is some(b) {
      return :refused(landing(address, a, b))
    }
  }

  :renumbered((moved + staying).sorted_by(single => single.first))
}

fn range_at(address: Int, singles: [AddressRange]) -> AddressRange? {
  joined(singles).first_where(range => range.first <= address <= range.last)
}

// These take a block within its model, just out of it, or to the far end of the line.
const model_offsets = List.filled_by(2 * model_size + 1, i => i - model_size)
  + [lowest, lowest + 4, highest - 4, highest]

test "a renumbering agrees with a model of each address" (model: Model, from: u8, to: u8) {
  for start in model_starts {
    singles = single_addresses(start, model.map(answer => answer.zone))
    first = start + from % model_size
    last = start + to % model_size
    for map in every_layout(singles) {
      for offset in model_offsets {
        match plainly_renumbered(singles, first, last, offset) {
          :renumbered(after) => expect map.renumber(first, last, offset).list() == joined(after)
          :refused(refusal) => expect renumber_refusal(map, first, last, offset) == refusal
        }
      }
    }
  }
}

test "a hundred thousand ranges are renumbered, and laid out as if built from their listing" {
  set_time_limit(120s)
  ranges = List.filled_by(100_000, i => {
    start = 10_000_000_000 + 100 * i
    span(start, start + 49, Zone(i % 5000))
  })

  map = ZoneMap.new(ranges)
  renumbered = map.renumber(10_000_000_000, 10_009_999_999, 25)
  expected = ranges.map(range => span(range.first + 25, range.first + 74, range.zone))
  expect renumbered.list() == expected
  expect map.compare(renumbered).size == 200_000
  expect renumbered.below == ZoneMap.new(expected).below
}
