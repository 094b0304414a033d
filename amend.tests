import ./helpers { highest, lowest, moving, opening, refusal_of, span, withdrawing }

test "an empty list of changes is accepted, and changes nothing" {
  a = sample_map()
  expect a.amend([]).list() == a.list()
  expect a.compare(a.amend([])).is_empty()
}

test "changes cut ranges and cross gaps, in any order, and the old map keeps its answers" {
  var changes: List<Change> = [moving(240, 309, 5), withdrawing(150, 159), opening(400, 449, 0)]
  changes.swap(0, each(0, 1, 2))
  changes.swap(1, each(1, 2))
  a = sample_map()
  b = a.amend(changes)
  expect b.list() == [
    span(100, 149, 7),
    span(160, 239, 7),
    span(240, 249, 5),
    span(300, 309, 5),
    span(310, 349, 2),
    span(350, 449, 0),
  ]

  expect b.find_all([155, 275, 309, 310]) == [none, none, 5, 2]
  expect a.find(155) == 7

  differences = [
    run(150, 159, 7, none),
    run(240, 249, 7, 5),
    run(300, 309, 2, 5),
    run(400, 449, none, 0),
  ]

  expect a.compare(b) == differences
  expect b.compare(a) == differences.map(it => run(it.first, it.last, it.after, it.before))
}

test "a move leaves gaps as they are, and may cover addresses that are in its zone already" {
  a = sample_map()
  moved = a.amend([moving(0, 999, 2)])
  expect moved.list() == [span(100, 249, 2), span(300, 399, 2)]
  expect a.compare(moved) == [run(100, 249, 7, 2), run(350, 399, 0, 2)]
  expect a.amend([moving(310, 319, 2)]).list() == a.list()
}

test "a refusal gives every faulty change once, and prints a line for each" {
  changes = [
    opening(250, 300, 4),
    withdrawing(120, 110),
    moving(100, 130, 1),
    withdrawing(130, 140),
    withdrawing(500, 599),
    opening(600, 699, 3),
  ]

  a = sample_map()
  refusal = refusal_of(() => a.amend(changes))
  expect refusal.faults == [
    Fault { index: 0, reason: :has_zone(ZonedAddress { address: 300, zone: 2 }) },
    Fault { index: 1, reason: :backward },
    Fault { index: 2, reason: :shared(SharedAddress { address: 130, other_index: 3 }) },
    Fault { index: 3, reason: :shared(SharedAddress { address: 130, other_index: 2 }) },
    Fault { index: 4, reason: :no_zone },
  ]

  expect "{refusal}".split('\n').list() == [
    "change 0 opens address 300, which is in zone 2",
    "change 1 ends before it starts",
    "change 2 shares address 130 with change 3",
    "change 3 shares address 130 with change 2",
    "change 4 has no address with a zone",
  ]
}

test "sharing an address is reported before what the map has there" {
  changes = [withdrawing(100, 399), opening(110, 119, 1), moving(260, 269, 1)]
  a = sample_map()
  expect "{refusal_of(() => a.amend(changes))}".lines() == [
    "change 0 shares address 110 with change 1",
    "change 1 shares address 110 with change 0",
    "change 2 shares address 260 with change 0",
  ]
}

test "changes may cover every address, or just the extreme ones" {
  zone = u32.max_value()
  full = map_in_each_layout([]).amend([opening(lowest, highest, zone)])
  expect full.list() == [span(lowest, highest, zone)]

  cut = full.amend([withdrawing(lowest, lowest), withdrawing(0, 0), withdrawing(highest, highest)])
  expect cut.list() == [span(lowest + 1, -1, zone), span(1, highest - 1, zone)]
}

test "a map with everything withdrawn has nothing to renumber, and can be opened again" {
  empty = sample_map().amend([withdrawing(lowest, highest)])
  expect empty.list().is_empty()
  expect empty.renumber(lowest, highest, 0) fails :no_zone
  expect empty.amend([opening(5, 5, 0)]).find_all([4, 5, 6]) == [none, 0, none]
}

test "a zone is found beyond a gap that the pages cut at their blocks" {
  map = map_in_each_layout([span(0, 9, 1), span(1 << 50, 1 << 50, 2)])
  refusal = refusal_of(() => map.amend([opening(10, highest, 3), moving(lowest, -1, 3)]))
  expect "{refusal}".lines() == [
    "change 0 opens address {1 << 50}, which is in zone 2",
    "change 1 has no address with a zone",
  ]
}

// A change within a model. A width of 0 makes a backward one.
data Draft { at: u8, width: u8, answer: Answer, opens: Bool }

// Its addresses are counted from the model's start. Most are narrow, so that many lists are sound.
fn Draft.change(self) -> Change {
  at = Int(@at) % model_size
  end = min(at + [1, 2, 3, 1, 2, 6, model_size, 0][@width % 8] - 1, model_size - 1)
  (first, last) = if end < 0 { (1, 0) } else { (at, end) }
  zone = @answer.zone else return withdrawing(first, last)
  if @opens { opening(first, last, zone) } else { moving(first, last, zone) }
}

// Tries each address in turn, and returns every fault that a refusal may give for this change.
fn plain_faults(start: Int, answers: [Zone?], changes: [Change], index: Int) -> List<Fault> {
  Change { first, last, action } = changes[index]
  if last < first { return [Fault { index, reason: :backward }] }

  for address in first..=last {
    var faults = List<Fault>()
    for other_index, other in changes {
      if other_index != index and other.first <= address <= other.last {
        faults.push(Fault { index, reason: :shared(SharedAddress { address, other_index }) })
      }
    }

    if not faults.is_empty() { return faults }
  }

  for address in first..=last {
    zone = answers[address - start] else continue
    if action is not :open(_) { return [] }
    return [Fault { index, reason: :has_zone(ZonedAddress { address, zone }) }]
  }

  if action is :open(_) { [] } else { [Fault { index, reason: :no_zone }] }
}

fn plainly_amended(start: Int, answers: [Zone?], changes: [Change]) -> List<Zone?> {
  var amended = copy answers
  for change in changes {
    for i in change.first - start..=change.last - start {
      match change.action {
        :open(zone) => amended[i] = zone
        :move(zone) => if answers[i] is not none { amended[i] = zone }
        :withdraw => amended[i] = none
      }
    }
  }

  amended
}

// Returns the changes in which the model finds no fault.
fn sound_changes(start: Int, answers: [Zone?], changes: [Change]) -> List<Change> {
  var sound = List<Change>()
  for index, change in changes {
    if plain_faults(start, answers, changes, index).is_empty() { sound.push(change) }
  }

  sound
}

// If the model finds any change faulty, expects a refusal with just the faults that it finds.
fn expect_faults_refused(map: ZoneMap, start: Int, answers: [Zone?], changes: [Change]) {
  expected = List
    .filled_by(changes.size, index => plain_faults(start, answers, changes, index))
    .filter(allowed => not allowed.is_empty())
  if expected.is_empty() { return }

  faults = refusal_of(() => map.amend(changes)).faults
  expect faults.size == expected.size
  for i, fault in faults { expect expected[i].has(fault) }
}

test "amendments agree with a model of each address" (model: Model, days: List<[Draft; 4]>) {
  start = model_starts[each(0..model_starts.size)]
  var answers = model.map(answer => answer.zone)
  var map = map_in_each_layout(single_addresses(start, answers))
  for drafts in days {
    changes = drafts.map(draft => {
      change = draft.change()
      Change { ..change, first: start + change.first, last: start + change.last }
    })

    expect_faults_refused(map, start, answers, changes)

    // One round of corrections is enough, so the list is accepted without its faulty changes.
    sound = sound_changes(start, answers, changes)
    amended = map.amend(sound)
    after = plainly_amended(start, answers, sound)
    expect amended.find_all(List.filled_by(model_size, i => start + i)) == after
    expect amended.list() == joined(single_addresses(start, after))
    expect map.compare(amended) == plain_differences(start, answers, after)
    map = amended
    answers = after
  }
}

test "a hundred thousand ranges are amended by as many changes, or by one wide one" {
  set_time_limit(120s)
  ranges = full_size_ranges()
  map = ZoneMap.new(ranges)

  filled = map.amend(ranges.map(range => opening(range.first + 50, range.first + 99, range.zone)))
  expect filled.list() == ranges.map(range => span(range.first, range.first + 99, range.zone))
  expect map.compare(filled)
    == ranges.map(range => run(range.first + 50, range.first + 99, none, range.zone))

  expect map.amend([withdrawing(10_000_000_025, 10_009_999_924)]).list()
    == [span(10_000_000_000, 10_000_000_024, 0), span(10_009_999_925, 10_009_999_949, 4999)]
}

test "a large map takes a zone that's too large to be a label, and gives it up again" {
  set_time_limit(120s)
  start = full_size_start
  map = ZoneMap.new(full_size_ranges())
  moved = map.amend([moving(start + 110, start + 119, 65_535)])
  expect moved.list().size == 100_002
  expect [109, 110, 119, 120, 150].map(n => moved.find(start + n)) == [1, 65_535, 65_535, 1, none]
  expect map.compare(moved) == [run(start + 110, start + 119, 1, 65_535)]
  expect moved.amend([moving(start + 110, start + 119, 1)]).list() == map.list()
}

test "a map that's often amended is laid out just like one built from its listing" {
  var map = ZoneMap.new([span(0, 99_999, 1)])
  for day in 0..6 {
    // The first days cut it into enough ranges for pages, and the rest put it back together.
    zone: Zone = if day < 3 { 2 } else { 1 }
    map = map.amend(
      List.filled_by(2000, i => moving(50 * i + 10 * (day % 3), 50 * i + 10 * (day % 3) + 4, zone))
    )
    expect map.below == ZoneMap.new(map.list()).below
    expect (map.below is :pages(_, _)) == (1 <= day <= 3)
  }

  expect map.list() == [span(0, 99_999, 1)]
}
