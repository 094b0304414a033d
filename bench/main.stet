// Times ten million made-up lookups among a hundred thousand ranges, beside a plain binary search.
// It fails if any answer differs, or if the lookups take too long.
import random
import zones { AddressRange, Zone, ZoneMap }

const range_count = 100_000
const lookup_count = 10_000_000

// SPEC.md asks for "seconds". A usual time is a small fraction of one.
const time_limit = 5s

// Returns sorted ranges of 11-digit addresses. About half have a gap before them.
fn made_up_ranges(edit rng: random.Rng) -> List<AddressRange> {
  var ranges = List<AddressRange>(), next_address = 10_000_000_000
  for _ in 0..range_count {
    first = next_address + rng.below(2) * rng.below(200_000)
    last = first + rng.below(900_000)
    ranges.push(AddressRange { first, last, zone: Zone(rng.below(5000)) })
    next_address = last + 1
  }

  ranges
}

// Most addresses fall anywhere, and one in eight is at or beside a range's end.
fn made_up_address(ranges: [AddressRange], edit rng: random.Rng) -> Int {
  if rng.below(8) > 0 {
    return rng.between(ranges[0].first, ranges[ranges.size - 1].last)
  }

  range = ranges[rng.below(ranges.size)]
  [range.first - 1, range.first, range.last, range.last + 1][rng.below(4)]
}

fn binary_search(sorted: [AddressRange], address: Int) -> Zone? {
  range = try sorted.get(sorted.partition_point(each => each.last < address))
  if range.first <= address { range.zone } else { none }
}

data Run { answers: List<Zone?>, time: Duration }

fn timed(name: Str, look_up: fn() -> List<Zone?>) -> Run {
  start = Clock.monotonic()
  answers = look_up()
  time = Clock.monotonic() - start
  Console.print("{name.pad_end(14)}{"{time.ms()}".pad_start(5)} ms")
  Run { answers, time }
}

fn main() -> u8 {
  var rng = random.new(1)
  sorted = made_up_ranges(edit rng)
  addresses = List.filled_by(lookup_count, _ => made_up_address(sorted, edit rng))
  var shuffled = copy sorted
  rng.shuffle(edit shuffled)

  start = Clock.monotonic()
  map = ZoneMap.new(shuffled)
  Console.print(
    "built from {range_count.with_commas()} ranges in {(Clock.monotonic() - start).ms()} ms"
  )

  plain = timed("binary search", () => addresses.map(address => binary_search(sorted, address)))
  singly = timed("find", () => addresses.map(address => map.find(address)))
  together = timed("find_all", () => map.find_all(addresses))

  if singly.answers != plain.answers or together.answers != plain.answers {
    Log.line("an answer differs from the binary search's")
    return 1
  }

  if max(singly.time, together.time) > time_limit {
    Log.line("the lookups took over {time_limit}")
    return 1
  }

  uncovered = plain.answers.count(zone => zone is none)
  Console.print(
    "all {lookup_count.with_commas()} answers agree, and {uncovered.with_commas()} have no zone"
  )
  0
}
