// Times ten million made-up lookups among a hundred thousand ranges, beside a plain binary search.
// It does so for each way that a map can be laid out, and fails if any answer differs, or if the
// lookups take too long or aren't clearly faster than the binary search.
import random
import zones { AddressRange, Zone, ZoneMap }
import /checks/plain { binary_search }

const range_count = 100_000
const lookup_count = 10_000_000

// SPEC.md asks for "seconds". A usual time is a small fraction of one.
const time_limit = 5s

// A binary search would meet that limit too, so the lookups have to be this many times as fast as
// one. They're usually at least 3 times as fast. A busy machine can spoil a timing, so it gets
// several tries.
const min_speedup = 2
const max_tries = 4

// Widths and gaps are multiplied by `scale`, and zones are counted from `first_zone`.
table Shape   | title: Str            | scale: Int | first_zone: Int {
  usual       | "11-digit addresses"  | 1          | 0
  large_zones | "zones above 16 bits" | 1          | 1_000_000
  thin        | "17-digit addresses"  | 1_000_000  | 0
}

// Returns sorted ranges. About half have a gap before them.
fn made_up_ranges(shape: Shape, edit rng: random.Rng) -> List<AddressRange> {
  var ranges = List<AddressRange>(), next_address = 10_000_000_000
  for _ in 0..range_count {
    first = next_address + rng.below(2) * rng.below(200_000 * shape.scale)
    last = first + rng.below(900_000 * shape.scale)
    ranges.push(AddressRange { first, last, zone: Zone(shape.first_zone + rng.below(5000)) })
    next_address = last + 1
  }

  ranges
}

// Most addresses fall anywhere, and one in eight is at or beside a range's end.
fn made_up_address(ranges: [AddressRange], edit rng: random.Rng) -> Int {
  if rng.below(8) > 0 {
    return rng.between(ranges[0].first, ranges[ranges.size - 1].last)
  }

  range = ranges[rng.below(ranges.size)]
  [range.first - 1, range.first, range.last, range.last + 1][rng.below(4)]
}

data Run { answers: List<Zone?>, time: Duration }

fn timed(name: Str, look_up: fn() -> List<Zone?>) -> Run {
  start = Clock.monotonic()
  answers = look_up()
  time = Clock.monotonic() - start
  Console.print("{name.pad_end(14)}{"{time.ms()}".pad_start(5)} ms")
  Run { answers, time }
}

fn main() -> u8 {
  if Shape.all.all(shape => passes(shape)) { 0 } else { 1 }
}

fn passes(shape: Shape) -> Bool {
  var rng = random.new(1)
  sorted = made_up_ranges(shape, edit rng)
  addresses = List.filled_by(lookup_count, _ => made_up_address(sorted, edit rng))
  var shuffled = copy sorted
  rng.shuffle(edit shuffled)

  start = Clock.monotonic()
  map = ZoneMap.new(shuffled)
  Console.print(
    "{shape.title}: built from {range_count.with_commas()} ranges in {(Clock.monotonic() - start).ms()} ms"
  )

  for _ in 0..max_tries {
    plain = timed("binary search", () => addresses.map(address => binary_search(sorted, address)))
    singly = timed("find", () => addresses.map(address => map.find(address)))
    together = timed("find_all", () => map.find_all(addresses))

    if singly.answers != plain.answers or together.answers != plain.answers {
      Log.line("an answer differs from the binary search's")
      return false
    }

    slower_time = max(singly.time, together.time)
    if slower_time > time_limit {
      Log.line("the lookups took over {time_limit}")
      return false
    }

    uncovered = plain.answers.count(zone => zone is none)
    Console.print(
      "all {lookup_count.with_commas()} answers agree, and {uncovered.with_commas()} have no zone"
    )
    if slower_time * min_speedup <= plain.time { return true }
  }

  Log.line("the lookups weren't {min_speedup} times as fast as the binary search")
  false
}
