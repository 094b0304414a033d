// Times the four jobs of a map's upkeep: amending, renumbering, listing and comparing. It uses a
// hundred thousand ranges and as many changes, and fails if a job takes a second, or if the
// optimized build gives a wrong answer.
import random
import zones { AddressRange, Change, Zone, ZoneMap }

const count = 100_000
const time_limit = 1s

// Range i starts at `start + i * spacing`, and has a gap as long as itself after it.
table Shape   | start: Int      | spacing: Int | first_zone: Int | zone_count: Int {
  usual       | 10_000_000_000  | 100          | 0               | 5000
  many_blocks | -(1 << 35)      | 1 << 20      | 0               | 5000
  large_zones | 10_000_000_000  | 100          | 1_000_000       | 5000
  many_zones  | 10_000_000_000  | 100          | 0               | count
  thin        | Int.min_value() | 1 << 46      | 0               | 5000
}

// The address that's this many quarters of the way from the start of range i to that of the next.
fn Shape.at(self, i: Int, quarters: Int) -> Int {
  @start + i * @spacing + quarters * (@spacing / 4)
}

fn Shape.zone(self, i: Int) -> Zone { Zone(@first_zone + i % @zone_count) }

fn Shape.range(self, i: Int, from: Int, to: Int) -> AddressRange {
  AddressRange { first: @at(i, from), last: @at(i, to) - 1, zone: @zone(i) }
}

fn shuffled_changes(change_at: fn(Int) -> Change) -> List<Change> {
  var changes = List.filled_by(count, change_at), rng = random.new(1)
  rng.shuffle(edit changes)
  changes
}

fn timed<T: Owned>(name: Str, job: fn() -> T) -> T {
  start = Clock.monotonic()
  answer = job()
  time = Clock.monotonic() - start
  Console.print("  {name.pad_end(26)}{"{time.ms()}".pad_start(5)} ms")
  if time >= time_limit { panic("that took too long") }
  answer
}

fn accepted(name: Str, map: ZoneMap, changes: [Change]) -> ZoneMap {
  timed(name, () => map.amend(changes) catch _ { panic("sound changes were refused") })
}

// The time includes that for printing the refusal.
fn check_all_refused(name: Str, map: ZoneMap, changes: [Change]) {
  text = timed(name, () => {
    _ = map.amend(changes) catch refusal { return "{refusal}" }
    panic("faulty changes were accepted")
  })

  check("{name}: the number of faults", text.lines().size == count)
}

// It's a failure, which `main` logs, since an optimized build doesn't print the values in a panic.
data WrongAnswer { name: Text }

fn check(answer_name: Str, is_right: Bool) {
  if not is_right { fail WrongAnswer { name: answer_name } }
}

fn run_jobs(shape: Shape) {
  Console.print(shape.name)
  ranges = List.filled_by(count, i => shape.range(i, 0, 2))
  map = ZoneMap.new(ranges)
  check("the listing", timed("list", () => map.list()) == ranges)

  openings = shuffled_changes(i => {
    Change { first: shape.at(i, 2), last: shape.at(i, 4) - 1, action: :open(shape.zone(i)) }
  })

  filled = accepted("open every gap", map, openings)
  check(
    "the listing after opening every gap",
    filled.list() == List.filled_by(count, i => shape.range(i, 0, 4)),
  )
  check("the number of differences", timed("compare", () => map.compare(filled)).size == count)

  cuts = shuffled_changes(i => {
    Change { first: shape.at(i, 1), last: shape.at(i, 3) - 1, action: :withdraw }
  })

  check(
    "the number of ranges after cutting each",
    accepted("cut every range", filled, cuts).list().size == 2 * count,
  )

  everything = Change { first: Int.min_value(), last: Int.max_value(), action: :move(7) }
  check(
    "the listing after moving everything",
    accepted("move everything", map, [everything]).list()
      == ranges.map(range => AddressRange { ..range, zone: 7 }),
  )

  check_all_refused("refuse openings", filled, openings)
  check_all_refused("refuse wide changes", map, List.filled(count, everything))
  check_all_refused("refuse nested changes", map, shuffled_changes(i => Change {
    ..everything,
    first: shape.at(i, 0),
  }))

  run_renumberings(shape, map)
}

fn renumbered(name: Str, map: ZoneMap, first: Int, last: Int, offset: Int) -> ZoneMap? {
  timed(name, () => some(map.renumber(first, last, offset)) catch _ { none })
}

fn run_renumberings(shape: Shape, map: ZoneMap) {
  all = renumbered("renumber everything", map, Int.min_value(), Int.max_value(), shape.spacing / 4)
  check(
    "the listing after renumbering everything",
    all?.list() == List.filled_by(count, i => shape.range(i, 1, 3)),
  )

  // The lower half goes into the gaps of the upper half.
  half = count / 2
  offset = shape.at(half, 2) - shape.start
  mixed = renumbered("renumber into gaps", map, shape.start, shape.at(half, 0) - 1, offset)
  check(
    "a lookup after renumbering into gaps",
    mixed?.find_all(List.filled_by(half, i => shape.at(half + i, 2)))
      == List.filled_by(half, i => some(shape.zone(i))),
  )

  // Only the highest of the block's ranges lands on another.
  last = shape.at(count - 1, 0) - 1
  check(
    "the verdict on a renumbering that overlaps",
    renumbered("refuse a renumbering", map, shape.start, last, shape.spacing) is none,
  )
}

fn main() {
  for shape in Shape.all { run_jobs(shape) }
}
