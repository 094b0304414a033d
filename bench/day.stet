// Times a sorting depot's day, and repeats it until the run takes seconds. A day builds one map,
// and looks up half its parcels singly and half in manifests.
import random
import zones { AddressRange, Zone, ZoneMap }

const range_count = 100_000
const zone_count = 5000
const parcel_count = 10_000_000
const day_count = 30

// Returns sorted ranges of 11-digit addresses, in towns with thin country between them. About half
// have a gap before them.
fn made_up_ranges(edit rng: random.Rng) -> List<AddressRange> {
  var ranges = List<AddressRange>(), next_address = 10_000_000_000
  while ranges.size < range_count {
    town_size = rng.between(50, 4000)
    town_bits = rng.between(1, 12)
    for i in 0..min(town_size + rng.between(50, 600), range_count - ranges.size) {
      bits = if i < town_size { rng.between(0, town_bits) } else { rng.between(18, 24) }
      first = next_address + rng.below(2) * rng.between(1, 1 << bits)
      last = first + rng.below(1 << bits)
      ranges.push(AddressRange { first, last, zone: Zone(rng.below(zone_count)) })
      next_address = last + 1
    }
  }

  ranges
}

// Every range is as likely as any other. One address in twenty is in a gap, and one in ten is a
// range's first or last.
fn made_up_address(sorted: [AddressRange], edit rng: random.Rng) -> Int {
  kind = rng.below(20)
  loop {
    at = rng.below(sorted.size)
    AddressRange { first, last, .. } = sorted[at]
    match kind {
      0 => {
        if at > 0 and sorted[at - 1].last + 1 < first {
          return rng.between(sorted[at - 1].last + 1, first - 1)
        }
      }
      1 => return first
      2 => return last
      else => return rng.between(first, last)
    }
  }
}

// How many parcels went to each zone, and how many had none.
data Tally { by_zone: List<Int>, uncovered: Int = 0 }

fn Tally.add(edit self, found: Zone?) {
  match found {
    some(zone) => @by_zone[zone] += 1
    none => @uncovered += 1
  }
}

data Times { building: Duration = 0s, scanning: Duration = 0s, manifests: Duration = 0s }

fn sort_a_day(
  ranges: [AddressRange],
  parcels: [Int],
  edit rng: random.Rng,
  edit tally: Tally,
  edit times: Times,
) {
  start = Clock.monotonic()
  map = ZoneMap.new(ranges)
  times.building += Clock.monotonic() - start

  var at = 0
  while at < parcels.size {
    size = min(rng.between(300, 50_000), (parcels.size - at).ceil_div(2))
    scanned = parcels[at..at + size]
    manifest = parcels[at + size..].first_items(size)
    at += scanned.size + manifest.size

    before = Clock.monotonic()
    for address in scanned { tally.add(map.find(address)) }
    between = Clock.monotonic()
    for found in map.find_all(manifest) { tally.add(found) }
    times.scanning += between - before
    times.manifests += Clock.monotonic() - between
  }
}

fn print_time(name: Str, total: Duration) {
  ms_a_day = total.float_seconds() * 1000.0 / F64(day_count)
  Console.print("{name.pad_end(10)}{ms_a_day.to_fixed(1).pad_start(6)} ms a day")
}

fn main() {
  var rng = random.new(1), ranges = made_up_ranges(edit rng)
  parcels = List.filled_by(parcel_count, _ => made_up_address(ranges, edit rng))
  Console.print("the ranges run from {ranges[0].first} to {ranges[range_count - 1].last}")
  rng.shuffle(edit ranges)

  var tally = Tally { by_zone: List.filled(zone_count, 0) }, times = Times {}
  for _ in 0..day_count {
    sort_a_day(ranges, parcels, edit rng, edit tally, edit times)
  }

  var checksum = 0
  for zone, count in tally.by_zone { checksum += (zone + 1) * count }
  Console.print(
    "{tally.uncovered / day_count} parcels a day have no zone, and the checksum is {checksum}"
  )
  print_time("building", times.building)
  print_time("find", times.scanning)
  print_time("find_all", times.manifests)
  print_time("in all", times.building + times.scanning + times.manifests)
}
