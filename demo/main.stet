// A program that makes all seven of the package's calls. It sorts a few parcels, tries a table with
// a mistake, and then amends and renumbers its map.
import zones { AddressRange, Change, Zone, ZoneMap }

const ranges: List<AddressRange> = [
  AddressRange { first: 20_000, last: 24_999, zone: 3 },
  AddressRange { first: 10_000, last: 14_999, zone: 1 },
  AddressRange { first: 15_000, last: 17_499, zone: 2 },
]

fn print_parcel(address: Int, found: Zone?) {
  match found {
    some(zone) => Console.print("{address} goes to zone {zone}")
    none => Console.print("{address} has no zone")
  }
}

fn main() {
  map = ZoneMap.new(ranges)
  print_parcel(14_999, map.find(14_999))

  parcels = [15_000, 18_000, 24_999]
  for i, found in map.find_all(parcels) { print_parcel(parcels[i], found) }

  mistake = AddressRange { first: 17_000, last: 19_999, zone: 4 }
  _ = ZoneMap.new(ranges + [mistake]) catch refusal { Console.print("refused: {refusal}") }

  print_amendment(map)
  print_renumbering(map)
}

fn zone_name(answer: Zone?) -> Text {
  if answer is some(zone) { "zone {zone}" } else { "no zone" }
}

fn print_listing(map: ZoneMap) {
  for range in map.list() {
    Console.print("{range.first} to {range.last} is in zone {range.zone}")
  }
}

fn print_amendment(map: ZoneMap) {
  changes = [
    Change { first: 14_000, last: 15_999, action: :move(2) },
    Change { first: 17_500, last: 19_999, action: :open(3) },
    Change { first: 24_000, last: 24_999, action: :withdraw },
  ]

  amended = map.amend(changes)
  print_listing(amended)
  for run in map.compare(amended) {
    Console.print(
      "{run.first} to {run.last} went from {zone_name(run.before)} to {zone_name(run.after)}"
    )
  }

  // The same changes are faulty the second time.
  _ = amended.amend(changes) catch refusal { Console.print("{refusal}") }
}

fn print_renumbering(map: ZoneMap) {
  print_listing(map.renumber(20_000, 24_999, 10_000))

  // This would put the block on a range that stays.
  _ = map.renumber(20_000, 24_999, -3000) catch refusal { Console.print("refused: {refusal}") }
}
