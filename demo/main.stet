// A program that uses the package. It sorts a few parcels, and then tries a table with a mistake.
import zones { AddressRange, Zone, ZoneMap }

const ranges: List<AddressRange> = [
  AddressRange { first: 20_000, last: 24_999, zone: 3 },
  AddressRange { first: 10_000, last: 14_999, zone: 1 },
  AddressRange { first: 15_000, last: 17_499, zone: 2 },
]

fn print_parcel(address: Int, found: Zone?) {
  match found {
    some(zone) => Console.print("{address} goes to zone {zone}")
    none => Console.print("{address} has no zone")
  }
}

fn main() {
  map = ZoneMap.new(ranges)
  print_parcel(14_999, map.find(14_999))

  parcels = [15_000, 18_000, 24_999]
  for i, found in map.find_all(parcels) { print_parcel(parcels[i], found) }

  mistake = AddressRange { first: 17_000, last: 19_999, zone: 4 }
  _ = ZoneMap.new(ranges + [mistake]) catch refusal { Console.print("refused: {refusal}") }
}
