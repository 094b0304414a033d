# zones
A Stet package that finds a parcel's delivery zone among a courier's address ranges. It builds a read-only search tree in a flat array, and compares an address with all of a node's keys at once, by vector instructions.

## Using it
Add this folder to your project with `stet add DIR courier/zones`.

```stet
import courier/zones { AddressRange, ZoneMap }

fn main() {
  map = ZoneMap.new([
    AddressRange { first: 100, last: 199, zone: 7 },
    AddressRange { first: 300, last: 349, zone: 2 },
  ])

  if map.find(199) is some(zone) { Console.print("199 goes to zone {zone}") }
  if map.find(200) is none { Console.print("200 has no zone") }

  found = map.find_all([100, 250, 349])  // This is [7, none, 2].
  Console.print("{found.count(zone => zone is none)} of {found.size} parcels can't be delivered")
}
```

| Call | What it does |
|-|-|
| `ZoneMap.new(ranges)` | Builds the map from ranges in any order, or fails with a `Refusal`. |
| `map.find(address)` | Returns the address's zone, or none if no range covers it. It doesn't allocate. |
| `map.find_all(addresses)` | Returns the same for each address, in order. On a long list it's about twice as fast. |

An address is any Int, a zone is a u32, and a range includes both `first` and `last`.

A `Refusal` is `:overlap(lower, upper)` if two ranges share an address, or `:backward(listed)` if one ends before it starts. Each part has the `range` and its `index` in your list, counted from 0. It prints like this:

    range 2 (15000 to 17499, zone 2) and range 3 (17000 to 19999, zone 4) both cover address 17000

demo/main.stet shows all three calls, and catches a refusal.

    stet build demo/main.stet -o tmp/demo && tmp/demo

## How it works
ranges.stet sorts and checks the ranges. stretches.stet cuts the whole line of addresses into stretches, each a range or a gap, and the tree searches their last addresses. Every node is one cache line, and on x86-64 takes one AVX-512 comparison or two of AVX2's, whichever the processor has. Empty places hold the largest key, which is never smaller than an address.

- **The upper levels** (tree.stet) have eight Ints to a node, and node n's children are 9n + 1 to 9n + 9.
- **The lowest three levels** (pages.stet) are pages, whose addresses are close enough together to compare by their low 32 bits. So a node has sixteen keys, and a leaf has ten keys and its eleven zones, of 16 bits each. Larger zones are numbered, and looked up in a list.

A hundred thousand ranges of 11-digit addresses take five levels and about 1.1 MB. A map that's small or thinly spread, or has over 65,535 zones, gets no pages, and its upper levels go all the way down. It has the same answers, and at that size takes up to twice as long to give them.

## Speed
    stet build bench/day.stet -o tmp/day && tmp/day

That times a depot's day: one map of a hundred thousand ranges, and ten million parcels, each added to its zone's tally. These are the best times of twenty runs on one core of a shared Xeon. When the machine is busy, they can double.

| | AVX-512 | AVX2 |
|-|-:|-:|
| Building the map | 5 ms | 6 ms |
| Five million calls of `find` | 93 ms | 133 ms |
| Five million addresses by `find_all` | 41 ms | 62 ms |

bench/main.stet times both calls beside a plain binary search, which takes five to seven times as long as `find` on a map with pages. The package starts no threads. They made `find_all` a little faster, and the whole day slower.

## What's proved
- Ranges are refused exactly when one is backward or two share an address, whatever their order.
- A refusal names a range of your list that really is backward, or two different ones that really share an address.
- For a map without pages, the table of stretches that the tree is built from is in order, takes in every address, and gives each one its range's zone, or none if no range covers it. Checking the ranges and making that table never panic.
- `find` doesn't allocate.

## What's only tested
Building the tree and searching it aren't proved, so **the answers of `find` and `find_all` are only tested**. That includes filling the pages, though their stretches come from the same code as that table's.

The answers are compared with a plain binary search at and beside each range's ends, with and without pages, for every count of ranges up to 150, for 100,000, and for generated ranges. The upper levels are also tried with every count of keys up to 750, and on both sides of each size that adds a level, up to six levels. Pages are tried as they fill up, and where the low 32 bits of an address wrap around. test/full_size.sh compares ten million answers of the optimized build for each layout, with and without AVX-512, and fails if they take over five seconds. A refusal's wording is tested too, and which of several mistakes it reports.

An index that the compiler can't show to be safe is checked at run time.
