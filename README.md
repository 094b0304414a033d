# zones
A Stet package that finds a parcel's delivery zone among a courier's address ranges. It builds a read-only search tree in a flat array, and compares an address with all of a node's keys at once, by vector instructions.

## Using it
Add this folder to your project with `stet add DIR courier/zones`.

```stet
import courier/zones { AddressRange, ZoneMap }

fn main() {
  map = ZoneMap.new([
    AddressRange { first: 100, last: 199, zone: 7 },
    AddressRange { first: 300, last: 349, zone: 2 },
  ])

  if map.find(199) is some(zone) { Console.print("199 goes to zone {zone}") }
  if map.find(200) is none { Console.print("200 has no zone") }

  found = map.find_all([100, 250, 349])  // This is [7, none, 2].
  Console.print("{found.count(zone => zone is none)} of {found.size} parcels can't be delivered")
}
```

| Call | What it does |
|-|-|
| `ZoneMap.new(ranges)` | Builds the map from ranges in any order, or fails with a `Refusal`. |
| `map.find(address)` | Returns the address's zone, or none if no range covers it. It doesn't allocate. |
| `map.find_all(addresses)` | Returns the same for each address, in order. On a long list it's about twice as fast. |

An address is any Int, a zone is a u32, and a range includes both `first` and `last`.

A `Refusal` is `:overlap(lower, upper)` if two ranges share an address, or `:backward(listed)` if one ends before it starts. Each part has the `range` and its `index` in your list, counted from 0. It prints like this:

    range 2 (15000 to 17499, zone 2) and range 3 (17000 to 19999, zone 4) both cover address 17000

demo/main.stet shows all three calls, and catches a refusal.

    stet build demo/main.stet -o tmp/demo && tmp/demo

## How it works
ranges.stet sorts and checks the ranges. stretches.stet cuts the whole line of addresses into stretches, each a range or a gap, and tree.stet searches their last addresses. A node is eight Ints, which is one cache line, and node n's children are 9n + 1 to 9n + 9. Empty places hold the largest Int, which is never smaller than an address. On x86-64, a node takes one AVX-512 comparison or two of AVX2's, whichever the processor has.

## Speed
    stet build bench/main.stet -o tmp/bench && tmp/bench

That makes ten million lookups among a hundred thousand ranges. These are typical times on one core of a shared Xeon, where building the map takes about 10 ms.

| | AVX-512 | AVX2 |
|-|-:|-:|
| A plain binary search | 0.65 s | 0.65 s |
| `find` | 0.25 s | 0.31 s |
| `find_all` | 0.13 s | 0.16 s |

## What's proved
- Ranges are refused exactly when one is backward or two share an address, whatever their order.
- A refusal names a range of your list that really is backward, or two different ones that really share an address.
- The table of stretches that the tree is built from is in order, takes in every address, and gives each one its range's zone, or none if no range covers it. Checking the ranges and making that table never panic.

## What's only tested
Building the tree and searching it aren't proved, so **the answers of `find` and `find_all` are only tested**. They're compared with a plain binary search at and beside each range's ends, for every count of ranges up to 150, for 100,000, and for generated ranges. The tree is also tried with every count of keys up to 700, and on both sides of each size that adds a level, up to six levels. test/full_size.sh compares ten million answers of the optimized build, with and without AVX-512, and fails if they take over five seconds. A refusal's wording is tested too.

The tree's indexes are checked at run time.
