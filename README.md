# zones
This Stet package is for a courier's sorting software, which has to turn each parcel's address number into a delivery zone. You give it the courier's address ranges, each with its zone, and it builds a read-only map. With a hundred thousand ranges, a map answers ten million lookups in well under a second. You can also amend a map, renumber a block of its addresses, list it, and compare it with another.

## Finding a parcel's zone
Add the package to your project. To try it in a new one, run these commands, where DIR is the full path of this folder.

    stet new sorter tool empty
    cd sorter
    stet add DIR courier/zones

Put this in src/main.stet.

```stet
import courier/zones { AddressRange, ZoneMap }

fn main() {
  map = ZoneMap.new([
    AddressRange { first: 100, last: 199, zone: 7 },
    AddressRange { first: 300, last: 349, zone: 2 },
  ])

  if map.find(199) is some(zone) { Console.print("199 goes to zone {zone}") }
  if map.find(200) is none { Console.print("200 has no zone") }

  found = map.find_all([100, 250, 349])  // This is [7, none, 2].
  Console.print("{found.count(zone => zone is none)} of {found.size} parcels can't be delivered")
}
```

Then `stet run src/main.stet` prints these lines.

    199 goes to zone 7
    200 has no zone
    1 of 3 parcels can't be delivered

An address is any Int, even a negative one, and a zone is a u32. A range covers the addresses from `first` to `last`, both included. The package has seven calls.

| Call | What it does |
|-|-|
| `ZoneMap.new(ranges)` | Builds the map from ranges in any order, or fails with a `Refusal`. |
| `map.find(address)` | Returns the address's zone, or none if no range covers it. It doesn't allocate. |
| `map.find_all(addresses)` | Returns the same for each address, in order. On a long list it's about twice as fast. |
| `map.amend(changes)` | Returns a new map with the changes, or fails with an `AmendRefusal`. The old map keeps its answers. |
| `map.renumber(first, last, offset)` | Returns a new map with a block's ranges at their old numbers plus the offset, or fails with a `RenumberRefusal`. The old map keeps its answers. |
| `map.list()` | Returns the map's table in address order, as ranges that `ZoneMap.new` takes. |
| `map.compare(after)` | Returns each run of addresses whose answer differs in the other map, in address order. |

A `Refusal` is `:overlap(lower, upper)` if two ranges share an address, or `:backward(listed)` if one ends before it starts. Each part has the `range` and its `index` in your list, counted from 0. It prints like this:

    range 2 (15000 to 17499, zone 2) and range 3 (17000 to 19999, zone 4) both cover address 17000

demo/main.stet shows all seven calls, and catches each of the three kinds of refusal. You can run it from this folder.

    stet run demo/main.stet

## Amending, listing and comparing
Each call of `amend` rebuilds the whole map, however small the change, so it's best to gather your changes into one call.

```stet
import courier/zones { AddressRange, Change, ZoneMap }

fn main() {
  map = ZoneMap.new([
    AddressRange { first: 100, last: 249, zone: 7 },
    AddressRange { first: 300, last: 349, zone: 2 },
  ])

  amended = map.amend([
    Change { first: 240, last: 309, action: :move(5) },
    Change { first: 150, last: 159, action: :withdraw },
    Change { first: 350, last: 399, action: :open(2) },
  ]) catch refusal {
    Console.print("{refusal}")
    return
  }

  // 100 to 149 and 160 to 239 are in zone 7, 240 to 249 and 300 to 309 in 5, and 310 to 399 in 2.
  for range in amended.list() {
    Console.print("{range.first} to {range.last} is in zone {range.zone}")
  }

  // 150 to 159 went from 7 to none, 240 to 249 from 7 to 5, 300 to 309 from 2 to 5, and 350 to 399
  // from none to 2.
  for run in map.compare(amended) {
    if run.before is not none { Console.print("sort {run.first} to {run.last} again") }
  }
}
```

A `Change` covers the addresses from `first` to `last`, both included. It may cut a range anywhere, or cross many ranges and gaps.

| Its `action` | What it does |
|-|-|
| `:open(zone)` | Gives them all this zone. None may have a zone yet. |
| `:move(zone)` | Puts those that have a zone into this one, even if they're in it already. The others still have none. |
| `:withdraw` | Leaves them all with no zone. |

All the changes are judged against the old map and take effect together, so their order doesn't affect the new map. They may touch, and the list may be empty.

If any change is faulty, the whole list is refused. The refusal's `faults` has every faulty change once, in list order. A `Fault` has the change's `index`, counted from 0, and the first `reason` of these that applies:

| Its `reason` | What's wrong | It prints like this |
|-|-|-|
| `:backward` | It ends before it starts, and so covers no address. | change 1 ends before it starts |
| `:shared(at)` | It shares an address with another change, even an identical one. `at.address` is the lowest, and `at.other_index` is one other change that covers it. | change 2 shares address 130 with change 3 |
| `:has_zone(at)` | It opens an address that has a zone. `at.address` is the lowest, and `at.zone` is its zone. | change 0 opens address 300, which is in zone 2 |
| `:no_zone` | It moves or withdraws, and none of its addresses has a zone. | change 4 has no address with a zone |

The refusal prints as one line for each fault. Stet's log escapes line breaks and cuts a text at 1,000 bytes, which is about twenty faults. A failure that `main` doesn't catch is logged that way too. So catch the refusal, and log each fault by itself.

In a listing, ranges that touch and have the same zone come back as one. A comparison is a list of `Difference`, each with its `first` and `last` address and its answers `before` and `after`, either of which may be none. Runs that touch and have the same two answers come back as one.

## Renumbering
A renumbering adds an offset to a block of addresses, which keep their zones. Like an amendment, it rebuilds the whole map.

```stet
import courier/zones { AddressRange, ZoneMap }

fn main() {
  map = ZoneMap.new([
    AddressRange { first: 100, last: 249, zone: 7 },
    AddressRange { first: 300, last: 349, zone: 2 },
  ])

  renumbered = map.renumber(240, 399, 20) catch refusal {
    Console.print("{refusal}")
    return
  }

  // 100 to 239 and 260 to 269 are in zone 7, and 320 to 369 in 2.
  for range in renumbered.list() {
    Console.print("{range.first} to {range.last} is in zone {range.zone}")
  }
}
```

The block is the addresses from `first` to `last`, both included, and the offset is any Int. The block may cut a range anywhere, and then only the part inside it goes. Its gaps carry nothing with them. The old numbers are left with no zone, except where the block reuses them, and the rest of the table stays as it is.

A `RenumberRefusal` is the first of these that applies:

| Case | What's wrong | It prints like this |
|-|-|-|
| `:backward` | The block ends before it starts. | the block ends before it starts |
| `:no_zone` | None of its addresses has a zone. | the block has no address with a zone |
| `:below_lowest` or `:above_highest` | One that has a zone would go below the lowest possible address, or above the highest. | an address with a zone would go above the highest possible address |
| `:overlap(at)` | One that has a zone would land on an address outside the block that has a zone, even the same one. `at.address` is the lowest. `at.moved` is the range that would land there, at its new numbers, and `at.staying` is the one that's there. Both are as the map lists them, cut at the block's ends. | a renumbered range (260 to 309, zone 7) and one that stays (300 to 349, zone 2) would both cover address 300 |

To put a block in another range's place, withdraw that range first.

**To undo a renumbering, keep the old map.** Renumbering back isn't always an undo. If one of the block's gaps landed on a range, that range stayed where it was, but it's now inside the block, and so goes along on the way back. For example, renumbering 0 to 249 of the map above by 300 leaves 300 to 349 in zone 2. Renumbering 300 to 549 by -300 then takes that range to 0 to 49.

## Speed and memory
bench/day.stet times a depot's day, which has one map of a hundred thousand ranges, and ten million parcels, each added to its zone's tally.

    stet build bench/day.stet -o tmp/day && tmp/day

These are the best times of twenty runs on one core of a shared Xeon. When the machine is busy, they can double.

| | AVX-512 | AVX2 |
|-|-:|-:|
| Building the map | 5 ms | 6 ms |
| Five million calls of `find` | 93 ms | 133 ms |
| Five million addresses by `find_all` | 41 ms | 62 ms |

bench/main.stet times both calls beside a plain binary search, which takes five to seven times as long as `find` on a map like that one. The package starts no threads. They made `find_all` a little faster, and the whole day slower.

bench/upkeep.stet times the other jobs, with a hundred thousand ranges and as many changes. Listing takes about 15 ms, comparing 15 to 25 ms, amending 15 to 55 ms and renumbering 15 to 30 ms, refused or not.

The table's times are for the faster of a map's two layouts, which has *pages*. A map gets no pages if it's small, has over 65,535 zones, or is thinly spread, as it would be over all 12-digit addresses. **A few dozen distant ranges are enough to make a map thinly spread,** even if a hundred thousand others are close together. Its answers are the same, but all of its lookups are about twice as slow, and not just those of the distant ranges.

A hundred thousand ranges of 11-digit addresses take 0.7 to 1.7 MB, depending on how many gaps they have and how far they're spread. That leaves out the list of zones that a map with pages keeps if any zone is 65,535 or larger. With 65,000 large zones, a map can take over 2 MB.

## What's proved
These rules are claims on the seven calls, and `stet prove` proves them. They hold for any number of ranges and for every address, with or without pages, and with zones of any size. Those about a refusal cover the fields that a program reads. How it prints is only tested.

- Every address of a range goes to that range's zone, and an address that no range covers has none. So `find` answers just as a binary search would.
- `find_all` returns what `find` would for each address, in the same order.
- Ranges are refused exactly when one is backward or two share an address, whatever their order.
- A refusal to build names the first backward range in your list. If there's none, it names two different ranges that really share an address, and no lower address is shared.
- After an amendment, an address that a change covers has just the answer that its change calls for, and every other address keeps its answer.
- Changes are refused exactly when one is faulty. The refusal has every faulty change once and no other, in list order, with the first reason that applies. A reason's address is the lowest at fault, and the zone or other change that it names is really there.
- After a renumbering, each address of the block that had a zone has that zone at its new number. Each address outside the block that had a zone keeps it, and no other address has one.
- A renumbering is refused exactly when one of the reasons under "Renumbering" applies, and for the first that does. An overlap gives the lowest address that would be shared, with a renumbered range and a staying one that both cover it. Each has the right zone for all of its addresses.
- `ZoneMap.new` accepts any map's listing, and builds a map with the same answers. A listing is in address order, and ranges that touch and have the same zone are joined. Two maps with the same answers have the same listing.
- A comparison covers every address whose answer differs, and no other, with the right answers before and after. Its runs are in address order and don't overlap. Those that touch and have the same two answers are joined.
- None of the seven calls panics or runs forever, unless memory runs out.
- `find` doesn't allocate. The compiler checks that in this package's build, but not in your program's or in JavaScript.

The proofs are about the source, and don't cover the compiler that turns it into vector instructions. They assume that Stet's own libraries, such as its sorts and its Map, do what they claim. No rule depends on a check at run time. The compiler keeps a few tests of indexes and sums, which are proved never to fail.

If you add this package to a project, a file there that says `must not panic` can't call it, since a release doesn't manage to prove those tests again and rejects the calls. Write `must only panic explicitly` in that file, and `claim never panics` on your own function, which does get proved.

## What's only tested
`stet test --scripts` runs these tests.

- **Each node of the search tree takes a vector comparison.** test/vectors.py reads the machine code of `find` and `find_all`, and fails unless each kind of node is compared whole and then counted, in the code for AVX-512, AVX2 and SSE. It's skipped on processors other than x86-64, so nothing checks the code for arm64 or Wasm. A `--dev` build and JavaScript use no vectors.
- **Lookups are fast, and the optimized build gives the right answers.** test/full_size.sh compares ten million answers with a binary search's for each layout, with and without AVX-512, so it only runs the code for SSE on a processor that has no AVX2. It fails if they take over five seconds, or if in four tries they're never twice as fast as that search. It also runs checks/edges.stet both ways, which compares the answers for negative and extreme addresses, small maps and short lists.
- **Amending, renumbering, listing and comparing each take under a second.** test/full_size.sh runs bench/upkeep.stet, for five shapes of map, with narrow, wide and refused changes, and wide and refused renumberings.
- **An amended or renumbered map's lookups are as fast as a new one's.** A test checks that its pages or stretches are those of a map built from its listing. The lookups aren't timed again.
- **The right maps get pages.** The answers are proved either way, so this only affects speed and memory.
- **A refusal prints the right text,** including the numbers in it. It's also only tested that the two ranges in a renumbering's overlap are cut only at the block's ends.

The tests also check the proved rules by other means. They compare answers with a plain binary search at and beside each range's ends, with and without pages, for every count of ranges up to 150, for 100,000, and for generated ranges. They compare generated refusals with a search of every address. They compare generated amendments, renumberings, listings and comparisons with a model that holds each address's answer.

## How it works
A map is a search tree in flat arrays, where a child's place is found by arithmetic. At each node, a lookup compares the address with all the keys at once, by vector instructions, and the count of smaller keys says where to descend. zones.stet says what a map is, build.stet builds one, and lookup.stet searches it.

ranges.stet sorts and checks the ranges. stretches.stet cuts the whole line of addresses into stretches, each a range or a gap, and the tree searches their last addresses. Every node is one cache line, and on x86-64 takes one AVX-512 comparison, two of AVX2's or four of SSE's, whichever the processor has. Empty places hold the largest key, which is never smaller than an address.

- **The upper levels** (tree.stet) have eight Ints to a node, and node n's children are 9n + 1 to 9n + 9.
- **The lowest three levels** (pages.stet) are pages, whose addresses are close enough together to compare by their low 32 bits. So a node has sixteen keys, and a leaf has ten keys and its eleven zones, of 16 bits each. If any zone is too large for that, the leaves hold indexes in a list of the zones instead. Either kind of number is called a label, and a `Legend` (labels.stet) says which kind a map has.

A hundred thousand ranges of 11-digit addresses take five or six levels in all.

A map keeps no copy of its ranges. list.stet and compare.stet read it back from the tree and the pages, a stretch at a time, and runs.stet joins the stretches. changes.stet sorts the changes to find those that share an address, and amend.stet works out the new map's listing. renumber.stet shifts the block's listing and merges it with that of the rest. Both then build a map from that listing, so however often a map has been amended or renumbered, it's laid out just like a new one.

The longer proofs are in proofs/. There, tree.stet follows a search down the upper levels and a key's reading back, cells.stet follows a search down a page, and writer.stet covers filling the pages.

Tests are beside their code, as amend.tests is beside amend.stet. The helpers that they share are in helpers.tests, and in zones.tests if they're for whole maps. The programs in bench/ time the optimized build, checks/edges.stet checks its answers, and test/ has the scripts that run on that build.
