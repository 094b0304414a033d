# Notes

## Open questions
- **What should happen when a renumbered range lands on an address outside the block that has a zone?** The ticket's three reasons don't cover it, as in renumbering 200–249 of its map A by 100. Overwriting would misroute the parcels of a street that wasn't renumbered, and rule 3 refuses ranges that share an address. So it's refused, for a fourth reason that comes after the ticket's three.
- **Should that be allowed when the two ranges have the same zone?** I took it not to be. Two streets would share a number, and building and opening refuse that too.

## Rules that must always hold
1. A parcel goes to the zone of the range that covers its address, as a plain binary search would say, even at the range's first and last address.
2. An address that no range covers has no zone. It never gets a neighbor's zone, or one from a node's padding.
3. Ranges that share an address are refused, and the refusal names two that really do.
4. Sound ranges are never refused, whatever order they come in.
5. Ten million lookups among a hundred thousand ranges finish in seconds.
6. A lookup compares the address with all of a node's keys at once, by vector instructions.
7. After an amendment, an address that a change names has just the answer that its change calls for, and every other address keeps its answer. The old map keeps all of its answers.
8. A map built from a listing answers every address as the listed map does.
9. A comparison holds every address whose answer differs, and no other.
10. With a hundred thousand ranges and as many changes, amending, listing and comparing each take under a second, refused or not, however wide the changes are.
11. However often a map has been amended or renumbered, its lookups are as fast as those of a map built from its listing.
12. After a renumbering, each address of the block that had a zone has that zone at its new number. The old numbers have no zone unless the block reuses them, and the rest of the table stays as it is. The old map keeps all of its answers.
13. With a hundred thousand ranges, renumbering takes under a second, however wide the block is.

Speed and vector comparisons are only promised on x86-64.

## Other rules
- Ranges that overlap are refused even if they have the same zone, or are exact repeats. Ranges that only touch are accepted.
- A refusal to build reports one mistake: the first backward range in the list, or else the clash at the lowest address.
- An empty list of ranges is accepted, and then no address has a zone.
- Zone 0 is a zone like any other, and addresses may be negative.
- The package's author picks the node width and the padding, so neither is an option.
- A backward change names no address, so it never makes another change faulty. A change that's faulty in any other way still can.
