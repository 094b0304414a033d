# Notes

## Rules that must always hold
1. Every answer is the one that a plain binary search would give. An address has the zone of the range that covers it, even at the range's first and last address. One that no range covers has no zone, and never gets a neighbor's, or one from a node's padding.
2. No address is ever in two ranges, even if they have the same zone. Ranges that share an address are refused, and the refusal names two that really do. A renumbered range that would land on one that stays is refused too, as a renumbering's fourth reason.
3. Sound ranges are never refused, whatever order they come in.
4. After an amendment, an address that a change covers has just the answer that its change calls for, and every other address keeps its answer.
5. After a renumbering, each address of the block that had a zone has that zone at its new number. The old numbers have no zone unless the block reuses them, and the rest of the table stays as it is.
6. A map keeps all of its answers when another is made from it by amending or renumbering.
7. A map built from a listing answers every address as the listed map does.
8. A comparison covers every address whose answer differs, and no other.
9. A lookup compares the address with all of a node's keys at once, by vector instructions.
10. Ten million lookups among a hundred thousand ranges finish in seconds. However often a map has been amended or renumbered, its lookups are as fast as those of a map built from its listing.
11. With a hundred thousand ranges and as many changes, amending, renumbering, listing and comparing each take under a second, refused or not, however wide the changes or the block are.

Speed and vector comparisons are only promised on x86-64.

## Other rules
- An exact repeat of a range is refused as an overlap. Ranges that only touch are accepted.
- An empty list of ranges is accepted, and then no address has a zone.
- Zone 0 is a zone like any other.
- A backward change never makes another change faulty. A change that's faulty in any other way still can.
