# Notes

## Open questions
- **Who is "the builder" that picks the node width and the padding?** I took it to be whoever writes this package, and not the caller who builds a tree. So neither is an option.
- **How large is an address, and what is a zone?** SPEC.md doesn't say. An address is any Int, since postal codes of 11 digits don't fit in 32 bits. A zone is a u32.
- **Does a program that says `must not panic` have to be able to import this?** SPEC.md doesn't ask for it, and today its release is rejected. README.md says what to write instead. Allowing it would probably take a rework of the proofs about pages.
- **Which processors does the courier use?** I took it to be x86-64. The speed and the vector comparisons have only been measured there.

## Rules that must always hold
1. A parcel goes to the zone of the range that covers its address, as a plain binary search would say, even at the range's first and last address.
2. An address that no range covers has no zone. It never gets a neighbor's zone, or one from a node's padding.
3. Ranges that share an address are refused, and the refusal names two that really do.
4. Sound ranges are never refused, whatever order they come in.
5. Ten million lookups among a hundred thousand ranges finish in seconds.
6. A lookup compares the address with all of a node's keys at once, by vector instructions.

## Other rules
- Ranges that overlap are refused even if they have the same zone, or are exact repeats. Ranges that only touch are accepted.
- A refusal reports one mistake: the first backward range in the list, or else the clash at the lowest address.
- An empty list of ranges is accepted, and then no address has a zone.
- Zone 0 is a zone like any other, and addresses may be negative.
