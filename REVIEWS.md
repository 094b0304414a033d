# Reviews

## 2027-01-06, at 71c0d75
No bug found.

### What I tried
- **Answers.** A separate caller checked all seven calls, and the refusals of amending and renumbering, against its own model, on 2,500 generated maps of up to 100,000 ranges. Each map went through six renumberings, a sound list of changes and a list that was nearly always faulty. They had nearly full nodes and pages, both ends of the line, addresses where a 32-bit key changes its sign, the extreme offsets, and zones and counts of zones around 65,535. All agreed, with AVX-512 and with AVX2.
- **Builds that the tests don't run.** The first 600 of those maps agreed in the code for SSE, which I forced in a debugger, 300 in Wasm and 60 in JavaScript. So did 100 in a `--dev` build. I didn't try arm64.
- **Speed.** With 100,000 ranges and as many changes, in six spacings, seven orders and four patterns of zones, and with many ties, no job took over 60 ms. Ten million lookups took under 0.4 s. In JavaScript, where no speed is promised, they took about 5 s.
- **As a user.** The README's three examples ran in another project, after `stet add`. A caller of all seven calls was released under `must only panic explicitly`, and rejected under `must not panic`, as the README says.

### For the owner to decide
1. **A logged refusal loses most of its faults.** Amend a map by 100,000 faulty changes, and let the failure leave `main`. The log has one line with the first 20 faults and part of the next, and then "...", since Stet cuts a logged text at 1,000 bytes. It doesn't say how many there were. `faults` and `Console.print` have them all. Should the text begin with the count?
2. **Renumbering has a fourth refusal, which the ticket doesn't list.** Renumbering 200–249 of the ticket's map A by 100 is refused, since 300 has a zone. So is renumbering it by -1, though 199 is in zone 7 too. Nothing is lost or misrouted, but the user has to withdraw those addresses first. These are the open questions in NOTES.md.
3. **Changes that come one at a time are slow.** Each costs a whole rebuild, as the README says. A thousand calls with one change each took 14 s on 100,000 ranges, while one call with 100,000 changes takes under 60 ms. Will users always be able to gather their changes?

## 2027-01-06, at cafb245
No bug found. This review looked where the one above didn't, from a separate project, with AVX-512.

### What I tried
- **Refusals to build, and the text of every refusal.** 150,000 generated lists of ranges, with many ties and both ends of the line. Each of the 85,000 sound ones was then amended and renumbered. Every verdict and printed line matched a model in Python, and all eleven messages came up. That covers where a renumbering's overlap cuts its two ranges.
- **Larger maps.** All seven calls on 25 shuffled maps of 245,000 to 11 million ranges, built from known answers. They were at the sizes where the tree gains a level, with and without pages, and on both sides of 2^22 ranges and of address 2^41. All agreed, at and beside each range's ends. The largest was built in 2.8 s.
- **A map that lives long.** After 1,000 rounds of amending and renumbering 100,000 ranges, some refused, memory had leveled off under 30 MB. Ten million lookups took 150 ms, and 157 ms in a map built from its listing.
- **Sharing and saving.** 200 jobs on several threads looked up, listed, compared, amended and renumbered one map at once. A listing with extreme addresses went through JSON and built the same map. A map was made as a constant, at build time. Maps with pages were compared with maps without, both ways. All were right.
- **Large zones.** 65,000 of them, in ten regular spacings that might crowd a hash table, were built in under 10 ms.
- **A caller's proofs.** `claim never panics` and `claim terminates` were proved of a caller of all seven calls, as was the ticket's rule that a zone goes to its new number.
- **arm64.** A caller builds for it, but I had nothing to run it on.

### For the owner to decide
1. **Renumbering back isn't always an undo.** Renumber 0–249 of the ticket's map A by 300, and then 300–549 by -300. It lists as 0–49 zone 2, 50–99 zone 0, 100–249 zone 7, and not as A does. The block's gap landed on 300–399, which stayed, and the second call took those along. Each call does just what the ticket says, but its case 1 could lead a user to undo a mistake this way. Should the README say to keep the old map for that?
2. **A few distant ranges slow every lookup.** In the ticket's map C, renumber range k by k times 10,000,000,000, for k from 1 to 40. Ten million calls of `find` among the ranges that stayed then take 352 ms, where they took 150 ms. The README says that a thinly spread map takes about twice as long, but here 40 ranges in 100,000 are enough. It's still well within the spec.
3. **The README's 0.7 to 1.7 MB leaves out the list of large zones.** With 65,000 zones above 65,535, a hundred thousand ranges spread over the 11-digit addresses took 2.1 MB. With 5,000 small zones, its figures were right.
