# Reviews

## 2027-01-06, at 71c0d75
No bug found.

### What I tried
- **Answers.** A separate caller checked all seven calls, and the refusals of amending and renumbering, against its own model, on 2,500 generated maps of up to 100,000 ranges. Each map went through six renumberings, a sound list of changes and a list that was nearly always faulty. They had nearly full nodes and pages, both ends of the line, addresses where a 32-bit key changes its sign, the extreme offsets, and zones and counts of zones around 65,535. All agreed, with AVX-512 and with AVX2.
- **Builds that the tests don't run.** The first 600 of those maps agreed in the code for SSE, which I forced in a debugger, 300 in Wasm and 60 in JavaScript. So did 100 in a `--dev` build. I didn't try arm64.
- **Speed.** With 100,000 ranges and as many changes, in six spacings, seven orders and four patterns of zones, and with many ties, no job took over 60 ms. Ten million lookups took under 0.4 s. In JavaScript, where no speed is promised, they took about 5 s.
- **As a user.** The README's three examples ran in another project, after `stet add`. A caller of all seven calls was released under `must only panic explicitly`, and rejected under `must not panic`, as the README says.

### For the owner to decide
1. **A logged refusal loses most of its faults.** Amend a map by 100,000 faulty changes, and let the failure leave `main`. The log has one line with the first 20 faults and part of the next, and then "...", since Stet cuts a logged text at 1,000 bytes. It doesn't say how many there were. `faults` and `Console.print` have them all. Should the text begin with the count?
2. **Renumbering has a fourth refusal, which the ticket doesn't list.** Renumbering 200–249 of the ticket's map A by 100 is refused, since 300 has a zone. So is renumbering it by -1, though 199 is in zone 7 too. Nothing is lost or misrouted, but the user has to withdraw those addresses first. These are the open questions in NOTES.md.
3. **Changes that come one at a time are slow.** Each costs a whole rebuild, as the README says. A thousand calls with one change each took 14 s on 100,000 ranges, while one call with 100,000 changes takes under 60 ms. Will users always be able to gather their changes?
