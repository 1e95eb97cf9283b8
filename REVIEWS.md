# Reviews

## 2027-01-08, at 5ad4f3f
**No bug found.**

### What was tried
Everything was called from a separate project that imports the package.
- 10,000 random live runs, with about 250,000 takes. They had up to six required and three optional lists, many ties, promises, late readings, and times, spreads and delays at the ends of the Ints. After each take, the run matched `form_sets`, the number held was right, and just what a separate search for breaks called ready had come out. Refusals were right, and equally close optional times went to the later.
- 37 large inputs, of up to 4.4 million items or 301 lists: bursts, drifting rates, one list far ahead, all times equal, and spreads from 0 to the largest Int. A live run gave the same sets, number of leftovers and figures as `form_sets`. The slowest took 9 seconds, for 300 required lists.
- Inputs with several faults at once, and a release of a program that uses delays and every live call under `must only panic explicitly`.

### For the owner to decide
Each of these follows from rules in README.md or NOTES.md, so none is counted as a bug. But each could hurt a user, and all were seen. A and B are required lists 0 and 1.

1. **One mistimed reading can put every set a frame out.** A is 0, 33, … 33000 and B is 33, 66, … 33000, with spread 33. That gives 1,000 exact sets. Stamp just B's last reading 17 earlier, and 999 sets pair the wrong frames, though 1,000 sets with 999 exact are still possible. Only the spreads show it. Should the least total spread be sought?
2. **When two cameras fail together, the healthy scale is blamed.** Take README.md's three cameras and a scale. If the second and third cameras both stop after 30 seconds, `sets_lost` is `[0, 0, 0, 840]` and the scale is named. It has the most holdups too. If both are 16 ms out of step instead, there's no set, `sets_lost` is all 0, and the scale is named again.
3. **One wild time shuts a list out of a live run.** Feed A 0 and then 1,000,000,000,000. Every normal reading of A after that, such as 66, is refused as too early. The only way on is a new matcher. Should a caller be able to limit a jump, or undo one?
4. **README.md's live loop loses readings once a device has a delay.** It calls `promise_all(time)` after each reading. With a delay of 80 for B, feed A 0 and B 80 that way, as they happen. A 33 is then refused, with clock 80, because the promise gave A the late device's stamp. Should there be a promise in corrected time?
5. **A live run can hand out nothing, and hold everything, with no warning.** A reads every 33, and B 16 later. After 100,000 readings each, spread 16 has handed out 99,999 sets. Spread 17 has handed out none, and holds all 200,000 readings. So does spread 10 with an optional list that's never fed or promised.
6. **An optional reading can be dropped though there's room for it.** A is 10, the optional lists are `[7, 14]` and `[15]`, and the spread is 5. The first list attaches 7, so the second's 15 is crowded out. Attaching 14 would have kept both.
