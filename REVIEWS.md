# Reviews

## 2027-01-08, at 5ad4f3f
**No bug found.**

### What was tried
Everything was called from a separate project that imports the package.
- 10,000 random live runs, with about 250,000 takes. They had up to six required and three optional lists, many ties, promises, late readings, and times, spreads and delays at the ends of the Ints. After each take, the run matched `form_sets`, the number held was right, and just what a separate search for breaks called ready had come out. Refusals were right, and equally close optional times went to the later.
- 37 large inputs, of up to 4.4 million items or 301 lists: bursts, drifting rates, one list far ahead, all times equal, and spreads from 0 to the largest Int. A live run gave the same sets, number of leftovers and figures as `form_sets`. The slowest took 9 seconds, for 300 required lists.
- Inputs with several faults at once, and a release of a program that uses delays and every live call under `must only panic explicitly`.

### For the owner to decide
Each of these follows from rules in README.md or NOTES.md, so none is counted as a bug. But each could hurt a user, and all were seen. A and B are required lists 0 and 1.

1. **One mistimed reading can put every set a frame out.** A is 0, 33, … 33000 and B is 33, 66, … 33000, with spread 33. That gives 1,000 exact sets. Stamp just B's last reading 17 earlier, and 999 sets pair the wrong frames, though 1,000 sets with 999 exact are still possible. Only the spreads show it. Should the least total spread be sought?
2. **When two cameras fail together, the healthy scale is blamed.** Take README.md's three cameras and a scale. If the second and third cameras both stop after 30 seconds, `sets_lost` is `[0, 0, 0, 840]` and the scale is named. It has the most holdups too. If both are 16 ms out of step instead, there's no set, `sets_lost` is all 0, and the scale is named again.
3. **One wild time shuts a list out of a live run.** Feed A 0 and then 1,000,000,000,000. Every normal reading of A after that, such as 66, is refused as too early. The only way on is a new matcher. Should a caller be able to limit a jump, or undo one?
4. **README.md's live loop loses readings once a device has a delay.** It calls `promise_all(time)` after each reading. With a delay of 80 for B, feed A 0 and B 80 that way, as they happen. A 33 is then refused, with clock 80, because the promise gave A the late device's stamp. Should there be a promise in corrected time?
5. **A live run can hand out nothing, and hold everything, with no warning.** A reads every 33, and B 16 later. After 100,000 readings each, spread 16 has handed out 99,999 sets. Spread 17 has handed out none, and holds all 200,000 readings. So does spread 10 with an optional list that's never fed or promised.
6. **An optional reading can be dropped though there's room for it.** A is 10, the optional lists are `[7, 14]` and `[15]`, and the spread is 5. The first list attaches 7, so the second's 15 is crowded out. Attaching 14 would have kept both.

## 2027-01-08, second review, at 269fc36
**One bug found, of speed.** No wrong answer was found.

### The bug
**Once a run has had a backlog, `preview()` stays slow, though almost nothing is held.** A scale is offline for an hour, and then the program previews after each frame for an hour:

```stet
import local/timesets { LiveMatcher }

fn main() {
  var matcher = LiveMatcher(4, 10)  // Three cameras, and then a scale.
  for frame in 0..216_000 {
    for camera in 0..3 { matcher.feed(:required(camera), frame * 33) }
    if frame >= 108_000 and frame % 15 == 0 { matcher.feed(:required(3), frame * 33) }
    _ = matcher.take_ready()
    if frame >= 108_100 { _ = matcher.preview() }
  }
}
```
- **What's right:** about a second. The backlog is taken as soon as the scale is back, and `held()` is never over 46 at a preview. README.md says that a preview "matches all that's held, so it's slow when much is". If the scale is promised through the outage, the same readings and previews take 0.8 seconds, with the same `sets_lost` for the scale.
- **What it did:** a release took 113 seconds, nearly all of it in the previews. They don't recover, and the longer the outage, the slower they are. After one of eight hours, each takes 15 ms, against 0.005 ms if the scale was promised. After ten hours, on a busy machine, each took 49 ms, which is longer than a frame.

### What else was tried
All of it was from separate projects that import the package.
- 41 million live runs: every input of two to five lists on a grid of four to nine times, some with repeats, at small spreads and with each split into required and optional. All added up to the answer of `form_sets`, and were fully handed out without `finish`.
- 3,000 inputs of up to nine required and four optional lists, with delays and dropouts, in JavaScript and Wasm releases. Half were built from known sets and sets lost, and gave those. Reversing the required lists or passing one twice changed no set, and live runs with previews agreed.
- Four tasks feeding one matcher, a release for Python, `stet prove deps`, and new claims of a user's about optional members, leftovers, delays and a live loop. All passed.
- Twelve long live runs, with up to 300 optional lists. None took over 8 seconds.
- With no delays, the speed is the same as before they were added (094769b), within the noise.

### For the owner to decide
These add to the six above. Each follows from the documented rules, and was seen.

7. **A preview blames a device that's only late.** A and B read together every 33, with spread 10. B stamps and delivers 2,000 late, and has that delay. At 5,000, the preview has `sets_lost` `[0, 61]`, names B and lists 61 leftovers. At the end nothing is lost. README.md's example prints this figure as "sets lost so far". Should there be figures for just what's final?
8. **Readings that are sent twice make two sets.** Feed A 0 and B 2, and then both again, as a retry would. Both are accepted, and one moment gets two sets, with nothing to show it. An older repeat would be refused. Should a caller be able to refuse repeats?
9. **One stray optional reading can put every attachment a frame out.** A is 0, 33, … 32967, the optional list is 33, 66, … 32967, and the spread is 33. All 999 attachments are exact. Add an optional reading at 32983, and all 999 move to the frame before, to make room for it. This is like 1, but README.md only warns of it for required lists.
10. **A tie between required readings can cost an optional one.** A is `[0, 10]`, B is `[5]`, the optional list is `[-3]` and the spread is 10. The set takes A's 10, and the optional reading has "no set in reach". A's 0 is just as tight, and would have kept it.
