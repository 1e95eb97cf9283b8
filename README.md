# timesets
This Stet package lines up the readings of devices that record at different rates, such as three cameras and a scale. You give it a list of times for each device, and the widest *spread* that you allow between readings that belong together. It draws one item from each list to form as many tight, non-overlapping sets as it can, and gives a reason for every item that's left over. A set needs an item from each *required* list, and takes one from each *optional* list where it can.

It can match a whole recording in one call, or [match readings as they arrive](#matching-readings-as-they-arrive). The rules of the one call are [proved](#whats-proved) for every input. A live run's sets are proved valid, but it's [only tested](#whats-only-tested) that they're the same as the one call's.

## Matching a recording
Add the package to a Stet project with `stet add PATH_TO_THIS_FOLDER local/timesets`. Then save this as main.stet, and run `stet run main.stet`.

```stet
import local/timesets

fn main() {
  camera: List<Int> = [0, 33, 66, 100, 133]  // Each reading's time, in milliseconds.
  scale: List<Int> = [30, 104]
  thermometer: List<Int> = [95, 400]

  matching = timesets.form_sets([camera, scale], 10, optional: [thermometer])
  for set in matching.sets {
    (frame, weighing) = (set.required[0], set.required[1])
    Console.print("frame {frame} and weighing {weighing}, spread {set.spread}")
    if set.optional[0] is some(index) { Console.print("  with temperature {index}") }
  }

  for leftover in matching.leftovers {
    Console.print("{leftover.list}, item {leftover.index}: {leftover.reason}")
  }

  if matching.bottleneck is some(list) {
    Console.print("required list {list} costs {matching.sets_lost[list]} sets")
  }
}
```
```text
frame 1 and weighing 0, spread 3
frame 3 and weighing 1, spread 9
  with temperature 0
required list 0, item 0: required list 1 has no item in reach
required list 0, item 2: required list 1 has no item in reach
required list 0, item 4: required list 1 has no item in reach
optional list 0, item 1: no set is in reach
required list 1 costs 3 sets
```
You pass the items' times, in order, and get back their indexes. A time is any Int, in one unit of your choice, so for a Moment pass its `micros()`. A list may be empty. **Readings with the same time are separate, so one that's sent twice counts twice,** in a live run too.

demo/main.stet is a longer program, with three cameras and a scale.

## How it matches
1. It forms as many sets as the required lists allow. The number comes before tightness, so it prefers two loose sets to one exact one.
2. It makes each set as tight as the sets beside it allow, and never loosens one to help others. Of equally tight choices, it takes the latest.
3. It attaches each optional list, in the order given, to as many sets as have room for it within the spread. Only then does each item go as close to a set's middle as its neighbors allow. Optional items count toward the spread, and a list never makes way for one that's passed after it, even if it has another item that would suit both.

**A tie between required items is settled without the optional lists, and can cost an attachment.** With required lists `[0, 10]` and `[5]` and a spread of 10, the set takes the item at 10. An optional item at -3 is then left over, though the item at 0 is just as tight and would have kept it.

## Choosing a spread
Allow no more spread than you can really accept. One that's too wide does two kinds of harm.

**It can pair a reading with the wrong frame.** One mistimed required reading can then leave a long run of sets a frame out, and one stray optional reading can put every attachment a frame out. With frames at 0, 33, 66 and 99 and a spread of 33, optional readings at 33, 66 and 99 attach exactly. Add one at 115, and each moves to the frame before to make room for it. With a spread of 32 they stay. Keep the spread below the time between frames, less however far a reading can be from its own.

**It can leave a live run with no [break](#when-things-are-ready),** so that the first set can depend on the very last reading. Then the matcher waits, and holds every reading until there's a break or you finish. Breaks keep coming if one required list's readings are always more than twice the spread apart.

## What it reports
`form_sets` returns a `Matching`, which has these fields.

| Field | What it holds |
|-|-|
| `sets` | For each set, its `required` and `optional` indexes, its `earliest` time and its `spread`, from its earliest member to its latest. |
| `leftovers` | For each unused item, its `list`, `index`, stamped `time` and `reason`. |
| `holdups` | For each required list, how many unused required items it held up, by having no unused item of its own in reach. |
| `sets_lost` | For each required list, how many more sets there would be if it alone were optional. It's 0 if no other list is required. |
| `bottleneck` | The required list with the most sets lost. A tie, even at 0, goes to the one with the most holdups, and then to the first. It's none if no required item is left over. |

A slow list does cost sets, so it may be named when a faster one has stopped. The times alone can't say which is at fault, so read all of `sets_lost`. Here three cameras run at 30 frames a second and a scale at two readings a second, for ten minutes, with 10 ms allowed.

| The second camera | `sets_lost`, with the scale last | Named |
|-|-|-|
| is 16 ms out of step | `[0, 1200, 0, 0]` | that camera |
| stops after 30 seconds | `[0, 1140, 0, 840]` | that camera |
| stops after five minutes | `[0, 600, 0, 8400]` | the scale |

Even where the scale is named, the healthy cameras show 0 and the stopped one doesn't.

Two lists that fail together can each show 0, since doing without either gains nothing while the other is still required. A healthy list may then be named. The failed lists' `holdups` still count the items that they held up.

Two items are *in reach* of each other if they're within the allowed spread. A leftover gets the first reason that applies.

| Item | Reason | Meaning |
|-|-|-|
| Required | `:no_partner(list)` | That required list has no item in reach. |
| Required | `:partners_taken(list)` | That list has items in reach, but they're all in sets. |
| Required | `:partners_too_far_apart` | Every required list has an unused item in reach, but no choice of those fits in one set. |
| Optional | `:no_set_in_reach` | No set has all of its required members in reach. |
| Optional | `:sets_already_served` | Each set that does has another item from this list. |
| Optional | `:crowded_out` | Each such set with no item from this list has an optional member that's out of reach. |

## Allowing for a device's delay
If a device stamps its readings late, give its list a *delay*, in the unit of the times. It's negative for a device that stamps early, and 0 for a list that's given none. Here a scale stamps each weighing 80 ms after the camera sees the part.

```stet
import local/timesets { ListId, form_sets }

fn main() {
  camera: List<Int> = [0, 33, 66, 100, 133]
  scale: List<Int> = [110, 184, 300]
  delays = Map.of_pairs([(ListId.required(1), 80)])

  matching = form_sets([camera, scale], 10, delays: delays)
  for set in matching.sets {
    Console.print("frame {set.required[0]} and weighing {set.required[1]}, from {set.earliest}")
  }

  for leftover in matching.leftovers {
    if leftover.list == :required(1) { Console.print("unused weighing, stamped {leftover.time}") }
  }
}
```
```text
frame 1 and weighing 0, from 30
frame 3 and weighing 1, from 100
unused weighing, stamped 300
```
Any list can have one, required or optional. A [live run](#matching-readings-as-they-arrive) takes the same map, as in `LiveMatcher(2, 10, delays: delays)`, and keeps it for the whole run.

A reading's *corrected* time is its stamped time less its list's delay. Indexes don't change.

| Corrected | As stamped |
|-|-|
| All that matching goes by: what's within the spread or in reach, what's tightest or closest, the reasons and the figures | Every time that you pass in, including a promise's. `promise_all` gives each list the same stamped time |
| A set's `earliest` and `spread` | A leftover's `time` |
| A live run's breaks, and the clocks and leftovers that are compared with them. So it waits longer for a late device | The clock in a refusal |

## Matching readings as they arrive
A `LiveMatcher` takes one reading at a time, and hands out each set and leftover once no later reading could change it. All that it hands out, put together, is exactly what `form_sets` gives on the accepted readings, however you interleave the lists and whenever you promise or take.

```stet
import local/timesets { Leftover, ListId, LiveMatcher, TimeSet }

const camera = ListId.required(0)
const scale = ListId.required(1)
const thermometer = ListId.optional(0)

fn show(moment: Str, sets: [TimeSet], leftovers: [Leftover]) {
  for set in sets {
    Console.print("{moment}: frame {set.required[0]} and weighing {set.required[1]}")
  }

  for leftover in leftovers {
    Console.print("{moment}: {leftover.list}, item {leftover.index} is left over")
  }
}

fn main() {
  var matcher = LiveMatcher(required_lists: 2, max_spread: 10, optional_lists: 1)
  readings = [
    (camera, 0),
    (scale, 30),
    (camera, 33),
    (camera, 66),
    (thermometer, 95),
    (camera, 100),
    (scale, 104),
    (camera, 133),
  ]

  for (list, time) in readings {
    matcher.feed(list, time)

    // These arrive in order of their stamps, so no list can still have an earlier one.
    matcher.promise_all(time)
    ready = matcher.take_ready()
    show("at {time}", ready.sets, ready.leftovers)
  }

  _ = matcher.feed(scale, 120) catch refusal { Console.print("refused: {refusal}") }
  Console.print("{matcher.held()} held, and sets lost if it ended now: {matcher.preview().sets_lost}")

  rest = matcher.finish()
  show("at the end", rest.sets, rest.leftovers)
}
```
```text
at 30: required list 0, item 0 is left over
at 66: frame 1 and weighing 0
at 95: required list 0, item 2 is left over
at 133: frame 3 and weighing 1
refused: required list 1 can't have a reading before 133
1 held, and sets lost if it ended now: [0, 3]
at the end: required list 0, item 4 is left over
```
**This loop is only safe if readings arrive in order of their stamped times, across all the lists.** Otherwise its promise is false, and a good reading is refused as too early. If a device stamps ahead but delivers at once, use [the loop for corrected order](#promising-with-delays). If you know neither order, promise each list only what you know of its own device.

| Call | What it does |
|-|-|
| `LiveMatcher(required_lists, max_spread, optional_lists, delays, longest_jump)` | Starts a run, with that many lists of each kind. The last three can be left out. |
| `feed(list, time)` | Adds a reading, unless it's [refused](#refusals), and returns its index. Indexes count each list's accepted readings from 0, for the whole run. |
| `promise(list, time)`, `promise_all(time)` | Says that one list, or every list, has no more readings before that time. |
| `take_ready()` | Hands out the `sets` and `leftovers` that are ready. Each comes once and is final. Sets come in order, and so do each list's leftovers. |
| `held()` | Counts the readings that were accepted and haven't been handed out. |
| `preview()` | Returns what `finish` would now, and changes nothing. It matches all that's held, so it's slow when much is. A backlog that you've taken doesn't slow it. |
| `finish()` | Returns what wasn't taken, with the `holdups`, `sets_lost` and `bottleneck` of the whole run. A program that uses the matcher afterwards doesn't compile. |

A list's *clock* is the latest time fed or promised for it. It starts at the least Int, and never moves back.

**A preview's leftovers and figures aren't final.** It's what finishing now would give, so readings whose partners are still to come count as left over, and a device that's only late is blamed for them. Its `sets_lost` and `holdups` can fall again, and its `bottleneck` can change or go. If two devices read together every 33 ms and one delivers 2,000 ms late, a preview says that it costs about 60 sets, even with that delay given, though none is ever lost.

### When things are ready
A *possible set* is one reading from each required list, with any optional ones, all within the spread. A time is a *break* if no possible set has one member at or before it and another after it. Once every list's clock is more than the spread past a break, every set up to that break is ready. So is every leftover that's at least the spread before it. Optional lists' clocks count too, so keep promising for any device that's slow or has stopped. Whether there are breaks depends on [the spread](#choosing-a-spread).

### Promising with delays
Promises are in stamped time, so what you can promise depends on the order that readings arrive in.
- If each device delivers as late as it stamps, they arrive in stamped order, and [the first loop](#matching-readings-as-they-arrive) is safe. The one below isn't, since it would promise away readings that are still on their way.
- If the devices deliver at once and only their stamps are off, they arrive in corrected order. Then `promise_all(time)` would give one device another's stamp, and lose its next readings. Promise each list the stamp that its own device would give that moment, as below.

```stet
import local/timesets { Leftover, ListId, LiveMatcher, TimeSet }

const camera = ListId.required(0)
const scale = ListId.required(1)

fn show(moment: Str, sets: [TimeSet], leftovers: [Leftover]) {
  for set in sets {
    Console.print("{moment}: frame {set.required[0]} and weighing {set.required[1]}")
  }

  for leftover in leftovers {
    Console.print("{moment}: {leftover.list}, item {leftover.index} is left over")
  }
}

fn main() {
  lists = [camera, scale]  // Every list, including any that's optional.
  delays = Map.of_pairs([(scale, 80)])
  var matcher = LiveMatcher(required_lists: 2, max_spread: 10, delays: delays)
  readings = [(camera, 0), (scale, 80), (camera, 33), (scale, 113), (camera, 66), (scale, 146)]

  for (list, time) in readings {
    matcher.feed(list, time)

    // These arrive in corrected order, so no list can still have an earlier corrected time.
    now = time - (delays.get(list) else 0)
    for other in lists { matcher.promise(other, now + (delays.get(other) else 0)) }

    ready = matcher.take_ready()
    show("at {now}", ready.sets, ready.leftovers)
  }

  rest = matcher.finish()
  show("at the end", rest.sets, rest.leftovers)
}
```
```text
at 33: frame 0 and weighing 0
at 66: frame 1 and weighing 1
at the end: frame 2 and weighing 2
```

### Surviving wild times
If a glitch sends one time from far in the future, that list's clock moves past all of its normal readings, and shuts them out. Times alone can't tell a glitch from a long gap, so give the run a *longest jump*, which is how far one reading may move its list's clock.

```stet
import local/timesets { ListId, LiveMatcher }

const camera = ListId.required(0)
const scale = ListId.required(1)
const glitch = 1_000_000_000_000

fn main() {
  var matcher = LiveMatcher(required_lists: 2, max_spread: 10, longest_jump: 1000)
  readings = [(camera, 0), (scale, 2), (camera, glitch), (scale, 35), (camera, 66), (scale, 68)]
  for (list, time) in readings {
    _ = matcher.feed(list, time) catch refusal {
      Console.print("refused: {refusal}")
      continue  // Promising a wild time would shut every list out.
    }

    matcher.promise_all(time)
  }

  // The line really did stop for a minute.
  matcher.promise_all(60_000)
  matcher.feed(camera, 60_001)
  matcher.feed(scale, 60_003)

  for set in matcher.finish().sets {
    Console.print("frame {set.required[0]} and weighing {set.required[1]}")
  }
}
```
```text
refused: the reading for required list 0 is too far ahead of its clock, 2
frame 0 and weighing 0
frame 1 and weighing 2
frame 2 and weighing 3
```
Promises aren't limited, so after a true gap, promise and feed again. Until you do, that list can't go on, however far the others have come. The one limit serves every list, so make it longer than the slowest device's usual gap. A wild time that's within it is accepted, and shuts that list's readings out until they catch up.

A list whose clock is still the least Int, as it is at the start, has no limit. Nor has a run that gives no longest jump. **So a wild first reading still shuts its list out, and so does a wild promise.** If you know when the run starts, promise that time first, and the first readings are limited too.

## Refusals
`form_sets` and `LiveMatcher(…)` refuse bad input by failing with an `InputError`. If several of these apply, you get the first.

| `InputError` | From | When |
|-|-|-|
| `:no_required_list` | Both | No list is required. |
| `:negative_spread` | Both | The allowed spread is negative. |
| `:unsorted(list, index)` | `form_sets` | That item is earlier than the one before it. |
| `:no_list_for_delay(list)` | Both | There's a delay, even of 0, for a list that doesn't exist. |
| `:out_of_range(list, index)` | `form_sets` | That item's corrected time doesn't fit in an Int. |
| `:negative_jump` | `LiveMatcher(…)` | The longest jump is negative. |

A live run refuses a reading or a promise by failing with a `FeedError`, and again you get the first that applies. You can go on, and the run is as if it had never been sent.

| `FeedError` | From | When |
|-|-|-|
| `:no_such_list(list)` | `feed`, `promise` | That list doesn't exist. |
| `:too_early(list, clock)` | `feed` | The reading is before its list's clock. One at exactly the clock is accepted. |
| `:out_of_range(list)` | `feed` | The reading's corrected time doesn't fit in an Int. |
| `:too_far_ahead(list, clock)` | `feed` | The reading is more than the [longest jump](#surviving-wild-times) past its list's clock, both as stamped, and that clock isn't the least Int. One that's exactly that far past is accepted. |

A program that gives no delays never gets `:no_list_for_delay` or `:out_of_range`, and one that gives no longest jump never gets `:negative_jump` or `:too_far_ahead`. But a `match` on every case still needs an arm for each.

## Time and memory
The time that `form_sets` takes grows about in step with the number of items, however wide the spread, and with the number of lists. A hundred lists of 3,000 items that never match take from 1 to 7 seconds.

A live run's time grows in step with the number of readings, with breaks or without, and each reading also takes time for each list. It can be quicker than `form_sets` if many readings are left over. If none are, or there's no break, it takes at most about four times as long.

Each of these inputs is ten hours long. The times are from one machine, and the live runs take after each reading.

| Input | Spread | Items | `form_sets` | A live run |
|-|-|-|-|-|
| Cameras every 16, 32 and 40 ms, a scale every 100 ms and an optional thermometer every second, all with jitter | 45 ms | 4.7 million | 2.6 s | Not timed |
| Cameras every 17, 33 and 40 ms and a scale every 100 ms, with many readings left over | 20 ms | 4.5 million | 1.7 s | 0.7 s |
| The same readings, with a spread that leaves no break | 200 ms | 4.5 million | 2.2 s | 2.8 s |
| Four devices every 33 ms, with nearly every reading in a set | 10 ms | 4.4 million | 0.2 s | 0.6 s |

While breaks keep coming and you keep taking, a live run's memory doesn't grow with its length, though a list that runs ahead is held until the others' clocks catch up. **A live run keeps the memory that its largest backlog needed until it finishes.** It also keeps a count for each pair of required lists.

## What's proved
These hold for every input, with any delays, and go by corrected times unless they say otherwise. The last group is about a `LiveMatcher`, and the others are proved only of `form_sets`. The claims are in timesets.stet, proved.stet and live/matcher.stet, and the files whose names end in rules.stet define their terms.

**The sets**
- Each set has one item from each required list, and at most one from each optional list.
- A set's reported earliest time and spread are exact, and the spread is never more than allowed, counting its optional members.
- Successive sets move forward in every list, so no item is used twice.
- The number of sets is the greatest possible.
- No set's required members could be closer together, unless a set beside it moved. Of equally tight choices, it has the latest.

**Optional lists**
- They never change the number of sets, which required items are in them, the sets lost or the bottleneck.
- Each is attached to as many sets as the required members and the optional lists before it leave room for.
- No attached item could be swapped for one that's closer to its set's middle, or moved to a set whose middle is closer, unless another attachment from its list moved. The middle is that of the members that the set had before that list's turn.

**The report**
- Every item is in a set or among the leftovers, and never both. The leftovers are real items with their stamped times, listed once each, list by list and in order.
- Each leftover's reason is true as [its table](#what-it-reports) gives it, is the first that applies, and names the first list that it could.
- The unused required items couldn't form another set, and no unused optional item fits a set that lacks one from its list.
- The holdups, the sets lost and the bottleneck are as described above, and no list's sets lost are negative.
- If you make a list optional and call again, you gain exactly the sets that its figure said, so long as another list is still required and the others keep their delays.
- No list costs more sets than the one that's named. If none is named, none costs any.

**Delays**
- If a device stamps everything later by some amount, and you add that amount to its delay, you get the same sets, unused items, reasons and figures.

**Refusals**
- A call is refused if it has one of [the faults above](#refusals), and never otherwise. The fault that it names is really there, and a delay is only blamed if nothing else is wrong.
- A call always ends, and never panics, unless memory runs out.

**A live run**
- A start, a reading or a promise is refused if it has one of [the faults above](#refusals), and never otherwise. The refusal names the true fault, list and stamped clock. A refused reading or promise changes nothing.
- With a longest jump, no reading moves a clock by more than that, unless the clock was still the least Int. A reading is only called too far ahead, and a longest jump negative, if nothing else is wrong.
- An accepted reading gets its list's next index. Clocks move only as described above, and taking doesn't change them.
- Each set that's handed out has an accepted reading from each required list, and at most one from each optional list. Each is at or after the set's `earliest`, by no more than its `spread`, and that's never more than allowed.
- Successive sets move forward in every list, even from one take to the next, so no reading is in two sets.
- Taking, previewing and finishing always end.

### Where the proofs stop
- A live run's sets are proved valid, but not that it finds them all or accounts for every reading. It's only tested that it gives the same sets, leftovers and figures as `form_sets`, gives them as soon as they're ready, and counts what it holds. It isn't proved never to panic.
- Tightness and closeness are proved of one set or attachment at a time. Moving several at once might make them far tighter, as when [a long run of sets or attachments is a frame out](#how-it-matches).
- An optional list doesn't make way for a later one, so the total of all the lists' attachments may not be the greatest possible.
- The proofs don't say which of two equally close attachments is made, or which fault is named if an input has several, except as they say above of delays and jumps.
- They don't cover printed words, time or memory.

### In your own program
Your first release proves the package again, which takes about a minute. Your own claims can then rely on it, including `claim never panics` and `claim terminates`. But Stet rejects a call of `form_sets` under the lines `must not panic` and `must terminate`, which don't use those proofs. `must only panic explicitly` accepts it, and the live matcher too. Your claims can rely on what's proved of a live run, which doesn't include `never panics`.

## What's only tested
- Tests check the words that each reason and refusal prints as, which of two equally close times is attached, and which of several faults is named. They also check the figures for the three cameras, and the demo's output.
- test/readme.sh runs and releases the examples above in a new project.
- The loops for stamped and for corrected order are tested to lose no reading. test/readme_loop.sh cuts them out of this file, and runs them on random readings and delays.
- test/importer.sh checks that another project can prove its own claims from this package's.
- The time that `form_sets` takes is tested by test/large.stet, which runs millions of items in awkward shapes, and fails if one takes over a minute. The memory that it uses isn't tested.
- A live run is tested to add up to the answer of `form_sets`, to keep back nothing that's ready and to count what it holds. Random runs, with and without delays and a longest jump, mix readings, promises, refusals and takes. After each take they're compared with `form_sets`, and with a search of every possible set for the last break.
- A live run's time and memory are tested too. test/large_live.stet and test/large_live_wide.stet feed ten hours of readings in six shapes, and allow each a minute. The first allows 1 MB to four that have breaks, one with a stopped camera and one with a late scale, and five times the time of `form_sets` to three cameras and a scale.
- To check that a backlog doesn't slow later previews, test/large_previews.stet times them after two kinds of hour-long backlog. In random runs with other kinds too, a preview may allocate at most twice what it would in a new run that holds the same readings.

In case a claim is worded wrongly, the answers are also compared with brute-force searches and plain counts. Those use short lists, up to six required and three optional, with times on both sides of 0. Other tests shift and stretch such inputs to the ends of the Ints, and expect the same matches.
