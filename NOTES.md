# Notes

## Open questions about the spec
- **How tight is "tightens each where neighbors allow"?** Here no set's required members can be closer together while the sets beside it stay as they are. The sum of all the spreads may not be the least possible, and a set is never given up to tighten others.
  - So one mistimed reading can leave every set before it a frame out. `[0, 33, 66, 99]` and `[31, 64, 82]`, with 33 allowed, give spreads of 31, 31 and 16, where 2, 2 and 17 are possible. With 1,000 such frames, 999 sets have 31 in place of 2.
  - The alternative is the least total spread, which would loosen one set for the sake of others, and needs a different search.
- **Does an optional reading count toward the spread?** Here it does, since no set may exceed the allowed spread. So two optional lists can compete for a set's room, and the one that's passed first wins.
  - It wins even if it has another item that would suit both. For a set at 10, with 5 allowed, `[6, 14]` attaches 14 and crowds out `[6]`. The alternative is to attach all the lists together, for the greatest total.
- **What is it to "hold things up"?** Here a required list holds up an unused item of another required list when it has no unused item of its own within the allowed spread of that one.
  - That tends to name the slowest list, even if another is at fault. Cameras at `[0, 40, 80, 120]` and `[20, 60, 100, 140]`, with 5 allowed, can form no set, but a scale at `[40]` is named. The alternative is to name the list that would free the most sets if it were optional.

## Rules that must always hold
1. Every set has one item from each required list, and at most one from each optional list.
2. No set exceeds the allowed spread, counting its optional members.
3. No item is used twice, and successive sets move forward in every list.
4. I get as many sets as my required lists could possibly give.
5. Adding an optional list never costs me a set.
6. No set's required members could be closer together without moving a set beside it.
7. Every item is either in a set or reported as unused, with a reason that's true.

## Other rules
- The caller says which lists are optional by passing them apart from the required ones, so a set's required members never have to be unwrapped.
- Times are Ints in any one unit. They may be negative or repeat, and items with the same time are separate items.
- A set whose spread equals the allowed spread is allowed.
- A call with no required list, a negative spread and an unsorted list are refused, and the first of those faults is named. The required lists are checked before the optional ones. An empty list is accepted.
- Of equally tight choices for a set, the latest is taken.
- Optional lists have no say in which required items are matched.
- Each optional list is attached to as many sets as the lists before it leave room for. Only then is each of its items brought as close to a set's middle as its neighbors allow. Of an earlier and a later time that are equally close, the later is taken.
- If several required lists could be named in an item's reason, the first is.
