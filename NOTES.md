# Notes

## Open questions about the spec
None.

## Rules that must always hold
Spreads, reach and breaks go by corrected times. So do the clocks and leftovers in rule 11.

1. Every set has one item from each required list, and at most one from each optional list.
2. No set exceeds the allowed spread, counting its optional members.
3. No item is used twice, and successive sets move forward in every list.
4. I get as many sets as my required lists could possibly give.
5. Adding an optional list never costs me a set.
6. No set's required members could be closer together without moving a set beside it.
7. Every item is either in a set or reported as unused, with a reason that's true.
8. If I make a required list optional and call again, I gain exactly the sets that its `sets_lost` said, so long as another list is still required.
9. No list costs me more sets than the one that's named as the bottleneck.
10. All that a live run hands out, put together, is exactly what one call gives on the accepted readings, however I interleave the lists and whenever I promise or take.
11. Once every list's clock is more than the spread past a break, I can take every set up to that break, and every leftover that's at least the spread before it.
12. A refused reading or promise changes nothing, and nor does looking.
13. While breaks keep coming and I keep taking, a live run's memory doesn't grow with its length.
14. A program that imports the package can be released.
15. If a device stamps everything later by some amount, and I add that amount to its delay, I get the same sets, reasons and figures.
16. A program that gives no delays, or no longest jump, has the same answers and speed as if the package had none. It works unchanged, except that one that lists every kind of refusal may have to add the new ones.
17. Every time that I pass in is as stamped, and so are a leftover's time and the clock in a refusal.
18. A reading that's refused as too far ahead leaves the run as if it had never been sent.
19. A preview's time depends on what's held now, and not on any backlog that I've already taken.

## Other rules
- The caller says which lists are optional by passing them apart from the required ones, so a set's required members never have to be unwrapped.
- Times are Ints in any one unit. They may be negative or repeat, and items with the same time are separate items.
- A set whose spread equals the allowed spread is allowed.
- A call with no required list, a negative spread and an unsorted list are refused, and the first of those faults is named. The required lists are checked before the optional ones. An empty list is accepted.
- A delay for a list that doesn't exist is refused, even a delay of 0, but only if none of those faults applies. Of several, the first in the caller's map is named. A corrected time that doesn't fit is the last fault to be looked for, and the first such item is named.
- A set is as tight as the sets beside it allow. The least total spread isn't sought, so no set is loosened or given up to tighten others.
- Of equally tight choices for a set, the latest is taken.
- Optional lists have no say in which required items are matched, in the sets lost or in the bottleneck.
- An optional reading counts toward the spread, so two optional lists can compete for a set's room. A list never makes way for one that's passed after it, even if it has another item that would suit both.
- Each optional list is attached to as many sets as the lists before it leave room for. Only then is each of its items brought as close to a set's middle as its neighbors allow. Of an earlier and a later time that are equally close, the later is taken.
- If several required lists could be named in an item's reason, the first is.
- A required list's sets lost are the greatest number of sets that the other required lists could form at the same spread, less the number formed now. The figure is never negative, and is 0 if only one list is required.
- The bottleneck is the required list with the most sets lost. Among those that tie, even at 0, it's the one with the most holdups, and then the first. It's none when no required item is left over.
- A slow list costs sets, so it may be named when a faster one has stopped. The package doesn't guess which is at fault.
- A live matcher checks its start as the one call does, so having no required list is named before a negative spread, and that before a delay for a list that doesn't exist. A negative longest jump is refused too, but only if nothing else is wrong.
- A reading at exactly its list's clock is accepted. A promise that's earlier than the clock is accepted too, and does nothing.
- A promise for every list gives each the same stamped time, whatever its delay. A promise is accepted even if its corrected time wouldn't fit in an Int.
- A reading that's before its list's clock is refused as too early, even if its corrected time wouldn't fit either.
- A reading that's more than the longest jump past its list's clock, both as stamped, is refused as too far ahead, unless another refusal applies. One that's exactly that far past is accepted. Promises aren't limited.
- A list whose clock is the least Int has no limit on its jump, even if it has had a reading or a promise at that time.
- A list that hasn't been heard from has the least Int as its clock. So no reading is too early for it, and whatever it could still change isn't ready until it has a reading or a promise. That goes for optional lists too.
- An optional list's leftover is ready along with the sets up to the same break, since no later reading could change it. Nothing else is ready sooner than rule 11 asks.
- Each take lists its leftovers as the one call does, list by list with the required lists first.
- A reading is held until it's taken, even if it's ready. Asking what finishing would give leaves out the sets and leftovers that were taken, but its figures are for the whole run.
