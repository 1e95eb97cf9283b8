# Notes

## Open questions about the spec
None.

## Rules that must always hold
Spreads, reach and breaks go by corrected times. So do the clocks and leftovers in rule 8.

1. Every set has one item from each required list and at most one from each optional list, and all of them are within the allowed spread.
2. No item is used twice, and successive sets move forward in every list.
3. I get as many sets as my required lists could possibly give, whatever optional lists I add.
4. No set's required members could be closer together without moving a set beside it.
5. Every item is either in a set or reported as unused, with a reason that's true.
6. If I make a required list optional and call again, I gain exactly the sets that its `sets_lost` said, so long as another list is still required. No list costs me more sets than the one that's named as the bottleneck.
7. All that a live run hands out, put together, is exactly what one call gives on the accepted readings, however I interleave the lists and whenever I promise or take.
8. Once every list's clock is more than the spread past a break, I can take every set up to that break, and every leftover that's at least the spread before it.
9. A reading or a promise that's refused, for any reason, leaves the run as if it had never been sent. Looking changes nothing either.
10. While breaks keep coming and I keep taking, a live run's memory doesn't grow with its length.
11. A preview's time depends on what's held now, and not on any backlog that I've already taken.
12. If a device stamps everything later by some amount, and I add that amount to its delay, I get the same sets, reasons and figures.
13. Every time that I pass in is as stamped, and so are a leftover's time and the clock in a refusal.
14. A program that imports the package can be released, even with an empty cache.

## Other rules
### Matching
- A set whose spread equals the allowed spread is allowed.
- If an optional item could be attached at an earlier or a later time, and the two are equally close, the later is taken.

### Refusals
- Of several items that are out of order, or whose corrected times don't fit, the first is named. The required lists are checked before the optional ones.
- Of several delays for lists that don't exist, the first in the caller's map is named.

### A live run
- A promise that's earlier than its list's clock is accepted, and does nothing.
- A promise is accepted even if its corrected time wouldn't fit in an Int.
- An optional list's leftover is ready along with the sets up to the same break, since no later reading could change it. Nothing else is ready sooner than rule 8 asks.
- Each take lists its leftovers as the one call does, list by list with the required lists first.
