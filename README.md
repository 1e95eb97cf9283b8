# timesets
Draws one item from each of several timestamped lists to form tight, non-overlapping sets.
