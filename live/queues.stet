// A Deque keeps the room that it needed at its longest, and a plain copy of it copies all of that
// room. This takes time for just the items that it has now.
pub fn compact_copy<T: Copy + Owned>(items: Deque<T>) -> Deque<T> {
  Deque.of(List.filled_by(items.size, at => items[at]))
}
