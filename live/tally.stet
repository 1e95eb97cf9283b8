// Counts the sets that the other required lists could form without each one, as the window slides.
//
// Those sets can cross a break, as they do all the time when one device has stopped. So unlike the
// real sets, they can't be counted from one break to the next and added up.

pub type Tally {
  // One for each required list, which it does without.
  counters: List<Counter>,
}

// Forms a set as soon as each of its lists has an unused reading in the window, from the oldest
// ones. Those are the sets that `earliest_sets` would form, so there are as many as possible.
type Counter {
  // For each required list, how many readings in the window are unused. They're its newest ones.
  unused: List<Size>,
  // How many lists have none, apart from the one that's left out.
  lacking: Size,
  sets: Size = 0,
}

pub fn Tally.new(required_lists: Size) -> Tally {
  Tally {
    counters: List.filled_by(required_lists, _ => Counter {
      unused: List.filled(required_lists, 0),
      lacking: required_lists - 1,
    }),
  }
}

pub spec fn Tally.lists(self) -> Int { @counters.size }

// A reading of this required list has come into the window.
pub fn Tally.enter(edit self, list: Size) {
  for left_out, edit counter in @counters {
    if left_out == list { continue }
    if counter.unused[list] == 0 { counter.lacking -= 1 }
    counter.unused[list] += 1
    if counter.lacking == 0 { counter.form_set(left_out) }
  }
}

// This required list's oldest reading has left the window, which still has `remaining` of them.
pub fn Tally.leave(edit self, list: Size, remaining: Size) {
  for edit counter in @counters {
    if counter.unused[list] > remaining { counter.remove_oldest(list) }
  }
}

// `formed` is the number of sets that all the lists form together.
pub fn Tally.sets_lost(self, formed: Size) -> List<Int> {
  if @counters.size == 1 { return [0] }
  @counters.map(counter => counter.sets - formed)
}

fn Counter.form_set(edit self, left_out: Size) {
  @sets += 1
  for list in 0..@unused.size {
    if list != left_out { @remove_oldest(list) }
  }
}

fn Counter.remove_oldest(edit self, list: Size) {
  @unused[list] -= 1
  if @unused[list] == 0 { @lacking += 1 }
}
