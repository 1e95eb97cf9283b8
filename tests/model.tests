// Small inputs, and slow searches that say what's right for them. They're written from the spec,
// and call nothing of the package's.

import random

// With so few times, items often tie or compete for a partner.
pub type Time = Int where -4 <= it <= 15
pub type Spread = Int where 0 <= it <= 16
pub type Times = List<Time> where it.size <= 6
pub type RequiredLists = List<Times> where 1 <= it.size <= 3
pub type OptionalLists = List<Times> where it.size <= 3

pub data Call { required: List<List<Int>>, max_spread: Int, optional: List<List<Int>> }

// Calls with four to six required lists, and times on both sides of 0. Of that many generated
// lists, one would nearly always be empty, and there would be no sets to check.
pub fn calls_with_many_lists(seed: u64) -> List<Call> {
  var rng = random.new(seed), calls = List<Call>()

  // A search tries every choice of items, so the more lists there are, the shorter they have to be.
  for (lists, most_items) in [(4, 5), (4, 4), (5, 4), (6, 3)] {
    required = crowded_lists(edit rng, lists, most_items)
    optional = crowded_lists(edit rng, 3, 5)
    calls.push(Call { required, max_spread: 1 + rng.below(8), optional })
  }

  calls
}

fn crowded_lists(edit rng: random.Rng, count: Size, most_items: Int) -> List<List<Int>> {
  List.filled_by(count, _ => {
    List.filled_by(2 + rng.below(most_items - 1), _ => Int(rng.below(13)) - 6).sorted()
  })
}

// Generated lists are in any order, so this sorts them.
pub fn Call.sorted(required: RequiredLists, max_spread: Spread, optional: OptionalLists) -> Call {
  Call { required: in_order(required), max_spread, optional: in_order(optional) }
}

fn in_order(lists: [Times]) -> List<List<Int>> {
  lists.map(times => times.map(time => Int(time)).sorted())
}

pub fn times_at(lists: [List<Int>], picks: [Size]) -> List<Int> {
  List.filled_by(lists.size, list => lists[list][picks[list]])
}

pub fn spread_of(times: [Int]) -> Int {
  sorted = times.sorted()
  sorted[sorted.size - 1] - sorted[0]
}

pub fn is_before(first: [Size], second: [Size]) -> Bool {
  every list in 0..first.size { first[list] < second[list] }
}

// Every choice of one item from each list that's within the spread, in dictionary order.
pub fn possible_sets(lists: [List<Int>], max_spread: Int) -> List<List<Size>> {
  var choices: List<List<Size>> = [[]]
  for times in lists {
    choices =
      choices.flat_map(choice => List.filled_by(times.size, index => choice + [Size(index)]))
  }

  choices.filter(choice => spread_of(times_at(lists, choice)) <= max_spread)
}

// The choices that could replace `chain[at]` without moving the ones beside it.
pub fn between_neighbors(choices: [List<Size>], chain: [List<Size>], at: Size) -> List<List<Size>> {
  choices
    .filter(choice => at == 0 or is_before(chain[at - 1], choice))
    .filter(choice => at + 1 == chain.size or is_before(choice, chain[at + 1]))
}

// The longest run of choices in which each is wholly before the next. They're in dictionary order.
pub fn longest_chain(choices: [List<Size>]) -> Int {
  var ending_at = List<Int>()
  for at, choice in choices {
    var longest = 1
    for earlier in 0..at {
      if is_before(choices[earlier], choice) { longest = max(longest, ending_at[earlier] + 1) }
    }

    ending_at.push(longest)
  }

  ending_at.max() else 0
}

// Every list of up to `size` times below `limit` that's in order.
pub fn all_lists(size: Int, limit: Int) -> List<List<Int>> {
  var lists: List<List<Int>> = [[]]
  for _ in 0..size {
    longer = lists.flat_map(times => List.filled_by(limit, time => times + [time]))
    for times in longer {
      if times.is_sorted() { _ = lists.push_unique(times) }
    }
  }

  lists
}

// The times of each list's items that are in none of the sets.
pub fn spare_times(lists: [List<Int>], sets: [List<Size>]) -> List<List<Int>> {
  var spare = copy lists
  for set in reverse sets {
    for list, index in set { _ = spare[list].remove(index) }
  }

  spare
}

pub fn reaches(times: [Int], time: Int, max_spread: Int) -> Bool {
  times.any(other => (other - time).abs() <= max_spread)
}

pub fn all_but(lists: [List<Int>], left_out: Size) -> List<List<Int>> {
  lists[..left_out] + lists[left_out + 1..]
}

// For each list, the most sets that the others could form, less the most that they all could.
pub fn sets_lost(lists: [List<Int>], max_spread: Int) -> List<Int> {
  if lists.size == 1 { return [0] }
  formed = longest_chain(possible_sets(lists, max_spread))
  List.filled_by(lists.size, list => {
    longest_chain(possible_sets(all_but(lists, list), max_spread)) - formed
  })
}

// Of the lists with the most sets lost, the first with the most holdups.
pub fn bottleneck(lost: [Int], holdups: [Int]) -> Size? {
  tied = List.filled_by(lost.size, list => Size(list)).filter(list => lost[list] == lost.max())
  most = tied.map(list => holdups[list]).max()
  tied.filter(list => holdups[list] == most).first()
}

// For each possible set, with any choice of optional members, the times of its first and last.
pub fn possible_spans(call: Call) -> List<(Int, Int)> {
  var spans: List<(Int, Int)> = [(Int.max_value(), Int.min_value())]
  for times in call.required { spans = with_one_of(times, spans, call.max_spread) }
  for times in call.optional { spans += with_one_of(times, spans, call.max_spread) }

  spans
}

fn with_one_of(times: [Int], spans: [(Int, Int)], max_spread: Int) -> List<(Int, Int)> {
  var wider = spans
    .flat_map(((first, last)) => times.map(time => (min(first, time), max(last, time))))
    .filter(((first, last)) => last - first <= max_spread)
    .sorted()
  wider.dedup()
  wider
}

// The latest time up to the limit that no possible set has members on both sides of.
pub fn last_break(call: Call, limit: Int) -> Int {
  spans = possible_spans(call)
  var time = limit
  while spans.any(((first, last)) => first <= time < last) { time -= 1 }

  time
}

// A delay for each of the call's lists, with the required ones first. Some are 0, some are within
// the spread, and some are as long as the recording or far longer.
pub fn random_delays(call: Call, edit rng: random.Rng) -> List<Int> {
  List.filled_by(call.required.size + call.optional.size, _ => {
    longest = [0, 4, 20, 200][rng.below(4)]
    rng.below(2 * longest + 1) - longest
  })
}

// The call with each list's times later by its own amount. The required lists' amounts come first.
pub fn shifted(call: Call, amounts: [Int]) -> Call {
  var lists = call.required + call.optional
  for list, edit times in lists {
    for edit time in times { time += amounts[list] }
  }

  Call { ..call, required: lists[..call.required.size], optional: lists[call.required.size..] }
}
