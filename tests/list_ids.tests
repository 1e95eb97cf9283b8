// The ids that tests know their lists by.

import timesets { ListId }

pub const a = ListId.required(0)
pub const b = ListId.required(1)
pub const t = ListId.optional(0)

// The id at each position among all the lists, where the required ones come first.
pub fn all_ids(required_lists: Size, optional_lists: Size) -> List<ListId> {
  List.filled_by(required_lists, list => ListId.required(list))
    + List.filled_by(optional_lists, list => ListId.optional(list))
}

// Takes a delay for each position, and leaves out those that are 0.
pub fn delays_by_id(ids: [ListId], delays: [Int]) -> Map<ListId, Int> {
  var named = Map<ListId, Int>()
  for list, delay in delays {
    if delay != 0 { named[ids[list]] = delay }
  }

  named
}
