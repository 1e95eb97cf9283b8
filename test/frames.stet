// The readings that large_previews.stet and tests/previews.tests both feed.

import timesets { ListId, LiveMatcher }

pub const scale = ListId.required(3)

// Three cameras read at every frame, and a scale at every 15th if it's on.
pub fn feed_frame(edit matcher: LiveMatcher, frame: Int, is_scale_on: Bool) {
  for camera in 0..3 { matcher.feed(:required(camera), frame * 33) }
  if is_scale_on and frame % 15 == 0 { matcher.feed(scale, frame * 33) }
}
