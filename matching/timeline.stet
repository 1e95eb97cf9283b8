// All the required items in one list, in order of time.

pub data Entry { time: Int, list: Size }

pub fn timeline_of(lists: [List<Int>]) -> List<Entry> {
  var timeline = List<Entry>()
  for list, times in lists {
    for time in times { timeline.push(Entry { time, list }) }
  }

  timeline.sort_by_int(entry => entry.time)
  timeline
}
