// All the required items in one list, in order of time.

pub data Entry { time: Int, list: Size }

pub fn timeline_of(lists: [List<Int>]) -> List<Entry> {
  claim is_timeline(result, lists)

  var timeline = List<Entry>()
  for list, times in lists {
    invariant every done in 0..list { covers(timeline, done, lists[done]) }

    for time in times {
      invariant every entry in timeline { entry.list < lists.size }

      timeline.push(Entry { time, list })
    }
  }

  timeline.sort_by_int(entry => entry.time)
  timeline
}

pub spec fn is_timeline(timeline: [Entry], lists: [List<Int>]) -> Bool {
  opaque
  (every entry in timeline { entry.list < lists.size })
    and (every list in 0..lists.size { covers(timeline, list, lists[list]) })
    and is_in_order(timeline)
}

pub spec fn is_in_order(timeline: [Entry]) -> Bool {
  every later in 0..timeline.size {
    every earlier in 0..later { timeline[earlier].time <= timeline[later].time }
  }
}

pub spec fn covers(timeline: [Entry], list: Int, times: [Int]) -> Bool {
  every index in 0..times.size {
    any entry in timeline { entry.list == list and entry.time == times[index] }
  }
}
