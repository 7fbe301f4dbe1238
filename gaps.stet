// The stops as the searches see them. Times here are plain microseconds of running time, which is a
// clock that stands still during each stop. A switch then simply takes its time, a stop is a point
// that no work may cross, and any time that isn't spent on work is lost.
import ./plan { Plan }

// The time between two stops. Within it, the real clock is ahead by `stopped`.
pub data Gap { begin: Int, end: Int, stopped: Int }

// Each gap begins where the one before it ends. The first has no beginning, and the last no end.
pub type Gaps { pub readonly list: List<Gap> }

// Running time is set so that it agrees with the real clock at the plan's `free_at`.
pub fn Gaps.of(plan: Plan) -> Gaps {
  var list = List<Gap>(), begin = Int.min_value(), stopped = 0
  for stop in plan.stops.left_at(plan.free_at) {
    pause = max(stop.begin, plan.free_at)
    end = pause.micros() - stopped
    list.push(Gap { begin, end, stopped })
    begin = end
    stopped += (stop.end - pause).micros()
  }

  list.push(Gap { begin, end: Int.max_value(), stopped })
  Gaps { list }
}

pub fn Gaps.has_stops(self) -> Bool { @list.size > 1 }

pub fn Gaps.has_stop_after(self, time: Int) -> Bool { time < @list[@list.size - 1].begin }

pub fn Gaps.index_at(self, time: Int) -> Size { @list.partition_point(gap => gap.end <= time) }

// Returns what the real clock says when work starts at that running time.
pub fn Gaps.clock(self, time: Int) -> Int { time + @list[@index_at(time)].stopped }

// Returns the last running time at which the real clock isn't yet past that one.
pub fn Gaps.deadline(self, clock: Int) -> Int {
  gap = @list[@list.partition_point(gap => gap.end <= clock - gap.stopped)]
  if clock - gap.stopped < gap.begin { gap.begin - 1 } else { clock - gap.stopped }
}

// Returns the first time from `ready` on at which that much work can be done in one go.
pub fn Gaps.first_fit(self, ready: Int, work: Int) -> Int {
  if not @has_stop_after(ready) { return ready }
  var start = ready, i = @index_at(ready)
  while start + work > @list[i].end {
    start = @list[i].end
    i += 1
  }

  start
}

// Returns the last such time that's no later than `limit`.
pub fn Gaps.last_fit(self, limit: Int, work: Int) -> Int {
  var i = @index_at(limit)
  while min(limit, @list[i].end - work) < @list[i].begin { i -= 1 }
  min(limit, @list[i].end - work)
}
