// The times at which the machine stands still, and what they do to work and to switches.

part proofs/stops

import ./routes { Span }

pub const first_moment = Moment.epoch() - Duration.from_seconds(Int.max_value())
pub const last_moment = Moment.epoch() + Duration.from_seconds(Int.max_value())

// It lasts from `begin` up to, but not including, `end`.
pub data Stop { begin: Moment, end: Moment } where begin < end

// Every plan has the stops, so the list is shared and not copied.
pub type Stops { pub readonly list: Frozen<List<Stop>> = Frozen.of([]) }
  // They're in order, and no two overlap or touch.
  claim every j in 0..@list.size {
    every i in 0..j { @list[i].end < @list[j].begin }
  }

pub fn Stops.new() -> Stops { Stops {} }

// Returns the stops with one more, which is joined to those that it overlaps or touches.
pub fn Stops.with_stop(self, stop: Stop) -> Stops {
  claim every moment: Moment {
    result.covers(moment) == (@covers(moment) or stop.begin <= moment < stop.end)
  }

  first = @list.partition_point(other => other.end < stop.begin)
  after = @list.partition_point(other => other.begin <= stop.end)
  joined = if first == after {
    stop
  } else {
    Stop { begin: min(stop.begin, @list[first].begin), end: max(stop.end, @list[after - 1].end) }
  }

  Stops { list: Frozen.of(@list[..first] + [joined] + @list[after..]) }
}

// Returns the stops that aren't over at that time. The first may be under way.
pub fn Stops.left_at(self, now: Moment) -> [Stop] {
  @list[@list.partition_point(stop => stop.end <= now)..]
}

// Returns the stops that begin before that time.
pub fn Stops.begun_before(self, time: Moment) -> [Stop] {
  @list[..@list.partition_point(stop => stop.begin < time)]
}

// Returns the first time from `ready` on at which that much work can be done in one go.
pub fn Stops.first_fit(self, ready: Moment, work: Span) -> Moment {
  claim result >= ready and @have_room(result, work)
  claim every start: Moment {
    start < ready or start >= result or not @have_room(start, work)
  }

  var start = ready
  for stop in @left_at(ready) {
    if start < stop.begin and start + work <= stop.begin { break }
    start = stop.end
  }

  start
}

// Returns the last such time that's no later than `limit`. Times stop at the first Moment.
pub fn Stops.last_fit(self, limit: Moment, work: Span) -> Moment {
  claim result <= limit and (@have_room(result, work) or result == first_moment)
  claim every start: Moment {
    start > limit or start <= result or not @have_room(start, work)
  }

  // Even work of 0s has to start before a stop does.
  lead = max(work, 1us)
  var start = limit
  for stop in reverse @begun_before(limit + lead) {
    if stop.end <= start { break }
    start = stop.begin - lead
  }

  start
}

// Returns when a switch ends that's due at `begin`, takes that time, and pauses for each stop.
pub fn Stops.switch_end(self, begin: Moment, time: Span) -> Moment {
  claim @is_switch_end(begin, time, result)

  var resumed = begin, left = time
  for stop in @left_at(begin) {
    invariant resumed >= begin and @running_time(begin, resumed) == (time - left).micros()
    invariant left > 0s or resumed == begin

    gap = max(stop.begin - resumed, 0s)
    if left <= gap { break }
    proof gap_then_stop(self, begin, resumed, max(stop.begin, resumed), stop.end)
    left -= gap
    resumed = stop.end
  }

  proof ends_in_a_gap(self, begin, resumed, resumed + left)
  resumed + left
}

// Returns the last time at which a switch can be due, and have had its time by `end`.
pub fn Stops.switch_begin(self, end: Moment, time: Span) -> Moment {
  claim result <= end
  claim @running_time(result, end) == time.micros()
    or (result == first_moment and @running_time(result, end) < time.micros())

  var paused = end, left = time
  for stop in reverse @begun_before(end) {
    invariant paused <= end and @running_time(paused, end) == (time - left).micros()

    gap = max(paused - stop.end, 0s)
    if left <= gap { break }
    proof stop_then_gap(self, stop.begin, min(stop.end, paused), paused, end)
    left -= gap
    paused = stop.begin
  }

  proof begins_in_a_gap(self, paused - left, paused, end)
  paused - left
}

// Returns when work starts on a machine that's free at that time, and has to switch first.
pub fn Stops.start_after(self, free_at: Moment, switching: Span, work: Span) -> Moment {
  claim result == @start_time(free_at, switching, work)

  @first_fit(@switch_end(free_at, switching), work)
}

// The claims are written in terms of these definitions, which are never compiled.

pub spec fn Stops.covers(self, moment: Moment) -> Bool {
  any stop in @list { stop.begin <= moment < stop.end }
}

// The work neither starts during a stop nor runs into one.
pub spec fn Stops.have_room(self, start: Moment, work: Span) -> Bool {
  every stop in @list {
    stop.end <= start or (start < stop.begin and start + work <= stop.begin)
  }
}

// How many of the microseconds from one time up to another are outside the stops.
pub spec fn Stops.running_time(self, from: Moment, to: Moment) -> Int {
  opaque

  claim 0 <= result <= max((to - from).micros(), 0)
  decreases max((to - from).micros(), 0)

  if to <= from { return 0 }
  @running_time(from, to - 1us) + if @covers(to - 1us) { 0 } else { 1 }
}

// The switch has had its time outside the stops by `end`, and no sooner. Times stop at the last
// Moment.
pub spec fn Stops.is_switch_end(self, begin: Moment, time: Span, end: Moment) -> Bool {
  end >= begin
    and (@running_time(begin, end) == time.micros()
      or (end == last_moment and @running_time(begin, end) < time.micros()))
    and (end == begin or @running_time(begin, end - 1us) < time.micros())
}

// Work starts at the first time that it fits once the switch has ended.
pub spec fn Stops.start_time(self, free_at: Moment, switching: Span, work: Span) -> Moment {
  opaque

  claim result >= free_at and @have_room(result, work)

  @first_fit(@switch_end(free_at, switching), work)
}
