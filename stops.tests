type Minute = Int where 0 <= it < 40
type Length = Int where 1 <= it <= 10

fn at(minutes: Int) -> Moment { Moment.epoch() + minutes * 1m }

// Each is a beginning and a length.
fn stops_of(booked: [(Minute, Length)]) -> Stops {
  var stops = Stops.new()
  for (begin, length) in booked {
    stops = stops.with_stop(Stop { begin: at(begin), end: at(begin + length) })
  }

  stops
}

fn is_stopped(booked: [(Minute, Length)], minute: Int) -> Bool {
  booked.any(((begin, length)) => begin <= minute < begin + length)
}

test "stops that overlap or touch count as one" {
  stops = stops_of([(20, 5), (0, 5), (30, 2), (10, 5), (15, 5), (3, 4), (21, 1)])
  expect stops.list.map(stop => (stop.begin, stop.end))
    == [(at(0), at(7)), (at(10), at(25)), (at(30), at(32))]
}

test "work starts in the first minute from which no stop is in its way" (
  booked: List<(Minute, Length)>,
  ready: Minute,
) {
  work = each(0, 1, 4, 15)
  var start: Int = ready
  while List.filled_by(max(work, 1), i => start + i).any(minute => is_stopped(booked, minute)) {
    start += 1
  }

  expect stops_of(booked).first_fit(at(ready), work * 1m) == at(start)
}

test "a switch only counts the minutes outside the stops" (
  booked: List<(Minute, Length)>,
  begin: Minute,
) {
  time = each(0, 1, 4, 15)
  var end: Int = begin, left = time
  while left > 0 {
    if not is_stopped(booked, end) { left -= 1 }
    end += 1
  }

  expect stops_of(booked).switch_end(at(begin), time * 1m) == at(end)
}

test "work starts by a limit just if it's ready by the last time that it fits" (
  booked: List<(Minute, Length)>,
  limit: Minute,
) {
  work = each(0m, 1m, 4m, 15m)
  stops = stops_of(booked)
  last = stops.last_fit(at(limit), work)
  expect stops.first_fit(last, work) == last and last <= at(limit)
  expect stops.first_fit(last + 1us, work) > at(limit)
}

test "a switch ends by a time just if it's due by its last beginning" (
  booked: List<(Minute, Length)>,
  end: Minute,
) {
  time = each(0m, 1m, 4m, 15m)
  stops = stops_of(booked)
  last = stops.switch_begin(at(end), time)
  expect stops.switch_end(last, time) <= at(end) and stops.switch_end(last + 1us, time) > at(end)
}
