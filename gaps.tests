import ./stops { Stop, Stops }

type Time = Int where 0 <= it < 40
type Length = Int where 1 <= it <= 10

fn at(micros: Int) -> Moment { Moment.epoch() + micros * 1us }

test "running time gives the same answers as the real clock" (
  booked: List<(Time, Length)>,
  free_at: Time,
) {
  var stops = Stops.new()
  for (begin, length) in booked {
    stops = stops.with_stop(Stop { begin: at(begin), end: at(begin + length) })
  }

  gaps = Gaps.of(Plan { kind: 0, free_at: at(free_at), stops, jobs: [] })
  work = each(0, 1, 4)

  // These are the real times of the running times from `free_at` on.
  clocks = List.filled_by(80, i => free_at + i).filter(t => stops.first_fit(at(t), 0s) == at(t))
  for i, clock in clocks.first_items(20) {
    time = free_at + i
    expect time + gaps.list[gaps.index_at(time)].stopped == clock
    expect gaps.deadline(clock) == time and gaps.deadline(clock - 1) == time - 1

    start = gaps.first_fit(time, work)
    expect at(clocks[start - free_at]) == stops.first_fit(at(clock), work * 1us)

    last = gaps.last_fit(time, work)
    expect last <= time and gaps.first_fit(last, work) == last
    expect gaps.first_fit(last + 1, work) > time
  }
}
