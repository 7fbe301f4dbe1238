import changeovers { Queue, Switch }

type Kind = Int where 0 <= it < 3
type Call = add(Kind, Duration, Moment, Moment) | next(Moment)

const last_moment = Moment.epoch() + Duration.from_seconds(Int.max_value())

test "no time is so large, small or out of order that it causes a panic or loses an item" (
  times: [Duration; 9],
  max_idle: Duration,
  calls: List<Call>,
) {
  var switches = List<Switch<Int>>()
  for i, time in times {
    if i / 3 != i % 3 {
      switches.push(Switch { from: i / 3, to: i % 3, time: time.abs() })
    }
  }

  var queue = Queue<Int, Int>.new(switches, 0, max_idle.abs()), waiting = Set<Int>()
  for id, call in calls {
    match call {
      :add(kind, work, latest_start, now) => {
        queue.add(id, kind, work.abs(), latest_start, now) catch :out_of_range { continue }
        waiting.add(id)
      }
      :next(now) => if queue.next(now) is :start(item) { expect waiting.swap_remove(item) }
    }
  }

  expect Set.of(queue.order(last_moment).map(slot => slot.item + 0)) == waiting
  for _ in 0..3 * waiting.size { _ = queue.next(last_moment) }
  expect queue.next(last_moment) == :empty
}

test "an item with no real deadline waits behind one whose deadline is as old as can be" {
  first_moment = Moment.epoch() - Duration.from_seconds(Int.max_value())
  now = Moment.epoch()
  switches = [Switch { from: 0, to: 1, time: 1m }, Switch { from: 1, to: 0, time: 1m }]
  var queue = Queue<Int, Text>.new(switches, 0, 0s)
  queue.add("whenever", 0, 1h, last_moment, now)
  queue.add("overdue", 1, 1m, first_moment, now)
  expect queue.next(now) == :switch(1, now + 1m)
  expect queue.order(now).map(slot => slot.lateness) == [now + 1m - first_moment, 0s]
}

test "an arrival that only a rescue puts past the last Moment is refused as out of range" {
  forever = Duration.from_seconds(Int.max_value())
  first = Moment.epoch() - forever
  time = forever / 3
  var queue =
    Queue<Int, Text>.new([Switch { from: 0, to: 1, time }, Switch { from: 1, to: 0, time }], 0, 0s)
  queue.add("a1", 0, 1m, first, first)
  queue.add("a2", 0, 1m, last_moment, first)
  queue.add("b1", 1, 1m, first + 2m + time, first)
  expect queue.next(first) == :start("a1")

  // There's time for it after a2 and b1, but the rescue of b1 adds a switch.
  expect queue.add("b2", 1, forever / 2, last_moment, first + 2m) fails :out_of_range
  expect queue.next(first + 2m) == :switch(1, first + 2m + time)
}
