// Times each call for queues of 100 items that can't all be on time, where the search for an order
// in which they are has the most to try. A call should take no more than about a second.
import random
import ./bench { Job }

data Order { kind: Int, work: Duration, due_in: Duration }

// The kinds take turns, and the last item is a minute short.
fn just_too_full() -> List<Order> {
  List.filled_by(100, i => Order { kind: i % 4, work: 5m, due_in: 524m })
}

// The first 92 items can go in any order, and no two have to stay together. The last eight are so
// long that they have to take turns, and only the time of all those switches makes one late.
fn late_at_the_very_end(kinds: Int) -> List<Order> {
  loose = List.filled_by(92, i => Order { kind: i % kinds, work: 1s, due_in: 400m + i * 1s })
  loose + List.filled_by(8, i => Order {
    kind: i % kinds,
    work: 1000m,
    due_in: i * 1000m + if i < 6 { 500m } else { kinds * 10m + 30m },
  })
}

// The work and its switches would fit, and only the waits for the stops make the last item late.
fn badly_packed() -> List<Order> {
  var rng = random.new(1)
  List.filled_by(100, i => Order { kind: i % 4, work: 20m + rng.below(600) * 1s, due_in: 3250m })
}

// The others can all be on time, but the last item is due at once, and is too long to go ahead of
// many. So the search for its earliest start has to try nearly every order.
fn with_a_long_rush_item() -> List<Order> {
  others = badly_packed().first_items(99).map(order => Order { ..order, due_in: 3400m })
  others + [Order { kind: 3, work: 95m, due_in: 0s }]
}

fn time_calls(name: Str, orders: [Order], stop_count: Int, is_overrun: Bool) {
  kinds = Set.of(orders.map(order => order.kind)).size
  var queue = bench.line_with(kinds, () => 10m), now = Moment.epoch(), slowest = 0s
  for i in 0..stop_count {
    queue.book_stop(now + 100m + i * 120m, now + 120m + i * 120m, now)
  }

  if is_overrun { bench.begin_overrun(edit queue, now) }
  for id, order in orders {
    if is_overrun { now += 1us }
    job = Job { id, kind: order.kind, work: order.work }
    began = Clock.monotonic()
    queue.add(job, job.kind, job.work, Moment.epoch() + order.due_in, now)
    slowest = max(slowest, Clock.monotonic() - began)
  }

  if stop_count > 0 {
    now += 1us
    began = Clock.monotonic()
    queue.book_stop(now + 1000h, now + 1001h, now)
    slowest = max(slowest, Clock.monotonic() - began)
  }

  // One more item is cancelled, which leaves the queue as hard as it was.
  queue.add(Job { id: orders.size, kind: 0, work: 1s }, 0, 1s, now + 9999h, now)
  now += 1us
  asked = Clock.monotonic()
  if queue.cancel(job => job.id == orders.size, now).size != 1 { panic("nothing was cancelled") }
  slowest = max(slowest, Clock.monotonic() - asked)

  if queue.order(now).all(slot => slot.lateness == 0s) { panic("nobody is late") }
  slowest = max(slowest, bench.drain(queue, now, (job, _) => job.work).slowest_call)
  Console.print("{name}{if is_overrun { ", in an overrun" } else { "" }}: {slowest.ms()} ms")

  // This leaves room for a machine that's busy with the other scripts.
  if slowest > 2s { panic("a call took too long") }
}

fn main() {
  for is_overrun in [false, true] {
    time_calls("just too full", just_too_full(), 0, is_overrun)
    time_calls("late at the very end", late_at_the_very_end(4), 0, is_overrun)
    time_calls("the same with six kinds", late_at_the_very_end(6), 0, is_overrun)
    time_calls("badly packed", badly_packed(), 60, is_overrun)
    time_calls("a long rush item", with_a_long_rush_item(), 60, is_overrun)
  }
}
