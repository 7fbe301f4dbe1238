// Times each call for queues of 100 items that can't all be on time, where the search for an order
// in which they are has the most to try. A call should take no more than about a second.
import changeovers { Queue, Switch }
import random

data Job { kind: Int, work: Duration, due_in: Duration }

// The kinds take turns, and the last item is a minute short.
fn just_too_full() -> List<Job> {
  List.filled_by(100, i => Job { kind: i % 4, work: 5m, due_in: 524m })
}

// The first 92 items can go in any order, and no two have to stay together. The last eight are so
// long that they have to take turns, and only the time of all those switches makes one late.
fn late_at_the_very_end(kinds: Int) -> List<Job> {
  loose = List.filled_by(92, i => Job { kind: i % kinds, work: 1s, due_in: 400m + i * 1s })
  loose + List.filled_by(8, i => Job {
    kind: i % kinds,
    work: 1000m,
    due_in: i * 1000m + if i < 6 { 500m } else { kinds * 10m + 30m },
  })
}

// The work and its switches would fit, and only the waits for the stops make the last item late.
fn badly_packed() -> List<Job> {
  var rng = random.new(1)
  List.filled_by(100, i => Job { kind: i % 4, work: 20m + rng.below(600) * 1s, due_in: 3250m })
}

// The others can all be on time, but the last item is due at once, and is too long to go ahead of
// many. So the search for its earliest start has to try nearly every order.
fn with_a_long_rush_item() -> List<Job> {
  others = badly_packed().first_items(99).map(job => Job { ..job, due_in: 3400m })
  others + [Job { kind: 3, work: 95m, due_in: 0s }]
}

fn time_calls(name: Str, jobs: [Job], stop_count: Int, is_overrun: Bool) {
  kinds = Set.of(jobs.map(job => job.kind))
  var switches = List<Switch<Int>>()
  for from in kinds {
    for to in kinds {
      if from != to { switches.push(Switch { from, to, time: 10m }) }
    }
  }

  var queue = Queue<Int, Job>.new(switches, 0, max_idle: 0s), now = Moment.epoch(), slowest = 0s
  for i in 0..stop_count {
    queue.book_stop(now + 100m + i * 120m, now + 120m + i * 120m, now)
  }

  if is_overrun {
    queue.add(Job { kind: 0, work: 0s, due_in: 0s }, 0, 0s, now, now)
    _ = queue.next(now)
  }

  for job in jobs {
    if is_overrun { now += 1us }
    began = Clock.monotonic()
    queue.add(job, job.kind, job.work, Moment.epoch() + job.due_in, now)
    slowest = max(slowest, Clock.monotonic() - began)
  }

  if stop_count > 0 {
    now += 1us
    began = Clock.monotonic()
    queue.book_stop(now + 1000h, now + 1001h, now)
    slowest = max(slowest, Clock.monotonic() - began)
  }

  // One more item is cancelled, which leaves the queue as hard as it was.
  queue.add(Job { kind: 0, work: 1s, due_in: 9999h }, 0, 1s, now + 9999h, now)
  now += 1us
  asked = Clock.monotonic()
  if queue.cancel(job => job.due_in == 9999h, now).size != 1 { panic("nothing was cancelled") }
  slowest = max(slowest, Clock.monotonic() - asked)

  if queue.order(now).all(slot => slot.lateness == 0s) { panic("nobody is late") }
  while queue.size() > 0 {
    began = Clock.monotonic()
    match queue.next(now) {
      :start(job) => now += job.work
      :switch(_, until) | :wait(until) => now = until
      :idle(_) | :busy(_) | :empty => panic("the machine has no reason to wait")
    }

    slowest = max(slowest, Clock.monotonic() - began)
  }

  Console.print("{name}{if is_overrun { ", in an overrun" } else { "" }}: {slowest.ms()} ms")

  // This leaves room for a machine that's busy with the other scripts.
  if slowest > 2s { panic("a call took too long") }
}

fn main() {
  for is_overrun in [false, true] {
    time_calls("just too full", just_too_full(), 0, is_overrun)
    time_calls("late at the very end", late_at_the_very_end(4), 0, is_overrun)
    time_calls("the same with six kinds", late_at_the_very_end(6), 0, is_overrun)
    time_calls("badly packed", badly_packed(), 60, is_overrun)
    time_calls("a long rush item", with_a_long_rush_item(), 60, is_overrun)
  }
}
