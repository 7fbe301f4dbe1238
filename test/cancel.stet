// Times one call that cancels 500 of 1,000 items. It should take no more than about a second.
import changeovers { Queue, Switch }
import random

const count = 1000
const mean_work = 1m

data Job { id: Int, kind: Int, work: Duration }

// Latest starts are drawn between these shares of the time that the work takes, in percent.
data Slack { least: Int, most: Int }

fn time_cancelling(kinds: Int, slack: Slack, stop_count: Int, is_overrun: Bool) -> Duration {
  var rng = random.new(1), switches = List<Switch<Int>>()
  for from in 0..kinds {
    for to in 0..kinds {
      if from != to {
        switches.push(Switch { from, to, time: 5m + rng.below(300) * 1s })
      }
    }
  }

  var queue = Queue<Int, Job>.new(switches, 0, max_idle: 0s), now = Moment.epoch()
  for i in 1..=stop_count { queue.book_stop(now + i * 20m - 4m, now + i * 20m, now) }
  if is_overrun {
    queue.add(Job { id: -1, kind: 0, work: 0s }, 0, 0s, now, now)
    _ = queue.next(now)
  }

  for id in 0..count {
    if id >= count - 100 { now += 1ms }
    job = Job { id, kind: rng.below(kinds), work: mean_work * (20 + rng.below(161)) / 100 }
    share = slack.least * 10 + rng.below((slack.most - slack.least) * 10 + 1)
    queue.add(job, job.kind, job.work, now + mean_work * count * share / 1000, now)
  }

  now += 1m
  began = Clock.monotonic()
  cancelled = queue.cancel(job => job.id % 2 == 0, now)
  took = Clock.monotonic() - began

  if cancelled.map(job => job.id) != List.filled_by(count / 2, i => 2 * i) {
    panic("the wrong items came back")
  }

  left = queue.order(now).map(slot => slot.item.id).sorted()
  if left != List.filled_by(count / 2, i => 2 * i + 1) { panic("the wrong items are left") }
  took
}

fn main() {
  for is_overrun in [false, true] {
    for stop_count in [0, 60] {
      var slowest = 0s
      for kinds in [4, 10] {
        for (least, most) in [(1000, 2000), (10, 150), (10, 75), (0, 0)] {
          took = time_cancelling(kinds, Slack { least, most }, stop_count, is_overrun)
          slowest = max(slowest, took)
        }
      }

      setting = if is_overrun { ", in an overrun" } else { "" }
      Console.print("{stop_count} stops{setting}: {slowest.ms()} ms")
      if slowest > 1s { panic("a cancellation took too long") }
    }
  }
}
