// Times one call that cancels 500 of 1,000 items. It should take no more than about a second.
import random
import ./bench { Batch }

const count = 1000

fn time_cancelling(batch: Batch, stop_count: Int, is_overrun: Bool) -> Duration {
  var rng = random.new(1), now = Moment.epoch()
  var queue = bench.drawn_line(edit rng, batch.kinds)
  for i in 1..=stop_count { queue.book_stop(now + i * 20m - 4m, now + i * 20m, now) }
  if is_overrun { bench.begin_overrun(edit queue, now) }
  for id in 0..count {
    if id >= count - 100 { now += 1ms }
    batch.add_one(edit queue, edit rng, id, now)
  }

  now += 1m
  began = Clock.monotonic()
  cancelled = queue.cancel(job => job.id % 2 == 0, now)
  took = Clock.monotonic() - began

  if cancelled.map(job => job.id) != List.filled_by(count / 2, i => 2 * i) {
    panic("the wrong items came back")
  }

  left = queue.order(now).map(slot => slot.item.id).sorted()
  if left != List.filled_by(count / 2, i => 2 * i + 1) { panic("the wrong items are left") }
  took
}

fn main() {
  for is_overrun in [false, true] {
    for stop_count in [0, 60] {
      var slowest = 0s
      for kinds in [4, 10] {
        for (least_share, most_share) in [(1000, 2000), (10, 150), (10, 75), (0, 0)] {
          batch = Batch { size: count, kinds, least_share, most_share }
          slowest = max(slowest, time_cancelling(batch, stop_count, is_overrun))
        }
      }

      setting = if is_overrun { ", in an overrun" } else { "" }
      Console.print("{stop_count} stops{setting}: {slowest.ms()} ms")
      if slowest > 1s { panic("a cancellation took too long") }
    }
  }
}
