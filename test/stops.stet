// Fills and drains a queue of 1,000 items around 60 stops, and prints the time that each takes. It
// should be no more than about ten seconds.
import random
import ./bench { Batch }

const stop_count = 60

// When the stops are booked, and whether the items arrive during an overrun.
type Setting = stops_first | stops_last | overrun

fn fill_and_drain(batch: Batch, setting: Setting) {
  began = Clock.monotonic()
  var rng = random.new(1), now = Moment.epoch()
  var queue = bench.drawn_line(edit rng, batch.kinds)
  period = 1m * batch.size * 5 / 4 / stop_count
  stops =
    List.filled_by(stop_count, i => (now + period * (i + 1) - period / 5, now + period * (i + 1)))
  if setting != :stops_last {
    for (begin, end) in stops { queue.book_stop(begin, end, now) }
  }

  if setting == :overrun { bench.begin_overrun(edit queue, now) }
  for id in 0..batch.size {
    if setting == :overrun { now += 1ms }
    batch.add_one(edit queue, edit rng, id, now)
  }

  if setting == :stops_last {
    for (begin, end) in stops { queue.book_stop(begin, end, now) }
  }

  late = queue.order(now).count(slot => slot.lateness > 0s)
  _ = bench.drain(queue, now, (job, start) => {
    if stops.any(((begin, end)) => start < end and start + job.work > begin) {
      panic("an item runs into a stop")
    }

    job.work + (rng.below(21) - 10) * 1s
  })

  took = Clock.monotonic() - began
  shares = "{batch.least_share} to {batch.most_share}%"
  Console.print("{setting}, {shares}: {late} projected late, {took.ms()} ms")

  // This leaves room for a machine that's busy with the other scripts.
  if took > 30s { panic("the queue took too long") }
}

fn main() {
  for setting in Setting.all {
    for (least_share, most_share) in [(1000, 2000), (50, 1000), (10, 150), (0, 0)] {
      fill_and_drain(Batch { size: 1000, kinds: 10, least_share, most_share }, setting)
    }
  }
}
