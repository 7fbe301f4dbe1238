// Fills and drains a queue of 1,000 items around 60 stops, and prints the time that each takes. It
// should be no more than about ten seconds.
import changeovers { Queue, Switch }
import random

const count = 1000
const stop_count = 60
const kinds = 10
const mean_work = 1m

data Job { kind: Int, work: Duration }

// When the stops are booked, and whether the items arrive during an overrun.
type Setting = stops_first | stops_last | overrun

// Latest starts are drawn between these shares of the time that the work takes, in percent.
data Slack { least: Int, most: Int }

fn fill_and_drain(slack: Slack, setting: Setting) {
  var rng = random.new(1), switches = List<Switch<Int>>()
  for from in 0..kinds {
    for to in 0..kinds {
      if from != to {
        switches.push(Switch { from, to, time: 5m + rng.below(300) * 1s })
      }
    }
  }

  began = Clock.monotonic()
  var queue = Queue<Int, Job>.new(switches, 0, max_idle: 0s), now = Moment.epoch()
  period = mean_work * count * 5 / 4 / stop_count
  stops =
    List.filled_by(stop_count, i => (now + period * (i + 1) - period / 5, now + period * (i + 1)))
  if setting != :stops_last {
    for (begin, end) in stops { queue.book_stop(begin, end, now) }
  }

  if setting == :overrun {
    queue.add(Job { kind: 0, work: 0s }, 0, 0s, now, now)
    _ = queue.next(now)
  }

  for _ in 0..count {
    if setting == :overrun { now += 1ms }
    job = Job { kind: rng.below(kinds), work: mean_work * (20 + rng.below(161)) / 100 }
    share = slack.least * 10 + rng.below((slack.most - slack.least) * 10 + 1)
    queue.add(job, job.kind, job.work, now + mean_work * count * share / 1000, now)
  }

  if setting == :stops_last {
    for (begin, end) in stops { queue.book_stop(begin, end, now) }
  }

  late = queue.order(now).count(slot => slot.lateness > 0s)
  while queue.size() > 0 {
    match queue.next(now) {
      :start(job) => {
        if stops.any(((begin, end)) => now < end and now + job.work > begin) {
          panic("an item runs into a stop")
        }

        now += job.work + (rng.below(21) - 10) * 1s
      }
      :switch(_, until) | :wait(until) => now = until
      :idle(_) | :busy(_) | :empty => panic("the machine has no reason to do that")
    }
  }

  took = Clock.monotonic() - began
  Console.print("{setting}, {slack.least} to {slack.most}%: {late} projected late, {took.ms()} ms")

  // This leaves room for a machine that's busy with the other scripts.
  if took > 30s { panic("the queue took too long") }
}

fn main() {
  for setting in Setting.all {
    for (least, most) in [(1000, 2000), (50, 1000), (10, 150), (0, 0)] {
      fill_and_drain(Slack { least, most }, setting)
    }
  }
}
