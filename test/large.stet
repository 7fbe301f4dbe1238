// Fills a queue and drains it, with easy, tight and hopeless latest starts, and prints the time
// that each takes. The last time, the items arrive during an overrun. The arguments, if any, are
// the number of items and the number of kinds.
import random
import ./bench { Job }

fn fill_and_drain(
  count: Int,
  kinds: Int,
  least_slack: Duration,
  most_slack: Duration,
  is_overrun: Bool = false,
) {
  began = Clock.monotonic()
  var rng = random.new(1), now = Moment.epoch()
  var queue = bench.drawn_line(edit rng, kinds)
  if is_overrun { bench.begin_overrun(edit queue, now) }
  for id in 0..count {
    if is_overrun { now += 1s }
    job = Job { id, kind: rng.below(kinds), work: 30s + rng.below(60) * 1s }
    slack = least_slack + rng.below((most_slack - least_slack).seconds() + 1) * 1s
    queue.add(job, job.kind, job.work, now + slack, now)
  }

  late = queue.order(now).count(slot => slot.lateness > 0s)
  var last_ids = List.filled(kinds, -1)
  tally = bench.drain(queue, now, (job, _) => {
    if job.id <= last_ids[job.kind] { panic("a kind's items are out of order") }
    last_ids[job.kind] = job.id
    job.work + (rng.below(21) - 10) * 1s
  })

  if tally.jobs != count { panic("an item was lost") }
  if tally.waits > 0 { panic("the machine has no reason to wait") }
  took = Clock.monotonic() - began
  Console.print("{count} items, {late} projected late, {tally.switches} switches, {took.ms()} ms")
}

fn argument(index: Int, otherwise: Int) -> Int {
  arguments = Env.args()
  text = arguments.get(index) else return otherwise
  text.to_int() else panic("an argument isn't a number")
}

fn main() {
  count = argument(0, 3000)
  kinds = argument(1, 10)
  fill_and_drain(count, kinds, count * 10m, count * 20m)
  fill_and_drain(count, kinds, count * 30s, count * 10m)
  fill_and_drain(count, kinds, 0s, 0s)
  fill_and_drain(count, kinds, count * 30s, count * 10m, is_overrun: true)
}
