// What the scripts in this folder share. It has no main, so it isn't run itself.
import changeovers { Queue, Switch }
import random

pub data Job { id: Int, kind: Int, work: Duration }

pub type Line = Queue<Int, Job>

// Returns an empty queue that never idles, is set for kind 0, and allows every switch.
pub fn line_with(kinds: Int, switch_time: fn() -> Duration) -> Line {
  var switches = List<Switch<Int>>()
  for from in 0..kinds {
    for to in 0..kinds {
      if from != to { switches.push(Switch { from, to, time: switch_time() }) }
    }
  }

  Line.new(switches, 0, max_idle: 0s)
}

// Each switch takes five to ten minutes.
pub fn drawn_line(edit rng: random.Rng, kinds: Int) -> Line {
  line_with(kinds, () => 5m + rng.below(300) * 1s)
}

// Starts a job that takes no time, so that anything after `now` comes during an overrun.
pub fn begin_overrun(edit line: Line, now: Moment) {
  line.add(Job { id: -1, kind: 0, work: 0s }, 0, 0s, now, now)
  _ = line.next(now)
}

// Draws the items of a batch. They take a minute each on average, and their latest starts lie
// between those shares of the time that all the work takes, in percent.
pub data Batch { size: Int, kinds: Int, least_share: Int, most_share: Int }

pub fn Batch.add_one(self, edit line: Line, edit rng: random.Rng, id: Int, now: Moment) {
  job = Job { id, kind: rng.below(@kinds), work: 1m * (20 + rng.below(161)) / 100 }
  share = @least_share * 10 + rng.below((@most_share - @least_share) * 10 + 1)
  line.add(job, job.kind, job.work, now + 1m * @size * share / 1000, now)
}

pub data Tally { jobs: Int = 0, switches: Int = 0, waits: Int = 0, slowest_call: Duration = 0s }

// Follows the actions until the queue is empty. `work_on` gets each job with its start, and returns
// how long it really takes.
pub fn drain(take line: Line, begin: Moment, work_on: fn(Job, Moment) -> Duration) -> Tally {
  var now = begin, tally = Tally {}
  while line.size() > 0 {
    asked = Clock.monotonic()
    action = line.next(now)
    tally.slowest_call = max(tally.slowest_call, Clock.monotonic() - asked)
    match action {
      :start(job) => {
        tally.jobs += 1
        now += work_on(job, now)
      }
      :switch(_, until) => {
        tally.switches += 1
        now = until
      }
      :wait(until) => {
        tally.waits += 1
        now = until
      }
      :idle(_) | :busy(_) | :empty => panic("the machine has no reason to do that")
    }
  }

  if line.next(now) is not :empty { panic("the queue is empty, and doesn't say so") }
  tally
}
