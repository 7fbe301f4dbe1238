// Every rule can hold while a queue serves its users badly, so these tests run whole days of work.
import changeovers { Queue, Switch }
import random

data Job { kind: Int, work: Duration, arrival: Moment, latest_start: Moment }
data Outcome { late_jobs: Int = 0, switches: Int = 0, longest_wait: Duration = 0s }

// Jobs of four kinds take a minute on average, and a switch takes five to ten.
fn serve_stream(
  seed: Int,
  mean_gap: Int,
  least_slack: Int,
  most_slack: Int,
  max_idle: Duration = 0s,
) -> Outcome {
  var rng = random.new(seed), switches = List<Switch<Int>>()
  for from in 0..4 {
    for to in 0..4 {
      if from != to {
        switches.push(Switch { from, to, time: 5m + rng.below(300) * 1s })
      }
    }
  }

  var jobs = Deque<Job>(), arrival = Moment.epoch()
  for _ in 0..2000 {
    arrival += rng.below(2 * mean_gap) * 1s
    slack = (least_slack + rng.below(most_slack - least_slack + 1)) * 1m
    jobs.push_back(Job {
      kind: rng.below(4),
      work: 30s + rng.below(60) * 1s,
      arrival,
      latest_start: arrival + slack,
    })
  }

  var queue = Queue<Int, Job>.new(switches, 0, max_idle), now = Moment.epoch(), outcome = Outcome {}
  loop {
    while jobs.first() is some(first) and first.arrival <= now {
      job = jobs.pop_front() else break
      queue.add(job, job.kind, job.work, job.latest_start, job.arrival)
    }

    match queue.next(now) {
      :start(job) => {
        if now > job.latest_start { outcome.late_jobs += 1 }
        outcome.longest_wait = max(outcome.longest_wait, now - job.arrival)
        now += job.work
      }
      :switch(_, until) => {
        outcome.switches += 1
        now = until
      }
      :idle(until) => now = min(until, jobs.first()?.arrival else until)
      :busy(until) => now = until
      :wait(_) => panic("no stop is booked")
      :empty => now = jobs.first()?.arrival else return outcome
    }
  }
}

// In arrival order, switching alone would take more than twice the time that there is.
test "a machine that can only keep up by making runs has few late jobs" {
  outcome = serve_stream(each(1..=5), 150, 30, 120)
  expect outcome.late_jobs <= 40 and outcome.switches <= 500
}

test "a machine keeps up even if every job is late as it arrives" {
  outcome = serve_stream(each(1..=5), 80, 0, 0)
  expect outcome.longest_wait <= 3h and outcome.switches <= 150
}

test "idling saves switches on a quiet machine" {
  seed = each(1..=5)
  eager = serve_stream(seed, 400, 60, 180)
  patient = serve_stream(seed, 400, 60, 180, 15m)
  expect patient.switches * 100 <= eager.switches * 80 and patient.late_jobs <= 20
}
