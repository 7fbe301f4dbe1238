import random
import ./plan { Job }
import ./routes { Span }
import ./stops { Stop }

fn at(minutes: Int) -> Moment { Moment.epoch() + minutes * 1m }

// Works out an order's cost one job at a time. Returns none if the order isn't allowed.
fn plain_cost(problem: Problem, order: [Size]) -> (Bool, Duration, Int)? {
  jobs = problem.pool.jobs
  var kind = problem.pool.kind, time = problem.pool.free_at
  stops = problem.pool.stops
  var lateness = 0s, lost = 0s, switches = 0
  for place, i in order {
    for other in order[..place] {
      if other < i { continue }
      if jobs[other].kind == jobs[i].kind { return none }
      if jobs[other].work == 0s and jobs[other].arrival > jobs[i].cutoff { return none }
    }

    route = try problem.routes.between(kind, jobs[i].kind)
    start = stops.start_after(time, route.time, jobs[i].work)
    stopped = stops.list.sum(stop => max(min(stop.end, start) - max(stop.begin, time), 0s).micros())
    lost += start - time - stopped * 1us
    time = start
    if time > problem.limits[i] { return none }
    lateness += max(time - jobs[i].latest_start, 0s)
    switches += route.switches
    time += jobs[i].work
    kind = jobs[i].kind
  }

  (lateness > 0s, lateness + lost * 15, switches)
}

// Tries every way to put the stretches after `order`.
fn least_cost(problem: Problem, order: [Size], stretches: [List<Size>]) -> (Bool, Duration, Int)? {
  if stretches.is_empty() { return plain_cost(problem, order) }
  var costs = List<(Bool, Duration, Int)>()
  for i, stretch in stretches {
    rest = stretches[..i] + stretches[i + 1..]
    if least_cost(problem, order + stretch, rest) is some(cost) { costs.push(cost) }
  }

  costs.min()
}

test "the search finds the cheapest arrangement of its pieces" {
  var rng = random.new(each(0..200))
  routes = Routes.new(List.filled_by(5, _ => List<Span?>.filled_by(5, _ => rng.below(6) * 1m)))
  var pool = Plan { kind: 0, free_at: at(0), jobs: [] }, limits = List<Moment>()
  var stretches = List<List<Size>>(), cuts: List<Size> = [0]
  for _ in 0..6 {
    stretch = List<Size>.filled_by(1 + rng.below(2), i => pool.jobs.size + i)
    for ticket in stretch {
      latest_start = at(rng.below(90) - 10)
      pool.jobs.push(Job {
        ticket,
        kind: rng.below(5),
        work: rng.below(9) * 1m,
        arrival: at(3 * ticket),
        latest_start,
        cutoff: latest_start,
      })

      limits.push(latest_start + rng.below(120) * 1m)
    }

    stretches.push(stretch)
    cuts.push(pool.jobs.size)
  }

  for _ in 0..each(0, 2, 6) {
    begin = at(rng.below(90) - 5)
    pool.stops = pool.stops.with_stop(Stop { begin, end: begin + 1m + rng.below(8) * 1m })
  }

  problem = Problem { routes, pool, limits }
  least = least_cost(problem, [], stretches)
  match problem.rearrange(List<Size>.filled_by(pool.jobs.size, i => i), cuts) {
    some(order) => expect least is not none and plain_cost(problem, order) == least
    none => expect least is none
  }
}
