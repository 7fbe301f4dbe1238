import random
import ./plan { Job }
import ./routes { Span }

fn at(minutes: Int) -> Moment { Moment.epoch() + minutes * 1m }

// Returns an order's time in switches and their number, or none if it's late or isn't allowed.
fn plain_cost(routes: Routes, pool: Plan, order: [Size]) -> (Duration, Int)? {
  var kind = pool.kind, time = pool.free_at, switching = 0s, switches = 0
  for place, i in order {
    job = pool.jobs[i]
    for earlier in 0..i {
      other = pool.jobs[earlier]
      has_to_wait = other.kind == job.kind or (job.work == 0s and other.cutoff < job.arrival)
      if has_to_wait and not order[..place].has(earlier) { return none }
    }

    route = try routes.between(kind, job.kind)
    time += route.time
    if time > job.latest_start { return none }
    switching += route.time
    switches += route.switches
    time += job.work
    kind = job.kind
  }

  (switching, switches)
}

// Tries every way to put the other jobs after `order`.
fn least_cost(routes: Routes, pool: Plan, order: [Size]) -> (Duration, Int)? {
  cost = try plain_cost(routes, pool, order)
  if order.size == pool.jobs.size { return cost }
  var costs = List<(Duration, Int)>()
  for i in 0..pool.jobs.size {
    if not order.has(i) and least_cost(routes, pool, order + [i]) is some(least) {
      costs.push(least)
    }
  }

  costs.min()
}

// Half of the pools have arrivals after `free_at`, as if the clock had been set back.
test "a short pool gets the punctual order with the least switching, if it has one" {
  var rng = random.new(each(0..4)), found = 0
  for _ in 0..1000 {
    routes = Routes.new(List.filled_by(5, _ => List<Span?>.filled_by(5, _ => {
      if rng.below(3) > 0 { rng.below(6) * 1m } else { none }
    })))

    last_arrival = rng.below(2) * 60
    kind_count = 2 + rng.below(4)
    jobs = List.filled_by(8, ticket => {
      latest_start = at(5 + rng.below(45))
      Job {
        ticket,
        kind: rng.below(kind_count),
        work: rng.below(5) * 1m,
        arrival: at(rng.below(last_arrival + 1)),
        latest_start,
        cutoff: latest_start + rng.below(5) * 1m,
      }
    })

    pool = Plan { kind: 0, free_at: at(0), jobs }
    least = least_cost(routes, pool, [])
    order = find_order(routes, pool) else {
      expect least is none
      continue
    }

    expect order.sorted() == [0, 1, 2, 3, 4, 5, 6, 7]
    expect least is not none and plain_cost(routes, pool, order) == least
    found += 1
  }

  expect 200 <= found <= 800
}
