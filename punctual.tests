import random
import ./plan { Job }
import ./routes { Span }
import ./stops { Stop, Stops }

fn at(minutes: Int) -> Moment { Moment.epoch() + minutes * 1m }

// Returns the time that an order loses and its switches, or none if it's late or isn't allowed.
fn plain_cost(routes: Routes, pool: Plan, order: [Size]) -> (Duration, Int)? {
  var kind = pool.kind, time = pool.free_at, lost = 0s, switches = 0
  for place, i in order {
    job = pool.jobs[i]
    for earlier in 0..i {
      other = pool.jobs[earlier]
      has_to_wait = other.kind == job.kind or (job.work == 0s and other.cutoff < job.arrival)
      if has_to_wait and not order[..place].has(earlier) { return none }
    }

    route = try routes.between(kind, job.kind)
    start = pool.stops.start_after(time, route.time, job.work)
    if start > job.latest_start { return none }
    lost += start - time
    for stop in pool.stops.list {
      lost -= max(min(stop.end, start) - max(stop.begin, time), 0s)
    }

    switches += route.switches
    time = start + job.work
    kind = job.kind
  }

  (lost, switches)
}

// Tries every way to put the other jobs after `order`.
fn least_cost(routes: Routes, pool: Plan, order: [Size]) -> (Duration, Int)? {
  cost = try plain_cost(routes, pool, order)
  if order.size == pool.jobs.size { return cost }
  var costs = List<(Duration, Int)>()
  for i in 0..pool.jobs.size {
    if not order.has(i) and least_cost(routes, pool, order + [i]) is some(least) {
      costs.push(least)
    }
  }

  costs.min()
}

// Half of the pools have arrivals after `free_at`, as if the clock had been set back.
test "a short pool gets the punctual order that loses the least time, if it has one" {
  var rng = random.new(each(0..4)), found = 0
  stop_count = each(0, 3)
  for _ in 0..1000 {
    routes = Routes.new(List.filled_by(5, _ => List<Span?>.filled_by(5, _ => {
      if rng.below(3) > 0 { rng.below(6) * 1m } else { none }
    })))

    last_arrival = rng.below(2) * 60
    kind_count = 2 + rng.below(4)
    jobs = List.filled_by(8, ticket => {
      latest_start = at(5 + rng.below(45))
      Job {
        ticket,
        kind: rng.below(kind_count),
        work: rng.below(5) * 1m,
        arrival: at(rng.below(last_arrival + 1)),
        latest_start,
        cutoff: latest_start + rng.below(5) * 1m,
      }
    })

    var stops = Stops.new()
    for _ in 0..stop_count {
      begin = at(rng.below(40) - 2)
      stops = stops.with_stop(Stop { begin, end: begin + 1m + rng.below(2) * 1m })
    }

    pool = Plan { kind: 0, free_at: at(0), stops, jobs }
    least = least_cost(routes, pool, [])
    order = find_order(routes, pool) else {
      expect least is none
      continue
    }

    expect order.sorted() == [0, 1, 2, 3, 4, 5, 6, 7]
    cost = plain_cost(routes, pool, order)
    expect least is not none and cost.map(pair => pair.0) == least.map(pair => pair.0)

    // Only the soonest way is kept, so if a wait evens two out, it may have the more switches.
    if stop_count == 0 { expect cost == least }
    found += 1
  }

  expect 200 <= found <= 800
}
