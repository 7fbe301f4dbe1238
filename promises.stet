// What a change of order may do to the jobs that are waiting. The search only proposes orders, and
// this module decides whether one is allowed.
import ./plan { Job, Plan, have_own_tickets, is_in_arrival_order, is_reordering }
import ./routes { Routes }
import ./stops { last_moment }

// Returns how far a job may be put back once it's late, given the start that it's offered at the
// back of the queue. The allowance grows with the backlog, so an overloaded queue makes longer runs
// and can catch up. With no allowance it would switch for every item, and fall further behind.
pub fn cutoff(latest_start: Moment, arrival: Moment, offered: Moment) -> Moment {
  max(latest_start, arrival) + (offered - arrival) * 2
}

// Returns the latest that a change may start a job that's now projected for `start`.
pub fn limit(job: Job, start: Moment) -> Moment {
  if start <= job.latest_start { job.latest_start } else { max(start, job.cutoff) }
}

pub fn limits(routes: Routes, plan: Plan) -> List<Moment> {
  claim result.size == plan.jobs.size
  claim every i, job in plan.jobs { result[i] == promised_start(job, plan.start_of(routes, i)) }

  starts = plan.starts(routes)
  List.filled_by(starts.size, i => limit(plan.jobs[i], starts[i]))
}

// Returns the plan that does the pool's jobs in the given order, which lists their indexes, or none
// if that would break a rule. Each job has the limit with its index.
pub fn approve(routes: Routes, pool: Plan, limits: [Moment], order: [Size]) -> Plan? {
  require limits.size == pool.jobs.size
  claim if result is some(plan) {
    plan.kind == pool.kind and plan.free_at == pool.free_at and plan.jobs.size == pool.jobs.size
  }

  claim if result is some(plan) { plan.stops == pool.stops and plan.holds == pool.holds }
  claim if result is some(plan) {
    order.size == plan.jobs.size
      and every place, i in order { pool.jobs.get(i) == plan.jobs[place] }
  }

  claim if result is some(plan) { is_in_arrival_order(plan.jobs) and plan.has_routes(routes) }
  claim if result is some(plan) {
    every job in plan.jobs { pool.jobs.has(job) }
  }

  claim if result is some(plan) {
    every i, job in pool.jobs { plan.starts_by(routes, job, limits[i]) }
  }

  places = try places_in(order, pool.jobs.size)
  plan = Plan { ..pool, jobs: order.map(i => pool.jobs[i]) }
  if not has_routes(routes, plan) or not keeps_arrival_order(plan.jobs, routes.kind_count()) {
    return none
  }

  starts = plan.starts(routes)
  for i, place in places {
    if starts[place] > limits[i] { return none }
  }

  plan
}

// Returns the plan that does the pool's jobs in the order of `jobs`, however late that makes them,
// or none if it would break any other rule.
pub fn reorder(routes: Routes, pool: Plan, jobs: [Job]) -> Plan? {
  claim if result is some(plan) { is_reordering(pool, plan) and plan.has_routes(routes) }
  claim if result is some(plan) and have_own_tickets(pool.jobs) {
    if every job in jobs { pool.jobs.has(job) } { plan.jobs == jobs }
  }

  indexes = indexes_by_ticket(pool.jobs)
  order = jobs.filter_map(job => indexes.get(job.ticket))
  approve(routes, pool, List.filled(pool.jobs.size, last_moment), order)
}

// Returns whether each job of `before` is in `after`, and starts there by its limit, apart from
// those that have the `cancelled` tickets.
pub fn keeps(routes: Routes, before: Plan, after: Plan, cancelled: Set<Int> = Set()) -> Bool {
  claim if result { are_kept_except(routes, before, after, cancelled) }

  places = indexes_by_ticket(after.jobs)
  starts = after.starts(routes)
  for i, promised in limits(routes, before) {
    if cancelled.has(before.jobs[i].ticket) { continue }
    place = places.get(before.jobs[i].ticket) else return false
    if after.jobs[place] != before.jobs[i] or starts[place] > promised { return false }
  }

  true
}

fn indexes_by_ticket(jobs: [Job]) -> Map<Int, Size> {
  claim every job in jobs {
    result.get(job.ticket) is some(i) and i < jobs.size and jobs[i].ticket == job.ticket
  }

  var indexes = Map<Int, Size>()
  for i, job in jobs { indexes[job.ticket] = i }
  indexes
}

// Returns where each index below `count` is in the order, or none unless each is there just once.
fn places_in(order: [Size], count: Size) -> List<Size>? {
  claim if result is some(places) {
    order.size == count
      and places.size == count
      and (every i in order { i < count })
      and every i, place in places { place < count and order[place] == i }
  }

  if order.size != count { return none }
  var places = List<Size>.filled(count, 0)
  for place, i in order {
    if i >= count { return none }
    places[i] = place
  }

  for i, place in places {
    if order[place] != i { return none }
  }

  places
}

fn has_routes(routes: Routes, plan: Plan) -> Bool {
  claim result == plan.has_routes(routes)

  for i, job in plan.jobs {
    if routes.between(plan.kind_after(i), job.kind) is none { return false }
  }

  true
}

fn keeps_arrival_order(jobs: [Job], kind_count: Size) -> Bool {
  claim if result { is_in_arrival_order(jobs) }

  var last_tickets = List.filled(kind_count, -1)
  for done, job in jobs {
    invariant every i in 0..done {
      jobs[i].kind < kind_count and jobs[i].ticket <= last_tickets[jobs[i].kind]
    }

    if job.ticket <= last_tickets[job.kind] { return false }
    last_tickets[job.kind] = job.ticket
  }

  true
}

// The claims' own statement of `limit`. A job that's on time stays on time, and a late one is only
// put back as far as its cutoff.
pub spec fn promised_start(job: Job, start: Moment) -> Moment {
  if start > job.latest_start { max(job.cutoff, start) } else { job.latest_start }
}

// Each job of `before` is in `after`, and starts by the time that `before` promised it.
pub spec fn are_kept(routes: Routes, before: Plan, after: Plan) -> Bool {
  every i, job in before.jobs {
    after.starts_by(routes, job, promised_start(job, before.start_of(routes, i)))
  }
}

// That goes for each job that doesn't have one of the `cancelled` tickets.
pub spec fn are_kept_except(
  routes: Routes,
  before: Plan,
  after: Plan,
  cancelled: Set<Int>,
) -> Bool {
  every i, job in before.jobs {
    cancelled.has(job.ticket)
      or after.starts_by(routes, job, promised_start(job, before.start_of(routes, i)))
  }
}
