// What a change of order may do to the jobs that are waiting. The search only proposes orders, and
// this module decides whether one is allowed.
import ./plan { Job, Plan }
import ./routes { Routes }

// Returns how far a job may be put back once it's late, given the start that it's offered at the
// back of the queue. The allowance grows with the backlog, so an overloaded queue makes longer runs
// and can catch up. With no allowance it would switch for every item, and fall further behind.
pub fn cutoff(latest_start: Moment, arrival: Moment, offered: Moment) -> Moment {
  max(latest_start, arrival) + (offered - arrival) * 2
}

// Returns the latest that a change may start a job that's now projected for `start`.
pub fn limit(job: Job, start: Moment) -> Moment {
  if start <= job.latest_start { job.latest_start } else { max(start, job.cutoff) }
}

pub fn limits(routes: Routes, plan: Plan) -> List<Moment> {
  starts = plan.starts(routes)
  List.filled_by(starts.size, i => limit(plan.jobs[i], starts[i]))
}

// Returns the plan that does the pool's jobs in the given order, which lists their indexes, or none
// if that would break a rule. Each job has the limit with its index.
pub fn approve(routes: Routes, pool: Plan, limits: [Moment], order: [Size]) -> Plan? {
  require limits.size == pool.jobs.size

  places = try places_in(order, pool.jobs.size)
  plan = Plan { kind: pool.kind, free_at: pool.free_at, jobs: order.map(i => pool.jobs[i]) }
  if not has_routes(routes, plan) or not keeps_arrival_order(plan.jobs, routes.kind_count()) {
    return none
  }

  starts = plan.starts(routes)
  for i, place in places {
    if starts[place] > limits[i] { return none }
  }

  plan
}

// Returns where each index below `count` is in the order, or none unless each is there just once.
fn places_in(order: [Size], count: Size) -> List<Size>? {
  if order.size != count { return none }
  var places = List<Size>.filled(count, 0)
  for place, i in order {
    if i >= count { return none }
    places[i] = place
  }

  for i, place in places {
    if order[place] != i { return none }
  }

  places
}

fn has_routes(routes: Routes, plan: Plan) -> Bool {
  for i, job in plan.jobs {
    if routes.between(plan.kind_after(i), job.kind) is none { return false }
  }

  true
}

fn keeps_arrival_order(jobs: [Job], kind_count: Size) -> Bool {
  var last_tickets = List.filled(kind_count, -1)
  for job in jobs {
    if job.ticket <= last_tickets[job.kind] { return false }
    last_tickets[job.kind] = job.ticket
  }

  true
}
