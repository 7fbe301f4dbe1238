// The two ways in which a plan is revised: a job is admitted, or the same jobs are reviewed since
// their times have changed. In each, the search proposes an order, and it's checked before it's
// used. That search only moves a few pieces, so if it leaves somebody late, the whole queue is
// searched.
import ./holds
import ./plan { Job, Plan, is_in_arrival_order, is_reordering }
import ./planner
import ./promises
import ./punctual
import ./rescues
import ./routes { Routes }
import ./search { Problem }

// Returns the plan with one more job, which starts by `limit`, or none if it finds no room for it.
pub fn admit(routes: Routes, plan: Plan, job: Job, limit: Moment) -> Plan? {
  claim if result is some(longer) { is_admission(routes, plan, job, limit, longer) }

  place = try plan.last_place_for(routes, job.kind)
  held = holds.against_arrival(routes, plan, job, place)
  for other in plan.jobs[place..] {
    if job.yields_to(other.cutoff) or held.has(other.ticket) { return none }
  }

  var order = List<Size>.filled_by(plan.jobs.size, i => i)
  order.insert(place, plan.jobs.size)
  pool = Plan { ..plan, jobs: copy plan.jobs + [job] }
  limits = promises.limits(routes, plan) + [limit]

  proposal = try planner.place(Problem { routes, pool, limits, held }, order, place)
  promises.approve(routes, pool, limits, proposal) else panic("the search broke a rule")
}

// The jobs' times have changed, so another order may now be better. First it rescues each job that
// it can, among those whose tickets are in `turns` (rescues.stet).
pub fn review(routes: Routes, edit plan: Plan, turns: [Int]) {
  claim is_revision(routes, old plan, plan)

  if plan.jobs.is_empty() { return }
  var slipped = List<Size>()
  for ticket in turns {
    place = plan.jobs.find_where(job => job.ticket == ticket) else panic("the job is in the plan")
    slipped.push_unique(place)
  }

  limits = promises.limits(routes, plan)
  held = holds.in_force(routes, plan)
  proposal = planner.review(Problem { routes, pool: plan, limits, held }, slipped)
  if proposal.is_sorted() { return }
  plan = promises.approve(routes, plan, limits, proposal) else panic("the search broke a rule")
}

// Reviews the plan, with a turn for each of the first few late jobs that are `owed` a rescue.
pub fn rescue(routes: Routes, edit plan: Plan, owed: Set<Int>) {
  claim is_revision(routes, old plan, plan)

  review(routes, edit plan, rescues.turns(routes, plan, owed))
}

// Admits the job as `admit` does. If that refuses it or leaves somebody late, it takes an order
// that has everyone on time instead, if it finds one. Failing that, it tries to rush the job.
pub fn admit_on_time(routes: Routes, plan: Plan, job: Job, limit: Moment) -> Plan? {
  proved require limit >= job.latest_start
  claim if result is some(longer) { is_admission(routes, plan, job, limit, longer) }

  usual = admit(routes, plan, job, limit)
  if usual is some(longer) and longer.is_punctual(routes) { return usual }
  pool = Plan { ..plan, jobs: plan.jobs + [job] }
  all_on_time(routes, pool) else rush(routes, pool, limit, try usual) else usual
}

// The pool's last job has just arrived, and has to be late if the others aren't. Returns an order
// that has them on time, starts it by `limit` and weighs less than `usual`, if it finds one.
pub fn rush(routes: Routes, pool: Plan, limit: Moment, usual: Plan) -> Plan? {
  require pool.jobs.size > 0
  claim if result is some(plan) { is_reordering(pool, plan) and plan.has_routes(routes) }
  claim if result is some(plan) {
    every i, job in pool.jobs {
      plan.starts_by(routes, job, if i == pool.jobs.size - 1 { limit } else { job.latest_start })
    }
  }

  // If others are late as well, a search is nearly always in vain, which a long queue can't afford.
  is_only_one_late = usual.late_count(routes) == 1
  if not is_only_one_late and pool.jobs.size > punctual.exact_jobs { return none }

  last = pool.jobs.size - 1
  start = usual.start_for(routes, pool.jobs[last])
  if start <= pool.jobs[last].latest_start { return none }

  // If `usual` has the others on time, the earliest start that they allow is no later than its own.
  bound = if is_only_one_late { start } else { limit }
  proposal = try punctual.find_rush_order(routes, pool, bound)

  var limits = pool.jobs.map(job => job.latest_start)
  limits[last] = limit
  plan = promises.approve(routes, pool, limits, proposal) else panic("the search broke a rule")
  if search.weight(routes, plan) < search.weight(routes, usual) { plan } else { none }
}

// Reviews the plan as `review` does. If that leaves somebody late, it takes an order that has
// everyone on time instead, if it finds one.
pub fn review_on_time(routes: Routes, edit plan: Plan, turns: [Int]) {
  claim is_revision(routes, old plan, plan)

  review(routes, edit plan, turns)
  if not plan.is_punctual(routes) and all_on_time(routes, plan) is some(better) { plan = better }
}

// Returns the pool's jobs in an order with nobody late, or none if it finds no such order.
pub fn all_on_time(routes: Routes, pool: Plan) -> Plan? {
  claim if result is some(plan) { is_reordering(pool, plan) and plan.has_routes(routes) }
  claim if result is some(plan) {
    every job in pool.jobs { plan.has_on_time(routes, job) }
  }

  proposal = try punctual.find_order(routes, pool)
  promises.approve(routes, pool, pool.jobs.map(job => job.latest_start), proposal)
    else panic("the search broke a rule")
}

// The claims are written in terms of these definitions, which are never compiled.

// `longer` has the plan's jobs with their promises kept, and the new job by its limit.
pub spec fn is_admission(
  routes: Routes,
  plan: Plan,
  job: Job,
  limit: Moment,
  longer: Plan,
) -> Bool {
  longer.kind == plan.kind
    and longer.free_at == plan.free_at
    and longer.stops == plan.stops
    and longer.jobs.size == plan.jobs.size + 1
    and is_in_arrival_order(longer.jobs)
    and longer.has_routes(routes)
    and (every other in longer.jobs { other == job or plan.jobs.has(other) })
    and longer.starts_by(routes, job, limit)
    and promises.are_kept(routes, plan, longer)
}

// `after` has the same jobs with their promises kept, and breaks no rule that `before` didn't.
pub spec fn is_revision(routes: Routes, before: Plan, after: Plan) -> Bool {
  after.kind == before.kind
    and after.free_at == before.free_at
    and after.stops == before.stops
    and after.jobs.size == before.jobs.size
    and (is_in_arrival_order(after.jobs) or not is_in_arrival_order(before.jobs))
    and (after.has_routes(routes) or not before.has_routes(routes))
    and (every job in after.jobs { before.jobs.has(job) })
    and promises.are_kept(routes, before, after)
}
