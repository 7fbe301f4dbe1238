// When it's worth waiting for more of the same kind before a switch.

part proofs/idling

import ./plan { Plan }
import ./routes { Routes, Span }
import ./stops { last_moment, sooner_starts_no_later, timely_switch_starts_by }

// The time since the run's last job, which took `last_work`.
pub data Lull { since: Moment, last_work: Span }

// Returns when to stop idling, or none if the machine should switch now. The plan's first job is of
// another kind than the machine's, and the time now is the plan's `free_at`.
pub fn idle_until(routes: Routes, plan: Plan, lull: Lull, max_idle: Span) -> Moment? {
  proved require plan.jobs.size > 0 and plan.has_routes(routes)
  claim never panics
  claim if result is some(until) { plan.free_at < until <= lull.since + max_idle }
  claim if result is some(until) {
    plan.stops.have_room(plan.free_at, until - plan.free_at) and can_wait(routes, plan, until)
  }

  // Everyone is still on time if one more job like the last is done first.
  claim if result is some(until) {
    can_wait(routes, plan, plan.stops.first_fit(until, lull.last_work) + lull.last_work)
  }

  // If more of the same is already waiting, then the search has found no time for it.
  if plan.jobs.any(job => job.kind == plan.kind) { return none }

  // An arrival could save one trip away and back, so it can't pay to wait for longer than that.
  next_kind = plan.jobs[0].kind
  patience = match routes.between(next_kind, plan.kind) {
    some(back) => min(max_idle, routes.time(plan.kind, next_kind) + back.time)
    none => max_idle
  }

  // An arrival is no use without time to work on it, and the last job is the best guess at that.
  now = plan.free_at
  latest = try last_chance(routes, plan, lull.last_work)
  var until = min(lull.since + patience, latest)
  if plan.stops.left_at(now).first() is some(stop) { until = min(until, stop.begin) }
  if until <= now or is_last_instant(routes, plan, until, lull.last_work) { return none }

  // Both the idle and that job end no later than the job would at its last chance.
  spec ready = latest + lull.last_work
  spec job_end = plan.stops.first_fit(until, lull.last_work) + lull.last_work
  proof sooner_is_on_time(routes, plan, 0, until, ready)
  proof sooner_is_on_time(routes, plan, 0, job_end, ready)
  proof each_is_on_time(routes, plan, until)
  proof each_is_on_time(routes, plan, job_end)
  until
}

// Returns the last time at which that much work could start ahead of the plan, and leave everyone
// on time. It's none unless that's after the plan's `free_at`.
fn last_chance(routes: Routes, plan: Plan, work: Span) -> Moment? {
  proved require plan.jobs.size > 0 and plan.has_routes(routes)
  claim if result is some(start) {
    plan.stops.have_room(start, work) and is_on_time_from(routes, plan, 0, start + work)
  }

  // This is the latest start that the later jobs allow the one before them.
  var limit = last_moment
  spec var ready = last_moment
  for i, job in reverse plan.jobs {
    // The jobs from i on are on time if the machine is free for them by `ready`.
    invariant is_on_time_from(routes, plan, i, ready)
    invariant limit + (if i == 0 { work } else { plan.jobs[i - 1].work }) <= ready

    start = plan.stops.last_fit(min(limit, job.latest_start), job.work)
    switching = routes.time(plan.kind_after(i), job.kind)
    free_at = plan.stops.switch_begin(start, switching)
    limit = free_at - if i == 0 { work } else { plan.jobs[i - 1].work }
    if limit <= plan.free_at { return none }

    // From `free_at`, this job starts by `start`, and so it ends in time for the later ones.
    proof timely_switch_starts_by(plan.stops, free_at, switching, job.work, start)
    spec end = plan.stops.start_time(free_at, switching, job.work) + job.work
    proof sooner_is_on_time(routes, plan, i + 1, end, ready)
    spec ready = free_at
  }

  start = plan.stops.last_fit(limit, work)
  proof sooner_is_on_time(routes, plan, 0, start + work, ready)
  if start > plan.free_at { start } else { none }
}

// Returns whether an idle until then, and that much work, would leave a job of 0s to start in the
// last microsecond before a stop. A caller whose clock is any coarser could never keep that time.
fn is_last_instant(routes: Routes, plan: Plan, until: Moment, work: Span) -> Bool {
  put_off = Plan { ..plan, free_at: plan.stops.first_fit(until, work) + work }
  put_off.starts(routes).any(start => plan.stops.first_fit(start + 1us, 0s) > start + 1us)
}

// Every job is on time if the machine isn't free until then.
pub spec fn can_wait(routes: Routes, plan: Plan, until: Moment) -> Bool {
  every i, job in plan.jobs {
    Plan { ..plan, free_at: until }.start_of(routes, i) <= job.latest_start
  }
}
