// Admits an overrun's arrivals one by one, into an order that already has its rescues.
import ./plan { Job, Plan }
import ./promises
import ./revisions
import ./routes { Routes }

// The order part of the way through a replay. Each step looks for one with nobody late, and not
// just the last, so that an arrival that can't be on time costs the others nothing.
pub data Replay {
  plan: Plan,
  is_punctual: Bool,
  // If that search has changed the order, this is what it would have been. A later arrival may put
  // everyone on time there too, and then it's preferred, as it is outside an overrun.
  usual: Plan? = none,
}

pub fn Replay.of(routes: Routes, take plan: Plan) -> Replay {
  Replay { is_punctual: plan.is_punctual(routes), plan }
}

pub fn Replay.begin(routes: Routes, take plan: Plan) -> Replay {
  if not plan.is_punctual(routes) and revisions.all_on_time(routes, plan) is some(on_time) {
    return Replay { plan: on_time, is_punctual: true, usual: plan }
  }

  Replay.of(routes, plan)
}

// Returns the pool's jobs in the order that the replay has come to.
pub fn Replay.checked(self, routes: Routes, pool: Plan) -> Plan {
  promises.reorder(routes, pool, @plan.jobs) else panic("the replay broke a rule")
}

// Adds a job that's only just arriving. Returns none if there's no room for it.
pub fn Replay.then_new(self, routes: Routes, job: Job, is_owed: Bool) -> Replay? {
  @then(routes, job, plan => fit(routes, plan, job, is_owed))
}

// Adds a job that has been accepted, and so has to have a place.
pub fn Replay.then_accepted(self, routes: Routes, job: Job, owed: Set<Int>) -> Replay {
  @then(routes, job, plan => fit_or_force(routes, plan, job, owed))
    else panic("an accepted job has a place")
}

// Returns the order with all those accepted jobs. It searches the whole queue for at most
// `max_searches` of them, and the rest only move a few runs each.
pub fn Replay.then_all(
  take self,
  routes: Routes,
  jobs: [Job],
  owed: Set<Int>,
  max_searches: Int,
) -> Plan {
  var replay = self, searches = 0
  for i, job in jobs {
    if replay.needs_search(routes, job, owed) { searches += 1 }
    if searches > max_searches { return fit_each(routes, replay.plan, jobs[i..], owed) }
    replay = replay.then_accepted(routes, job, owed)
  }

  replay.plan
}

// Returns whether everyone is on time so far, and wouldn't be if the job were simply fitted in.
fn Replay.needs_search(self, routes: Routes, job: Job, owed: Set<Int>) -> Bool {
  @is_punctual and fit(routes, @plan, job, owed.has(job.ticket))?.is_punctual(routes) != true
}

// Adds the job, which `admit` puts into a plan. Returns none if there's no room for it.
fn Replay.then(self, routes: Routes, job: Job, admit: fn(Plan) -> Plan?) -> Replay? {
  // If the others can't all be on time, one more job won't help.
  if not @is_punctual { return Replay { plan: try admit(@plan), is_punctual: false } }

  var usual: Plan? = none
  if @usual is some(shorter) and admit(shorter) is some(longer) {
    if longer.is_punctual(routes) { return Replay { plan: longer, is_punctual: true } }
    usual = longer
  }

  admitted = admit(@plan)
  if admitted is some(plan) and plan.is_punctual(routes) {
    return Replay { plan, is_punctual: true, usual }
  }

  pool = @plan.with_job_at(@plan.jobs.size, job)
  if revisions.all_on_time(routes, pool) is some(plan) {
    return Replay { plan, is_punctual: true, usual: usual else admitted }
  }

  late = try admitted
  limit = promises.limit(job, late.start_for(routes, job))
  Replay { plan: revisions.rush(routes, pool, limit, late) else late, is_punctual: false }
}

// Returns the plan with all those accepted jobs, without a search of the whole queue.
pub fn fit_each(routes: Routes, take plan: Plan, jobs: [Job], owed: Set<Int>) -> Plan {
  for job in jobs { plan = fit_or_force(routes, plan, job, owed) }
  plan
}

fn fit_or_force(routes: Routes, plan: Plan, job: Job, owed: Set<Int>) -> Plan {
  fit(routes, plan, job, owed.has(job.ticket)) else force(routes, plan, job)
}

// Admits the job on time if it's owed that, and otherwise by its cutoff. Failing that, it's
// admitted as if it had only just come.
fn fit(routes: Routes, plan: Plan, job: Job, is_owed: Bool) -> Plan? {
  limit = if is_owed { job.latest_start } else { job.cutoff }
  if revisions.admit(routes, plan, job, limit) is some(fitted) { return fitted }
  place = try plan.last_place_for(routes, job.kind)
  offered = plan.with_job_at(place, job).starts(routes)[place]
  revisions.admit(routes, plan, job, promises.limit(job, offered))
}

// One-way switches can put a job ahead of others that had time for it when it was accepted, but no
// longer do. It has to be served, so it holds them up as a longer overrun would.
fn force(routes: Routes, plan: Plan, job: Job) -> Plan {
  place = plan.last_place_for(routes, job.kind) else panic("an accepted job has a place")
  var forced = plan.with_job_at(place, job), owed = plan.on_time_tickets(routes)
  if plan.free_at <= job.latest_start { owed.add(job.ticket) }
  revisions.rescue(routes, edit forced, owed)
  forced
}
