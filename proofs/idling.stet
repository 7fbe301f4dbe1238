// Why working back from the last job gives a time by which the whole plan is on time.
part of idling

// The jobs from that index on are on time, if the machine has done the others by `free_at`.
spec fn is_on_time_from(routes: Routes, plan: Plan, i: Int, free_at: Moment) -> Bool {
  decreases plan.jobs.size - i

  if i < 0 or i >= plan.jobs.size { return true }
  start = start_from(routes, plan, i, free_at)
  start <= plan.jobs[i].latest_start
    and is_on_time_from(routes, plan, i + 1, start + plan.jobs[i].work)
}

spec fn start_from(routes: Routes, plan: Plan, i: Int, free_at: Moment) -> Moment {
  if i < 0 or i >= plan.jobs.size { return free_at }
  plan.stops.start_time(free_at, switching_to(routes, plan, i), plan.jobs[i].work)
}

spec fn switching_to(routes: Routes, plan: Plan, i: Int) -> Span {
  if i < 0 or i >= plan.jobs.size { return 0s }
  from = if i == 0 { plan.kind } else { plan.jobs[i - 1].kind }
  routes.between(from, plan.jobs[i].kind)?.time else 0s
}

proof fn sooner_is_on_time(routes: Routes, plan: Plan, i: Int, early: Moment, late: Moment) {
  require early <= late and is_on_time_from(routes, plan, i, late)
  claim is_on_time_from(routes, plan, i, early)
  decreases plan.jobs.size - i

  if 0 <= i < plan.jobs.size {
    spec work = plan.jobs[i].work
    sooner_starts_no_later(plan.stops, early, late, switching_to(routes, plan, i), work)
    spec first = start_from(routes, plan, i, early)
    spec second = start_from(routes, plan, i, late)
    sooner_is_on_time(routes, plan, i + 1, first + work, second + work)
  }
}

proof fn each_is_on_time(routes: Routes, plan: Plan, until: Moment) {
  require is_on_time_from(routes, plan, 0, until)
  claim can_wait(routes, plan, until)

  prove every i, job in plan.jobs {
    Plan { ..plan, free_at: until }.start_of(routes, i) <= job.latest_start
  } by {
    is_on_time_up_to(routes, plan, until, i)
  }
}

proof fn is_on_time_up_to(routes: Routes, plan: Plan, until: Moment, i: Int) {
  require is_on_time_from(routes, plan, 0, until) and 0 <= i < plan.jobs.size

  spec start = Plan { ..plan, free_at: until }.start_of(routes, i)
  claim start <= plan.jobs[i].latest_start
  claim is_on_time_from(routes, plan, i + 1, start + plan.jobs[i].work)

  if i > 0 { is_on_time_up_to(routes, plan, until, i - 1) }
}
