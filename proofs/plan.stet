// What's left of a plan when some jobs have been taken out of it.
part of plan

// No job starts later, or loses its route, because others have gone.
pub proof fn moving_up_is_never_later(routes: Routes, plan: Plan, tickets: Set<Int>, rest: Plan) {
  require plan.has_routes(routes)
  require rest == Plan { ..plan, jobs: plan.jobs.filter(job => not tickets.has(job.ticket)) }
  claim rest.has_routes(routes)
  claim every i, job in plan.jobs {
    tickets.has(job.ticket) or rest.starts_by(routes, job, plan.start_of(routes, i))
  }

  spec places = places_left(plan.jobs, tickets)
  prove every k, job in rest.jobs {
    routes.between(if k == 0 { rest.kind } else { rest.jobs[k - 1].kind }, job.kind) is not none
      and rest.start_of(routes, k) <= plan.start_of(routes, places[k])
  } by {
    moves_up(routes, plan, rest, places, k)
  }
}

// The indexes of the jobs that don't have those tickets.
spec fn places_left(jobs: [Job], tickets: Set<Int>) -> [Int] {
  claim are_places_of(result, jobs.filter(job => not tickets.has(job.ticket)), jobs)
  claim every i, job in jobs { tickets.has(job.ticket) or result.has(i) }

  last = jobs.last() else return []
  earlier = places_left(jobs[..jobs.size - 1], tickets)
  if tickets.has(last.ticket) { earlier } else { earlier + [jobs.size - 1] }
}

spec fn are_places_of(places: [Int], some_jobs: [Job], jobs: [Job]) -> Bool {
  places.size == some_jobs.size
    and (every k, place in places { 0 <= place < jobs.size and jobs[place] == some_jobs[k] })
    and every k in 1..places.size { places[k - 1] < places[k] }
}

proof fn moves_up(routes: Routes, plan: Plan, rest: Plan, places: [Int], k: Int) {
  require plan.has_routes(routes) and rest == Plan { ..plan, jobs: rest.jobs }
  require are_places_of(places, rest.jobs, plan.jobs) and 0 <= k < places.size

  spec job = rest.jobs[k]
  spec from = if k == 0 { rest.kind } else { rest.jobs[k - 1].kind }
  claim routes.between(from, job.kind) is not none
  claim rest.start_of(routes, k) <= plan.start_of(routes, places[k])

  skipping_is_never_later(routes, plan, if k == 0 { 0 } else { places[k - 1] + 1 }, places[k])
  if k > 0 {
    moves_up(routes, plan, rest, places, k - 1)
    spec work = rest.jobs[k - 1].work
    sooner_starts_no_later(
      plan.stops,
      rest.start_of(routes, k - 1) + work,
      plan.start_of(routes, places[k - 1]) + work,
      routes.between(from, job.kind)?.time else 0s,
      job.work,
    )
  }
}

// Job i would start no later if it came right after the first `count` jobs.
proof fn skipping_is_never_later(routes: Routes, plan: Plan, count: Int, i: Int) {
  require plan.has_routes(routes) and 0 <= count <= i < plan.jobs.size

  spec job = plan.jobs[i]
  claim plan.start_after(routes, job.kind, job.work, count) is some(start)
    and start <= plan.start_of(routes, i)

  decreases i - count

  if count < i {
    skipping_is_never_later(routes, plan, count + 1, i)
    spec skipped = plan.jobs[count]
    spec from = if count == 0 { plan.kind } else { plan.jobs[count - 1].kind }
    shortcut_starts_no_later(
      plan.stops,
      if count == 0 {
        plan.free_at
      } else {
        plan.start_of(routes, count - 1) + plan.jobs[count - 1].work
      },
      routes.between(from, job.kind)?.time else 0s,
      routes.between(from, skipped.kind)?.time else 0s,
      skipped.work,
      routes.between(skipped.kind, job.kind)?.time else 0s,
      job.work,
    )
  }
}

pub proof fn one_job_for_each_ticket(jobs: [Job], tickets: [Int]) {
  require is_in_arrival_order(jobs) and have_own_tickets(jobs)
  require tickets.all_distinct(ticket => ticket)
  require every job in jobs { tickets.has(job.ticket) }
  require every ticket in tickets { jobs.any(job => job.ticket == ticket) }
  claim jobs.size == tickets.size

  pigeonhole(jobs, job => job.ticket, tickets)
  pigeonhole(tickets, ticket => ticket, jobs.map(job => job.ticket))
}
