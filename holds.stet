// When a job begins and ceases to hold its place, and whom it keeps from going ahead of it.
//
// A cutoff only keeps out the jobs that would delay a late one by their work times. If that one is
// waiting for a gap that it fits, others can fill the time until then, run over, and cost it that
// gap too, again and again. So once an overrun has put a job off past its cutoff, it holds its
// place, and starts when those that are already ahead of it have gone.
import ./plan { Job, Plan }
import ./routes { Routes, Span }
import ./stops { Stops, last_moment }

const day = 24h
const week = 7 * day

// Has each job that an overrun has put off hold its place. `expected` is the order from before it,
// with the same stops, since a job that only a new stop has put off holds nothing up.
pub fn begin_after_overrun(routes: Routes, expected: Plan, edit plan: Plan) {
  plan.set_holds(routes, after_overrun(routes, expected, plan))
}

fn after_overrun(routes: Routes, expected: Plan, plan: Plan) -> Map<Int, Moment> {
  var holds = Map<Int, Moment>()
  stop = expected.stops.left_at(expected.free_at).first() else return holds
  expected_starts = expected.starts_by_ticket(routes)
  holds.reserve(plan.holds.size)
  for i, start in plan.starts(routes) {
    job = plan.jobs[i]
    if start <= job.cutoff { continue }
    is_put_off = expected_starts.get(job.ticket) is some(was) and was < start <= horizon(job, was)
    if is_put_off and start > stop.begin {
      holds[job.ticket] = start
    } else if plan.holds.get(job.ticket) is some(held_for) {
      holds[job.ticket] = held_for
    }
  }

  holds
}

// The plan is about to get those stops. If they cut up a job's gap so that no part is long enough,
// they may do so every day, so neither it nor those behind it hold their places.
pub fn end_for_stops(routes: Routes, edit plan: Plan, booked: Stops) {
  var holds = Map<Int, Moment>()
  for i, start in plan.starts(routes) {
    job = plan.jobs[i]
    gap_begin = plan.stops.begun_before(start).last()?.end else plan.free_at
    if plan.stops.left_at(start).first() is some(next_stop)
        and booked.first_fit(gap_begin, job.work) > next_stop.begin {
      break
    }

    if plan.holds.get(job.ticket) is some(held_for) { holds[job.ticket] = held_for }
  }

  plan.set_holds(routes, holds)
}

// The machine has waited until `gap` for the first job. If it's then asked too late for that job to
// fit, that may happen at every gap, and no hold would help, so the others mustn't be kept waiting.
pub fn end_if_gap_is_missed(routes: Routes, edit plan: Plan, gap: Moment) {
  now = plan.free_at
  first = plan.jobs.first() else return
  if gap < now and plan.stops.first_fit(now, first.work) > now { plan.set_holds(routes, Map()) }
}

// Returns the tickets of the jobs that nothing may go ahead of.
pub fn in_force(routes: Routes, plan: Plan) -> Set<Int> {
  with_cutoff_before(routes, plan, last_moment)
}

// Does the same as a job arrives, whose last place is that one. If it can't go at the back it may
// be refused, and no hold is worth that before its cutoff.
pub fn against_arrival(routes: Routes, plan: Plan, job: Job, place: Size) -> Set<Int> {
  with_cutoff_before(routes, plan, if place < plan.jobs.size { job.arrival } else { last_moment })
}

fn with_cutoff_before(routes: Routes, plan: Plan, time: Moment) -> Set<Int> {
  var tickets = Set<Int>(), longest: Span = 0s
  if plan.holds.is_empty() { return tickets }
  tickets.reserve(plan.holds.size)
  for i, start in plan.starts(routes) {
    job = plan.jobs[i]

    // A job that waits behind one that's too long would hold up the others for just as long.
    longest = max(longest, job.work)
    held_for = plan.holds.get(job.ticket) else continue
    if job.cutoff >= min(start, time) or start > horizon(job, held_for) { continue }
    if fits_shifts(plan, longest, job.cutoff) { tickets.add(job.ticket) }
  }

  tickets
}

// Returns how far a job can be put off from that start, and have the machine wait for it. Its next
// gap may be months away. But this grows with its wait, so even rare gaps are kept for it in the
// end.
fn horizon(job: Job, start: Moment) -> Moment { start + max(week, start - job.arrival) }

// Returns whether some gap before the last stop is long enough. If stops are only booked a day at a
// time, the gap that shows this may be over, so the last day's gaps count too, back to `since`.
fn fits_shifts(plan: Plan, work: Span, since: Moment) -> Bool {
  last = plan.stops.left_at(plan.free_at).last() else return false
  plan.stops.first_fit(min(plan.free_at, max(last.begin - day, since)), work) < last.begin
}
