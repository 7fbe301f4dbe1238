// An order for the waiting items, and the times at which they would start.
import ./routes { Routes, Span }

// What the scheduling knows of an item. Tickets count up in order of arrival. The cutoff is how
// far the job may be put back once it's late.
pub data Job { ticket: Int, kind: Size, work: Span, latest_start: Moment, cutoff: Moment }

// The machine is set for `kind` from `free_at` on, and then does the jobs in order.
pub data Plan { kind: Size, free_at: Moment, jobs: List<Job> }

// Returns when each job would start.
pub fn Plan.starts(self, routes: Routes) -> List<Moment> {
  var starts = List<Moment>(), kind = @kind, free_at = @free_at
  starts.reserve(@jobs.size)
  for job in @jobs {
    start = free_at + routes.time(kind, job.kind)
    starts.push(start)
    free_at = start + job.work
    kind = job.kind
  }

  starts
}

// Returns the kind that the machine is set for once it has done that many jobs.
pub fn Plan.kind_after(self, count: Size) -> Size {
  if count == 0 { @kind } else { @jobs[count - 1].kind }
}

// Returns the last index at which a job of this kind could be inserted. There's none only if two
// kinds can't reach each other either way, or the machine can't reach this one, and then no other
// order would help.
pub fn Plan.last_place_for(self, routes: Routes, kind: Size) -> Size? {
  for place in reverse 0..=@jobs.size {
    if routes.between(@kind_after(place), kind) is not none { return place }
    if routes.between(kind, @kind_after(place)) is none { return none }
  }

  none
}
