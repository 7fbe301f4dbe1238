// An order for the waiting items, and the times at which they would start.
import ./routes { Routes, Span }

// What the scheduling knows of an item. Tickets count up in order of arrival.
pub data Job { ticket: Int, kind: Size, work: Span, latest_start: Moment }

// The machine is set for `kind` from `free_at` on, and then does the jobs in order.
pub data Plan { kind: Size, free_at: Moment, jobs: List<Job> }

// Returns when each job would start.
pub fn Plan.starts(self, routes: Routes) -> List<Moment> {
  var starts = List<Moment>(), kind = @kind, free_at = @free_at
  starts.reserve(@jobs.size)
  for job in @jobs {
    route = routes.between(kind, job.kind) else panic("a plan has a route to each job")
    starts.push(free_at + route.time)
    free_at = free_at + route.time + job.work
    kind = job.kind
  }

  starts
}

// Returns the kind that the machine is set for once it has done that many jobs.
pub fn Plan.kind_after(self, count: Size) -> Size {
  if count == 0 { @kind } else { @jobs[count - 1].kind }
}
