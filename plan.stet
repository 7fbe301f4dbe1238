// An order for the waiting items, and the times at which they would start.

part proofs/plan

import ./routes { Routes, Span }
import ./stops { Stops, last_moment, shortcut_starts_no_later, sooner_starts_no_later }

// What the scheduling knows of an item. Tickets count up in order of arrival. The cutoff is how
// far the job may be put back once it's late.
pub data Job {
  ticket: Int,
  kind: Size,
  work: Span,
  arrival: Moment,
  latest_start: Moment,
  cutoff: Moment,
}

// Returns whether the job has to stay behind one with that cutoff. A job with no work delays no
// projected start, so without this, an endless stream of them could go ahead of a late job.
pub fn Job.yields_to(self, cutoff: Moment) -> Bool { @work == 0s and cutoff < @arrival }

// The machine is set for `kind` from `free_at` on, and then does the jobs in order, around the
// stops.
pub data Plan {
  kind: Size,
  free_at: Moment,
  stops: Stops = Stops.new(),
  jobs: List<Job>,
  // By ticket, the start that an overrun left each job that it put off (holds.stet).
  holds: Frozen<Map<Int, Moment>> = Frozen.of(Map()),
}

// Returns when each job would start.
pub fn Plan.starts(self, routes: Routes) -> List<Moment> {
  claim result.size == @jobs.size and @has_routes(routes)
  claim every i in 0..@jobs.size { result[i] == @start_of(routes, i) }

  var starts = List<Moment>(), kind = @kind, free_at = @free_at
  starts.reserve(@jobs.size)
  for done, job in @jobs {
    invariant starts.size == done and kind == @kind_after(done)
    invariant free_at
      == if done == 0 { @free_at } else { @start_of(routes, done - 1) + @jobs[done - 1].work }

    start = @stops.start_after(free_at, routes.time(kind, job.kind), job.work)
    starts.push(start)
    free_at = start + job.work
    kind = job.kind
  }

  starts
}

pub fn Plan.starts_by_ticket(self, routes: Routes) -> Map<Int, Moment> {
  var starts = Map<Int, Moment>()
  starts.reserve(@jobs.size)
  for i, start in @starts(routes) { starts[@jobs[i].ticket] = start }
  starts
}

pub fn Plan.start_for(self, routes: Routes, job: Job) -> Moment {
  @starts(routes)[@jobs.find(job) else panic("the job is in the plan")]
}

pub fn Plan.on_time_tickets(self, routes: Routes) -> Set<Int> {
  var tickets = Set<Int>()
  tickets.reserve(@jobs.size)
  for i, start in @starts(routes) {
    if start <= @jobs[i].latest_start { tickets.add(@jobs[i].ticket) }
  }

  tickets
}

pub fn Plan.late_tickets(self, routes: Routes) -> Set<Int> {
  var tickets = Set<Int>()
  for i, start in @starts(routes) {
    if start > @jobs[i].latest_start { tickets.add(@jobs[i].ticket) }
  }

  tickets
}

pub fn Plan.late_count(self, routes: Routes) -> Int {
  var count = 0
  for i, start in @starts(routes) {
    if start > @jobs[i].latest_start { count += 1 }
  }

  count
}

// Returns how long every job could be put back and still be on time. It's negative if one is late.
pub fn Plan.least_slack(self, routes: Routes) -> Duration {
  claim every i, job in @jobs { result <= job.latest_start - @start_of(routes, i) }

  starts = @starts(routes)
  var least = @jobs[0].latest_start - starts[0]
  for i, job in @jobs { least = min(least, job.latest_start - starts[i]) }
  least
}

pub fn Plan.is_punctual(self, routes: Routes) -> Bool {
  @jobs.is_empty() or @least_slack(routes) >= 0s
}

// Returns the kind that the machine is set for once it has done that many jobs.
pub fn Plan.kind_after(self, count: Size) -> Size {
  if count == 0 { @kind } else { @jobs[count - 1].kind }
}

// Returns the last index at which a job of this kind could be inserted. There's none only if two
// kinds can't reach each other either way, or the machine can't reach this one, and then no other
// order would help.
pub fn Plan.last_place_for(self, routes: Routes, kind: Size) -> Size? {
  claim if result is some(place) {
    place <= @jobs.size and every work: Span {
      @last_offer(routes, kind, work, @jobs.size) == @start_after(routes, kind, work, place)
    }
  }

  for place in reverse 0..=@jobs.size {
    if routes.between(@kind_after(place), kind) is not none { return place }
    if routes.between(kind, @kind_after(place)) is none { return none }
  }

  none
}

// Returns the start that the job would get at that place, or none if the work wouldn't then end
// before the last Moment.
pub fn Plan.offer(self, routes: Routes, place: Size, job: Job) -> Moment? {
  require place <= @jobs.size
  claim if result is some(start) {
    @start_after(routes, job.kind, job.work, place) == start and start >= @free_at
  }

  draft = @with_job_at(place, job)
  starts = draft.starts(routes)

  // The job holds up none of those ahead of it.
  prove every i in 0..place { draft.start_of(routes, i) == @start_of(routes, i) }

  if starts[@jobs.size] + draft.jobs[@jobs.size].work == last_moment { return none }
  starts[place]
}

pub fn Plan.with_job_at(self, place: Size, job: Job) -> Plan {
  var longer = copy self
  longer.jobs.insert(place, job)
  longer
}

pub fn Plan.set_holds(edit self, routes: Routes, take holds: Map<Int, Moment>) {
  claim self == Plan { ..old self, holds: @holds } and @keeps_starts(routes, old self, 0)

  @holds = Frozen.of(holds)

  // No start depends on the holds, since they only limit how the order may change.
  proof same_first_start_keeps_all(routes, old self, self, 0)
}

// Returns the plan without the jobs that have those tickets. The others move up.
pub fn Plan.without(self, tickets: Set<Int>) -> Plan {
  claim every job in @jobs { tickets.has(job.ticket) or result.jobs.has(job) }
  claim every job in result.jobs { @jobs.has(job) and not tickets.has(job.ticket) }
  claim if is_in_arrival_order(@jobs) { is_in_arrival_order(result.jobs) }

  Plan { ..self, jobs: @jobs.filter(job => not tickets.has(job.ticket)) }
}

// The claims are written in terms of these definitions, which are never compiled.

// Listed switches lead from the machine's kind to the first job's, and from each job's to the next.
pub spec fn Plan.has_routes(self, routes: Routes) -> Bool {
  every i, job in @jobs {
    routes.between(if i == 0 { @kind } else { @jobs[i - 1].kind }, job.kind) is not none
  }
}

// A job starts once the one before it has ended, the whole route to its kind has been paid for, and
// it fits. This means nothing unless the plan `has_routes`.
pub spec fn Plan.start_of(self, routes: Routes, i: Int) -> Moment {
  claim result >= @free_at

  if i < 0 or i >= @jobs.size { return @free_at }
  job = @jobs[i]
  if i == 0 {
    return @stops.start_time(@free_at, routes.between(@kind, job.kind)?.time else 0s, job.work)
  }

  previous = @jobs[i - 1]
  switching = routes.between(previous.kind, job.kind)?.time else 0s
  @stops.start_time(@start_of(routes, i - 1) + previous.work, switching, job.work)
}

// When a new job of that kind would start right after the first `count` jobs, if a route allows it.
pub spec fn Plan.start_after(self, routes: Routes, kind: Size, work: Span, count: Int) -> Moment? {
  if count <= 0 or count > @jobs.size {
    first = try routes.between(@kind, kind)
    return @stops.start_time(@free_at, first.time, work)
  }

  previous = @jobs[count - 1]
  route = try routes.between(previous.kind, kind)
  @stops.start_time(@start_of(routes, count - 1) + previous.work, route.time, work)
}

// When it would start behind as many of the first `count` jobs as the table allows.
pub spec fn Plan.last_offer(self, routes: Routes, kind: Size, work: Span, count: Int) -> Moment? {
  start = @start_after(routes, kind, work, count)
  if start is not none or count <= 0 { start } else { @last_offer(routes, kind, work, count - 1) }
}

// The job is in the plan, and starts no later than `limit`.
pub spec fn Plan.starts_by(self, routes: Routes, job: Job, limit: Moment) -> Bool {
  any i in 0..@jobs.size { @jobs[i] == job and @start_of(routes, i) <= limit }
}

pub spec fn Plan.has_on_time(self, routes: Routes, job: Job) -> Bool {
  @starts_by(routes, job, job.latest_start)
}

// The jobs are those of `before` after its first `done`, and each has the start that it had there.
pub spec fn Plan.keeps_starts(self, routes: Routes, before: Plan, done: Int) -> Bool {
  done >= 0 and @jobs.size + done == before.jobs.size and every i, job in @jobs {
    job == before.jobs[done + i] and @start_of(routes, i) == before.start_of(routes, done + i)
  }
}

pub spec fn is_in_arrival_order(jobs: [Job]) -> Bool {
  every j in 0..jobs.size {
    every i in 0..j {
      if jobs[i].kind == jobs[j].kind { jobs[i].ticket < jobs[j].ticket }
    }
  }
}

pub spec fn have_own_tickets(jobs: [Job]) -> Bool {
  every job in jobs {
    every other in jobs { job.ticket != other.ticket or job == other }
  }
}

// The plans differ at most in the order of their jobs, and `after` keeps each kind's order.
pub spec fn is_reordering(before: Plan, after: Plan) -> Bool {
  after.kind == before.kind
    and after.free_at == before.free_at
    and after.stops == before.stops
    and after.jobs.size == before.jobs.size
    and is_in_arrival_order(after.jobs)
    and (every job in after.jobs { before.jobs.has(job) })
    and every job in before.jobs { after.jobs.has(job) }
}

// Each start is counted from the one before it, so only the first depends on the machine.
pub proof fn same_first_start_keeps_all(routes: Routes, before: Plan, after: Plan, done: Int) {
  require after.stops == before.stops
  require 0 <= done <= before.jobs.size and after.jobs == before.jobs[done..]
  require after.jobs.is_empty() or after.start_of(routes, 0) == before.start_of(routes, done)
  claim after.keeps_starts(routes, before, done)
}

// No job starts later because the machine is free sooner than expected.
pub proof fn earlier_is_never_later(routes: Routes, plan: Plan, expected: Moment) {
  claim if plan.free_at <= expected {
    every i in 0..plan.jobs.size {
      plan.start_of(routes, i) <= Plan { ..plan, free_at: expected }.start_of(routes, i)
    }
  }

  if plan.free_at <= expected {
    prove every i in 0..plan.jobs.size {
      plan.start_of(routes, i) <= Plan { ..plan, free_at: expected }.start_of(routes, i)
    } by {
      starts_no_later(routes, plan, Plan { ..plan, free_at: expected }, i)
    }
  }
}

proof fn starts_no_later(routes: Routes, early: Plan, late: Plan, i: Int) {
  require late == Plan { ..early, free_at: late.free_at } and early.free_at <= late.free_at
  require 0 <= i < early.jobs.size
  claim early.start_of(routes, i) <= late.start_of(routes, i)

  spec job = early.jobs[i]
  if i == 0 {
    spec switching = routes.between(early.kind, job.kind)?.time else 0s
    sooner_starts_no_later(early.stops, early.free_at, late.free_at, switching, job.work)
  } else {
    starts_no_later(routes, early, late, i - 1)
    spec previous = early.jobs[i - 1]
    sooner_starts_no_later(
      early.stops,
      early.start_of(routes, i - 1) + previous.work,
      late.start_of(routes, i - 1) + previous.work,
      routes.between(previous.kind, job.kind)?.time else 0s,
      job.work,
    )
  }
}
