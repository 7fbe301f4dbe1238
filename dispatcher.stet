// Keeps the plan, and decides what the machine does next. It knows kinds and items by number.
//
// A change is an arrival, a cancellation or a new stop.
import ./holds
import ./idling { Lull }
import ./overrun { Overrun }
import ./plan {
  Job, Plan, earlier_is_never_later, have_own_tickets, is_in_arrival_order, is_reordering,
  moving_up_is_never_later, same_first_start_keeps_all,
}
import ./promises
import ./rescues
import ./revisions
import ./routes { Routes, Span }
import ./stops { Stop, first_moment, switches_add_up }

pub type Step =
  | start(Job)
  | switch(Size, Moment)
  | idle(Moment)
  | wait(Moment)
  | busy(Moment)
  | empty

// Why an item wasn't queued. A refusal changes nothing.
pub type Refusal =
  | unknown_kind  // The table doesn't name its kind.
  | negative_work
  | unreachable   // Forbidden switches rule out every order that serves it and the waiting items.
  | no_room       // Forbidden switches put it ahead of waiting items that have no time to spare.
  | out_of_range  // The work wouldn't end before the last Moment, some 18,000 years from now.

Refusal is Shown {
  fn text(self) -> Text {
    match self {
      :unknown_kind => "the table of switches doesn't name this kind"
      :negative_work => "the work time is negative"
      :unreachable => "no allowed switches reach both this kind and those that are waiting"
      :no_room => "this kind would have to go ahead of items that can't wait for it"
      :out_of_range => "the work would end too far in the future"
    }
  }
}

// What the machine was last told to do. It lasts until the plan's `free_at`, apart from a wait.
type Activity =
  | ready                    // It hasn't begun a run of its present kind.
  | switching(Moment, Span)  // It began then, and needs that long outside the stops.
  | working(Span)
  | idle(Lull)     // It's between the jobs of a run, or after the last.
  | waiting(Wait)  // A stop is in its way.

data Wait {
  lull: Lull?,   // There's none unless a run has begun.
  gap: Moment?,  // This is when the first job fits, unless it's a switch that has to wait.
}

// Only work or a switch can run over.
fn Activity.is_busy(self) -> Bool { self is :working(_) | :switching(_, _) }

// Any change ends an idle or a wait, as the caller then asks again.
fn Activity.is_resting(self) -> Bool { self is :idle(_) | :waiting(_) }

// Returns the lull that the machine is in, once it has ended the activity at that time.
fn Activity.lull_at(self, now: Moment) -> Lull? {
  lull = match self {
    :ready | :switching(_, _) => return none
    :working(work) => Lull { since: now, last_work: work }
    :idle(ongoing) => ongoing
    :waiting(wait) => try wait.lull
  }

  // If the clock has been set back, the lull mustn't grow by that much.
  Lull { ..lull, since: min(lull.since, now) }
}

pub type Dispatcher {
  pub readonly routes: Routes,
  pub readonly max_idle: Span,
  pub readonly plan: Plan,
  activity: Activity,
  overrun: Overrun? = none,  // It's kept from the first change during an overrun to its end.
  pub readonly next_ticket: Int,
}
  claim is_in_arrival_order(@plan.jobs)
  claim @plan.has_routes(@routes)
  claim every job in @plan.jobs { job.ticket < @next_ticket }
  claim have_own_tickets(@plan.jobs)
  claim if @overrun is not none {
    @activity is :working(_) | :switching(_, _) and @plan.jobs.size > 0
  }
  // A switch ends when it has had its time outside the stops, whenever those were booked.
  claim if @activity is :switching(began, time) {
    @plan.stops.is_switch_end(began, time, @plan.free_at)
  }
  claim every pub method {
    identical(@routes, old @routes) and @max_idle == old @max_idle
  }

pub fn Dispatcher.new(take routes: Routes, kind: Size, max_idle: Span) -> Dispatcher {
  claim identical(result.routes, old routes) and result.max_idle == max_idle
  claim result.plan.kind == kind and result.plan.jobs.is_empty() and result.activity is :ready
  claim result.plan.stops.list.is_empty()

  plan = Plan { kind, free_at: first_moment, jobs: [] }
  Dispatcher { routes, max_idle, plan, activity: :ready, next_ticket: 0 }
}

// The switch that was last ordered hasn't had its full time.
pub spec fn Dispatcher.is_switching_at(self, now: Moment) -> Bool {
  @activity is :switching(_, _) and now < @plan.free_at
}

// When that switch began, and its listed time.
pub spec fn Dispatcher.last_switch(self) -> (Moment, Span)? {
  if @activity is :switching(began, time) { (began, time) } else { none }
}

// Puts a new job in the plan, and returns its ticket.
pub fn Dispatcher.add(edit self, kind: Size, work: Span, latest_start: Moment, now: Moment) -> Int
    fails Refusal {
  claim if fails { identical(self, old self) }
  claim @plan.stops == old @plan.stops
  claim if succeeds { result == old @next_ticket and @next_ticket == result + 1 }
  claim if succeeds { @plan.jobs.size == old @plan.jobs.size + 1 }
  claim if succeeds {
    any job in @plan.jobs {
      job.ticket == result
        and job.kind == kind
        and job.work == work
        and job.latest_start == latest_start
    }
  }

  claim if succeeds {
    promises.are_kept(@routes, (old self).plan_before_change(now), @plan_at(now))
  }

  // That holds of the order that's shown too, though it counts an idle that the arrival ends.
  claim if (old self).plan_at(now) returns shown and @plan_at(now) returns after {
    every job in old @plan.jobs {
      if shown.has_on_time(@routes, job) { after.has_on_time(@routes, job) }
    }
  }

  // No other job is added or changed, so each keeps the cutoff that it got as it arrived.
  claim every job in @plan.jobs { job.ticket == old @next_ticket or (old @plan.jobs).has(job) }
  claim every job in old @plan.jobs { @plan.jobs.has(job) }

  // The new job's cutoff allows for twice the wait that it faces at the back. Unless it has to wait
  // for the rescues after an overrun, it's on time if it would be there, or else within the cutoff.
  claim if succeeds and (old self).plan_before_change(now) returns shown {
    shown.last_offer(@routes, kind, work, shown.jobs.size) is some(offered)
      and every job in @plan.jobs {
        if job.ticket == result {
          job.cutoff == max(latest_start, now) + (offered - now) * 2
            and if @overrun is none {
              deadline = if offered <= latest_start { latest_start } else { job.cutoff }
              @plan_at(now).starts_by(@routes, job, deadline)
            }
        }
      }
  }

  // An arrival can't change the machine's kind, or shorten a switch.
  claim @plan.kind == old @plan.kind and @activity == old @activity
  claim if @activity is :switching(_, _) { @plan.free_at >= old @plan.free_at }

  // Nor does it change when work or a switch is due to end. If that's past, it's in an overrun.
  spec is_busy = (old @activity) is :working(_) | :switching(_, _)
  claim if is_busy { @plan.free_at == old @plan.free_at }
  claim if succeeds {
    (@overrun is not none) == (old @overrun is not none or (is_busy and now > @plan.free_at))
  }

  // From here on, starts are counted from the same time as those that the job was placed among.
  claim if succeeds
      and (old self).plan_before_change(now) returns shown
      and @plan_at(now) returns after {
    after.free_at == shown.free_at
  }

  pool = @plan_before_change(now)
  proof earlier_is_never_later(@routes, pool, @plan.free_at)
  place = pool.last_place_for(@routes, kind) else fail :unreachable

  // The first offer is the last place that the job can have, which is usually the back.
  var job = Job {
    ticket: @next_ticket,
    kind,
    work,
    arrival: now,
    latest_start,
    cutoff: latest_start,
  }

  offered = pool.offer(@routes, place, job) else fail :out_of_range
  job.cutoff = promises.cutoff(latest_start, now, offered)

  if @is_overrunning(now) {
    so_far = @overrun else Overrun.new(@routes, @plan)
    overrun = so_far.with_arrival(@routes, job, offered, pool) else {
      fail if so_far.is_out_of_range(@routes, job, pool.free_at) { :out_of_range } else { :no_room }
    }

    spec waiting = @plan.jobs
    longer = pool.with_job_at(place, job)
    prove every other in longer.jobs { other == job or waiting.has(other) }
    prove longer.jobs.has(job) and every other in waiting { longer.jobs.has(other) }
    @plan.jobs = overrun.outcome(@routes, longer).jobs
    prove @plan.jobs.has(job) and every other in waiting { @plan.jobs.has(other) }

    // No other job has come in, so each still has its own ticket.
    prove every other in @plan.jobs { other == job or waiting.has(other) }
    prove have_own_tickets(@plan.jobs)
    @overrun = overrun
    @next_ticket += 1
    if not promises.keeps(@routes, pool, @plan_at(now)) { panic("an arrival broke a promise") }
  } else {
    limit = promises.limit(job, offered)
    approved = revisions.admit_on_time(@routes, pool, job, limit) else fail :no_room

    // If jobs were waiting, the old `free_at` lets `next` tell which ones an overrun has made late.
    if @plan.jobs.is_empty() or @activity.is_resting() { @plan.free_at = approved.free_at }
    @plan.jobs = approved.jobs
    @next_ticket += 1
  }

  job.ticket
}

// Books a stop that begins no sooner than now, and rescues the jobs that it makes late.
pub fn Dispatcher.book(edit self, stop: Stop, now: Moment) {
  claim every moment: Moment {
    @plan.stops.covers(moment)
      == ((old @plan.stops).covers(moment) or stop.begin <= moment < stop.end)
  }

  // No job is added, lost or changed, and the machine goes on with what it's doing.
  claim @plan.jobs.size == old @plan.jobs.size and @next_ticket == old @next_ticket
  claim every job in @plan.jobs { (old @plan.jobs).has(job) }
  claim every job in old @plan.jobs { @plan.jobs.has(job) }
  claim @plan.kind == old @plan.kind and @activity == old @activity
  claim if @activity is :ready | :working(_) { @plan.free_at == old @plan.free_at }
  claim if @activity is :idle(_) | :waiting(_) { @plan.free_at == min(old @plan.free_at, now) }
  claim (@overrun is not none) == ((old self).is_overrunning(now) and @plan.jobs.size > 0)

  // Only the stop does any harm. The new order keeps the promises of the old one, timed again.
  claim if (old self).plan_before_change(now) returns shown and @plan_at(now) returns after {
    promises.are_kept(@routes, Plan { ..after, jobs: shown.jobs }, after)
  }

  var pool = @plan_before_change(now)
  var expected = copy pool
  if @overrun is none and @is_overrunning(now) and not @plan.jobs.is_empty() {
    // The order that's shown has none of the overrun's rescues yet, so they're made as well.
    expected = @plan
    @overrun = Overrun.new(@routes, @plan)
  }

  booked = pool.stops.with_stop(stop)
  holds.end_for_stops(@routes, edit pool, booked)
  pool.stops = booked
  if @activity is :switching(began, time) {
    @plan.free_at = pool.stops.switch_end(began, time)
    pool.free_at = max(@plan.free_at, now)
  }

  // The caller asks again now, so an idle or a wait is over.
  if @activity.is_resting() { @plan.free_at = min(@plan.free_at, now) }

  turns = rescues.turns_since(@routes, expected, pool)
  revised = if edit @overrun is some(ongoing) {
    ongoing.book(@routes, pool, turns)
    copy ongoing.latest
  } else {
    var reviewed = copy pool
    revisions.review_on_time(@routes, edit reviewed, turns)
    reviewed
  }

  prove every job in pool.jobs { revised.jobs.has(job) }
  prove every job in @plan.jobs { revised.jobs.has(job) }
  @plan = Plan { ..revised, free_at: @plan.free_at }
  if @overrun is not none and not promises.keeps(@routes, pool, @plan_at(now)) {
    panic("a stop broke a promise")
  }
}

// Takes the jobs that have those tickets out of the plan, and reorders the rest.
pub fn Dispatcher.cancel(edit self, tickets: Set<Int>, now: Moment) {
  // Just those jobs leave, and no other is added or changed.
  claim every job in old @plan.jobs { tickets.has(job.ticket) or @plan.jobs.has(job) }
  claim every job in @plan.jobs { (old @plan.jobs).has(job) and not tickets.has(job.ticket) }
  claim @next_ticket == old @next_ticket and @plan.stops == old @plan.stops

  // Work or a switch goes on, but an idle or a wait is over.
  claim @plan.kind == old @plan.kind and @activity == old @activity
  claim if @activity is :working(_) | :switching(_, _) { @plan.free_at == old @plan.free_at }
  claim if @activity is :ready { @plan.free_at == max(old @plan.free_at, now) }
  claim if @activity is :idle(_) | :waiting(_) { @plan.free_at == now }
  claim (@overrun is not none) == ((old self).is_overrunning(now) and @plan.jobs.size > 0)

  // The others keep their promises. Outside an overrun, so do those that they get by moving up.
  claim if (old self).plan_before_change(now) returns shown and @plan_at(now) returns after {
    promises.are_kept_except(@routes, shown, after, tickets)
      and (@overrun is not none or promises.are_kept(@routes, shown.without(tickets), after))
  }

  // That holds of the order that's shown too, though it counts an idle that's now over.
  claim if (old self).plan_at(now) returns shown and @plan_at(now) returns after {
    every job in @plan.jobs {
      if shown.has_on_time(@routes, job) { after.has_on_time(@routes, job) }
    }
  }

  shown = @plan_before_change(now)
  proof earlier_is_never_later(@routes, shown, @plan.free_at)
  var rest = shown.without(tickets)
  proof moving_up_is_never_later(@routes, shown, tickets, rest)
  spec waiting = @plan.jobs
  prove every job in rest.jobs { waiting.has(job) and not tickets.has(job.ticket) }
  prove every job in waiting { tickets.has(job.ticket) or rest.jobs.has(job) }
  if @is_overrunning(now) and not rest.jobs.is_empty() {
    var overrun = @overrun else Overrun.new(@routes, @plan)
    overrun.cancel(@routes, tickets, shown)
    spec revised = overrun.latest
    prove every job in revised.jobs { waiting.has(job) and not tickets.has(job.ticket) }
    @plan.jobs = overrun.latest.jobs
    @overrun = overrun
    return
  }

  // If the caller is late in asking what to do, the rescues that `next` would make are made now.
  turns = rescues.turns(@routes, rest, @plan.on_time_tickets(@routes))
  revisions.review_on_time(@routes, edit rest, turns)
  prove promises.are_kept_except(@routes, shown, rest, tickets)

  // An idle or a wait is over, but work or a switch goes on.
  if not @activity.is_busy() { @plan.free_at = rest.free_at }
  @plan.jobs = rest.jobs
  @overrun = none
}

fn Dispatcher.is_overrunning(self, now: Moment) -> Bool {
  @overrun is not none or (@activity.is_busy() and now > @plan.free_at)
}

// The call itself says that the machine has finished its last job, since a work time is only an
// estimate. A switch can't be cut short in that way.
pub fn Dispatcher.next(edit self, now: Moment) -> Step {
  spec before = Plan { ..old @plan, free_at: now }
  claim @plan.stops == before.stops

  // A switch is listed, and nothing else happens until it has had its full time.
  claim if result is :switch(kind, until) {
    @routes.listed_time(before.kind, kind) is some(time)
      and not @plan.stops.covers(now)
      and @plan.kind == kind
      and @activity == :switching(now, time)
      and @plan.free_at == until
  } else {
    @plan.kind == before.kind
  }

  claim (result is :busy(_)) == (old self).is_switching_at(now)
  claim if result is :busy(until) { until == old @plan.free_at and identical(self, old self) }
  claim if result is not :busy(_) { @overrun is none and @plan.free_at >= now }
  claim if result is :empty { @plan.free_at == now and @activity is :ready | :idle(_) }
  claim (result is :empty) == (before.jobs.is_empty() and result is not :busy(_))

  // The job that starts is the oldest of the machine's kind, and only that job leaves.
  claim if result is :start(job) {
    job.kind == before.kind
      and before.jobs.has(job)
      and not @plan.jobs.has(job)
      and every other in before.jobs {
        if other.kind == job.kind { job.ticket <= other.ticket }
      }
  }

  // The machine is then taken up for just that job's work time, and no stop is in its way.
  claim if result is :start(job) {
    @activity == :working(job.work)
      and @plan.free_at == now + job.work
      and @plan.stops.have_room(now, job.work)
  }

  claim @plan.jobs.size == before.jobs.size - if result is :start(_) { 1 } else { 0 }
  claim every job in before.jobs { result == :start(job) or @plan.jobs.has(job) }
  claim @next_ticket == old @next_ticket and every job in @plan.jobs { before.jobs.has(job) }

  // No longer run, switch or idle makes a job late, and nor does any rescue before it.
  claim if result is not :busy(_) and (old self).plan_if_free_at(now) returns shown {
    every i, job in shown.jobs {
      result == :start(job)
        or @plan.starts_by(@routes, job, promises.promised_start(job, shown.start_of(@routes, i)))
    }
  }

  // That holds of the order that's shown too, though work or an idle may have ended sooner.
  claim if (old self).plan_at(now) returns shown and @plan_at(now) returns after {
    every job in before.jobs {
      if shown.has_on_time(@routes, job) {
        result == :start(job) or after.has_on_time(@routes, job)
      }
    }
  }

  // After a change during an overrun, the machine goes on with the very order that's shown.
  claim if old @overrun is not none
      and result is not :busy(_)
      and (old self).plan_at(now) returns shown {
    shown.kind == before.kind
      and shown.free_at == now
      and shown.jobs == if result is :start(job) { [job] + @plan.jobs } else { @plan.jobs }
  }

  // Unless it idles, each job then keeps the start that's shown.
  claim if old @overrun is not none
      and result is :start(_) | :switch(_, _) | :wait(_)
      and (old self).plan_at(now) returns shown {
    if result is :start(_) {
      shown.start_of(@routes, 0) == now and @plan.keeps_starts(@routes, shown, 1)
    } else {
      @plan.keeps_starts(@routes, shown, 0)
    }
  }

  claim if result is :idle(until) {
    now < until <= now + @max_idle
      and @activity is :idle(_)
      and @plan.free_at == until
      and @plan.stops.have_room(now, until - now)
      and every job in before.jobs { @plan.starts_by(@routes, job, job.latest_start) }
  }

  // A wait is until the first job's start, or if a switch is due, until the stop's end.
  claim if result is :wait(until) {
    now < until
      and @plan.free_at == now
      and @activity is :waiting(_)
      and @plan.jobs.size > 0
      and until
        == if @plan.jobs[0].kind == @plan.kind {
          @plan.start_of(@routes, 0)
        } else {
          @plan.stops.first_fit(now, 0s)
        }
  }

  if @activity is :switching(_, _) and now < @plan.free_at { return :busy(@plan.free_at) }
  @catch_up(now)
  if @plan.jobs.is_empty() { return :empty }

  prove if (old self).plan_if_free_at(now) returns shown {
    promises.are_kept(@routes, shown, @plan)
  }

  prove if (old self).plan_at(now) returns shown {
    every job in before.jobs {
      if shown.has_on_time(@routes, job) { @plan.has_on_time(@routes, job) }
    }
  }

  prove if old @overrun is not none and (old self).plan_at(now) returns shown {
    @plan == Plan { ..shown, holds: @plan.holds } and @plan.keeps_starts(@routes, shown, 0)
  }

  @choose_step()
}

// Ends what the machine was doing, with any overrun, and settles the order to go on with.
fn Dispatcher.catch_up(edit self, now: Moment) {
  proof earlier_is_never_later(@routes, Plan { ..@plan, free_at: now }, @plan.free_at)
  @plan = if @is_overrunning(now) { @plan_after_overrun(now) } else { @reviewed_plan(now) }
  @overrun = none
  @activity = if @activity.lull_at(now) is some(lull) { :idle(lull) } else { :ready }
}

// The holds begin after the overrun's rescues, so that they cost none of them.
fn Dispatcher.plan_after_overrun(self, now: Moment) -> Plan {
  if @overrun is some(ended) {
    var plan = @plan_if_free_at(now)
    holds.begin_after_overrun(@routes, ended.expected(), edit plan)
    return plan
  }

  var plan = @reviewed_plan(now)
  holds.begin_after_overrun(@routes, @plan, edit plan)
  plan
}

// Returns the last order for a machine that's free now, with any rescues and improvements.
fn Dispatcher.reviewed_plan(self, now: Moment) -> Plan {
  var plan = Plan { ..@plan, free_at: now }
  if @activity is :waiting(wait) and wait.gap is some(gap) {
    holds.end_if_gap_is_missed(@routes, edit plan, gap)
  }

  // If the machine is free in good time, no job has been made late.
  turns = if now > @plan.free_at { rescues.turns_since(@routes, @plan, plan) } else { [] }
  revisions.review_on_time(@routes, edit plan, turns)
  plan
}

// Chooses what the machine does about the first job. The time now is the plan's `free_at`.
fn Dispatcher.choose_step(edit self) -> Step {
  proved require @overrun is none and @plan.jobs.size > 0

  now = @plan.free_at
  lull = @activity.lull_at(now)

  // No job starts and no switch begins during a stop, and a job has to end by the next one.
  first = @plan.jobs[0]
  is_set_for_first = first.kind == @plan.kind
  start = @plan.stops.first_fit(now, if is_set_for_first { first.work } else { 0s })
  if start > now {
    @activity = :waiting(Wait { lull, gap: if is_set_for_first { start } else { none } })
    return :wait(start)
  }

  if is_set_for_first { return @start_first_job() }
  if lull is some(ongoing)
      and idling.idle_until(@routes, @plan, ongoing, @max_idle) is some(until) {
    @plan.free_at = until
    return :idle(until)
  }

  @switch_for_first_job()
}

fn Dispatcher.start_first_job(edit self) -> Step {
  require @plan.jobs.size > 0 and @plan.jobs[0].kind == @plan.kind
  proved require @overrun is none
  proved require @plan.stops.start_time(@plan.free_at, 0s, @plan.jobs[0].work) == @plan.free_at

  spec before = @plan
  job = @plan.jobs.remove(0)
  @plan.free_at += job.work

  // Starting the first job when it's due holds up none of the others.
  prove before.start_of(@routes, 0) == before.free_at
  proof same_first_start_keeps_all(@routes, before, @plan, 1)

  @activity = :working(job.work)
  :start(job)
}

fn Dispatcher.switch_for_first_job(edit self) -> Step {
  require @plan.jobs.size > 0 and @plan.jobs[0].kind != @plan.kind
  claim result is :switch(kind, until)
    and @routes.listed_time(old @plan.kind, kind) is some(time)
    and @activity == :switching(old @plan.free_at, time)
    and @plan == Plan { ..old @plan, kind, free_at: until }
  claim @plan.keeps_starts(@routes, old @plan, 0)

  spec before = @plan
  route =
    @routes.between(@plan.kind, @plan.jobs[0].kind) else panic("a plan has a route to each job")
  time =
    @routes.listed_time(@plan.kind, route.next_kind) else panic("a route's switches are listed")
  @plan.kind = route.next_kind
  began = @plan.free_at
  @plan.free_at = @plan.stops.switch_end(began, time)

  // What's left of the route takes just the rest of its time.
  spec rest = @routes.between(route.next_kind, before.jobs[0].kind)?.time else 0s
  proof switches_add_up(@plan.stops, began, time, rest, before.jobs[0].work)

  @activity = :switching(began, time)
  :switch(@plan.kind, @plan.free_at)
}

// Returns the waiting jobs in order, each with its projected start.
pub fn Dispatcher.projection(self, now: Moment) -> List<(Job, Moment)> {
  claim result.size == @plan.jobs.size
  claim every job in @plan.jobs { result.any(slot => slot.0 == job) }
  claim @plan_at(now) returns _
  claim every i, job in @plan_at(now).jobs {
    result[i] == (job, @plan_at(now).start_of(@routes, i))
  }

  plan = @plan_at(now)
  starts = plan.starts(@routes)
  List.filled_by(starts.size, i => (plan.jobs[i], starts[i]))
}

// Returns the projected order for a machine that's free at that time.
fn Dispatcher.plan_if_free_at(self, free_at: Moment) -> Plan {
  // It's the last order, timed again, unless the jobs or the stops changed during an overrun.
  claim result.kind == @plan.kind and result.free_at == free_at
  claim if @overrun is none { result.jobs == @plan.jobs }
  claim is_reordering(Plan { ..@plan, free_at }, result) and result.has_routes(@routes)

  last = Plan { ..@plan, free_at }
  if @overrun is some(ongoing) { ongoing.outcome(@routes, last) } else { last }
}

// If the machine should have been free by now, the best guess is that it's about to be. That goes
// for work that an earlier change has found running over, even if the clock has been set back
// since.
pub fn Dispatcher.plan_at(self, now: Moment) -> Plan {
  claim result.free_at
    == if now >= @plan.free_at or (@overrun is not none and @activity is :working(_)) {
      now
    } else {
      @plan.free_at
    }

  claim if @overrun is none { result.jobs == @plan.jobs }
  claim is_reordering(Plan { ..@plan, free_at: result.free_at }, result)
  claim result.has_routes(@routes)

  is_work_overdue = @overrun is not none and @activity is not :switching(_, _)
  @plan_if_free_at(if is_work_overdue { now } else { max(@plan.free_at, now) })
}

// Returns the order that a change starts from, which is the one shown, but with no idle ahead of
// it.
fn Dispatcher.plan_before_change(self, now: Moment) -> Plan {
  claim result
    == if @activity is :idle(_) | :waiting(_) {
      Plan { ..@plan, free_at: now }
    } else {
      @plan_at(now)
    }

  claim if @overrun is none { result.kind == @plan.kind and result.jobs == @plan.jobs }

  if @activity.is_resting() { Plan { ..@plan, free_at: now } } else { @plan_at(now) }
}
