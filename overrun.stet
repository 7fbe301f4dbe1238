// What becomes of the jobs that arrive while work or a switch is running over.
//
// Which jobs need a rescue depends on when the overrun ends, so an arrival can't be given its place
// for good until then. For any end, the jobs that were waiting are reviewed as if nothing had
// arrived, and then the arrivals are admitted one by one, which makes nobody late. Meanwhile, the
// order that's shown is the one for an overrun that ends at that moment.
//
// A stop that's booked meanwhile revises the order that's shown. For any other end, it counts as
// part of the overrun, and so comes before all the arrivals. So does a cancellation.
import ./plan {
  Job, Plan, have_own_tickets, is_in_arrival_order, is_reordering, moving_up_is_never_later,
}
import ./promises
import ./punctual { exact_jobs }
import ./revisions
import ./routes { Routes }
import ./stops { last_moment }

// A replay from the checkpoint admits at most this many arrivals.
const max_recent_arrivals = 9

// A replay of all the arrivals may search the whole queue as often as one from the checkpoint.
const max_searches = max_recent_arrivals

// `limit` is the job's latest start if it was on time as it arrived, and otherwise its cutoff.
data Arrival { job: Job, limit: Moment }

// An arrival that's on time at that start is owed a rescue from then on.
fn Arrival.shown_at(self, start: Moment) -> Arrival {
  Arrival { job: @job, limit: min(@limit, promises.limit(@job, start)) }
}

// An order from which a replay can begin.
data Baseline {
  plan: Plan,  // It has the `free_at` and the stops that were expected before the overrun.
  expected_starts: Map<Int, Moment>,  // Each of its jobs that's on time by this is owed a rescue.
}

fn Baseline.new(routes: Routes, take plan: Plan) -> Baseline {
  Baseline { expected_starts: plan.starts_by_ticket(routes), plan }
}

// Returns its order for an overrun that ends then, around the stops of the `latest` order.
fn Baseline.at(self, end: Moment, latest: Plan) -> Plan {
  Plan { ..@plan, free_at: end, stops: latest.stops, holds: latest.holds }
}

fn Baseline.reviewed(self, routes: Routes, end: Moment, latest: Plan) -> Plan {
  var plan = @at(end, latest)
  revisions.review(routes, edit plan, @expected_starts_of(plan))
  plan
}

// A later arrival has no expected start, since its turn comes after the others' rescues.
fn Baseline.expected_starts_of(self, plan: Plan) -> List<Moment> {
  plan.jobs.map(job => @expected_starts.get(job.ticket) else last_moment)
}

// Whoever gets on time by moving up is owed a rescue too.
fn Baseline.cancel(edit self, routes: Routes, tickets: Set<Int>, shown: Plan) {
  @plan = @plan.without(tickets)
  for ticket, start in @at(shown.free_at, shown).starts_by_ticket(routes) {
    edit expected = @expected_starts.get_or_insert(ticket, start)
    expected = min(expected, start)
  }
}

pub type Overrun {
  waiting: Baseline,  // These are the jobs that were waiting before the overrun.
  arrivals: List<Arrival> = [],
  // To replay every arrival would make each call slower than the last. So once there are too many,
  // a replay begins from this, which has the earlier ones in place.
  checkpoint: Baseline? = none,
  pub readonly latest: Plan,  // The order that was shown after the last change. It has every stop.
}

pub fn Overrun.new(routes: Routes, waiting: Plan) -> Overrun {
  Overrun { waiting: Baseline.new(routes, waiting), latest: waiting }
}

fn Overrun.baseline(self) -> read Baseline { @checkpoint else @waiting }

// Returns how many of the arrivals are in the checkpoint.
fn Overrun.placed_count(self) -> Int { @baseline().plan.jobs.size - @waiting.plan.jobs.size }

fn Overrun.recent_arrivals(self) -> [Arrival] { @arrivals[@placed_count()..] }

// Returns the overrun with one more arrival, or none if there's no room for it after the rescues.
// `shown` is the projected order as the job arrives.
pub fn Overrun.with_arrival(
  self,
  routes: Routes,
  job: Job,
  limit: Moment,
  shown: Plan,
) -> Overrun? {
  before = @resume(routes, shown)
  after = try before.then(routes, job, plan => fit(routes, plan, Arrival { job, limit }))
  latest = after.plan
  arrivals = @arrivals + [Arrival { job, limit }.shown_at(latest.start_for(routes, job))]
  if @recent_arrivals().size < max_recent_arrivals { return Overrun { ..self, arrivals, latest } }

  checkpoint = Baseline.new(routes, Plan { ..@waiting.plan, jobs: before.plan.jobs })
  Overrun { ..self, arrivals, checkpoint, latest }
}

// Returns the order as it would be if the machine had kept its time, and nothing had arrived.
pub fn Overrun.expected(self) -> Plan { @waiting.at(@waiting.plan.free_at, @latest) }

// Makes the overrun's rescues after a new stop. `pool` is the order that was shown, with that stop,
// and `revised` only has the rescues of the jobs that were on time at their `shown_starts`.
pub fn Overrun.book(
  edit self,
  routes: Routes,
  pool: Plan,
  shown_starts: [Moment],
  edit revised: Plan,
) {
  proved require revisions.is_revision(routes, pool, revised)
  claim revisions.is_revision(routes, pool, revised) and @latest == revised

  @latest = revised
  if revised.is_punctual(routes) { return }

  // The stop may have made a rescue possible for a job that was shown late. Those that would be on
  // time if it had been the overrun's first change have the first turns.
  afresh = @replay_afresh(routes, pool.free_at).checked(routes, pool)
  lost = afresh.late_tickets(routes)
  owed = @owed_in(routes, pool).sorted_by(ticket => lost.has(ticket))
  revised = pool
  revisions.review(routes, edit revised, shown_starts, foremost: owed)

  // Among many arrivals, the search may miss a rescue that it finds without them.
  missed = revised.late_tickets(routes)
  if owed.any(ticket => missed.has(ticket) and not lost.has(ticket))
      and promises.keeps(routes, pool, afresh) {
    revised = afresh
  }

  @rescue_arrivals(routes, edit revised)
  @latest = revised
}

// Returns the tickets of the jobs from before the overrun that the plan has late, and that are owed
// a rescue for which there may still be time.
fn Overrun.owed_in(self, routes: Routes, plan: Plan) -> List<Int> {
  owed = @waiting.plan.jobs.filter_map(job => {
    expected = try @waiting.expected_starts.get(job.ticket)
    if max(expected, plan.free_at) <= job.latest_start { job.ticket } else { none }
  })

  late = plan.late_tickets(routes)
  owed.filter(ticket => late.has(ticket))
}

// Takes out the jobs that have those tickets. `shown` is the projected order as they're cancelled.
pub fn Overrun.cancel(edit self, routes: Routes, tickets: Set<Int>, shown: Plan) {
  proved require is_in_arrival_order(shown.jobs) and shown.has_routes(routes)
  claim is_reordering(shown.without(tickets), @latest) and @latest.has_routes(routes)
  claim promises.are_kept_except(routes, shown, @latest, tickets)

  @waiting.cancel(routes, tickets, shown)
  if edit @checkpoint is some(checkpoint) { checkpoint.cancel(routes, tickets, shown) }
  @arrivals.retain(arrival => not tickets.has(arrival.job.ticket))

  var rest = shown.without(tickets)
  proof moving_up_is_never_later(routes, shown, tickets, rest)
  starts = rest.starts_by_ticket(routes)
  for edit arrival in @arrivals {
    arrival = arrival.shown_at(starts.get(arrival.job.ticket) else panic("a job has a start"))
  }

  // Working the order out afresh finds one with nobody late if it can, and doesn't let an arrival
  // move up into the time that a rescue needs. But it mustn't take back what has been shown.
  if not rest.is_punctual(routes) {
    afresh = @replay_afresh(routes, shown.free_at).checked(routes, rest)
    if promises.keeps(routes, shown, afresh, cancelled: tickets) { rest = afresh }
  }

  prove promises.are_kept_except(routes, shown, rest, tickets)
  prove is_reordering(shown.without(tickets), rest) and rest.has_routes(routes)

  // Any rescues that are still possible go to the jobs that were waiting, and then to the arrivals.
  revisions.review(routes, edit rest, @waiting.expected_starts_of(rest))
  prove promises.are_kept_except(routes, shown, rest, tickets)
  prove is_reordering(shown.without(tickets), rest) and rest.has_routes(routes)
  @rescue_arrivals(routes, edit rest)
  @latest = rest
}

fn Overrun.rescue_arrivals(self, routes: Routes, edit plan: Plan) {
  claim revisions.is_revision(routes, old plan, plan)

  limits = Map.of(@arrivals, arrival => (arrival.job.ticket, arrival.limit))
  revisions.review(routes, edit plan, plan.jobs.map(job => limits.get(job.ticket) else last_moment))
}

// Returns what `replay` gives for the time of the order that's shown. After an arrival, that's the
// same order, so the whole queue needn't be searched again.
fn Overrun.resume(self, routes: Routes, shown: Plan) -> Replay {
  if @recent_arrivals().is_empty() { return @replay(routes, shown.free_at) }
  var replay = Replay.of(routes, shown)
  if replay.is_punctual and shown.free_at != @latest.free_at {
    var usual = @baseline().reviewed(routes, shown.free_at, @latest)
    for arrival in @recent_arrivals() {
      usual = fit(routes, usual, arrival) else force(routes, usual, arrival.job)
    }

    if usual != shown { replay.usual = usual }
  }

  replay
}

// Rescues can add switches, so the work may pass the last Moment although the last order didn't.
pub fn Overrun.is_out_of_range(self, routes: Routes, job: Job, now: Moment) -> Bool {
  rescued = @replay(routes, now).plan
  rescued.last_place_for(routes, job.kind) is some(place)
    and rescued.offer(routes, place, job) is none
}

// Returns the order to go on with, if the overrun ends at `last.free_at`. `last` is the last order,
// which has all the same jobs.
pub fn Overrun.outcome(self, routes: Routes, last: Plan) -> Plan {
  claim is_reordering(last, result) and result.has_routes(routes)
  claim if last == @latest and have_own_tickets(last.jobs) { result == last }

  @replay(routes, last.free_at).checked(routes, last)
}

fn Overrun.replay(self, routes: Routes, end: Moment) -> Replay {
  if end == @latest.free_at { Replay.of(routes, @latest) } else { @replay_afresh(routes, end) }
}

// Reviews the jobs that were waiting, and admits the arrivals, for an overrun that ends at `end`.
fn Overrun.replay_afresh(self, routes: Routes, end: Moment) -> Replay {
  var replay = Replay.begin(routes, @baseline().reviewed(routes, end, @latest))
  if @checkpoint is not none and not replay.is_punctual {
    replay = Replay.of(routes, @with_rescues_due(routes, replay.plan))
  }

  for arrival in @recent_arrivals() { replay = replay.then_accepted(routes, arrival) }
  replay
}

// The checkpoint was made for another moment, so it may have a job late that can be rescued now, or
// an arrival in the way of a rescue. Returns its jobs in an order that has those rescues.
fn Overrun.with_rescues_due(self, routes: Routes, take plan: Plan) -> Plan {
  owed = @owed_in(routes, plan)
  if not owed.is_empty() {
    revisions.review(routes, edit plan, plan.starts(routes), foremost: owed)
  }

  if plan.jobs.size > exact_jobs { return plan }

  // If that's worse than with no arrivals, they're all replayed after all.
  late = plan.late_tickets(routes).filter(ticket => @waiting.expected_starts.has(ticket))
  if late.is_empty() { return plan }
  var replay = Replay.begin(routes, @waiting.reviewed(routes, plan.free_at, @latest))
  if replay.plan.late_tickets(routes).has_all(late) { return plan }
  var searches = 0
  for arrival in @arrivals[..@placed_count()] {
    if replay.is_punctual and fit(routes, replay.plan, arrival)?.is_punctual(routes) != true {
      searches += 1
      if searches > max_searches { replay.is_punctual = false }
    }

    replay = replay.then_accepted(routes, arrival)
  }

  replay.plan
}

// The order part of the way through a replay. Each step looks for one with nobody late, and not
// just the last, so that an arrival that can't be on time costs the others nothing.
data Replay {
  plan: Plan,
  is_punctual: Bool,
  // If that search has changed the order, this is what it would have been. A later arrival may put
  // everyone on time there too, and then it's preferred, as it is outside an overrun.
  usual: Plan? = none,
}

fn Replay.of(routes: Routes, take plan: Plan) -> Replay {
  Replay { is_punctual: plan.is_punctual(routes), plan }
}

fn Replay.begin(routes: Routes, take plan: Plan) -> Replay {
  if not plan.is_punctual(routes) and revisions.all_on_time(routes, plan) is some(on_time) {
    return Replay { plan: on_time, is_punctual: true, usual: plan }
  }

  Replay.of(routes, plan)
}

// Returns the pool's jobs in the order that the replay has come to.
fn Replay.checked(self, routes: Routes, pool: Plan) -> Plan {
  promises.reorder(routes, pool, @plan.jobs) else panic("the replay broke a rule")
}

// Adds the job, which `admit` puts into a plan. Returns none if there's no room for it.
fn Replay.then(self, routes: Routes, job: Job, admit: fn(Plan) -> Plan?) -> Replay? {
  // If the others can't all be on time, one more job won't help.
  if not @is_punctual { return Replay { plan: try admit(@plan), is_punctual: false } }

  var usual: Plan? = none
  if @usual is some(shorter) and admit(shorter) is some(longer) {
    if longer.is_punctual(routes) { return Replay { plan: longer, is_punctual: true } }
    usual = longer
  }

  admitted = admit(@plan)
  if admitted is some(plan) and plan.is_punctual(routes) {
    return Replay { plan, is_punctual: true, usual }
  }

  pool = @plan.with_job_at(@plan.jobs.size, job)
  if revisions.all_on_time(routes, pool) is some(plan) {
    return Replay { plan, is_punctual: true, usual: usual else admitted }
  }

  late = try admitted
  limit = promises.limit(job, late.start_for(routes, job))
  Replay { plan: revisions.rush(routes, pool, limit, late) else late, is_punctual: false }
}

fn Replay.then_accepted(self, routes: Routes, arrival: Arrival) -> Replay {
  job = arrival.job
  @then(routes, job, plan => fit(routes, plan, arrival) else force(routes, plan, job))
    else panic("an accepted job has a place")
}

// Admits the job by the limit that it had as it arrived, or failing that, as if it had only just
// come.
fn fit(routes: Routes, plan: Plan, arrival: Arrival) -> Plan? {
  job = arrival.job
  if revisions.admit(routes, plan, job, arrival.limit) is some(fitted) { return fitted }
  place = try plan.last_place_for(routes, job.kind)
  offered = plan.with_job_at(place, job).starts(routes)[place]
  revisions.admit(routes, plan, job, promises.limit(job, offered))
}

// One-way switches can put a job ahead of others that had time for it when it was accepted, but no
// longer do. It has to be served, so it holds them up as a longer overrun would.
fn force(routes: Routes, plan: Plan, job: Job) -> Plan {
  place = plan.last_place_for(routes, job.kind) else panic("an accepted job has a place")
  var forced = plan.with_job_at(place, job), expected_starts = plan.starts(routes)
  expected_starts.insert(place, plan.free_at)
  revisions.review(routes, edit forced, expected_starts)
  forced
}
