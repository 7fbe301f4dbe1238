// What becomes of arrivals, new stops and cancellations while work or a switch is running over.
//
// Which jobs need a rescue depends on when the overrun ends, so an arrival can't be given its place
// for good until then. For any end, the jobs that were waiting get their rescues as if nothing had
// arrived, and then the arrivals are replayed one by one, which makes nobody late. Meanwhile, the
// order that's shown is the one for an overrun that ends at that moment.
//
// A stop that's booked meanwhile revises the order that's shown. For any other end, it counts as
// part of the overrun, and so comes before all the arrivals. So does a cancellation.
//
// To replay every arrival would make each call slower than the last. So after every few, the order
// is kept as a checkpoint, and a replay begins from that. The checkpoint was made for another end,
// so a short queue is still replayed from the start if the checkpoint has cost a job its rescue.
import ./plan {
  Job, Plan, have_own_tickets, is_in_arrival_order, is_reordering, moving_up_is_never_later,
}
import ./promises
import ./punctual { exact_jobs }
import ./replay { Replay, fit_each }
import ./rescues
import ./revisions
import ./routes { Routes }

// A replay from the checkpoint admits at most this many arrivals.
const max_recent_arrivals = 9

// A replay of all the arrivals may search the whole queue as often as one from the checkpoint.
const max_searches = max_recent_arrivals

// An order from which a replay can begin.
data Baseline {
  plan: Plan,      // It has the `free_at` and the stops that were expected before the overrun.
  owed: Set<Int>,  // The jobs with these tickets are owed a rescue.
}

fn Baseline.new(routes: Routes, take plan: Plan) -> Baseline {
  Baseline { owed: plan.on_time_tickets(routes), plan }
}

// Returns its order for an overrun that ends then, around the stops of the `latest` order.
fn Baseline.at(self, end: Moment, latest: Plan) -> Plan {
  Plan { ..@plan, free_at: end, stops: latest.stops, holds: latest.holds }
}

fn Baseline.reviewed(self, routes: Routes, end: Moment, latest: Plan) -> Plan {
  var plan = @at(end, latest)
  revisions.rescue(routes, edit plan, @owed)
  plan
}

// Takes out those tickets. Whoever is then on time, when the `latest` order begins, is owed a
// rescue.
fn Baseline.forget(edit self, routes: Routes, tickets: Set<Int>, latest: Plan) {
  @plan = @plan.without(tickets)
  @owed.add_all(@at(latest.free_at, latest).on_time_tickets(routes))
}

// The baseline has the jobs that were waiting, with these arrivals in their places among them.
data Checkpoint { baseline: Baseline, arrivals: List<Job> }

pub type Overrun {
  waiting: Baseline,  // These are the jobs that were waiting before the overrun.
  checkpoint: Checkpoint? = none,
  recent_arrivals: List<Job> = [],  // These aren't in the checkpoint.
  owed_arrivals: Set<Int> = Set(),  // These were on time as they arrived, or when they moved up.
  pub readonly latest: Plan,  // The order that was shown after the last change. It has every stop.
}

pub fn Overrun.new(routes: Routes, waiting: Plan) -> Overrun {
  Overrun { waiting: Baseline.new(routes, waiting), latest: waiting }
}

fn Overrun.baseline(self) -> read Baseline { @checkpoint?.baseline else @waiting }

fn Overrun.all_arrivals(self) -> List<Job> {
  if @checkpoint is some(checkpoint) {
    checkpoint.arrivals + @recent_arrivals
  } else {
    @recent_arrivals
  }
}

// Returns the overrun with one more arrival, or none if there's no room for it after the rescues.
// `shown` is the projected order as the job arrives, and `offered` is its start at the back.
pub fn Overrun.with_arrival(
  self,
  routes: Routes,
  job: Job,
  offered: Moment,
  shown: Plan,
) -> Overrun? {
  before = @resume(routes, shown)
  after = try before.then_new(routes, job, is_owed: offered <= job.latest_start)

  var longer = Overrun { ..self, latest: after.plan }
  if @recent_arrivals.size == max_recent_arrivals {
    baseline = Baseline.new(routes, Plan { ..@waiting.plan, jobs: before.plan.jobs })
    longer.checkpoint = Checkpoint { baseline, arrivals: @all_arrivals() }
    longer.recent_arrivals.clear()
  }

  longer.recent_arrivals.push(job)
  if min(offered, longer.latest.start_for(routes, job)) <= job.latest_start {
    longer.owed_arrivals.add(job.ticket)
  }

  longer
}

// Returns the order as it would be if the machine had kept its time, and nothing had arrived.
pub fn Overrun.expected(self) -> Plan { @waiting.at(@waiting.plan.free_at, @latest) }

// Revises the order for a new stop. `pool` is the order that was shown, with that stop, and `turns`
// are those of the jobs that it has made late.
pub fn Overrun.book(edit self, routes: Routes, pool: Plan, turns: [Int]) {
  claim revisions.is_revision(routes, pool, @latest)

  // Every replay gets its stops from here.
  @latest = pool
  @latest = on_time_order(routes, pool, turns) else @rescued_order(routes, pool, turns)
}

// If the order that a stop would get outside an overrun has nobody late, no rescue is left to make.
fn on_time_order(routes: Routes, pool: Plan, turns: [Int]) -> Plan? {
  claim if result is some(plan) { revisions.is_revision(routes, pool, plan) }

  var plan = copy pool
  revisions.review_on_time(routes, edit plan, turns)
  if plan.is_punctual(routes) { plan } else { none }
}

// Returns the order after a stop that leaves somebody late. The stop may have made a rescue
// possible for a job that was shown late, so the overrun's rescues come first, then the stop's own,
// and then those of the arrivals.
fn Overrun.rescued_order(self, routes: Routes, pool: Plan, turns: [Int]) -> Plan {
  claim revisions.is_revision(routes, pool, result)

  // Those that would be on time if the stop had been the overrun's first change go first of all.
  afresh = @replay_afresh(routes, pool.free_at).checked(routes, pool)
  lost = afresh.late_tickets(routes)
  due = @rescues_due(routes, pool).sorted_by(ticket => lost.has(ticket))
  var plan = copy pool
  revisions.review(routes, edit plan, due.first_items(rescues.max_turns) + turns)

  // Among many arrivals, the search may miss a rescue that the replay makes without them.
  late = plan.late_tickets(routes)
  has_missed_one = due.any(ticket => late.has(ticket) and not lost.has(ticket))
  if has_missed_one and promises.keeps(routes, pool, afresh) { plan = afresh }

  revisions.rescue(routes, edit plan, @owed_arrivals)
  plan
}

// Returns the tickets of the jobs from before the overrun that the plan has late, and that are owed
// a rescue for which there may still be time.
fn Overrun.rescues_due(self, routes: Routes, plan: Plan) -> List<Int> {
  late = plan.late_tickets(routes)
  @waiting.plan.jobs.filter_map(job => {
    is_due = late.has(job.ticket) and @waiting.owed.has(job.ticket)
    if is_due and plan.free_at <= job.latest_start { job.ticket } else { none }
  })
}

// Takes out the jobs that have those tickets. `shown` is the projected order as they're cancelled.
pub fn Overrun.cancel(edit self, routes: Routes, tickets: Set<Int>, shown: Plan) {
  proved require is_in_arrival_order(shown.jobs) and shown.has_routes(routes)
  claim is_reordering(shown.without(tickets), @latest) and @latest.has_routes(routes)
  claim promises.are_kept_except(routes, shown, @latest, tickets)

  var rest = shown.without(tickets)
  proof moving_up_is_never_later(routes, shown, tickets, rest)
  @forget(routes, tickets, rest)

  // Working the order out afresh finds one with nobody late if it can, and doesn't let an arrival
  // move up into the time that a rescue needs. But it mustn't take back what has been shown.
  if not rest.is_punctual(routes) {
    afresh = @replay_afresh(routes, shown.free_at).checked(routes, rest)
    if promises.keeps(routes, shown, afresh, cancelled: tickets) { rest = afresh }
  }

  prove promises.are_kept_except(routes, shown, rest, tickets)
  prove is_reordering(shown.without(tickets), rest) and rest.has_routes(routes)

  // Any rescues that are still possible go to the jobs that were waiting, and then to the arrivals.
  revisions.rescue(routes, edit rest, @waiting.owed)
  prove promises.are_kept_except(routes, shown, rest, tickets)
  prove is_reordering(shown.without(tickets), rest) and rest.has_routes(routes)
  spec rescued = rest
  revisions.rescue(routes, edit rest, @owed_arrivals)

  // A rescue only reorders, so each job is still there.
  prove is_reordering(rescued, rest)
  @latest = rest
}

// Leaves those tickets out of every later replay. `rest` is the order that's shown without them,
// and whoever gets on time by moving up is owed a rescue from now on.
fn Overrun.forget(edit self, routes: Routes, tickets: Set<Int>, rest: Plan) {
  @waiting.forget(routes, tickets, rest)
  if edit @checkpoint is some(checkpoint) {
    checkpoint.baseline.forget(routes, tickets, rest)
    checkpoint.arrivals.retain(job => not tickets.has(job.ticket))
  }

  @recent_arrivals.retain(job => not tickets.has(job.ticket))
  @owed_arrivals.remove_all(tickets)
  on_time = rest.on_time_tickets(routes)
  for job in @all_arrivals() {
    if on_time.has(job.ticket) { @owed_arrivals.add(job.ticket) }
  }
}

// Returns what `replay` gives for the time of the order that's shown. After an arrival, that's the
// same order, so the whole queue needn't be searched again.
fn Overrun.resume(self, routes: Routes, shown: Plan) -> Replay {
  if @recent_arrivals.is_empty() { return @replay(routes, shown.free_at) }
  var replay = Replay.of(routes, shown)
  if replay.is_punctual and shown.free_at != @latest.free_at {
    reviewed = @baseline().reviewed(routes, shown.free_at, @latest)
    usual = fit_each(routes, reviewed, @recent_arrivals, @owed_arrivals)
    if usual != shown { replay.usual = usual }
  }

  replay
}

// Rescues can add switches, so the work may pass the last Moment although the last order didn't.
pub fn Overrun.is_out_of_range(self, routes: Routes, job: Job, now: Moment) -> Bool {
  rescued = @replay(routes, now).plan
  rescued.last_place_for(routes, job.kind) is some(place)
    and rescued.offer(routes, place, job) is none
}

// Returns the order to go on with, if the overrun ends at `last.free_at`. `last` is the last order,
// which has all the same jobs.
pub fn Overrun.outcome(self, routes: Routes, last: Plan) -> Plan {
  claim is_reordering(last, result) and result.has_routes(routes)
  claim if last == @latest and have_own_tickets(last.jobs) { result == last }

  @replay(routes, last.free_at).checked(routes, last)
}

fn Overrun.replay(self, routes: Routes, end: Moment) -> Replay {
  if end == @latest.free_at { Replay.of(routes, @latest) } else { @replay_afresh(routes, end) }
}

// Reviews the jobs that were waiting, and admits the arrivals, for an overrun that ends at `end`.
fn Overrun.replay_afresh(self, routes: Routes, end: Moment) -> Replay {
  var replay = Replay.begin(routes, @baseline().reviewed(routes, end, @latest))
  if @checkpoint is some(checkpoint) and not replay.is_punctual {
    rescued = @with_rescues_due(routes, replay.plan)
    replay = Replay.of(routes, @replay_from_start(routes, checkpoint, rescued) else rescued)
  }

  for job in @recent_arrivals { replay = replay.then_accepted(routes, job, @owed_arrivals) }
  replay
}

// The checkpoint's order may have a job late that was owed a rescue before the overrun.
fn Overrun.with_rescues_due(self, routes: Routes, take plan: Plan) -> Plan {
  due = @rescues_due(routes, plan)
  if not due.is_empty() {
    revisions.review(routes, edit plan, due.first_items(rescues.max_turns))
  }

  plan
}

// An arrival in the checkpoint may be in the way of a rescue. So if the plan has a job late that
// would be on time with no arrivals, this returns the order that comes of replaying them after all.
fn Overrun.replay_from_start(self, routes: Routes, checkpoint: Checkpoint, plan: Plan) -> Plan? {
  if plan.jobs.size > exact_jobs { return none }
  late = plan.late_tickets(routes)
  late_waiting = @waiting.plan.jobs.filter(job => late.has(job.ticket))
  if late_waiting.is_empty() { return none }

  replay = Replay.begin(routes, @waiting.reviewed(routes, plan.free_at, @latest))
  late_anyway = replay.plan.late_tickets(routes)
  if late_waiting.all(job => late_anyway.has(job.ticket)) { return none }
  replay.then_all(routes, checkpoint.arrivals, @owed_arrivals, max_searches)
}
