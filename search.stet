// Looks for a better order. It cuts the present one into a few pieces, and finds the best way to
// arrange those. If each piece is one job, that's the best order there is.
//
// Times are plain microseconds here, since a piece's times are offsets that mustn't be clamped.
// The machine's are running times (gaps.stet), while limits and deadlines are by the real clock.
import ./gaps { Gaps }
import ./plan { Plan }
import ./routes { Routes }
import ./stops { last_moment }

// The search can take more than twice as long for each extra piece.
pub const max_pieces = 9

const no_tickets = Set<Int>()

// Each of the pool's jobs must start by the limit with its index. An order lists those indexes.
pub data Problem {
  routes: read Routes,
  pool: read Plan,
  limits: [Moment],
  held: read Set<Int> = no_tickets,  // Nothing may pass a job that has one of these tickets.
}

// A minute of switching counts as this many of lateness, since it also holds up the items that are
// still to come. If lateness came first, a busy queue would spend so long switching for each urgent
// item that most items would end up late. In simulations, weights from 15 to 200 did about as well.
// Time that's lost waiting for a job to fit counts the same.
pub const switching_weight = 15

// Returns a number by which orders of the same jobs can be compared, if somebody's late in each.
pub fn weight(routes: Routes, plan: Plan) -> i128 {
  starts = plan.starts(routes)
  var lateness: i128 = 0
  for i, job in plan.jobs { lateness += max(starts[i] - job.latest_start, 0s).micros() }

  // They all have the same work, so the later one ends in running time, the more it has lost.
  last = plan.jobs.size - 1
  end = Gaps.of(plan).deadline(starts[last].micros()) + plan.jobs[last].work.micros()
  i128(end) * switching_weight + lateness
}

// Lower is better, and an earlier field outweighs all those after it.
type Cost { is_anyone_late: Bool = false, delay: i128 = 0, switches: Int = 0 }

Cost is Ordered

// A set of pieces, with a bit for each.
type Pieces = Int

// A stretch of the order that moves as a whole. Its times are those at which it could begin, and
// they suppose that no stop falls within it.
type Piece {
  first_kind: Size,
  last_kind: Size,
  duration: Int,
  limit: Int,
  deadlines: List<Int>,  // If the piece begins after one of these, that job is late.
  first_deadline: Int,
  last_deadline: Int,
  deadline_sum: i128,
  first_cutoff: Moment,
  least_switch: Int = 0,  // No arrangement has a quicker switch to it.
  follows: Pieces,        // These stay ahead: they share a kind, are held, or it yields to them.
  steps: List<Step>,      // There's one for each job, or none if no stop lies ahead.
}

// A job's part in a piece. Its limit and deadline are times at which the piece could begin.
type Step { offset: Int, work: Int, limit: Int, deadline: Int }

// Where the machine stands after some of the pieces.
type Progress { done: Pieces, kind: Size, free_at: Int, cost: Cost }

// How a piece turns out, once it has been given its time.
type Timing { end: Int, lateness: i128 }

type Search {
  routes: read Routes,
  gaps: Gaps,
  path: List<Size> = [],
  best: Arrangement? = none,
  seen: Map<(Pieces, Size), List<Progress>> = Map(),
}

type Arrangement { path: List<Size>, cost: Cost }

// Returns the best arrangement of the pieces between the cuts, or none if none of them keeps to the
// limits. The cuts rise from 0 to the order's size. In a tie, the order stays as it is.
pub fn Problem.rearrange(self, order: [Size], cuts: [Size]) -> List<Size>? {
  require cuts.size <= max_pieces + 1

  var search = Search { routes: @routes, gaps: Gaps.of(@pool) }
  start = Progress { done: 0, kind: @pool.kind, free_at: @pool.free_at.micros(), cost: Cost {} }
  pieces = @pieces(order, cuts, search.gaps.has_stops())
  search.explore(pieces, start, pieces.size)
  best = try search.best

  var rearranged = List<Size>()
  for i in best.path { rearranged.extend(order[cuts[i]..cuts[i + 1]]) }
  rearranged
}

fn Problem.pieces(self, order: [Size], cuts: [Size], has_stops: Bool) -> List<Piece> {
  var pieces = List<Piece>(), pieces_by_kind = List<Pieces>.filled(@routes.kind_count(), 0)
  var held: Pieces = 0
  for i in 0..cuts.size - 1 {
    stretch = order[cuts[i]..cuts[i + 1]]
    first_kind = @pool.jobs[stretch[0]].kind
    var kind = first_kind, offset = 0, limit = Int.max_value(), deadlines = List<Int>()
    var follows = held, first_cutoff = last_moment, steps = List<Step>()
    deadlines.reserve(stretch.size)
    for index in stretch {
      job = @pool.jobs[index]
      offset += @routes.time(kind, job.kind).micros()
      step = Step {
        offset,
        work: job.work.micros(),
        limit: @limits[index].micros() - offset,
        deadline: job.latest_start.micros() - offset,
      }

      if has_stops { steps.push(step) }
      limit = min(limit, step.limit)
      deadlines.push(step.deadline)
      offset += step.work
      kind = job.kind
      follows |= pieces_by_kind[kind]
      pieces_by_kind[kind] |= 1 << i
      if @held.has(job.ticket) { held |= 1 << i }

      first_cutoff = min(first_cutoff, job.cutoff)
      for earlier, piece in pieces {
        if job.yields_to(piece.first_cutoff) { follows |= 1 << earlier }
      }
    }

    pieces.push(Piece {
      first_kind,
      last_kind: kind,
      duration: offset,
      limit,
      first_deadline: deadlines.min() else panic("a piece has a job"),
      last_deadline: deadlines.max() else panic("a piece has a job"),
      deadline_sum: deadlines.sum(deadline => i128(deadline)),
      deadlines,
      first_cutoff,
      follows: follows & ~(1 << i),
      steps,
    })
  }

  for i in 0..pieces.size { pieces[i].least_switch = @least_switch(pieces, i) }
  pieces
}

fn Problem.least_switch(self, pieces: [Piece], to: Size) -> Int {
  var least = @routes.time(@pool.kind, pieces[to].first_kind)
  for from, piece in pieces {
    if from == to or (piece.follows & (1 << to)) != 0 { continue }
    route = @routes.between(piece.last_kind, pieces[to].first_kind) else continue
    least = min(least, route.time)
  }

  least.micros()
}

// Tries each way to go on from here. The pieces' present order comes first, so it wins ties.
// allow(deep-input): each level places one of at most max_pieces pieces.
fn Search.explore(edit self, pieces: [Piece], progress: Progress, left: Size) {
  decreases left

  if @best is some(best) and progress.cost >= best.cost { return }
  if left == 0 {
    @best = Arrangement { path: @path, cost: progress.cost }
    return
  }

  for i, piece in pieces {
    if not progress.has_done(i) and piece.limit < progress.free_at { return }
  }

  if not @is_worth_exploring(progress) { return }
  for i, piece in pieces {
    if progress.has_done(i) or (piece.follows & ~progress.done) != 0 { continue }
    next = @then(progress, piece, i) else continue
    @path.push(i)
    @explore(pieces, next, left - 1)
    _ = @path.pop()
  }
}

// Returns false if another path has done the same pieces as soon and as cheaply, since whatever
// could follow this one did at least as well after that one.
fn Search.is_worth_exploring(edit self, progress: Progress) -> Bool {
  edit rivals = @seen.get_or_insert((progress.done, progress.kind), [])
  if rivals.any(rival => rival.beats(progress, @gaps)) { return false }
  rivals.push(progress)
  true
}

// A path that's ahead may still have to wait for a stop, and lose the time that it had saved.
fn Progress.beats(self, other: Progress, gaps: Gaps) -> Bool {
  if @free_at > other.free_at { return false }
  at_risk = if gaps.has_stop_after(@free_at) { other.free_at - @free_at } else { 0 }
  Cost { ..@cost, delay: @cost.delay + i128(at_risk) * switching_weight } <= other.cost
}

fn Progress.has_done(self, i: Size) -> Bool { (@done & (1 << i)) != 0 }

// Does piece number i next, unless there's no route to it or a job would start past its limit.
fn Search.then(self, progress: Progress, piece: Piece, i: Size) -> Progress? {
  route = try @routes.between(progress.kind, piece.first_kind)
  timing = try piece.timing(@gaps, progress.free_at + route.time.micros())
  lost = timing.end - progress.free_at - piece.duration

  // Every arrangement pays the least switch, so leaving it out exposes a bad one sooner.
  var cost = progress.cost
  cost.delay += i128(lost - piece.least_switch) * switching_weight + timing.lateness
  cost.switches += route.switches
  if timing.lateness > 0 { cost.is_anyone_late = true }

  Progress { done: progress.done | (1 << i), kind: piece.last_kind, free_at: timing.end, cost }
}

// Times a piece that the machine is ready for. Returns none if a job would start past its limit.
fn Piece.timing(self, gaps: Gaps, ready: Int) -> Timing? {
  var i = gaps.index_at(ready), gap = gaps.list[i]
  if ready + gap.stopped > @limit { return none }
  if ready + @duration < gap.end {
    return Timing { end: ready + @duration, lateness: @lateness(ready + gap.stopped) }
  }

  // A job that has to wait holds up the rest, as if the piece had begun that much later.
  var begin = ready, lateness: i128 = 0
  for step in @steps {
    while begin + step.offset + max(step.work, 1) > gap.end {
      begin = max(begin, gap.end - step.offset)
      i += 1
      gap = gaps.list[i]
    }

    if begin + gap.stopped > step.limit { return none }
    lateness += max(begin + gap.stopped - step.deadline, 0)
  }

  Timing { end: begin + @duration, lateness }
}

fn Piece.lateness(self, begin: Int) -> i128 {
  if begin <= @first_deadline { return 0 }
  if begin >= @last_deadline { return i128(begin) * @deadlines.size - @deadline_sum }
  @deadlines.sum(deadline => i128(max(begin - deadline, 0)))
}
