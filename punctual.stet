// Looks through the orders of the whole queue for one in which nobody's late.
//
// Each kind keeps its order, so what's been done is just a count for each lane. Of the orders that
// have done the same and end in the same kind, only the soonest has to go on. For 100 jobs of four
// kinds, that leaves at most 26^4 sets of counts, which is few enough to try them all.
//
// It can also let one job be late, which is a rush job that has just arrived. An order that's less
// soon then has to go on too, if it started that job earlier.
import ./bottleneck { Bottleneck }
import ./gaps { Gaps }
import ./lanes { Block, Lane }
import ./plan { Job, Plan }
import ./routes { Routes }
import ./search { switching_weight, weight }

// With no more jobs and kinds than these, the search never gives up.
pub const exact_jobs = 100
const exact_kinds = 4

// With no more jobs than this, it tries every order at once, however many kinds they have.
const few_jobs = 9

// A sweep's width is how many sets of counts it keeps after each block.
const narrow_width = 8
const any_width = Size.largest()

// Returns how many times a sweep may try a block, which takes about a tenth of a microsecond. It
// falls with the square of the length, since a long queue may be searched in vain in every call.
fn effort_for(job_count: Size) -> Size {
  if job_count <= exact_jobs { 200_000 } else { max(1_000_000_000 / job_count / job_count, 2000) }
}

// Returns the indexes of the pool's jobs in an order that starts each on time, with little
// switching. Returns none if there's no such order, or if it gives up.
pub fn find_order(routes: Routes, pool: Plan) -> List<Size>? {
  require pool.jobs.size > 0

  search = try Search.new(routes, pool)
  for width in widths_for(pool.jobs.size, search.lanes) {
    match search.sweep(width) {
      :best(order) | :found(order) => return order
      :impossible => return none
      :gave_up => {}
    }
  }

  none
}

// Does the same, but the pool's last job only has to start by `limit`, and its lateness is weighed
// against switching. Wherever `find_order` never gives up, no such order weighs less than this one
// and starts that job as early.
pub fn find_rush_order(routes: Routes, pool: Plan, limit: Moment) -> List<Size>? {
  last = pool.jobs.size - 1
  rush = pool.jobs[last]
  var relaxed = copy pool, found = List<List<Size>>()
  relaxed.jobs[last].latest_start = limit
  for width in widths_for(pool.jobs.size, (try Search.new(routes, relaxed)).lanes) {
    search = Search.new(routes, relaxed, rush) else break
    match search.sweep(width) {
      :best(order) => return order
      :found(order) => {
        // A wider sweep has far less to try if it needn't start the job any later than this does.
        relaxed.jobs[last].latest_start = in_order(pool, order).start_for(routes, rush)
        found.push(order)
      }
      :impossible => break
      :gave_up => {}
    }
  }

  found.min_by(order => weight(routes, in_order(pool, order)))
}

fn in_order(pool: Plan, order: [Size]) -> Plan {
  Plan { ..pool, jobs: order.map(i => pool.jobs[i]) }
}

// Returns lanes with few enough blocks for a sweep, or none if the effort doesn't allow for one.
fn lanes_to_search(routes: Routes, pool: Plan, gaps: Gaps) -> List<Lane>? {
  var waiting = lanes.unjoined(routes, pool, gaps)
  if lanes.may_yield(pool) {
    if pool.jobs.size > exact_jobs { return none }
    lanes.mark_yields(edit waiting, pool)
    return waiting
  }

  // With stops, joining may rule out every punctual order. In a long queue it still finds more.
  if not gaps.has_stops() or pool.jobs.size > exact_jobs { lanes.join_neighbors(edit waiting) }
  most_blocks = effort_for(pool.jobs.size) / waiting.size
  if block_count(waiting) > most_blocks {
    lanes.join_all_but(edit waiting, try Size.of(most_blocks / narrow_width - waiting.size))
  }

  waiting
}

type Search {
  routes: read Routes,
  pool: read Plan,
  gaps: Gaps,
  lanes: List<Lane>,
  bottleneck: Bottleneck,
  rush: Rush?,
}

// The job that may be late, which is the last of its lane. It has its true latest start here.
type Rush {
  job: Job,
  lane: Size,
  work_left: List<Int>,  // After each count of its lane's blocks, this is left, including its own.
}

fn Search.new(routes: Routes, pool: Plan, rush_job: Job? = none) -> Search? {
  if pool.jobs.any(job => job.latest_start < pool.free_at) { return none }
  gaps = Gaps.of(pool)
  waiting = try lanes_to_search(routes, pool, gaps)
  bottleneck = Bottleneck.new(routes, waiting)
  rush = rush_job.map(job => Rush.new(job, waiting))
  Search { routes, pool, gaps, bottleneck, rush, lanes: waiting }
}

fn Rush.new(job: Job, waiting: [Lane]) -> Rush {
  lane = waiting.find_where(other => other.kind == job.kind) else panic("every job is in a lane")
  blocks = waiting[lane].blocks
  var work_left = List.filled(blocks.size + 1, 0)
  for i, block in reverse blocks { work_left[i] = work_left[i + 1] + block.duration }
  Rush { job, lane, work_left }
}

// An order is the `best` if the sweep dropped none on the way to it.
type Outcome = best(List<Size>) | found(List<Size>) | impossible | gave_up

// How many blocks of each lane have been done.
type Counts = List<Size>

// Where the machine stands after some blocks. `last_move` is an index into the sweep's moves.
type Progress {
  kind: Size,
  free_at: Int,
  cost: Cost,
  lateness: Int = 0,  // This is the rush job's, once it's done.
  last_move: Size?,
}

// Lower is better. Time is lost to switches, and to waiting for a job to fit. After the same
// blocks, the one that has lost less is also free sooner.
type Cost { lost: Int = 0, switches: Int = 0 }

Cost is Ordered

// An order that goes on with that lane's next block.
type Move { previous: Size?, lane: Size }

// The orders of one length. Those with the same counts differ in their last kind or their lateness.
type Layer = List<(Counts, List<Progress>)>

fn block_count(waiting: [Lane]) -> Size { waiting.sum(lane => lane.blocks.size) }

// Returns the widths to try in turn. A narrow sweep is quick, and usually finds an order if there
// is one, though maybe not the one with the least switching.
fn widths_for(job_count: Size, waiting: [Lane]) -> List<Size> {
  if job_count <= few_jobs { return [any_width] }

  widest = effort_for(job_count) / (block_count(waiting) * waiting.size)
  var widths: List<Size> = if widest > narrow_width { [narrow_width, widest] } else { [widest] }
  if job_count <= exact_jobs and waiting.size <= exact_kinds { widths.push(any_width) }
  widths
}

// Builds the orders a block at a time. If there are too many, it keeps those that weigh least.
fn Search.sweep(self, width: Size) -> Outcome {
  start = Progress {
    kind: @pool.kind,
    free_at: @pool.free_at.micros(),
    cost: Cost {},
    last_move: none,
  }

  var layer: Layer = [(List<Size>.filled(@lanes.size, 0), [start])]
  var moves = List<Move>(), has_dropped_any = false
  for _ in 0..block_count(@lanes) {
    layer = @next_layer(layer, edit moves)
    if layer.is_empty() {
      return if has_dropped_any { :gave_up } else { :impossible }
    }

    if layer.size > width {
      layer.sort_by_int(((done, ways)) => @rank(done, cheapest(ways)))
      layer.truncate(width)
      has_dropped_any = true
    }
  }

  order = @order_of(moves, cheapest(layer[0].1).last_move)
  if has_dropped_any { :found(order) } else { :best(order) }
}

// Returns the time that the way has lost, plus as much as weighs what the rush job's lateness does.
// If that job is still to come, it's taken to come as soon as it can.
fn Search.rank(self, done: Counts, way: Progress) -> Int {
  rush = @rush else return way.cost.lost
  var lateness = way.lateness
  if done[rush.lane] < @lanes[rush.lane].blocks.size {
    switching = @routes.time(way.kind, rush.job.kind).micros()
    lateness = rush.lateness(@gaps, way.free_at + switching + rush.work_left[done[rush.lane]])
  }

  way.cost.lost + lateness / switching_weight
}

fn Rush.lateness(self, gaps: Gaps, end: Int) -> Int {
  max(gaps.clock(end - @job.work.micros()) - @job.latest_start.micros(), 0)
}

fn cheapest(ways: [Progress]) -> Progress {
  ways.min_by(way => (i128(way.cost.lost) * switching_weight + way.lateness, way.cost.switches))
    else panic("counts are only kept with a way to reach them")
}

fn Search.next_layer(self, take layer: Layer, edit moves: List<Move>) -> Layer {
  var longer = Map<Counts, List<Progress>>(), onward = List<Progress>()
  longer.reserve(layer.size)
  for edit entry in layer {
    edit done = entry.0
    if @rush is not none { entry.1.sort_by(way => way.lateness) }
    for i, lane in @lanes {
      block = lane.blocks.get(done[i]) else continue
      if has_to_yield(block, done) { continue }
      @find_ways_through(entry.1, lane, block, edit onward)

      done[i] += 1
      for edit next in onward {
        if not @bottleneck.allows(done, i, next.free_at) { continue }
        if not @can_reach_each_lane(next, done) { continue }
        if @rush is some(rush) and i == rush.lane and done[i] == lane.blocks.size {
          next.lateness = rush.lateness(@gaps, next.free_at)
        }

        moves.push(Move { previous: next.last_move, lane: i })
        longer.get_or_insert(done, []).push(Progress { ..next, last_move: moves.size - 1 })
      }

      done[i] -= 1
    }
  }

  longer.into_list()
}

fn has_to_yield(block: Block, done: Counts) -> Bool {
  for i, count in block.follows {
    if done[i] < count { return true }
  }

  false
}

// Does the block after each of the ways that gets to it on time, and keeps in `onward` those that
// no other beats in both cost and lateness. The ways are in order of their lateness.
fn Search.find_ways_through(
  self,
  ways: [Progress],
  lane: Lane,
  block: Block,
  edit onward: List<Progress>,
) {
  onward.clear()
  for way in ways {
    route = @routes.between(way.kind, lane.kind) else continue
    ready = way.free_at + route.time.micros()
    if ready > block.latest_start { continue }
    free_at = @end_of(lane, block, ready)
    cost = Cost {
      lost: way.cost.lost + free_at - way.free_at - block.duration,
      switches: way.cost.switches + route.switches,
    }

    if onward.last() is some(known) {
      if known.cost <= cost { continue }
      if known.lateness == way.lateness { _ = onward.pop() }
    }

    onward.push(Progress { ..way, kind: lane.kind, free_at, cost })
  }
}

fn Search.end_of(self, lane: Lane, block: Block, ready: Int) -> Int {
  if not @gaps.has_stop_after(ready) { return ready + block.duration }
  var end = ready
  for i in lane.jobs[block.first..block.first + block.size] {
    work = @pool.jobs[i].work.micros()
    end = @gaps.first_fit(end, work) + work
  }

  end
}

// Returns false if some lane's next block would be late even if it came next.
fn Search.can_reach_each_lane(self, progress: Progress, done: Counts) -> Bool {
  for i, lane in @lanes {
    block = lane.blocks.get(done[i]) else continue
    route = @routes.between(progress.kind, lane.kind) else return false
    if progress.free_at + route.time.micros() > block.latest_start { return false }
  }

  true
}

// Follows the moves back from the last, taking each one's jobs off the end of its lane.
fn Search.order_of(self, moves: [Move], last_move: Size?) -> List<Size> {
  var order = List<Size>(), rest = copy @lanes, at = last_move
  while at is some(index) {
    edit lane = rest[moves[index].lane]
    block = lane.blocks.pop() else panic("each move does a block")
    for _ in 0..block.size {
      order.push(lane.jobs.pop() else panic("a block has its jobs"))
    }

    at = moves[index].previous
  }

  order.reverse()
  order
}
