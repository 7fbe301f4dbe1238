// Looks through the orders of the whole queue for one in which nobody's late.
//
// Each kind keeps its order, so what's been done is just a count for each lane. Of the orders that
// have done the same and end in the same kind, only the soonest has to go on. For 100 jobs of four
// kinds, that leaves at most 26^4 sets of counts, which is few enough to try them all.
import ./bottleneck { Bottleneck }
import ./gaps { Gaps }
import ./lanes { Block, Lane }
import ./plan { Plan }
import ./routes { Routes }
import ./search { max_pieces }

// With no more jobs and kinds than these, the search never gives up.
const exact_jobs = 100
const exact_kinds = 4

// A sweep's width is how many sets of counts it keeps after each block.
const narrow_width = 8
const any_width = Size.largest()

// Returns how many times a sweep may try a block, which takes about a tenth of a microsecond. It
// falls with the square of the length, since a long queue may be searched in vain in every call.
fn effort_for(job_count: Size) -> Size {
  if job_count <= exact_jobs { 200_000 } else { max(1_000_000_000 / job_count / job_count, 2000) }
}

// Returns the indexes of the pool's jobs in an order that starts each on time, with little
// switching. Returns none if there's no such order, or if it gives up.
pub fn find_order(routes: Routes, pool: Plan) -> List<Size>? {
  require pool.jobs.size > 0

  if pool.jobs.any(job => job.latest_start < pool.free_at) { return none }
  gaps = Gaps.of(pool)
  waiting = try lanes_to_search(routes, pool, gaps)
  widths = widths_for(pool.jobs.size, waiting)
  bottleneck = Bottleneck.new(routes, waiting)
  search = Search { routes, pool, gaps, bottleneck, lanes: waiting }
  for width in widths {
    match search.sweep(width) {
      :found(order) => return order
      :impossible => return none
      :gave_up => {}
    }
  }

  none
}

// Returns lanes with few enough blocks for a sweep, or none if the effort doesn't allow for one.
fn lanes_to_search(routes: Routes, pool: Plan, gaps: Gaps) -> List<Lane>? {
  var waiting = lanes.unjoined(routes, pool, gaps)
  if lanes.may_yield(pool) {
    if pool.jobs.size > exact_jobs { return none }
    lanes.hold_back(edit waiting, pool)
    return waiting
  }

  // With stops, joining may rule out every punctual order. In a long queue it still finds more.
  if not gaps.has_stops() or pool.jobs.size > exact_jobs { lanes.join_neighbors(edit waiting) }
  most_blocks = effort_for(pool.jobs.size) / waiting.size
  if block_count(waiting) > most_blocks {
    lanes.join_all_but(edit waiting, try Size.of(most_blocks / narrow_width - waiting.size))
  }

  waiting
}

type Search {
  routes: read Routes,
  pool: read Plan,
  gaps: Gaps,
  lanes: List<Lane>,
  bottleneck: Bottleneck,
}

type Outcome = found(List<Size>) | impossible | gave_up

// How many blocks of each lane have been done.
type Counts = List<Size>

// Where the machine stands after some blocks. `last_move` is an index into the sweep's moves.
type Progress { kind: Size, free_at: Int, cost: Cost, last_move: Size? }

// Lower is better. Time is lost to switches, and to waiting for a job to fit. After the same
// blocks, the one that has lost less is also free sooner.
type Cost { lost: Int = 0, switches: Int = 0 }

Cost is Ordered

// An order that goes on with that lane's next block.
type Move { previous: Size?, lane: Size }

// The orders of one length. Those with the same counts each end in a different kind.
type Layer = List<(Counts, List<Progress>)>

fn block_count(waiting: [Lane]) -> Size { waiting.sum(lane => lane.blocks.size) }

// Returns the widths to try in turn. A narrow sweep is quick, and usually finds an order if there
// is one, though maybe not the one with the least switching.
fn widths_for(job_count: Size, waiting: [Lane]) -> List<Size> {
  if job_count <= max_pieces { return [any_width] }

  widest = effort_for(job_count) / (block_count(waiting) * waiting.size)
  var widths: List<Size> = if widest > narrow_width { [narrow_width, widest] } else { [widest] }
  if job_count <= exact_jobs and waiting.size <= exact_kinds { widths.push(any_width) }
  widths
}

// Builds the orders a block at a time. If there are too many, it keeps those that lose least.
fn Search.sweep(self, width: Size) -> Outcome {
  start = Progress {
    kind: @pool.kind,
    free_at: @pool.free_at.micros(),
    cost: Cost {},
    last_move: none,
  }

  var layer: Layer = [(List<Size>.filled(@lanes.size, 0), [start])]
  var moves = List<Move>(), has_dropped_any = false
  for _ in 0..block_count(@lanes) {
    layer = @next_layer(layer, edit moves)
    if layer.is_empty() {
      return if has_dropped_any { :gave_up } else { :impossible }
    }

    if layer.size > width {
      layer.sort_by_int(((_, ways)) => cheapest(ways).cost.lost)
      layer.truncate(width)
      has_dropped_any = true
    }
  }

  :found(@order_of(moves, cheapest(layer[0].1).last_move))
}

fn cheapest(ways: [Progress]) -> Progress {
  ways.min_by(way => way.cost) else panic("counts are only kept with a way to reach them")
}

fn Search.next_layer(self, take layer: Layer, edit moves: List<Move>) -> Layer {
  var longer = Map<Counts, List<Progress>>()
  longer.reserve(layer.size)
  for edit entry in layer {
    edit done = entry.0
    for i, lane in @lanes {
      block = lane.blocks.get(done[i]) else continue
      if is_held_back(block, done) { continue }
      next = @best_way_through(entry.1, lane, block) else continue

      done[i] += 1
      if @bottleneck.allows(done, i, next.free_at) and @can_reach_each_lane(next, done) {
        moves.push(Move { previous: next.last_move, lane: i })
        longer.get_or_insert(done, []).push(Progress { ..next, last_move: moves.size - 1 })
      }

      done[i] -= 1
    }
  }

  longer.into_list()
}

fn is_held_back(block: Block, done: Counts) -> Bool {
  for i, count in block.follows {
    if done[i] < count { return true }
  }

  false
}

// Does the block after whichever of the ways gets to it soonest, unless none gets there on time.
fn Search.best_way_through(self, ways: [Progress], lane: Lane, block: Block) -> Progress? {
  var best: Progress? = none
  for way in ways {
    route = @routes.between(way.kind, lane.kind) else continue
    ready = way.free_at + route.time.micros()
    if ready > block.latest_start { continue }
    free_at = @end_of(lane, block, ready)
    cost = Cost {
      lost: way.cost.lost + free_at - way.free_at - block.duration,
      switches: way.cost.switches + route.switches,
    }

    if best is some(known) and known.cost <= cost { continue }
    best = Progress { kind: lane.kind, free_at, cost, last_move: way.last_move }
  }

  best
}

fn Search.end_of(self, lane: Lane, block: Block, ready: Int) -> Int {
  if not @gaps.has_stop_after(ready) { return ready + block.duration }
  var end = ready
  for i in lane.jobs[block.first..block.first + block.size] {
    work = @pool.jobs[i].work.micros()
    end = @gaps.first_fit(end, work) + work
  }

  end
}

// Returns false if some lane's next block would be late even if it came next.
fn Search.can_reach_each_lane(self, progress: Progress, done: Counts) -> Bool {
  for i, lane in @lanes {
    block = lane.blocks.get(done[i]) else continue
    route = @routes.between(progress.kind, lane.kind) else return false
    if progress.free_at + route.time.micros() > block.latest_start { return false }
  }

  true
}

// Follows the moves back from the last, taking each one's jobs off the end of its lane.
fn Search.order_of(self, moves: [Move], last_move: Size?) -> List<Size> {
  var order = List<Size>(), rest = copy @lanes, at = last_move
  while at is some(index) {
    edit lane = rest[moves[index].lane]
    block = lane.blocks.pop() else panic("each move does a block")
    for _ in 0..block.size {
      order.push(lane.jobs.pop() else panic("a block has its jobs"))
    }

    at = moves[index].previous
  }

  order.reverse()
  order
}
