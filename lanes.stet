// The waiting jobs as the search for a punctual order sees them: a lane for each kind, in which
// neighbors are joined into blocks wherever that rules out no better order.
//
// Times are running times here, in plain microseconds (gaps.stet).
import ./gaps { Gaps }
import ./plan { Job, Plan }
import ./routes { Routes }

// One kind's jobs in order of arrival, as indexes into the pool, and the same jobs in blocks.
pub data Lane { kind: Size, jobs: List<Size>, blocks: List<Block> = [] }

// Jobs that are done in a row. They're all on time if the first starts by `latest_start`.
pub data Block {
  first: Size,  // This is an index into the lane's jobs.
  size: Size,
  duration: Int,
  latest_start: Int,
  follows: List<Size> = [],  // If it yields to any blocks, how many of each lane have to go first.
}

pub fn Block.latest_end(self) -> Int { @latest_start + @duration }

fn Block.then(self, next: Block) -> Block {
  Block {
    first: @first,
    size: @size + next.size,
    duration: @duration + next.duration,
    latest_start: min(@latest_start, next.latest_start - @duration),
  }
}

// Returns a lane for each kind that's waiting, with a block for each job.
pub fn unjoined(routes: Routes, pool: Plan, gaps: Gaps) -> List<Lane> {
  var lanes = by_kind(routes, pool)
  for edit lane in lanes {
    for first, i in lane.jobs {
      job = pool.jobs[i]
      latest_start = job.latest_start.micros()
      lane.blocks.push(Block { first, size: 1, duration: job.work.micros(), latest_start })
    }

    if gaps.has_stops() { fit_around_stops(edit lane.blocks, gaps) }
  }

  lanes
}

// Brings each latest start forward to when the job fits, and leaves time for the rest of its lane.
fn fit_around_stops(edit blocks: List<Block>, gaps: Gaps) {
  var latest_end = Int.max_value()
  for edit block in reverse blocks {
    limit = min(gaps.deadline(block.latest_start), latest_end - block.duration)
    block.latest_start = gaps.last_fit(limit, block.duration)
    latest_end = block.latest_start
  }
}

// Joins each job to the block behind it if it's on time whenever that is. With no stops, any
// punctual order could put it there, since that only brings the jobs in between forward, and a
// route is never slower for skipping a kind. With stops, the job may be needed to fill a gap.
pub fn join_neighbors(edit lanes: List<Lane>) {
  for edit lane in lanes {
    var joined = List<Block>()
    for block in reverse lane.blocks {
      if edit joined.last() is some(next) and block.latest_end() >= next.latest_start {
        next = block.then(next)
      } else {
        joined.push(block)
      }
    }

    joined.reverse()
    lane.blocks = joined
  }
}

// Leaves the most urgent blocks as they are, and joins the rest of each lane into one. That may
// rule out every punctual order, but not if the rest have time enough.
pub fn join_all_but(edit lanes: List<Lane>, urgent_count: Size) {
  var latest_starts = lanes.flat_map(lane => lane.blocks.map(block => block.latest_start))
  latest_starts.sort_by_int(start => start)
  horizon = latest_starts[urgent_count]
  for edit lane in lanes {
    first = lane.blocks.find_where(block => block.latest_start >= horizon) else continue
    for block in lane.blocks.split_off(first + 1) {
      lane.blocks[first] = lane.blocks[first].then(block)
    }
  }
}

// Returns whether a job may have to stay behind one of another kind. Then no jobs can be joined,
// since that may put that one back. Unless the clock has been set back, that one is late anyway.
pub fn may_yield(pool: Plan) -> Bool {
  first_cutoff = pool.jobs.min_by(job => job.cutoff)?.cutoff else return false
  pool.jobs.any(job => job.yields_to(first_cutoff))
}

// Has each job follow the earlier jobs that it yields to. No jobs may have been joined.
pub fn mark_yields(edit lanes: List<Lane>, pool: Plan) {
  before = copy lanes
  for edit lane in lanes {
    for place, i in lane.jobs {
      lane.blocks[place].follows = before.map(other => count_ahead(pool, other, pool.jobs[i]))
    }
  }
}

fn count_ahead(pool: Plan, lane: Lane, job: Job) -> Size {
  last = lane.jobs.find_last_where(i => {
    pool.jobs[i].ticket < job.ticket and job.yields_to(pool.jobs[i].cutoff)
  })

  if last is some(place) { place + 1 } else { 0 }
}

fn by_kind(routes: Routes, pool: Plan) -> List<Lane> {
  var lanes = List<Lane>(), lane_by_kind = List<Size?>.filled(routes.kind_count(), none)
  for i, job in pool.jobs {
    if lane_by_kind[job.kind] is some(lane) {
      lanes[lane].jobs.push(i)
    } else {
      lane_by_kind[job.kind] = lanes.size
      lanes.push(Lane { kind: job.kind, jobs: [i] })
    }
  }

  lanes
}
