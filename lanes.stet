// The waiting jobs as the search for a punctual order sees them: a lane for each kind, in which
// neighbors are joined into blocks wherever that rules out no better order.
//
// Times are plain microseconds here, as in search.stet.
import ./plan { Job, Plan }
import ./routes { Routes }

// One kind's jobs in order of arrival, as indexes into the pool, and the same jobs in blocks.
pub data Lane { kind: Size, jobs: List<Size>, blocks: List<Block> = [] }

// Jobs that are done without a break. They're all on time if the first starts by `latest_start`.
pub data Block {
  size: Size,
  duration: Int,
  latest_start: Int,
  follows: List<Size> = [],  // If it yields to any blocks, how many of each lane have to go first.
}

fn Block.of(job: Job) -> Block {
  Block { size: 1, duration: job.work.micros(), latest_start: job.latest_start.micros() }
}

pub fn Block.latest_end(self) -> Int { @latest_start + @duration }

fn Block.then(self, next: Block) -> Block {
  Block {
    size: @size + next.size,
    duration: @duration + next.duration,
    latest_start: min(@latest_start, next.latest_start - @duration),
  }
}

// Returns a lane for each kind that's waiting. A job joins the block behind it if it's on time
// whenever that is. Any punctual order could put it there, since that only brings the jobs in
// between forward, and a route is never slower for leaving out a stop.
pub fn joined(routes: Routes, pool: Plan) -> List<Lane> {
  var lanes = by_kind(routes, pool)
  for edit lane in lanes {
    for i in reverse lane.jobs {
      block = Block.of(pool.jobs[i])
      if edit lane.blocks.last() is some(next) and block.latest_end() >= next.latest_start {
        next = block.then(next)
      } else {
        lane.blocks.push(block)
      }
    }

    lane.blocks.reverse()
  }

  lanes
}

// Leaves the most urgent blocks as they are, and joins the rest of each lane into one. That may
// rule out every punctual order, but not if the rest have time enough.
pub fn join_all_but(edit lanes: List<Lane>, urgent_count: Size) {
  var latest_starts = lanes.flat_map(lane => lane.blocks.map(block => block.latest_start))
  latest_starts.sort_by_int(start => start)
  horizon = latest_starts[urgent_count]
  for edit lane in lanes {
    first = lane.blocks.find_where(block => block.latest_start >= horizon) else continue
    for block in lane.blocks.split_off(first + 1) {
      lane.blocks[first] = lane.blocks[first].then(block)
    }
  }
}

// Returns whether a job may have to stay behind one of another kind. Then `joined` can't be used,
// since it may put that one back. Unless the clock has been set back, that one is late anyway.
pub fn may_yield(pool: Plan) -> Bool {
  first_cutoff = pool.jobs.min_by(job => job.cutoff)?.cutoff else return false
  pool.jobs.any(job => job.yields_to(first_cutoff))
}

// Returns the lanes with a block for each job, which follows the earlier jobs that it yields to.
pub fn unjoined(routes: Routes, pool: Plan) -> List<Lane> {
  lanes = by_kind(routes, pool)
  lanes.map(lane => Lane {
    ..lane,
    blocks: lane.jobs.map(i => Block {
      ..Block.of(pool.jobs[i]),
      follows: lanes.map(other => count_ahead(pool, other, pool.jobs[i])),
    }),
  })
}

fn count_ahead(pool: Plan, lane: Lane, job: Job) -> Size {
  last = lane.jobs.find_last_where(i => {
    pool.jobs[i].ticket < job.ticket and job.yields_to(pool.jobs[i].cutoff)
  })

  if last is some(place) { place + 1 } else { 0 }
}

fn by_kind(routes: Routes, pool: Plan) -> List<Lane> {
  var lanes = List<Lane>(), lane_by_kind = List<Size?>.filled(routes.kind_count(), none)
  for i, job in pool.jobs {
    if lane_by_kind[job.kind] is some(lane) {
      lanes[lane].jobs.push(i)
    } else {
      lane_by_kind[job.kind] = lanes.size
      lanes.push(Lane { kind: job.kind, jobs: [i] })
    }
  }

  lanes
}
