// Chooses where to cut an order for the search. In a short order it cuts between all the jobs. In a
// long one it spends its few cuts where a change is likeliest to help.
import ./gaps { Gaps }
import ./plan { Plan }
import ./search { Problem, max_pieces }

const long_order = 200

// Finds a place for the job at that index of the order. Returns none if it finds no order that
// keeps to the limits.
pub fn place(problem: Problem, order: [Size], mover: Size) -> List<Size>? {
  target = last_punctual_place(problem, order, mover) else 0
  problem.rearrange(order, cuts_to_move(problem, order, mover, target))
}

// Returns the order to go on with, which may be the pool's own. An overrun has made the `slipped`
// jobs late, and it puts each in turn back on time if it can, whatever the cost in switches.
pub fn review(problem: Problem, slipped: [Size]) -> List<Size> {
  pool = problem.pool
  var order = List<Size>.filled_by(pool.jobs.size, i => i), limits = copy problem.limits
  for i in slipped {
    limits[i] = pool.jobs[i].latest_start
    mover = order.find(i) else panic("an order has every job")
    if place(Problem { ..problem, limits }, order, mover) is some(rescue) {
      order = rescue
    } else {
      limits[i] = problem.limits[i]
    }
  }

  // The present run may have time for one more job, or the next runs may have a better order.
  same_kind = order.find_where(i => pool.jobs[i].kind == pool.kind) else 0
  cuts = cuts_to_move(problem, order, same_kind, 0)
  Problem { ..problem, limits }.rearrange(order, cuts) else order
}

// Returns the last index that the job could move forward to and be on time, if it took along the
// jobs of its kind that it would otherwise overtake.
fn last_punctual_place(problem: Problem, order: [Size], mover: Size) -> Size? {
  pool = problem.pool
  gaps = Gaps.of(pool)
  job = pool.jobs[order[mover]]

  // This is the latest start for the first of those jobs, with a stack of those for the others.
  var latest = gaps.last_fit(gaps.deadline(job.latest_start.micros()), job.work.micros())
  var later_starts = List<Int>()
  for i in reverse order[..mover] {
    if pool.jobs[i].kind != job.kind { continue }
    later_starts.push(latest)
    work = pool.jobs[i].work.micros()
    latest = gaps.last_fit(latest - work, work)
  }

  var kind = pool.kind, free_at = pool.free_at.micros(), found: Size? = none
  for place, i in order[..mover + 1] {
    if problem.routes.between(kind, job.kind) is some(route)
        and free_at + route.time.micros() <= latest {
      found = place
    }

    other = pool.jobs[i]
    work = other.work.micros()
    free_at = gaps.first_fit(free_at + problem.routes.time(kind, other.kind).micros(), work) + work
    kind = other.kind
    if kind == job.kind and later_starts.pop() is some(later) { latest = later }
  }

  found
}

// Returns cuts that let the job at `mover` go to `target`, and let the runs near there change
// places.
fn cuts_to_move(problem: Problem, order: [Size], mover: Size, target: Size) -> List<Size> {
  kinds = order.map(i => problem.pool.jobs[i].kind)
  var cuts = Cuts { size: order.size, most_pieces: pieces_for(problem.pool) }
  cuts.add(mover)
  cuts.add(mover + 1)
  cuts.add(target)

  // The jobs of its kind have to come along, and it may join the run that's ahead of the target.
  for at in reverse 1..mover {
    if (kinds[at - 1] == kinds[mover]) != (kinds[at] == kinds[mover]) {
      cuts.add(at)
      if at <= target { break }
    }
  }

  cuts.add_nearest(target, at => kinds[at - 1] != kinds[at])
  cuts.add_nearest(target, _ => true)
  cuts.all()
}

// Stops make the search several times slower, since it has to time each job of a piece, and can't
// tell early on that an arrangement is bad. So in a long order it gets fewer pieces.
fn pieces_for(pool: Plan) -> Size {
  has_stops = not pool.stops.left_at(pool.free_at).is_empty()
  if has_stops and pool.jobs.size > long_order { max_pieces - 2 } else { max_pieces }
}

type Cuts { size: Size, most_pieces: Size, inner: List<Size> = [] }

fn Cuts.is_full(self) -> Bool { @inner.size == @most_pieces - 1 }

fn Cuts.add(edit self, at: Size) {
  if 0 < at < @size and not @is_full() { @inner.push_unique(at) }
}

fn Cuts.add_nearest(edit self, center: Size, is_wanted: fn(Size) -> Bool) {
  for distance in 0..@size {
    if @is_full() { return }
    for at in [center - distance, center + distance] {
      if 0 < at < @size and is_wanted(at) { @add(at) }
    }
  }
}

fn Cuts.all(self) -> List<Size> { [0] + @inner.sorted() + [@size] }
