// The deadline that leaves the least time to spare for all that has to end by it. An order that has
// used up that time in switches is hopeless, long before any of its jobs is late.
import ./lanes { Block, Lane }
import ./routes { Routes }

pub type Bottleneck {
  deadline: Int,
  least_switches: List<Int>,   // For each lane, the quickest route to it from another.
  work_left: List<List<Int>>,  // For each lane, the work that's due after each count of its blocks.
}

pub fn Bottleneck.new(routes: Routes, lanes: [Lane]) -> Bottleneck {
  least_switches = lanes.map(lane => least_switch(routes, lanes, lane.kind))
  deadline = tightest_deadline(lanes, least_switches)
  Bottleneck { deadline, least_switches, work_left: lanes.map(lane => work_due(lane, deadline)) }
}

// Returns false if the rest can't meet the deadline, on a machine that's free at that time and is
// set for the kind of that lane. `done` is how many blocks of each lane are behind it.
pub fn Bottleneck.allows(self, done: [Size], lane: Size, free_at: Int) -> Bool {
  var needed = 0
  for i, count in done {
    work = @work_left[i][count]
    needed += if work == 0 or i == lane { work } else { @least_switches[i] + work }
  }

  needed == 0 or free_at + needed <= @deadline
}

// It's 0 if no other lane leads there, since the machine may be set for that kind already.
fn least_switch(routes: Routes, lanes: [Lane], kind: Size) -> Int {
  others =
    lanes.filter_map(lane => if lane.kind == kind { none } else { routes.between(lane.kind, kind) })
  others.map(route => route.time.micros()).min() else 0
}

fn tightest_deadline(lanes: [Lane], least_switches: [Int]) -> Int {
  var demands = List<(Int, Int)>()
  for i, lane in lanes {
    for place, block in lane.blocks {
      switch = if place == 0 { least_switches[i] } else { 0 }
      demands.push((block.latest_end(), switch + block.duration))
    }
  }

  demands.sort_by_int(demand => demand.0)
  var needed = 0, least_spare = Int.max_value(), tightest = 0
  for (deadline, time) in demands {
    needed += time
    if deadline - needed < least_spare {
      least_spare = deadline - needed
      tightest = deadline
    }
  }

  tightest
}

fn work_due(lane: Lane, deadline: Int) -> List<Int> {
  var left = List.filled(lane.blocks.size + 1, 0)
  for i, block in reverse lane.blocks {
    left[i] = left[i + 1] + if block.latest_end() <= deadline { block.duration } else { 0 }
  }

  left
}
