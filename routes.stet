// The table of switching times, and the quickest way from each kind to each other one.
// Kinds are numbered from 0 here.

part proofs/routes

pub type Span = Duration where it >= 0s

pub const forever = Duration.from_seconds(Int.max_value())

// A chain of listed switches, whose first leads to `next_kind`. It has none if it ends at the kind
// where it began.
pub data Route { time: Span, switches: Size, next_kind: Size }

// Holds the best route that's known from each kind to each other one.
type Chart = List<List<Route?>>

pub type Routes { listed: List<List<Span?>>, quickest: Chart }
  claim is_square(@listed, @listed.size) and is_square(@quickest, @listed.size)
  // A kind needs no switch to reach itself.
  claim every kind in 0..@kind_count() { @between(kind, kind)?.time == 0s }
  // Any other route is a listed switch and then the route from there, and takes both their times.
  // That route has fewer switches, so it can't circle, unless it's longer than any Duration.
  claim every from: Size {
    every to: Size {
      if from != to and @between(from, to) is some(route) {
        @listed_time(from, route.next_kind) is some(time)
          and @between(route.next_kind, to) is some(rest)
          and route.time == time + rest.time
          and (rest.switches < route.switches or route.time == forever)
      }
    }
  }
  // No other switch begins a quicker route, or one that was missed.
  claim every from: Size {
    every via: Size {
      every to: Size {
        if @listed_time(from, via) is some(time) and @between(via, to) is some(rest) {
          @between(from, to) is some(route) and route.time <= time + rest.time
        }
      }
    }
  }
  // Two routes that meet can be joined, and that's never quicker than the route between their ends.
  claim every from: Size {
    every via: Size {
      every to: Size {
        if @between(from, via) is some(first) and @between(via, to) is some(second) {
          @between(from, to) is some(route) and route.time <= first.time + second.time
        }
      }
    }
  }

// listed[from][to] is the time of that switch, or none if it's forbidden.
pub fn Routes.new(take listed: List<List<Span?>>) -> Routes {
  require listed.all(row => row.size == listed.size)
  claim result.kind_count() == (old listed).size
  claim every from, row in old listed {
    every to, time in row { result.listed_time(from, to) == time }
  }

  size = listed.size
  var quickest = List.filled_by(size, from => List.filled_by(size, to => direct(listed, from, to)))

  // This is the Floyd-Warshall algorithm.
  for via in 0..size {
    invariant is_square(quickest, size) and is_sound(listed, quickest)
    invariant has_no_shortcut(quickest, via)

    spec before = quickest
    add_routes_through(edit quickest, via)
    proof round_keeps_chart_sound(listed, before, quickest, via)

    // The round removes the shortcuts through `via`, and makes none through an earlier kind.
    proof round_leaves_no_shortcut(listed, before, quickest, via)
  }

  Routes { listed, quickest }
}

// Replaces each route by the one that goes through that kind, if that's better.
fn add_routes_through(edit chart: Chart, via: Size) {
  proved require is_square(chart, chart.size) and via < chart.size
  claim is_round(old chart, chart, via)

  spec before = chart
  onward = copy chart[via]
  for from in 0..chart.size {
    // The rows from here on are as they were.
    invariant every i in from..chart.size { chart[i] == before[i] }

    // The earlier ones are finished.
    invariant every i in 0..from { is_best_row(chart[i], before[i], before[i][via], onward) }

    first = chart[from][via] else continue
    add_routes_onward(edit chart[from], first, onward)
  }
}

// Does that for the routes from one kind. `first` leads to where the `onward` routes begin.
fn add_routes_onward(edit row: List<Route?>, first: Route, onward: [Route?]) {
  proved require row.size == onward.size
  claim is_best_row(row, old row, first, onward)

  for to, leg in onward {
    second = leg else continue
    joined = Route {
      time: first.time + second.time,
      switches: first.switches + second.switches,
      next_kind: first.next_kind,
    }

    if row[to] is some(known) and not joined.is_better_than(known) { continue }
    row[to] = joined
  }
}

fn direct(listed: [List<Span?>], from: Size, to: Size) -> Route? {
  if from == to { return Route { time: 0s, switches: 0, next_kind: to } }
  Route { time: try listed[from][to], switches: 1, next_kind: to }
}

// Counting the switches keeps a route from circling among kinds whose switches take no time.
fn Route.is_better_than(self, other: Route) -> Bool {
  @time < other.time or (@time == other.time and @switches < other.switches)
}

pub fn Routes.kind_count(self) -> Size { @listed.size }

// Returns the table's time for one switch, or none if it's forbidden.
pub fn Routes.listed_time(self, from: Size, to: Size) -> Span? {
  row = try @listed.get(from)
  try row.get(to)
}

// Returns the quickest route, or none if no chain of listed switches leads there.
pub fn Routes.between(self, from: Size, to: Size) -> Route? {
  row = try @quickest.get(from)
  try row.get(to)
}

// Returns the time of a route that's known to exist.
pub fn Routes.time(self, from: Size, to: Size) -> Span {
  @between(from, to)?.time else panic("a plan has a route to each job")
}
