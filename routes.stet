// The table of switching times, and the quickest way from each kind to each other one.
// Kinds are numbered from 0 here.

pub type Span = Duration where it >= 0s

// A chain of listed switches. It has none if it ends at the kind where it began.
pub data Route { time: Span, switches: Size, first_stop: Size }

pub type Routes { listed: List<List<Span?>>, quickest: List<List<Route?>> }

// listed[from][to] is the time of that switch, or none if it's forbidden.
pub fn Routes.new(take listed: List<List<Span?>>) -> Routes {
  require listed.all(row => row.size == listed.size)
  claim every from, row in old listed {
    every to, time in row { result.listed_time(from, to) == time }
  }

  size = listed.size
  var quickest = List.filled_by(size, from => List.filled_by(size, to => direct(listed, from, to)))

  // This is the Floyd-Warshall algorithm.
  for via in 0..size {
    onward = copy quickest[via]
    for edit row in quickest {
      first = row[via] else continue
      for to, leg in onward {
        second = leg else continue
        joined = Route {
          time: first.time + second.time,
          switches: first.switches + second.switches,
          first_stop: first.first_stop,
        }

        if row[to] is some(known) and not joined.is_better_than(known) { continue }
        row[to] = joined
      }
    }
  }

  Routes { listed, quickest }
}

fn direct(listed: [List<Span?>], from: Size, to: Size) -> Route? {
  if from == to { return Route { time: 0s, switches: 0, first_stop: to } }
  Route { time: try listed[from][to], switches: 1, first_stop: to }
}

// Counting the switches keeps a route from circling among kinds whose switches take no time.
fn Route.is_better_than(self, other: Route) -> Bool {
  @time < other.time or (@time == other.time and @switches < other.switches)
}

pub fn Routes.kind_count(self) -> Size { @listed.size }

// Returns the table's time for one switch, or none if it's forbidden.
pub fn Routes.listed_time(self, from: Size, to: Size) -> Span? {
  row = try @listed.get(from)
  try row.get(to)
}

// Returns the quickest route, or none if no chain of listed switches leads there.
pub fn Routes.between(self, from: Size, to: Size) -> Route? {
  row = try @quickest.get(from)
  try row.get(to)
}

// Returns the time of a route that's known to exist.
pub fn Routes.time(self, from: Size, to: Size) -> Span {
  @between(from, to)?.time else panic("a plan has a route to each job")
}
