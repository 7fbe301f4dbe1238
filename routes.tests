type Kind = Int where 0 <= it < 5
type Seconds = Int where 0 <= it <= 9

fn routes_of(switches: [(Kind, Kind, Seconds)]) -> Routes {
  var listed = List.filled(5, List<Span?>.filled(5, none))
  for (from, to, seconds) in switches { listed[from][to] = seconds * 1s }
  Routes.new(listed)
}

test "a forbidden switch is replaced by a chain of listed ones" {
  routes = routes_of([(0, 1, 2), (1, 2, 3)])
  expect routes.listed_time(0, 2) is none
  expect routes.between(0, 2) == Route { time: 5s, switches: 2, next_kind: 1 }
  expect routes.between(2, 0) is none
}

test "a chain replaces a listed switch only if it's quicker" {
  expect routes_of([(0, 1, 2), (1, 2, 3), (0, 2, 6)]).between(0, 2)?.next_kind == 1
  expect routes_of([(0, 1, 2), (1, 2, 3), (0, 2, 5)]).between(0, 2)?.next_kind == 2
}

// Tries every chain of at most `most` switches.
fn least_time(routes: Routes, from: Size, to: Size, most: Int) -> Duration? {
  if from == to { return 0s }
  if most == 0 { return none }
  var times = List<Duration>()
  for via in 0..5 {
    first = routes.listed_time(from, via) else continue
    rest = least_time(routes, via, to, most - 1) else continue
    times.push(first + rest)
  }

  times.min()
}

test "following a route takes the least time there is" (switches: List<(Kind, Kind, Seconds)>) {
  routes = routes_of(switches)
  for from in 0..5 {
    for to in 0..5 {
      least = least_time(routes, from, to, 4)
      expect (routes.between(from, to) is none) == (least is none)
      route = routes.between(from, to) else continue
      var at: Size = from, spent = 0s
      for _ in 0..route.switches {
        next_kind = routes.between(at, to)?.next_kind else panic("the route breaks off")
        spent += routes.listed_time(at, next_kind) else panic("the switch is forbidden")
        at = next_kind
      }

      expect at == to and spent == route.time and spent == least
    }
  }
}
