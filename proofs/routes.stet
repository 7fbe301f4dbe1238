// Why the Floyd-Warshall rounds in `Routes.new` give routes that keep the claims on Routes.
part of routes

spec fn is_square<T: Exact>(rows: [List<T>], size: Int) -> Bool {
  rows.size == size and every i in 0..size { rows[i].size == size }
}

spec fn cell<T: Exact>(rows: [List<T?>], from: Int, to: Int) -> T? {
  if 0 <= from < rows.size and 0 <= to < rows[from].size { rows[from][to] } else { none }
}

// `best` is the better of `known` and the two legs joined, and is `known` in a tie.
spec fn is_best_of(best: Route?, known: Route?, first: Route?, second: Route?) -> Bool {
  a = first else return best == known
  b = second else return best == known
  time = a.time + b.time
  switches = a.switches + b.switches
  if known is some(k) and (k.time < time or (k.time == time and k.switches <= switches)) {
    return best == known
  }

  best is some(r) and r.time == time and r.switches == switches and r.next_kind == a.next_kind
}

spec fn is_best_row(best: [Route?], known: [Route?], first: Route?, onward: [Route?]) -> Bool {
  best.size == known.size
    and onward.size == known.size
    and every to in 0..known.size { is_best_of(best[to], known[to], first, onward[to]) }
}

spec fn is_round(before: Chart, after: Chart, via: Int) -> Bool {
  0 <= via < before.size
    and is_square(before, before.size)
    and is_square(after, before.size)
    and every from in 0..before.size {
      is_best_row(after[from], before[from], before[from][via], before[via])
    }
}

// The route begins with a listed switch, and the chart's route from there is quick enough for it.
spec fn can_follow(listed: [List<Span?>], chart: Chart, from: Int, to: Int, route: Route) -> Bool {
  time = cell(listed, from, route.next_kind) else return false
  rest = cell(chart, route.next_kind, to) else return false
  time + rest.time < route.time
    or (time + rest.time == route.time
      and (rest.switches < route.switches or route.time == forever))
}

// Each route can be followed, and is at least as quick as the listed switch between its ends.
spec fn is_sound(listed: [List<Span?>], chart: Chart) -> Bool {
  is_square(listed, chart.size)
    and is_square(chart, chart.size)
    and (every kind in 0..chart.size {
      chart[kind][kind] is some(route) and route.time == 0s and route.switches == 0
    })
    and (every from in 0..chart.size {
      every to in 0..chart.size {
        if listed[from][to] is some(time) { chart[from][to] is some(route) and route.time <= time }
      }
    })
    and every from in 0..chart.size {
      every to in 0..chart.size {
        if from != to and chart[from][to] is some(route) {
          can_follow(listed, chart, from, to, route)
        }
      }
    }
}

spec fn is_as_quick(route: Route?, first: Route?, second: Route?) -> Bool {
  if first is some(a) and second is some(b) {
    route is some(r) and r.time <= a.time + b.time
  } else {
    true
  }
}

// It's never quicker to go by way of one of the first `count` kinds.
spec fn has_no_shortcut(chart: Chart, count: Int) -> Bool {
  is_square(chart, chart.size) and count <= chart.size and every via in 0..count {
    every from in 0..chart.size {
      every to in 0..chart.size {
        is_as_quick(chart[from][to], chart[from][via], chart[via][to])
      }
    }
  }
}

proof fn round_keeps_chart_sound(listed: [List<Span?>], before: Chart, after: Chart, via: Int) {
  require is_round(before, after, via) and is_sound(listed, before)
  claim is_sound(listed, after)
}

proof fn round_leaves_no_shortcut(listed: [List<Span?>], before: Chart, after: Chart, via: Int) {
  require is_round(before, after, via) and is_sound(listed, before)
  require has_no_shortcut(before, via)
  claim has_no_shortcut(after, via + 1)
}
