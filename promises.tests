import ./routes { Span }

fn at(minutes: Int) -> Moment { Moment.epoch() + minutes * 1m }

// Kinds 0 and 1 are 10 minutes apart. Kind 2 is 10 minutes from both, and there's no way back.
fn one_way_routes() -> Routes {
  ten: Span? = 10m
  Routes.new([[none, ten, ten], [ten, none, ten], [none, none, none]])
}

// Each (kind, latest start, cutoff) is a job that takes 5 minutes.
fn plan_of(jobs: [(Size, Int, Int)]) -> Plan {
  var plan = Plan { kind: 0, free_at: at(0), jobs: [] }
  for ticket, (kind, latest_start, cutoff) in jobs {
    plan.jobs.push(Job {
      ticket,
      kind,
      work: 5m,
      arrival: at(0),
      latest_start: at(latest_start),
      cutoff: at(cutoff),
    })
  }

  plan
}

fn is_approved(jobs: [(Size, Int, Int)], order: [Size]) -> Bool {
  routes = one_way_routes()
  plan = plan_of(jobs)
  approve(routes, plan, limits(routes, plan), order) is not none
}

test "a job that's on time can be put back as far as its latest start" {
  expect is_approved([(1, 15, 99), (0, 99, 99)], [1, 0])
  expect not is_approved([(1, 14, 99), (0, 99, 99)], [1, 0])
  expect not is_approved([(1, 10, 99), (0, 99, 99)], [1, 0])
}

test "a job that's late can be put back as far as its cutoff" {
  expect is_approved([(1, 9, 15), (0, 99, 99)], [1, 0])
  expect not is_approved([(1, 9, 14), (0, 99, 99)], [1, 0])
}

test "a job that's already past its cutoff can keep its start" {
  expect is_approved([(1, 0, 1), (0, 99, 99)], [0, 1])
}

test "jobs of one kind can't change places" {
  expect is_approved([(0, 99, 99), (1, 99, 99), (0, 99, 99)], [0, 2, 1])
  expect not is_approved([(0, 99, 99), (1, 99, 99), (0, 99, 99)], [2, 1, 0])
}

test "an order can't need a forbidden switch" {
  expect is_approved([(1, 99, 99), (2, 99, 99)], [0, 1])
  expect not is_approved([(1, 99, 99), (2, 99, 99)], [1, 0])
}

test "an order can't lose, repeat or invent a job" {
  jobs: List<(Size, Int, Int)> = [(0, 99, 99), (1, 99, 99)]
  expect not is_approved(jobs, [0]) and not is_approved(jobs, [1, 1])
  expect not is_approved(jobs, [0, 2]) and not is_approved(jobs, [0, 1, 1])
}

test "a cutoff allows twice the first wait, from the latest start or from a later arrival" {
  expect cutoff(at(30), at(10), at(15)) == at(40)
  expect cutoff(at(-99), at(10), at(15)) == at(20)
}
