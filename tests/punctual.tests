// If some order has everyone on time, the queue takes one, even with too many items to try every
// order. Times are in minutes. A switch takes 10 and an item 5, and a name begins with its kind.
import changeovers { Queue }
import random
import ./paint { at, even_queue, order_text }

data Item { name: Text, latest_start: Moment }

Item is Shown {
  fn text(self) -> Text { @name }
}

type Line = Queue<Int, Item>

const letters = "abcdef"

fn add_one(edit line: Line, now: Int, name: Str, latest_start: Int) {
  kind = letters.find(name[0]) else panic("a name begins with its kind")
  line.add(Item { name, latest_start: at(latest_start) }, kind, 5m, at(latest_start), at(now))
}

// Adds a1, a2 and so on with the first list of latest starts, then b1 with the second, and so on.
fn add_by_kind(edit line: Line, now: Int, latest_starts: [List<Int>]) {
  for kind, of_kind in latest_starts {
    for i, latest_start in of_kind {
      add_one(edit line, now, "{Char(letters[kind])}{i + 1}", latest_start)
    }
  }
}

// Expects those latenesses of the late items, both as projected at 0 and as they're served.
fn expect_lateness(take line: Line, expected: [Duration]) {
  slots = line.order(at(0))
  expect slots.map(slot => slot.lateness).filter(lateness => lateness > 0s) == expected

  var now = at(0), served = List<Duration>()
  loop {
    match line.next(now) {
      :start(item) => {
        if now > item.latest_start { served.push(now - item.latest_start) }
        now += 5m
      }
      :switch(_, until) => now = until
      :idle(_) | :wait(_) | :busy(_) => panic("the machine has no reason to wait")
      :empty => break
    }
  }

  expect served == expected
}

// Returns a line that started a0 at minute 0, with the other items waiting.
fn working_on_a0(latest_starts: [List<Int>], kind_count: Int = 3) -> Line {
  var line = even_queue<Item>(kind_count)
  add_one(edit line, 0, "a0", 0)
  add_by_kind(edit line, 0, latest_starts)
  expect line.next(at(0)) is :start(item) and item.name == "a0"
  line
}

test "ten items get the one order that has them all on time" {
  var line = even_queue<Item>(3)
  add_by_kind(edit line, 0, [[30, 35, 75, 80], [50, 55, 60, 95], [10, 15]])
  expect order_text(line, 0) == "c1@10 c2@15 a1@30 a2@35 b1@50 b2@55 b3@60 a3@75 a4@80 b4@95"
}

test "if no order has everyone on time, lateness is weighed against switching" {
  var line = even_queue<Item>(3)
  add_by_kind(edit line, 0, [[30, 35, 75, 80], [50, 55, 60, 95], [10, 14]])
  expect order_text(line, 0) == "c1@10 c2@15+1 a1@30 a2@35 b1@50 b2@55 b3@60 a3@75 a4@80 b4@95"
}

test "ten items that arrive during an overrun are all on time" {
  var line = working_on_a0([])
  add_by_kind(edit line, 100, [[130, 135, 175, 180], [150, 155, 160, 195], [110, 115]])
  expect order_text(line, 100)
    == "c1@110 c2@115 a1@130 a2@135 b1@150 b2@155 b3@160 a3@175 a4@180 b4@195"
  expect line.next(at(100)) == :switch(2, at(110))
}

test "work that ends early lets everyone be on time" {
  var line = working_on_a0([[64, 59], [39, 84, 84, 89], [19, 19, 24, 104]])
  expect line.next(at(4)) == :switch(2, at(14))
  expect order_text(line, 4) == "c1@14 c2@19 c3@24 b1@39 a1@54 a2@59 b2@74 b3@79 b4@84 c4@99"
}

test "work that ends late leaves everyone on time" {
  var line = working_on_a0([[75], [20, 30, 30, 105], [50, 55, 55, 65, 95]])
  expect line.order(at(0)).all(slot => slot.lateness == 0s)
  expect line.next(at(6)) == :switch(1, at(16))
  expect order_text(line, 6) == "b1@16 b2@21 b3@26 c1@41 c2@46 c3@51 c4@56 a1@71 c5@86 b4@101"
}

test "an arrival that can't be on time doesn't cost the others the order in which they are" {
  var line = working_on_a0([[75], [20, 30, 30, 105], [50, 55, 55, 65, 95]])
  add_one(edit line, each(6, 7), "a2", 0)
  expect line.next(at(6)) == :switch(1, at(16))
  expect line.order(at(6)).filter(slot => slot.lateness > 0s).map(slot => slot.item.name) == ["a2"]
}

test "an overrun's usual outcome stands if it has nobody late" {
  // The rescues alone leave an item late, but admitting c1 mends that.
  var line = working_on_a0([[20, 30, 50, 55, 70, 105], [35, 50, 75, 95]])
  add_one(edit line, 6, "c1", 110)
  expect order_text(line, 6) == "a1@6 a2@11 a3@16 b1@31 b2@36 a4@51 a5@56 b3@71 b4@76 a6@91 c1@106"
}

// Returns each kind's latest starts, for runs that go round the kinds with that much to spare.
fn rounds_of_runs(kind_count: Int, rounds: Int, run_size: Int, slack: Int) -> List<List<Int>> {
  run_time = 5 * run_size + 10
  List.filled_by(kind_count, kind => List.filled_by(rounds * run_size, i => {
    (i / run_size * kind_count + kind) * run_time + i % run_size * 5 + slack
  }))
}

test "a hundred items of four kinds are all on time, however many kinds the table has" {
  var line = even_queue<Item>(each(4, 40))
  add_by_kind(edit line, 0, rounds_of_runs(4, 5, 5, 30))
  expect_lateness(line, [])
}

test "96 items of six kinds are all on time, with no time to spare" {
  var line = even_queue<Item>(6)
  add_by_kind(edit line, 0, rounds_of_runs(6, 4, 4, 0))
  expect_lateness(line, [])
}

test "of a hundred items that just miss fitting, only the last is late" {
  var line = even_queue<Item>(4)
  for i in 0..100 { add_one(edit line, 0, "{Char(letters[i % 4])}{i}", 524) }
  expect_lateness(line, [1m])
}

test "ten urgent items are all on time in a queue of any length, if the others can wait" {
  var line = even_queue<Item>(6)
  for i in 0..each(91, 300, 1500) {
    add_one(edit line, 0, "{Char(letters[3 + i % 3])}{i}", 10_000 + 10 * i)
  }

  add_by_kind(edit line, 0, [[30, 35, 75, 80], [50, 55, 60, 95], [10, 15]])
  expect line.order(at(0)).all(slot => slot.lateness == 0s)
}

// Each batch is built from an order with at least 30 minutes to spare for every item.
test "drawn batches with more items or kinds than the search is exact for are on time" {
  var rng = random.new(each(0..10))
  (size, kind_count) = each((100, 6), (100, 5), (200, 4))
  spread = each(0, 30)
  var latest_starts = List.filled(kind_count, List<Int>()), kind = 0, start = 0
  for _ in 0..size {
    if rng.below(4) == 0 {
      kind = (kind + 1 + rng.below(kind_count - 1)) % kind_count
      start += 10
    }

    latest_starts[kind].push(start + 30 + rng.below(spread + 1))
    start += 5
  }

  var line = even_queue<Item>(kind_count)
  add_by_kind(edit line, 0, latest_starts)
  expect_lateness(line, [])
}

// Each kind has a first latest start, and a gap from each to the next.
test "a hundred items of four kinds are on time even if only a search of every order shows how" {
  kinds = each(
    [(390, 9), (210, 7), (240, 12), (220, 7)],
    [(275, 15), (245, 6), (165, 10), (285, 12)],
    [(295, 12), (275, 13), (205, 13), (265, 7)],
  )

  var line = even_queue<Item>(4)
  add_by_kind(edit line, 0, kinds.map(((first, gap)) => List.filled_by(25, i => first + i * gap)))
  expect_lateness(line, [])
}

// Adds 40 items of a, b and c in turn, which each take 30 and can all be on time.
fn add_forty(edit line: Line) {
  for i in 0..40 {
    item = Item { name: "{Char(letters[i % 3])}{i}", latest_start: at(100 + 40 * i) }
    line.add(item, i % 3, 30m, item.latest_start, at(0))
  }
}

// A minute of switching weighs 15, and a minute of lateness 1.
fn weight(line: Line, now: Int) -> Int {
  slots = line.order(at(now))
  switches = ([0] + slots.map(slot => slot.kind)).chunks_by(kind => kind).size - 1
  15 * 10 * switches + slots.sum(slot => slot.lateness / 1m)
}

fn late_names(line: Line, now: Int) -> List<Text> {
  line.order(at(now)).filter(slot => slot.lateness > 0s).map(slot => slot.item.name)
}

test "a rush item that has to be a minute late isn't hours late" {
  var line = even_queue<Item>(4), now = at(0)
  add_forty(edit line)
  add_one(edit line, 0, "d1", 9)
  expect late_names(line, 0) == ["d1"] and weight(line, 0) <= 1651
  loop {
    match line.next(now) {
      :start(item) => if item.name == "d1" { break } else { now += 30m }
      :switch(_, until) => now = until
      :idle(_) | :wait(_) | :busy(_) | :empty => panic("the machine has no reason to do that")
    }
  }

  expect now <= at(300)
}

test "a rush item that arrives during an overrun isn't hours late, and starts as it's shown" {
  var line = working_on_a0([], kind_count: 4)
  add_forty(edit line)
  add_one(edit line, 6, "d1", 9)
  expect late_names(line, 6) == ["d1"] and weight(line, 6) <= 1657
  expect late_names(line, 7) == ["d1"] and weight(line, 7) <= 1658

  shown = order_text(line, 6)
  started = if line.next(at(6)) is :start(item) { "{item.name}@6 " } else { "" }
  expect started + order_text(line, 6) == shown
}

test "a rush item is still left late where that saves a switch" {
  var line = even_queue<Item>(2)
  add_by_kind(edit line, 0, [[0, 100], [5]])
  expect order_text(line, 0) == "a1@0 a2@5 b1@20+15"
}

test "a rush item keeps its early start as the overrun goes on, however many items come with it" {
  var line = working_on_a0([], kind_count: 4)
  add_forty(edit line)
  for _ in 0..each(0, 12) { add_one(edit line, 6, "b", 9999) }
  add_one(edit line, 6, "d1", 9)
  for _ in 0..each(0, 12) { add_one(edit line, 6, "a", 9999) }
  for end in 6..=40 {
    slot = line.order(at(end)).first_where(slot => slot.kind == 3) else panic("d1 is missing")
    expect late_names(line, end) == ["d1"] and slot.start <= at(400)
  }
}
