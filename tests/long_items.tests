// A long item on a machine that works in shifts, and whose other items keep running over. An item's
// name begins with its kind, where a is white, b is red and c is black.
import changeovers { Switch }
import random
import ./paint { Color, Mixer, add_all, at, book, cancel, even_table, order_text, table_of }

const day = 1440
const week = 7 * day

type Call = add(Text, Color, Int, Int) | book(Int, Int)

// Follows a mixer's actions, and makes each planned call at its own time.
type Site {
  mixer: Mixer = Mixer.new(even_table(), :white, 0s),
  calls: List<(Int, Call)> = [],
  overrun: Int = 10,  // Each item takes this much longer than its work time.
  works: Map<Text, Int> = Map(),
  now: Int = 0,
  refusals: Int = 0,
}

// Books each day's stops that many days ahead, or at 0 for the first days.
fn Site.plan_stops(edit self, days: Int, days_ahead: Int, stops: [(Int, Int)]) {
  for i in 0..days {
    for (begin, end) in stops {
      @calls.push((max(i + 1 - days_ahead, 0) * day, :book(i * day + begin, i * day + end)))
    }
  }
}

fn Site.plan_item(edit self, arrival: Int, name: Str, color: Color, work: Int, latest_start: Int) {
  @works[name] = work
  @calls.push((arrival, :add(name, color, work, latest_start)))
}

// White items arrive at that interval in the first 480 minutes of each day.
fn Site.plan_stream(edit self, days: Int, interval: Int, work: Int, slack: Int) {
  for i in 0..days {
    for arrival in i * day..i * day + 480 by interval {
      @plan_item(arrival, "a{arrival}", :white, work, arrival + slack)
    }
  }
}

// Runs until that item starts, and returns whether it did before `end`.
fn Site.starts_before(edit self, name: Str, end: Int) -> Bool {
  @calls.sort_by(call => call.0)
  while @now < end {
    @make_calls()
    next_call = @calls.first()?.0 else end
    match @mixer.next(at(@now)) {
      :start(item) => {
        @now += (@works.get(item) else panic("it wasn't planned")) + @overrun
        if item == name { return true }
      }
      :switch(_, until) | :busy(until) => @now = (until - at(0)) / 1m
      :wait(until) | :idle(until) => @now = min((until - at(0)) / 1m, next_call)
      :empty => @now = next_call
    }
  }

  false
}

fn Site.make_calls(edit self) {
  while @calls.first() is some(first) and first.0 <= @now {
    (time, call) = @calls.remove(0)
    match call {
      :add(name, color, work, due) => {
        @mixer.add(name, color, work * 1m, at(due), at(time)) catch _ { @refusals += 1 }
      }
      :book(begin, end) => book(edit @mixer, time, begin, end)
    }
  }
}

test "a long item starts in the first week, however many nights are booked" {
  (nights, days_ahead) = each((365, 365), (40, 40), (365, 7))
  var site = Site {}
  site.plan_stops(nights, days_ahead, [(480, day)])
  site.plan_stream(7, 96, 90, day)
  site.plan_item(30, "b1", :red, 400, 600)
  expect site.starts_before("b1", week)
}

// Each has a day's stops, and leaves a gap of at least 420 minutes.
const shift_patterns: List<List<(Int, Int)>> = [
  [(480, day)],
  [(420, 450), (570, day)],
  [(120, 150), (570, day)],
]

// The other items arrive day by day, or all come before the long one, or all right after it. With
// no way back from red, each has to go ahead of it or be refused, so they can't all come before.
test "no overload keeps putting off an item that fits the shifts" {
  var rng = random.new(each(0..40))
  days_ahead = each(1, 2, 7, 30)
  has_way_back = rng.below(4) > 0
  switches = if has_way_back { even_table() } else { table_of([(:white, :red, 10)]) }
  var site = Site { mixer: Mixer.new(switches, :white, rng.below(2) * 15m) }
  site.plan_stops(30, days_ahead, shift_patterns[rng.below(3)])

  work = 30 + rng.below(70)
  site.overrun = 1 + rng.below(work / 2)
  slack = [0, day, 100 * day][rng.below(3)]
  if rng.below(2) == 0 {
    site.plan_stream(30, work - rng.below(20), work, slack)
  } else {
    arrival = if has_way_back and rng.below(2) == 0 { 0 } else { 31 }
    for i in 0..100 { site.plan_item(arrival, "a{i}", :white, work, 100 * day) }
  }

  site.plan_item(30, "b1", :red, 300 + rng.below(121), day + 200)
  expect site.starts_before("b1", 8 * day)
  expect site.refusals == 0 or not has_way_back
}

fn with_nights(count: Int, rows: [Switch<Color>] = even_table()) -> Mixer {
  var mixer = Mixer.new(rows, :white, 0s)
  for i in 0..count { book(edit mixer, 0, i * day + 480, (i + 1) * day) }
  mixer
}

test "an item that fits no shift holds up no other kind, however long it has waited" {
  var mixer = with_nights(7)
  add_all(edit mixer, 0, [("b1", :red, 500, 0)])
  expect mixer.next(at(0)) == :switch(:red, at(10)) and mixer.next(at(10)) == :wait(at(week))
  for i in 1..=20 {
    book(edit mixer, i * day, (i + 6) * day + 480, (i + 7) * day)
    expect mixer.next(at(i * day)) == :wait(at(i * day + week))
  }

  add_all(edit mixer, 28_800, [("a1", :white, 30, 28_830)])
  expect order_text(mixer, 28_800) == "a1@28810 b1@38880+38880"
}

test "an item that only new stops have put off holds up no other kind" {
  var mixer = with_nights(30)
  add_all(edit mixer, 0, [("b1", :red, 400, 10)])
  for i in 0..10 { book(edit mixer, 0, i * day + 240, i * day + 270) }
  expect mixer.next(at(0)) == :switch(:red, at(10)) and mixer.next(at(10)) == :wait(at(14_400))
  add_all(edit mixer, 2880, [("a1", :white, 30, 2910)])
  expect order_text(mixer, 2880) == "a1@2890 b1@14400+14390"
}

// b1 is due to follow a0, but that runs 70 minutes over. Its cutoff is 120.
fn put_off_by_an_overrun() -> Mixer {
  var mixer = with_nights(30)
  add_all(edit mixer, 0, [("a0", :white, 30, 0), ("b1", :red, 400, 40)])
  expect mixer.next(at(0)) == :start("a0") and mixer.next(at(100)) == :switch(:red, at(110))
  expect mixer.next(at(110)) == :wait(at(day))
  mixer
}

test "an item that an overrun puts off past its cutoff holds its place, though time goes unused" {
  var mixer = put_off_by_an_overrun()
  add_all(edit mixer, 110, [("a1", :white, 30, 999)])
  expect order_text(mixer, 110) == "b1@1440+1400 a1@1850+851"
  expect mixer.next(at(110)) == :wait(at(day)) and mixer.next(at(day + 1)) == :start("b1")
}

test "cancelling an item that holds its place frees the time before its gap" {
  var mixer = put_off_by_an_overrun()
  add_all(edit mixer, 110, [("a2", :white, 30, 999)])
  expect order_text(mixer, 110) == "b1@1440+1400 a2@1850+851"
  expect cancel(edit mixer, 120, ["b1"]) == "b1" and order_text(mixer, 120) == "a2@130"
  expect mixer.next(at(120)) == :switch(:white, at(130))
}

test "a rescue can't pass an item that holds its place" {
  var mixer = put_off_by_an_overrun()
  add_all(edit mixer, 110, [("c1", :black, 5, 1850)])
  expect order_text(mixer, 110) == "b1@1440+1400 c1@1850"
  book(edit mixer, 120, 1440, 1460)
  expect order_text(mixer, 120) == "b1@1460+1420 c1@1870+20"
  expect mixer.next(at(120)) == :wait(at(1460))
}

test "the overrun that puts an item off still rescues those behind it" {
  var mixer = with_nights(30)
  add_all(edit mixer, 0, [("a0", :white, 30, 0), ("b1", :red, 400, 40), ("c1", :black, 5, 450)])
  expect mixer.next(at(0)) == :start("a0") and mixer.next(at(100)) == :switch(:black, at(110))
}

test "an item holds no place if it took a new stop to put it off, even during an overrun" {
  var mixer = with_nights(30)
  add_all(edit mixer, 0, [("a0", :white, 30, 0), ("b1", :red, 400, 40)])
  expect mixer.next(at(0)) == :start("a0")
  book(edit mixer, each(10, 50), 240, 270)
  expect mixer.next(at(100)) == :switch(:red, at(110))
  add_all(edit mixer, 110, [("a1", :white, 30, 999)])
  expect order_text(mixer, 110) == "a1@120 b1@1440+1400"
}

test "an item holds no place once it's too long for every gap, and nor do those behind it" {
  var mixer = Mixer.new(even_table(), :white, 0s)
  for i in 0..5 {
    book(edit mixer, 0, i * day + if i == 0 { 560 } else { 480 }, (i + 1) * day)
  }

  add_all(edit mixer, 0, [("a0", :white, 30, 0), ("b1", :red, 500, 40), ("b2", :red, 5, 540)])
  expect mixer.next(at(0)) == :start("a0") and mixer.next(at(100)) == :switch(:red, at(110))
  add_all(edit mixer, 110, [("a1", :white, 30, 999)])
  expect order_text(mixer, 110) == "a1@120 b1@7200+7160 b2@7700+7160"
}

test "the machine waits for a gap that's over a week away only if the item has waited as long" {
  (waited, is_held) = each((0, false), (8, false), (12, true))
  var mixer = with_nights(30), today = waited * day
  add_all(edit mixer, 0, [("a0", :white, 30, 0), ("b1", :red, 400, 40)])
  expect mixer.next(at(today)) == :start("a0")
  for i in 1..=10 {
    book(edit mixer, today + 100, today + i * day + 240, today + i * day + 270)
  }

  _ = mixer.next(at(today + 100))

  add_all(edit mixer, today + 110, [("a1", :white, 30, today + 999)])
  expect order_text(mixer, today + 110).starts_with("b1") == is_held
}

test "a new stop ends a hold just if it leaves no part of the item's gap long enough" {
  (begin, expected) = each((240, "a1@120 b1@2880+2840"), (30, "b1@1500+1460 a1@2880+1881"))
  var mixer = put_off_by_an_overrun()
  add_all(edit mixer, 110, [("a1", :white, 30, 999)])
  book(edit mixer, 110, day + begin, day + begin + 30)
  expect order_text(mixer, 110) == expected
}

test "an item that misses its gap since it's asked for late holds its place no longer" {
  var mixer = put_off_by_an_overrun()
  add_all(edit mixer, each(110, day + 81), [("a1", :white, 30, 999)])
  expect mixer.next(at(day + 81)) == :switch(:white, at(day + 91))
}

test "with no way back, an arrival is refused once a held item's cutoff has passed" {
  var mixer = with_nights(30, table_of([(:white, :red, 10)]))
  add_all(edit mixer, 0, [("a0", :white, 30, 0), ("a1", :white, 30, 30), ("b1", :red, 400, 70)])
  expect mixer.next(at(0)) == :start("a0") and mixer.next(at(190)) == :start("a1")
  add_all(edit mixer, 210, [("a2", :white, 30, 999)])
  expect mixer.add("a3", :white, 30m, at(999), at(211)) fails :no_room
}

fn black_is_a_dead_end() -> List<Switch<Color>> {
  table_of([(:white, :red, 10), (:red, :white, 10), (:red, :black, 10)])
}

test "before its cutoff, an arrival goes ahead of a held item sooner than be refused" {
  var mixer = with_nights(30, black_is_a_dead_end())
  add_all(edit mixer, 0, [("a0", :white, 30, 0), ("b1", :red, 400, 40), ("c1", :black, 5, 1850)])
  expect mixer.next(at(0)) == :start("a0") and mixer.next(at(100)) == :switch(:red, at(110))
  add_all(edit mixer, 110, [("a1", :white, 30, 999)])
  expect order_text(mixer, 110) == "a1@120 b1@1440+1400 c1@1850"
}

test "an arrival that can't go at the back is accepted if it has a place behind a held item" {
  var mixer = with_nights(30, black_is_a_dead_end())
  add_all(edit mixer, 0, [("a1", :white, 30, 0), ("b1", :red, 400, 40), ("c1", :black, 5, 5000)])
  expect mixer.next(at(0)) == :start("a1") and mixer.next(at(100)) == :switch(:red, at(110))
  expect mixer.next(at(110)) == :wait(at(day))
  add_all(edit mixer, 130, [("a2", :white, 30, 999)])
  expect order_text(mixer, 130) == "b1@1440+1400 a2@1850+851 c1@1900"
}
