// Breaks, nights and other stops. An item's name begins with its kind, where a is white, b is red
// and c is black.
import random
import ./paint { Mixer, add_all, at, book, even_queue, even_table, order_text, table_of }

// Returns an empty mixer that stops from 60 to 90.
fn with_lunch(max_idle: Duration = 0s) -> Mixer {
  var mixer = Mixer.new(even_table(), :white, max_idle)
  book(edit mixer, 0, 60, 90)
  mixer
}

test "an item may end just as a stop begins, but not even one of 0s starts then" {
  var mixer = with_lunch()
  add_all(edit mixer, 0, [("a1", :white, 40, 0), ("a2", :white, 20, 70), ("a3", :white, 0, 200)])
  expect order_text(mixer, 0) == "a1@0 a2@40 a3@90"
  expect mixer.next(at(0)) == :start("a1") and mixer.next(at(40)) == :start("a2")
  expect mixer.next(at(60)) == :wait(at(90))
  expect mixer.next(at(90)) == :start("a3")
}

test "an item that would run into a stop waits for its end" {
  var mixer = with_lunch()
  add_all(edit mixer, 0, [("a1", :white, 40, 0), ("a2", :white, 21, 70), ("a3", :white, 0, 200)])
  expect order_text(mixer, 0) == "a1@0 a2@90+20 a3@111"
  expect mixer.next(at(0)) == :start("a1")
  expect mixer.next(at(40)) == :wait(at(90))
}

test "a switch pauses for a stop" {
  var mixer = with_lunch()
  add_all(edit mixer, 0, [("a1", :white, 55, 0), ("b1", :red, 5, 200)])
  expect order_text(mixer, 0) == "a1@0 b1@95"
  expect mixer.next(at(0)) == :start("a1")
  expect mixer.next(at(55)) == :switch(:red, at(95))
  expect mixer.next(at(70)) == :busy(at(95)) and mixer.next(at(94)) == :busy(at(95))
  expect mixer.next(at(95)) == :start("b1")
}

test "a switch pauses for stops that are booked while it's under way" {
  var mixer = Mixer.new(even_table(), :white, 0s)
  add_all(edit mixer, 0, [("b1", :red, 5, 200)])
  expect mixer.next(at(0)) == :switch(:red, at(10))
  book(edit mixer, 4, 6, 36)
  expect order_text(mixer, 4) == "b1@40"
  book(edit mixer, 5, 30, 50)
  expect order_text(mixer, 5) == "b1@54"
  expect mixer.book_stop(at(70), at(70), at(5)) fails :no_length
  expect mixer.book_stop(at(0), at(5), at(5)) fails :already_over
  expect order_text(mixer, 5) == "b1@54"
  book(edit mixer, 5, 0, 8)
  expect order_text(mixer, 5) == "b1@55"
  expect mixer.next(at(10)) == :busy(at(55))
}

test "time that's lost waiting counts as switching does" {
  var stopping = with_lunch(), steady = Mixer.new(even_table(), :white, 0s)
  items: List<(Str, paint.Color, Int, Int)> = [
    ("a1", :white, 20, 0),
    ("a2", :white, 50, 200),
    ("b1", :red, 25, 200),
  ]
  add_all(edit stopping, 0, items)
  add_all(edit steady, 0, items)
  expect order_text(stopping, 0) == "a1@0 b1@30 a2@95"
  expect order_text(steady, 0) == "a1@0 a2@20 b1@80"
}

test "booking a stop rescues at once the item that it makes late, unless another would pay" {
  (a2_by, expected) = each((110, "a1@0 b1@40 a2@90"), (50, "a1@0 a2@30 b1@90+25"))
  var mixer = Mixer.new(even_table(), :white, 0s)
  add_all(edit mixer, 0, [("a1", :white, 30, 0), ("a2", :white, 20, a2_by), ("b1", :red, 10, 65)])
  expect order_text(mixer, 0) == "a1@0 a2@30 b1@60"
  book(edit mixer, 0, 60, 90)
  expect order_text(mixer, 0) == expected
}

test "an arrival may use the time before the stop" {
  var mixer = with_lunch()
  add_all(edit mixer, 0, [("a1", :white, 70, 200)])
  expect mixer.next(at(0)) == :wait(at(90))
  add_all(edit mixer, 10, [("b1", :red, 20, 200)])
  expect order_text(mixer, 10) == "b1@20 a1@90"
  expect mixer.next(at(10)) == :switch(:red, at(20))
  expect mixer.next(at(20)) == :start("b1")
  expect mixer.next(at(40)) == :switch(:white, at(50))
  expect mixer.next(at(50)) == :wait(at(90))
  expect mixer.next(at(90)) == :start("a1")
}

test "an item that's too long for every gap goes after the last stop" {
  var mixer = with_lunch()
  book(edit mixer, 0, 150, 160)
  add_all(edit mixer, 0, [("a1", :white, 61, 100)])
  expect mixer.next(at(0)) == :wait(at(160))
  book(edit mixer, 100, 220, 230)
  expect mixer.next(at(100)) == :wait(at(230))
  expect order_text(mixer, 100) == "a1@230+130"
}

test "work goes on through a stop that's booked on top of it, and an empty queue is still empty" {
  var mixer = Mixer.new(even_table(), :white, 0s)
  add_all(edit mixer, 0, [("a1", :white, 30, 0)])
  expect mixer.next(at(0)) == :start("a1")
  book(edit mixer, 5, 10, 20)
  book(edit mixer, 5, 25, 40)
  expect mixer.next(at(30)) == :empty
  add_all(edit mixer, 31, [("a2", :white, 5, 99)])
  expect order_text(mixer, 31) == "a2@40"
}

test "a switch may end just as a stop begins, and the next one waits even if it takes 0s" {
  var mixer = Mixer.new(table_of([(:black, :rinse, 10), (:rinse, :white, 0)]), :black, 0s)
  book(edit mixer, 0, 10, 30)
  add_all(edit mixer, 0, [("a1", :white, 5, 99)])
  expect mixer.next(at(0)) == :switch(:rinse, at(10))
  expect mixer.next(at(10)) == :wait(at(30))
  expect mixer.next(at(30)) == :switch(:white, at(30))
}

// Returns a mixer that may idle for 15 minutes, and should finish a1 at that minute.
fn ending_a_run(end: Int, b1_work: Int, b1_by: Int) -> Mixer {
  var mixer = with_lunch(15m)
  add_all(edit mixer, end - 5, [("a1", :white, 5, 0), ("b1", :red, b1_work, b1_by)])
  expect mixer.next(at(end - 5)) == :start("a1")
  mixer
}

test "there's no idle that would put an item after a stop and make it late" {
  var mixer = ending_a_run(5, 45, 80)
  expect mixer.next(at(5)) == :switch(:red, at(15))

  var steady = Mixer.new(even_table(), :white, 15m)
  add_all(edit steady, 0, [("a1", :white, 5, 0), ("b1", :red, 45, 80)])
  expect steady.next(at(0)) == :start("a1") and steady.next(at(5)) == :idle(at(20))
}

test "a switch that's due during a stop waits for its end" {
  var mixer = ending_a_run(5, 45, 80)
  expect mixer.next(at(65)) == :wait(at(90))
  expect order_text(mixer, 65) == "b1@100+20"
  expect mixer.next(at(90)) == :switch(:red, at(100))
  expect mixer.next(at(100)) == :start("b1")
}

test "an idle ends by the next stop's beginning, even if that's booked during the idle" {
  var mixer = ending_a_run(50, 5, 999)
  expect mixer.next(at(50)) == :idle(at(60))
  book(edit mixer, 52, 55, 58)
  expect order_text(mixer, 52) == "b1@95"
  expect mixer.next(at(52)) == :idle(at(55))
  expect mixer.next(at(55)) == :wait(at(58))
}

test "an idle leaves time for one more item like the last, around the stop" {
  // The switch has to begin by 91, so a like item has to be done before the stop.
  var mixer = ending_a_run(50, 5, 101)
  expect mixer.next(at(50)) == :idle(at(55))
}

test "there's no idle that would leave an item of 0s only the last instant before a stop" {
  var tight = ending_a_run(40, 0, 70), loose = ending_a_run(20, 0, 70)
  expect tight.next(at(40)) == :switch(:red, at(50))
  expect loose.next(at(20)) == :idle(at(35))
}

test "a hundred items are all on time around ten stops, whenever those are booked" {
  // Each gap has 100 minutes, so the times are counted without the stops, and then put right.
  var latest_starts = List<Int>(), time = 0
  for i in 0..100 {
    if i > 0 and i % 5 == 0 { time += 10 }
    if time % 100 > 93 { time = time.round_up(100) }
    latest_starts.push(time + time / 100 * 20)
    time += 7
  }

  expect latest_starts[..13] == [0, 7, 14, 21, 28, 45, 52, 59, 66, 73, 90, 120, 127]
  expect latest_starts[99] == 1087

  var queue = even_queue<Int>(4), now = at(0)
  for step in each(["stops", "items"], ["items", "stops"]) {
    if step == "stops" {
      for i in 0..10 { queue.book_stop(at(100 + 120 * i), at(120 + 120 * i), now) }
      continue
    }

    for i in List<Int>.filled_by(100, n => n).sorted_by(n => n / 5 % 4) {
      queue.add(i, i / 5 % 4, 7m, at(latest_starts[i]), now)
    }
  }

  expect queue.order(now).all(slot => slot.lateness == 0s)
  while queue.size() > 0 {
    match queue.next(now) {
      :start(i) => {
        expect now <= at(latest_starts[i])
        now += 7m
      }
      :switch(_, until) | :wait(until) => now = until
      :idle(_) | :busy(_) | :empty => panic("the machine has no reason to do that")
    }
  }
}

// Returns the real minute after that many of work, in days of four hours, lunch and four more.
fn clock_after(worked: Int) -> Int { worked / 480 * 1440 + worked % 480 + worked % 480 / 240 * 60 }

// Each batch is built from an order with at least 30 minutes of work to spare for every item.
test "drawn batches are on time in eight-hour days, even beyond what the search is exact for" {
  var rng = random.new(each(0..5))
  (size, kind_count) = each((100, 4), (100, 6), (400, 4))
  var queue = even_queue<Int>(kind_count)
  for day in 0..10 {
    queue.book_stop(at(day * 1440 + 240), at(day * 1440 + 300), at(0))
    queue.book_stop(at(day * 1440 + 540), at(day * 1440 + 1440), at(0))
  }

  var items = List<(Int, Int, Int)>(), kind = 0, worked = 0
  for _ in 0..size {
    if rng.below(4) == 0 {
      kind = (kind + 1 + rng.below(kind_count - 1)) % kind_count
      worked += 10
    }

    work = 2 + rng.below(12)
    if worked % 240 + work > 240 { worked = worked.round_up(240) }
    items.push((kind, work, clock_after(worked + 30)))
    worked += work
  }

  for i, item in items.sorted_by(item => item.0) {
    queue.add(i, item.0, item.1 * 1m, at(item.2), at(0))
  }

  expect queue.order(at(0)).all(slot => slot.lateness == 0s)
}
