// Arrivals, new stops and cancellations while work or a switch is running over. An item's name
// begins with its kind, where a is white, b is red and c is black.
import random
import ./paint {
  Color, Mixer, add_all, at, book, cancel, even_table, order_text, table_of, working_on_a1,
}

// Returns a mixer in which b can be rescued if a1 ends after minute 5, since c is late anyway.
fn with_b_to_rescue(a2_by: Int = 999, b_by: Int = 20) -> Mixer {
  var mixer = working_on_a1([("a2", :white, 5, a2_by), ("b", :red, 5, b_by)])
  add_all(edit mixer, 0, [("c", :black, 5, 0)])
  expect order_text(mixer, 0) == "a2@5 b@20 c@35+35"
  mixer
}

test "an item is rescued from an overrun in which nothing arrives" {
  var mixer = with_b_to_rescue()
  expect mixer.next(at(8)) == :switch(:red, at(18))
  expect order_text(mixer, 8) == "b@18 c@33+33 a2@48"
}

test "an arrival with hours to spare doesn't cost a waiting item its rescue" {
  var mixer = with_b_to_rescue()
  add_all(edit mixer, 7, [("a3", :white, 5, 999)])
  expect mixer.next(at(8)) == :switch(:red, at(18))
  expect order_text(mixer, 8) == "b@18 c@33+33 a2@48 a3@53"
}

test "two arrivals don't cost a waiting item its rescue" {
  var mixer = with_b_to_rescue()
  add_all(edit mixer, 6, [("a3", :white, 5, 999)])
  add_all(edit mixer, 9, [("a4", :white, 5, 999)])
  expect mixer.next(at(10)) == :switch(:red, at(20))
  expect order_text(mixer, 10) == "b@20 c@35+35 a2@50 a3@55 a4@60"
}

test "if only one can be on time, it's the item that was waiting and not the arrival" {
  var mixer = with_b_to_rescue()
  add_all(edit mixer, 7, [("a3", :white, 5, 15)])
  expect mixer.next(at(8)) == :switch(:red, at(18))
  expect order_text(mixer, 8) == "b@18 c@33+33 a2@48 a3@53+38"
}

test "the run goes on if the overrun is too long for any rescue" {
  var mixer = with_b_to_rescue()
  add_all(edit mixer, 12, [("a3", :white, 5, 999)])
  expect mixer.next(at(13)) == :start("a2")
}

test "the run goes on after an arrival if a rescue would make another item late" {
  var mixer = with_b_to_rescue(a2_by: 9)
  add_all(edit mixer, 7, [("a3", :white, 5, 999)])
  expect mixer.next(at(8)) == :start("a2")
}

test "an arrival while a switch runs over doesn't cost a waiting item its rescue" {
  var mixer = Mixer.new(even_table(), :black, 0s)
  add_all(edit mixer, 0, [("a1", :white, 5, 15), ("a2", :white, 5, 999), ("b", :red, 5, 30)])
  expect mixer.next(at(0)) == :switch(:white, at(10))
  add_all(edit mixer, 0, [("c", :black, 5, 0)])
  add_all(edit mixer, 12, [("a3", :white, 5, 999)])
  expect mixer.next(at(13)) == :start("a1")
  expect order_text(mixer, 13) == "b@28 c@43+43 a2@58 a3@63"
}

test "an arrival doesn't take the slack that a waiting item needs later in the overrun" {
  var mixer = with_b_to_rescue(b_by: 27)
  add_all(edit mixer, 6, [("a3", :white, 5, 15)])
  expect mixer.next(at(8)) == :switch(:red, at(18))
  expect order_text(mixer, 8) == "b@18 c@33+33 a2@48 a3@53+38"
}

test "a waiting item is rescued however many items arrive" {
  var mixer = with_b_to_rescue()
  latest_start = each(15, 999)
  for i in 0..each(6, 9, 10, 40) {
    add_all(edit mixer, 6 + i / 10, [("a", :white, 5, latest_start)])
  }

  expect mixer.next(at(10)) == :switch(:red, at(20))
  expect mixer.next(at(20)) == :start("b")
}

test "an arrival doesn't block a rescue that only a longer overrun makes possible" {
  // At 17 a rescue would make a2 late, but by 18 it's late anyway.
  var mixer = working_on_a1([("a2", :white, 5, 17), ("b", :red, 5, 30)], work: 15)
  add_all(edit mixer, 17, [("a3", :white, 5, 25)])
  expect mixer.next(at(18)) == :switch(:red, at(28))
  expect order_text(mixer, 18) == "b@28 a2@43+26 a3@48+23"
}

// Returns a mixer that should finish a1 at minute 5, and then switch.
fn ending_a_run() -> Mixer {
  var mixer = working_on_a1([("b1", :red, 5, 21), ("c1", :black, 5, 999)])
  expect order_text(mixer, 0) == "b1@15 c1@30"
  mixer
}

test "an arrival is shown in its place, for as long as the overrun lasts" {
  var mixer = ending_a_run()
  add_all(edit mixer, 6, [("b2", :red, 5, 30)])
  expect order_text(mixer, 6) == "b1@16 b2@21 c1@36"
  expect order_text(mixer, 9) == "b1@19 b2@24 c1@39"
}

test "an arrival takes its place when the overrun ends" {
  var mixer = ending_a_run()
  add_all(edit mixer, 6, [("b2", :red, 5, 30)])
  expect mixer.next(at(6)) == :switch(:red, at(16))
  expect order_text(mixer, 6) == "b1@16 b2@21 c1@36"
}

test "arrivals with hours to spare are shown in their runs" {
  var mixer = ending_a_run()
  add_all(edit mixer, 6, [("b2", :red, 5, 999), ("c2", :black, 5, 999), ("b3", :red, 5, 999)])
  expect order_text(mixer, 6) == "b1@16 b2@21 b3@26 c1@41 c2@46"
}

test "an arrival is shown in its place while a switch runs over" {
  var mixer = Mixer.new(even_table(), :white, 0s)
  add_all(edit mixer, 0, [("b1", :red, 5, 14), ("c1", :black, 5, 999)])
  expect mixer.next(at(0)) == :switch(:red, at(10))
  add_all(edit mixer, 12, [("b2", :red, 5, 30)])
  expect order_text(mixer, 12) == "b1@12 b2@17 c1@32"
}

test "an arrival is shown ahead of a waiting item for as long as that has time for it" {
  var mixer = with_b_to_rescue(b_by: 27)
  add_all(edit mixer, 6, [("a3", :white, 5, 15)])
  expect order_text(mixer, 6) == "a2@6 a3@11 b@26 c@41+41"
  expect order_text(mixer, 8) == "b@18 c@33+33 a2@48 a3@53+38"
  expect mixer.next(at(7)) == :start("a2")
  expect order_text(mixer, 7) == "a3@12 b@27 c@42+42"
}

test "a rescue is shown once an item has arrived during the overrun, and not before" {
  var mixer = with_b_to_rescue()
  expect order_text(mixer, 7) == "a2@7 b@22+2 c@37+37"
  add_all(edit mixer, 7, [("a3", :white, 5, 999)])
  expect order_text(mixer, 8) == "b@18 c@33+33 a2@48 a3@53"
}

test "the order shown is the one that's followed, even if the clock is set back" {
  var mixer = ending_a_run()
  add_all(edit mixer, 6, [("b2", :red, 5, 30)])
  expect order_text(mixer, 3) == "b1@13 b2@18 c1@33"
  expect mixer.next(at(3)) == :switch(:red, at(13))
  expect order_text(mixer, 3) == "b1@13 b2@18 c1@33"
}

test "an urgent arrival is shown ahead of the run" {
  var mixer = working_on_a1([("a2", :white, 5, 999)])
  add_all(edit mixer, 7, [("b", :red, 5, 18)])
  expect order_text(mixer, 7) == "b@17 a2@32"
  expect mixer.next(at(8)) == :switch(:red, at(18))
}

test "a rescue keeps an arrival on time if both can be" {
  var mixer = working_on_a1([("a2", :white, 5, 999), ("b", :red, 5, 22)])
  add_all(edit mixer, 6, [("c", :black, 5, 40)])
  expect order_text(mixer, 6) == "a2@6 b@21 c@36"
  expect mixer.next(at(8)) == :switch(:red, at(18))
  expect order_text(mixer, 8) == "b@18 c@33 a2@48"
}

test "an arrival that's left late to save a switch isn't rescued, during an overrun or not" {
  var mixer = working_on_a1([("a2", :white, 5, 0), ("a3", :white, 5, 99)], work: each(5, 7))

  // One more switch would have b on time, but a2 is late anyway, so lateness is only a cost.
  add_all(edit mixer, 7, [("b", :red, 5, 22)])
  expect order_text(mixer, 7) == "a2@7+7 a3@12 b@27+5"
}

test "the order stops showing an arrival on time once a waiting item needs its place" {
  var mixer = working_on_a1([("a2", :white, 5, 35), ("b", :red, 5, 22)])
  add_all(edit mixer, 6, [("c", :black, 5, 40)])
  expect order_text(mixer, 6) == "a2@6 b@21 c@36"
  expect order_text(mixer, 8) == "b@18 a2@33 c@48+8"
  expect mixer.next(at(8)) == :switch(:red, at(18))
}

test "a batch that arrives during an overrun is shown as it would be if the work had just ended" {
  var rng = random.new(each(0..40))
  var overrunning = working_on_a1([])
  var free = copy overrunning
  expect free.next(at(6)) == :empty

  for i in 0..30 {
    color = Color.all[rng.below(3)]
    work = 1m + rng.below(5) * 1m
    latest_start = at(30 + rng.below(300))
    overrunning.add("{i}", color, work, latest_start, at(6))
    free.add("{i}", color, work, latest_start, at(6))
  }

  expect order_text(overrunning, 6) == order_text(free, 6)
}

// There's no way back to white, so a white arrival has to go first.
fn with_no_way_back() -> Mixer {
  rows =
    table_of([(:white, :red, 10), (:white, :black, 10), (:red, :black, 10), (:black, :red, 10)])
  var mixer = working_on_a1([("c", :black, 5, 99), ("b", :red, 5, 30)], rows: rows)
  expect order_text(mixer, 0) == "c@15 b@30"
  mixer
}

test "an arrival that has to go first is refused if that would cost a rescue" {
  var mixer = with_no_way_back()
  expect mixer.add("a2", :white, 15m, at(999), at(7)) fails :no_room
  expect mixer.next(at(8)) == :switch(:red, at(18))
}

test "an arrival that has to go first is still served if the overrun outlasts the room for it" {
  var mixer = with_no_way_back()
  add_all(edit mixer, 7, [("a2", :white, 10, 999)])
  expect order_text(mixer, 7) == "a2@7 b@27 c@42"
  expect mixer.next(at(11)) == :start("a2")
  expect order_text(mixer, 11) == "b@31+1 c@46"
}

test "a stop that's booked during an overrun shows its rescues, and costs none" {
  var mixer = with_b_to_rescue()
  book(edit mixer, 7, 500, 600)
  expect order_text(mixer, 7) == "b@17 c@32+32 a2@47"
  expect mixer.next(at(8)) == :switch(:red, at(18))
}

test "a stop doesn't let an arrival take the slack that a waiting item needs later in the overrun" {
  var mixer = with_b_to_rescue(b_by: 27)
  add_all(edit mixer, 6, [("a3", :white, 5, 15)])
  book(edit mixer, 6, 500, 600)
  expect order_text(mixer, 6) == "a2@6 a3@11 b@26 c@41+41"
  expect mixer.next(at(8)) == :switch(:red, at(18))
  expect order_text(mixer, 8) == "b@18 c@33+33 a2@48 a3@53+38"
}

test "an item that a stop makes late during an overrun is rescued, whenever that ends" {
  var mixer = with_b_to_rescue(b_by: 27)
  book(edit mixer, 6, 24, 40)
  expect order_text(mixer, 6) == "b@16 c@47+47 a2@62"
  expect mixer.next(at(8)) == :switch(:red, at(18))
  expect order_text(mixer, 8) == "b@18 c@49+49 a2@64"
}

test "a stop's rescue spares an arrival that's shown on time, unless the overrun goes on" {
  var mixer = with_b_to_rescue(b_by: 27)
  add_all(edit mixer, 6, [("a3", :white, 5, 15)])
  book(edit mixer, 6, 24, 40)
  expect order_text(mixer, 6) == "a2@6 a3@11 b@42+15 c@57+57"
  expect order_text(mixer, 7) == "b@17 c@48+48 a2@63 a3@68+53"
}

test "asking late after a wait isn't an overrun" {
  var mixer = Mixer.new(even_table(), :white, 0s)
  book(edit mixer, 0, 0, 5)
  add_all(edit mixer, 0, [("a2", :white, 5, 999), ("b", :red, 5, 20), ("c", :black, 5, 0)])
  expect mixer.next(at(0)) == :wait(at(5))

  // In an overrun, b's rescue would be shown.
  add_all(edit mixer, 7, [("a3", :white, 5, 999)])
  expect order_text(mixer, 7) == "a2@7 a3@12 b@27+7 c@42+42"
}

test "an item that's cancelled during an overrun is gone, whenever that ends" {
  var mixer = ending_a_run()
  add_all(edit mixer, 6, [("b2", :red, 5, 30), ("c2", :black, 5, 999)])
  expect cancel(edit mixer, 7, ["c2", "b1"]) == "b1 c2"
  expect order_text(mixer, 7) == "b2@17 c1@32" and order_text(mixer, 9) == "b2@19 c1@34"
  expect cancel(edit mixer, 9, ["b2", "c1"]) == "c1 b2"
  expect order_text(mixer, 10) == "" and mixer.next(at(10)) == :empty
}

test "a cancellation during an overrun puts everyone on time at once if some order can" {
  var mixer = working_on_a1([("b1", :red, 5, 18), ("b2", :red, 5, 100)])
  add_all(edit mixer, each(0, 6), [("c1", :black, 5, 18)])
  expect order_text(mixer, 7) == "b1@17 b2@22 c1@37+19"
  expect cancel(edit mixer, 7, ["b1"]) == "b1"
  expect order_text(mixer, 7) == "c1@17 b2@32" and order_text(mixer, 8) == "c1@18 b2@33"
}

test "a cancellation during an overrun shows its rescues, and costs none" {
  var mixer = with_b_to_rescue()
  add_all(edit mixer, each(0, 6), [("c2", :black, 5, 999)])
  expect cancel(edit mixer, 7, ["c2"]) == "c2"
  expect order_text(mixer, 7) == "b@17 c@32+32 a2@47"
  expect mixer.next(at(8)) == :switch(:red, at(18))
}

test "cancelling nothing during an overrun shows no rescue" {
  var mixer = with_b_to_rescue()
  expect cancel(edit mixer, 7, ["a1"]) == "" and order_text(mixer, 7) == "a2@7 b@22+2 c@37+37"
}

// Returns a mixer in which a rescue of b at minute 7 would make a3 late.
fn with_a_blocked_rescue() -> Mixer {
  working_on_a1([
    ("a2", :white, 4, 999),
    ("a3", :white, 1, 11),
    ("b", :red, 5, 20),
    ("c", :black, 5, 0),
  ])
}

test "a cancellation makes at once a rescue that the cancelled item had ruled out" {
  var mixer = with_a_blocked_rescue()
  add_all(edit mixer, 7, [("a4", :white, 5, 11)])
  expect order_text(mixer, 7) == "a2@7 a3@11 a4@12+1 b@27+7 c@42+42"

  // Moving up would put a4 on time, but b was waiting before it came.
  expect cancel(edit mixer, 7, ["a3"]) == "a3"
  expect order_text(mixer, 7) == "b@17 c@32+32 a2@47 a4@51+40"
}

test "a cancellation's rescue spares an arrival that's shown on time, unless the overrun goes on" {
  var mixer = with_a_blocked_rescue()
  add_all(edit mixer, 7, [("a4", :white, 5, 15)])
  expect cancel(edit mixer, 7, ["a3"]) == "a3"
  expect order_text(mixer, 7) == "a2@7 a4@11 b@26+6 c@41+41"
  expect order_text(mixer, 8) == "b@18 c@33+33 a2@48 a4@52+37"
}

test "an item is rescued from the rest of an overrun just if moving up has put it on time" {
  (b_by, expected) = each((22, "b@18 c@33+33 a3@53"), (21, "a3@8 b@23+2 c@38+38"))
  var mixer = working_on_a1([("a2", :white, 30, 9), ("a3", :white, 5, 999)])
  add_all(edit mixer, each(0, 6), [("c", :black, 10, 0), ("b", :red, 5, b_by)])
  expect cancel(edit mixer, 7, ["a2"]) == "a2"
  expect order_text(mixer, 8) == expected
}

test "a stop makes its rescues although an item arrived earlier in the overrun" {
  var mixer = working_on_a1([("c1", :black, 10, 45), ("b1", :red, 20, 30)])
  add_all(edit mixer, 15, [("a2", :white, 5, 1000)])
  book(edit mixer, 15, 35, 65)
  expect order_text(mixer, 15) == "c1@25 b1@75+45 a2@105"
  expect mixer.next(at(15)) == :switch(:black, at(25))
}

test "two stops in one overrun make the same rescue in either order" {
  var mixer = working_on_a1([("b1", :red, 30, 25), ("c1", :black, 10, 55)])
  for (begin, end) in each([(20, 30), (10_000, 10_480)], [(10_000, 10_480), (20, 30)]) {
    book(edit mixer, 10, begin, end)
  }

  expect order_text(mixer, 10) == "c1@30 b1@50+25"
  expect mixer.next(at(10)) == :switch(:black, at(20))
}

test "a stop and a cancellation in one overrun make the same rescue in either order" {
  var mixer = working_on_a1([("a2", :white, 10, 35), ("a3", :white, 20, 40), ("b1", :red, 5, 35)])
  for is_booking in each([true, false], [false, true]) {
    if is_booking { book(edit mixer, 20, 30, 40) } else { _ = cancel(edit mixer, 20, ["a2"]) }
  }

  expect order_text(mixer, 20) == "a3@40 b1@70+35"
  expect mixer.next(at(20)) == :wait(at(40))
}

test "a cancellation makes its rescues however many items have arrived in the overrun" {
  var mixer = working_on_a1([
    ("a2", :white, 5, 5),
    ("b1", :red, 30, 20),
    ("a3", :white, 30, 75),
    ("b2", :red, 5, 30),
  ])

  for _ in 0..each(9, 10, 30, 150) { add_all(edit mixer, 10, [("b", :red, 5, 1000)]) }
  var crowded = copy mixer
  _ = cancel(edit mixer, 10, ["a2", "b"])
  expect order_text(mixer, 10) == "b1@20 b2@50+20 a3@65"
  expect mixer.next(at(10)) == :switch(:red, at(20))
  expect cancel(edit crowded, 10, ["a2"]) == "a2" and order_text(crowded, 10).starts_with("b1@20 ")
}
