// Items that arrive while work or a switch is running over. An item's name begins with its kind,
// where a is white, b is red and c is black.
import ./paint { Mixer, add_all, at, even_table, order_text, table_of }

// Returns a mixer that should finish a1 at minute 5.
fn working_on_a1(a2_by: Int = 999, b_by: Int = 20) -> Mixer {
  var mixer = Mixer.new(even_table(), :white, 0s)
  add_all(edit mixer, 0, [("a1", :white, 5, 0), ("a2", :white, 5, a2_by), ("b", :red, 5, b_by)])
  expect mixer.next(at(0)) == :start("a1")
  add_all(edit mixer, 0, [("c", :black, 5, 0)])
  expect order_text(mixer, 0) == "a2@5 b@20 c@35+35"
  mixer
}

test "an item is rescued from an overrun in which nothing arrives" {
  var mixer = working_on_a1()
  expect mixer.next(at(8)) == :switch(:red, at(18))
  expect order_text(mixer, 8) == "b@18 c@33+33 a2@48"
}

test "an arrival with hours to spare doesn't cost a waiting item its rescue" {
  var mixer = working_on_a1()
  add_all(edit mixer, 7, [("a3", :white, 5, 999)])
  expect mixer.next(at(8)) == :switch(:red, at(18))
  expect order_text(mixer, 8) == "b@18 c@33+33 a2@48 a3@53"
}

test "two arrivals don't cost a waiting item its rescue" {
  var mixer = working_on_a1()
  add_all(edit mixer, 6, [("a3", :white, 5, 999)])
  add_all(edit mixer, 9, [("a4", :white, 5, 999)])
  expect mixer.next(at(10)) == :switch(:red, at(20))
  expect order_text(mixer, 10) == "b@20 c@35+35 a2@50 a3@55 a4@60"
}

test "if only one can be on time, it's the item that was waiting and not the arrival" {
  var mixer = working_on_a1()
  add_all(edit mixer, 7, [("a3", :white, 5, 15)])
  expect mixer.next(at(8)) == :switch(:red, at(18))
  expect order_text(mixer, 8) == "b@18 c@33+33 a2@48 a3@53+38"
}

test "the run goes on if the overrun is too long for any rescue" {
  var mixer = working_on_a1()
  add_all(edit mixer, 12, [("a3", :white, 5, 999)])
  expect mixer.next(at(13)) == :start("a2")
}

test "the run goes on after an arrival if a rescue would make another item late" {
  var mixer = working_on_a1(a2_by: 9)
  add_all(edit mixer, 7, [("a3", :white, 5, 999)])
  expect mixer.next(at(8)) == :start("a2")
}

test "an arrival while a switch runs over doesn't cost a waiting item its rescue" {
  var mixer = Mixer.new(even_table(), :black, 0s)
  add_all(edit mixer, 0, [("a1", :white, 5, 15), ("a2", :white, 5, 999), ("b", :red, 5, 30)])
  expect mixer.next(at(0)) == :switch(:white, at(10))
  add_all(edit mixer, 0, [("c", :black, 5, 0)])
  add_all(edit mixer, 12, [("a3", :white, 5, 999)])
  expect mixer.next(at(13)) == :start("a1")
  expect order_text(mixer, 13) == "b@28 c@43+43 a2@58 a3@63"
}

test "an arrival doesn't take the slack that a waiting item needs later in the overrun" {
  var mixer = working_on_a1(b_by: 27)
  add_all(edit mixer, 6, [("a3", :white, 5, 15)])
  expect mixer.next(at(8)) == :switch(:red, at(18))
  expect order_text(mixer, 8) == "b@18 c@33+33 a2@48 a3@53+38"
}

test "a waiting item is rescued however many items arrive" {
  var mixer = working_on_a1()
  latest_start = each(15, 999)
  for i in 0..each(6, 9, 10, 40) {
    add_all(edit mixer, 6 + i / 10, [("a", :white, 5, latest_start)])
  }

  expect mixer.next(at(10)) == :switch(:red, at(20))
  expect mixer.next(at(20)) == :start("b")
}

test "an arrival doesn't block a rescue that only a longer overrun makes possible" {
  // At 17 a rescue would make a2 late, but by 18 it's late anyway.
  var mixer = Mixer.new(even_table(), :white, 0s)
  add_all(edit mixer, 0, [("a1", :white, 15, 0), ("a2", :white, 5, 17), ("b", :red, 5, 30)])
  expect mixer.next(at(0)) == :start("a1")
  add_all(edit mixer, 17, [("a3", :white, 5, 25)])
  expect mixer.next(at(18)) == :switch(:red, at(28))
  expect order_text(mixer, 18) == "b@28 a2@43+26 a3@48+23"
}

test "an arrival is shown at the back, and goes forward if the slack turns out to be free" {
  var mixer = working_on_a1(b_by: 27)
  add_all(edit mixer, 6, [("a3", :white, 5, 15)])
  expect order_text(mixer, 6) == "a2@6 b@21 c@36+36 a3@51+36"
  expect mixer.next(at(7)) == :start("a2")
  expect order_text(mixer, 7) == "a3@12 b@27 c@42+42"
}

test "an arrival is shown in its place at once if nobody's late and it has the least slack" {
  var mixer = Mixer.new(even_table(), :white, 0s)
  add_all(edit mixer, 0, [("a1", :white, 5, 0), ("a2", :white, 5, 999)])
  expect mixer.next(at(0)) == :start("a1")
  add_all(edit mixer, 7, [("b", :red, 5, 18)])
  expect order_text(mixer, 7) == "b@17 a2@32"
  expect mixer.next(at(8)) == :switch(:red, at(18))
}

test "a rescue keeps an arrival on time if both can be" {
  var mixer = Mixer.new(even_table(), :white, 0s)
  add_all(edit mixer, 0, [("a1", :white, 5, 0), ("a2", :white, 5, 999), ("b", :red, 5, 22)])
  expect mixer.next(at(0)) == :start("a1")
  add_all(edit mixer, 6, [("c", :black, 5, 40)])
  expect order_text(mixer, 6) == "a2@6 b@21 c@36"
  expect mixer.next(at(8)) == :switch(:red, at(18))
  expect order_text(mixer, 8) == "b@18 c@33 a2@48"
}

test "the order stops showing an arrival on time once a waiting item needs its place" {
  var mixer = Mixer.new(even_table(), :white, 0s)
  add_all(edit mixer, 0, [("a1", :white, 5, 0), ("a2", :white, 5, 35), ("b", :red, 5, 22)])
  expect mixer.next(at(0)) == :start("a1")
  add_all(edit mixer, 6, [("c", :black, 5, 40)])
  expect order_text(mixer, 6) == "a2@6 b@21 c@36"
  expect order_text(mixer, 8) == "b@18 a2@33 c@48+8"
  expect mixer.next(at(8)) == :switch(:red, at(18))
}

// There's no way back to white, so a white arrival has to go first.
fn with_no_way_back() -> Mixer {
  rows =
    table_of([(:white, :red, 10), (:white, :black, 10), (:red, :black, 10), (:black, :red, 10)])
  var mixer = Mixer.new(rows, :white, 0s)
  add_all(edit mixer, 0, [("a1", :white, 5, 0), ("c", :black, 5, 99), ("b", :red, 5, 30)])
  expect mixer.next(at(0)) == :start("a1")
  expect order_text(mixer, 0) == "c@15 b@30"
  mixer
}

test "an arrival that has to go first is refused if that would cost a rescue" {
  var mixer = with_no_way_back()
  expect mixer.add("a2", :white, 15m, at(999), at(7)) fails :no_room
  expect mixer.next(at(8)) == :switch(:red, at(18))
}

test "an arrival that has to go first is still served if the overrun outlasts the room for it" {
  var mixer = with_no_way_back()
  add_all(edit mixer, 7, [("a2", :white, 10, 999)])
  expect order_text(mixer, 7) == "a2@7 b@27 c@42"
  expect mixer.next(at(11)) == :start("a2")
  expect order_text(mixer, 11) == "b@31+1 c@46"
}
