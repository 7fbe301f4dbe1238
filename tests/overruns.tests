// Items that arrive while work or a switch is running over. An item's name begins with its kind,
// where a is white, b is red and c is black.
import ./paint { Mixer, add_all, at, even_table, order_text }

// Returns a mixer that should finish a1 at minute 5.
fn working_on_a1(a2_by: Int = 999, b_by: Int = 20) -> Mixer {
  var mixer = Mixer.new(even_table(), :white, 0s)
  add_all(edit mixer, 0, [("a1", :white, 5, 0), ("a2", :white, 5, a2_by), ("b", :red, 5, b_by)])
  expect mixer.next(at(0)) == :start("a1")
  add_all(edit mixer, 0, [("c", :black, 5, 0)])
  expect order_text(mixer, 0) == "a2@5 b@20 c@35+35"
  mixer
}

test "an item is rescued from an overrun in which nothing arrives" {
  var mixer = working_on_a1()
  expect mixer.next(at(8)) == :switch(:red, at(18))
  expect order_text(mixer, 8) == "b@18 c@33+33 a2@48"
}

test "an arrival with hours to spare doesn't cost a waiting item its rescue" {
  var mixer = working_on_a1()
  add_all(edit mixer, 7, [("a3", :white, 5, 999)])
  expect mixer.next(at(8)) == :switch(:red, at(18))
  expect order_text(mixer, 8) == "b@18 c@33+33 a2@48 a3@53"
}

test "two arrivals don't cost a waiting item its rescue" {
  var mixer = working_on_a1()
  add_all(edit mixer, 6, [("a3", :white, 5, 999)])
  add_all(edit mixer, 9, [("a4", :white, 5, 999)])
  expect mixer.next(at(10)) == :switch(:red, at(20))
  expect order_text(mixer, 10) == "b@20 c@35+35 a2@50 a3@55 a4@60"
}

test "if only one can be on time, it's the item that was waiting and not the arrival" {
  var mixer = working_on_a1()
  add_all(edit mixer, 7, [("a3", :white, 5, 15)])
  expect mixer.next(at(8)) == :switch(:red, at(18))
  expect order_text(mixer, 8) == "b@18 c@33+33 a2@48 a3@53+38"
}

test "the run goes on if the overrun is too long for any rescue" {
  var mixer = working_on_a1()
  add_all(edit mixer, 12, [("a3", :white, 5, 999)])
  expect mixer.next(at(13)) == :start("a2")
}

test "the run goes on after an arrival if a rescue would make another item late" {
  var mixer = working_on_a1(a2_by: 9)
  add_all(edit mixer, 7, [("a3", :white, 5, 999)])
  expect mixer.next(at(8)) == :start("a2")
}

test "an arrival while a switch runs over doesn't cost a waiting item its rescue" {
  var mixer = Mixer.new(even_table(), :black, 0s)
  add_all(edit mixer, 0, [("a1", :white, 5, 15), ("a2", :white, 5, 999), ("b", :red, 5, 30)])
  expect mixer.next(at(0)) == :switch(:white, at(10))
  add_all(edit mixer, 0, [("c", :black, 5, 0)])
  add_all(edit mixer, 12, [("a3", :white, 5, 999)])
  expect mixer.next(at(13)) == :start("a1")
  expect order_text(mixer, 13) == "b@28 c@43+43 a2@58 a3@63"
}

test "an arrival doesn't take the slack that a waiting item needs later in the overrun" {
  var mixer = working_on_a1(b_by: 27)
  add_all(edit mixer, 6, [("a3", :white, 5, 15)])
  expect mixer.next(at(8)) == :start("a2")
  expect order_text(mixer, 8) == "b@23 c@38+38 a3@53+38"
}
