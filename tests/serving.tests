import changeovers { Queue }
import ./paint { Mixer, add_all, at, even_table, order_text, table_of }

test "a queue starts an item, switches, and runs empty" {
  var mixer = Mixer.new(even_table(), :white, 0s)
  add_all(edit mixer, 0, [("w", :white, 5, 0), ("r", :red, 5, 12)])
  expect mixer.size() == 2 and order_text(mixer, 0) == "w@0 r@15+3"
  expect mixer.next(at(0)) == :start("w")
  expect mixer.next(at(5)) == :switch(:red, at(15))
  expect mixer.next(at(15)) == :start("r")
  expect mixer.next(at(20)) == :empty
  expect mixer.size() == 0 and order_text(mixer, 20) == ""
}

test "a switch can't be cut short or called off" {
  var mixer = Mixer.new(even_table(), :white, 0s)
  add_all(edit mixer, 0, [("r", :red, 5, 10)])
  expect mixer.next(at(0)) == :switch(:red, at(10))
  add_all(edit mixer, 1, [("w", :white, 5, 1)])
  expect order_text(mixer, 1) == "r@10 w@25+24"
  expect mixer.next(each(at(-60), at(1), at(10) - 1us)) == :busy(at(10))
  expect mixer.next(at(10)) == :start("r")
}

test "each switch on the way around a forbidden one is charged" {
  var mixer = Mixer.new(table_of([(:black, :rinse, 7), (:rinse, :white, 2)]), :black, 0s)
  add_all(edit mixer, 0, [("w", :white, 5, 60)])
  expect order_text(mixer, 0) == "w@9"
  expect mixer.next(at(0)) == :switch(:rinse, at(7))
  expect mixer.next(at(7)) == :switch(:white, at(9))
  expect mixer.next(at(9)) == :start("w")
}

test "the projection follows work that ends early or late" {
  var mixer = Mixer.new(even_table(), :white, 0s)
  add_all(edit mixer, 0, [("a", :white, 5, 0), ("b", :white, 5, 6), ("c", :white, 5, 10)])
  expect mixer.next(at(0)) == :start("a")
  expect order_text(mixer, 2) == "b@5 c@10"
  expect order_text(mixer, 8) == "b@8+2 c@13+3"
  expect mixer.next(at(3)) == :start("b")
  expect order_text(mixer, 3) == "c@8"
}

test "a refused item changes nothing" {
  var mixer = Mixer.new(table_of([(:white, :red, 1), (:white, :black, 1)]), :white, 0s)
  add_all(edit mixer, 0, [("r", :red, 5, 60)])
  forever = Duration.from_seconds(Int.max_value())
  expect mixer.add("x", :rinse, 1m, at(60), at(9)) fails :unknown_kind
  expect mixer.add("x", :red, -1us, at(60), at(9)) fails :negative_work
  expect mixer.add("x", :black, 1m, at(60), at(9)) fails :unreachable
  expect mixer.add("x", :red, forever, at(60), at(9)) fails :out_of_range
  expect mixer.size() == 1 and order_text(mixer, 0) == "r@1"
}

test "a table whose meaning is unclear is refused" {
  expect Mixer.new(even_table(), :white, -1us) fails :negative_max_idle
  expect Mixer.new(table_of([(:white, :red, -1)]), :white, 0s) fails :negative_time(0)
  expect Mixer.new(
    table_of([(:white, :red, 1), (:red, :red, 1)]),
    :red,
    0s,
  ) fails :switch_to_itself(1)
  expect Mixer.new(
    table_of([(:red, :white, 1), (:red, :white, 2)]),
    :red,
    0s,
  ) fails :conflicting_time(1)
}

test "a table may repeat a row, have a diagonal of zeros, or be empty" {
  _ = Mixer.new(table_of([(:white, :red, 1), (:white, :red, 1), (:red, :red, 0)]), :white, 0s)
  var queue = Queue<Text, Int>.new([], "A4", 0s)
  queue.add(7, "A4", 1m, at(0), at(0))
  expect queue.next(at(0)) == :start(7)
}

test "a kind that there's no way back to goes first, if the others can wait for it" {
  var mixer = Mixer.new(table_of([(:white, :black, 10)]), :white, 0s)
  add_all(edit mixer, 0, [("b", :black, 5, 15), ("w1", :white, 5, 60)])
  expect order_text(mixer, 0) == "w1@0 b@15"
  expect mixer.add("w2", :white, 1us, at(60), at(0)) fails :no_room
  expect order_text(mixer, 0) == "w1@0 b@15"
}
