// Cancelling items. An item's name begins with its kind, where a is white, b is red and c is black.
import changeovers { Queue }
import ./paint { Mixer, add_all, at, book, cancel, even_table, order_text, table_of }

test "a cancelled item comes back once, and the others move up" {
  var mixer = Mixer.new(even_table(), :white, 0s)
  add_all(edit mixer, 0, [("a1", :white, 10, 100), ("a2", :white, 10, 100)])
  add_all(edit mixer, 0, [("a3", :white, 10, 100), ("b1", :red, 5, 100)])
  expect cancel(edit mixer, 0, ["a2"]) == "a2"
  expect mixer.size() == 3 and order_text(mixer, 0) == "a1@0 a3@10 b1@30"
  expect cancel(edit mixer, 0, ["a2"]) == ""
  expect order_text(mixer, 0) == "a1@0 a3@10 b1@30"
}

test "cancelled items come back in the order that they arrived" {
  var mixer = Mixer.new(even_table(), :white, 0s)
  add_all(edit mixer, 0, [("b1", :red, 5, 100), ("a1", :white, 5, 100)])
  add_all(edit mixer, 0, [("b2", :red, 5, 100), ("c1", :black, 5, 100)])
  expect mixer.cancel(item => item != "c1", at(0)) == ["b1", "a1", "b2"]
  expect order_text(mixer, 0) == "c1@10"
  expect mixer.next(at(0)) == :switch(:black, at(10))
}

test "an item that has started can't be cancelled" {
  var mixer = Mixer.new(even_table(), :white, 0s)
  add_all(edit mixer, 0, [("a1", :white, 20, 0), ("a2", :white, 5, 100)])
  expect mixer.next(at(0)) == :start("a1")
  expect cancel(edit mixer, 5, ["a1"]) == "" and order_text(mixer, 5) == "a2@20"
  expect cancel(edit mixer, 6, ["a2"]) == "a2"
  expect mixer.next(at(20)) == :empty
}

test "a cancellation saves a switch at once" {
  var mixer = Mixer.new(even_table(), :white, 0s)
  add_all(edit mixer, 0, [("a1", :white, 5, 0), ("b1", :red, 5, 15)])
  add_all(edit mixer, 0, [("a2", :white, 5, 100), ("b2", :red, 5, 200)])
  expect order_text(mixer, 0) == "a1@0 b1@15 b2@20 a2@35"
  expect cancel(edit mixer, 0, ["b1"]) == "b1"
  expect order_text(mixer, 0) == "a1@0 a2@5 b2@20"
}

test "a cancellation puts everyone on time at once if some order can" {
  var mixer = Mixer.new(even_table(), :white, 0s)
  add_all(edit mixer, 0, [("b1", :red, 5, 10), ("b2", :red, 5, 100), ("c1", :black, 5, 10)])
  expect order_text(mixer, 0) == "b1@10 b2@15 c1@30+20"
  expect cancel(edit mixer, 0, ["b1"]) == "b1"
  expect order_text(mixer, 0) == "c1@10 b2@25"
}

test "cancelling an item that fits no gap frees its kind, and ends the wait" {
  var mixer = Mixer.new(even_table(), :white, 0s)
  book(edit mixer, 0, 60, 90)
  book(edit mixer, 0, 150, 180)
  add_all(edit mixer, 0, [("a1", :white, 70, 200), ("a2", :white, 20, 100)])
  expect order_text(mixer, 0) == "a1@180 a2@250+150"
  expect mixer.next(at(0)) == :wait(at(180))
  expect cancel(edit mixer, 10, ["a1"]) == "a1"
  expect order_text(mixer, 10) == "a2@10"
  expect mixer.next(at(10)) == :start("a2")
}

// Returns a mixer that idles from 5 to 20.
fn idling() -> Mixer {
  var mixer = Mixer.new(even_table(), :white, 15m)
  add_all(edit mixer, 0, [("a1", :white, 5, 0), ("b1", :red, 5, 200), ("c1", :black, 5, 200)])
  expect mixer.next(at(0)) == :start("a1") and mixer.next(at(5)) == :idle(at(20))
  mixer
}

test "an idle goes on after a cancellation, unless nothing is left" {
  var mixer = idling()
  expect cancel(edit mixer, 8, ["b1"]) == "b1" and mixer.next(at(8)) == :idle(at(20))
  expect cancel(edit mixer, 9, ["c1"]) == "c1" and mixer.next(at(9)) == :empty
}

test "the order stops counting an idle only if something is cancelled" {
  var mixer = idling()
  expect cancel(edit mixer, 8, ["a1"]) == "" and order_text(mixer, 8) == "b1@30 c1@45"
  expect cancel(edit mixer, 8, ["b1"]) == "b1" and order_text(mixer, 8) == "c1@18"
}

test "a cancellation makes a place for a kind that one-way switches had ruled out" {
  var mixer = Mixer.new(table_of([(:white, :red, 10), (:white, :black, 10)]), :white, 0s)
  add_all(edit mixer, 0, [("b1", :red, 5, 100)])
  expect mixer.add("c1", :black, 5m, at(100), at(0)) fails :unreachable
  expect cancel(edit mixer, 0, ["b1"]) == "b1"
  add_all(edit mixer, 0, [("c1", :black, 5, 100)])
  expect order_text(mixer, 0) == "c1@10"
}

test "a switch for a cancelled item gets its full time, but the rest of its chain is dropped" {
  rows = table_of([(:black, :rinse, 7), (:rinse, :white, 2), (:rinse, :red, 3)])
  var mixer = Mixer.new(rows + table_of([(:white, :red, 10)]), :black, 0s)
  add_all(edit mixer, 0, [("a1", :white, 5, 99), ("b1", :red, 5, 99)])
  expect mixer.next(at(0)) == :switch(:rinse, at(7))
  expect cancel(edit mixer, 1, ["a1"]) == "a1" and order_text(mixer, 1) == "b1@10"
  expect mixer.next(at(1)) == :busy(at(7)) and mixer.next(at(7)) == :switch(:red, at(10))
  expect cancel(edit mixer, 8, ["b1"]) == "b1"
  expect mixer.next(at(8)) == :busy(at(10)) and mixer.next(at(10)) == :empty
}

test "a cancellation costs no rescue when the first action is asked for late" {
  var mixer = Mixer.new(even_table(), :white, 0s)
  add_all(edit mixer, 0, [("a1", :white, 5, 999), ("b1", :red, 5, 15)])
  add_all(edit mixer, 0, [("c1", :black, 5, 0), ("c2", :black, 5, 999)])
  expect order_text(mixer, 3) == "a1@3 b1@18+3 c1@33+33 c2@38"
  expect cancel(edit mixer, 3, ["c2"]) == "c2"
  expect order_text(mixer, 3) == "b1@13 c1@28+28 a1@43"
}

test "a queue that's emptied during a wait is like any other empty one if the clock is set back" {
  var waited = Mixer.new(even_table(), :white, 0s)
  book(edit waited, 0, 60, 90)
  var unused = copy waited
  add_all(edit waited, 0, [("a1", :white, 70, 200)])
  expect waited.next(at(0)) == :wait(at(90)) and cancel(edit waited, 10, ["a1"]) == "a1"
  expect waited.next(at(10)) == :empty and unused.next(at(10)) == :empty
  add_all(edit waited, 8, [("a2", :white, 5, 200)])
  add_all(edit unused, 8, [("a2", :white, 5, 200)])
  expect order_text(waited, 8) == order_text(unused, 8)
}

unique type Voucher { number: Int }

test "each waiting item is tested once, in order of arrival, and needn't be one that can be copied" {
  var queue = Queue<Int, Voucher>.new([], 0, 0s), tested = List<Int>()
  for number in 0..5 { queue.add(Voucher { number }, 0, 1m, at(99), at(0)) }
  expect queue.next(at(0)) is :start(_)
  cancelled = queue.cancel(voucher => {
    tested.push(voucher.number)
    voucher.number % 2 == 0
  }, at(0))

  expect tested == [1, 2, 3, 4] and cancelled.map(voucher => voucher.number) == [2, 4]
}
