import changeovers { Switch }
import ./paint { Color, Mixer, add_all, at, even_table, order_text, table_of }

// Returns a mixer whose white run ends at minute 5, with one red item waiting.
fn after_a_run(rows: [Switch<Color>], max_idle: Duration, red_latest_start: Int) -> Mixer {
  var mixer = Mixer.new(rows, :white, max_idle)
  add_all(edit mixer, 0, [("w1", :white, 5, 0), ("r", :red, 5, red_latest_start)])
  expect mixer.next(at(0)) == :start("w1")
  mixer
}

test "the machine idles briefly, and then switches" {
  var mixer = after_a_run(even_table(), 3m, 99)
  expect mixer.next(at(5)) == :idle(at(8))
  expect order_text(mixer, 5) == "r@18"
  expect mixer.next(at(7)) == :idle(at(8))
  expect mixer.next(at(8)) == :switch(:red, at(18))
}

test "more of the same extends the run, and another kind doesn't prolong the idle" {
  var mixer = after_a_run(even_table(), 3m, 99)
  expect mixer.next(at(5)) == :idle(at(8))
  add_all(edit mixer, 6, [("b", :black, 5, 99)])
  expect mixer.next(at(6)) == :idle(at(8))
  add_all(edit mixer, 7, [("w2", :white, 5, 99)])
  expect order_text(mixer, 7) == "w2@7 r@22 b@37"
  expect mixer.next(at(7)) == :start("w2")
  expect mixer.next(at(12)) == :idle(at(15))
}

test "an urgent arrival ends the idle" {
  var mixer = after_a_run(even_table(), 3m, 99)
  expect mixer.next(at(5)) == :idle(at(8))
  add_all(edit mixer, 6, [("b", :black, 5, 16)])
  expect mixer.next(at(6)) == :switch(:black, at(16))
}

test "an idle leaves time for one more item like the last" {
  var mixer = after_a_run(even_table(), 3m, 21)
  expect mixer.next(at(5)) == :idle(at(6))
  add_all(edit mixer, 6, [("w2", :white, 5, 99)])
  expect order_text(mixer, 6) == "w2@6 r@21"
}

test "there's no idle if a waiting item has no time to spare, or is late" {
  var mixer = after_a_run(even_table(), 3m, each(20, 15, 14))
  expect mixer.next(at(5)) == :switch(:red, at(15))
}

test "an idle is no longer than the switches that it could save" {
  var mixer = after_a_run(table_of([(:white, :red, 1), (:red, :white, 2)]), 30m, 99)
  expect mixer.next(at(5)) == :idle(at(8))
  var one_way = after_a_run(table_of([(:white, :red, 1)]), 30m, 99)
  expect one_way.next(at(5)) == :idle(at(35))
}

test "time that the queue spent empty counts as idling" {
  var mixer = Mixer.new(even_table(), :white, 3m)
  add_all(edit mixer, 0, [("w", :white, 5, 0)])
  expect mixer.next(at(0)) == :start("w") and mixer.next(at(5)) == :empty
  add_all(edit mixer, 7, [("r", :red, 5, 99)])
  expect mixer.next(at(7)) == :idle(at(8))
}

test "there's no idle before a run has begun" {
  var mixer = Mixer.new(table_of([(:black, :rinse, 7), (:rinse, :white, 2)]), :black, 3m)
  add_all(edit mixer, 0, [("w", :white, 5, 99)])
  expect mixer.next(at(0)) == :switch(:rinse, at(7))
  expect mixer.next(at(7)) == :switch(:white, at(9))
}

test "setting the clock back doesn't make an idle long" {
  var mixer = after_a_run(even_table(), 3m, 99)
  expect mixer.next(at(5)) == :idle(at(8))
  expect mixer.next(at(-60)) == :idle(at(-57))
}
