import ./paint { Mixer, add_all, at, even_table, order_text, table_of }

test "items that can wait are gathered into runs" {
  var mixer = Mixer.new(even_table(), :white, 0s)
  add_all(edit mixer, 0, [
    ("r1", :red, 5, 99),
    ("w1", :white, 5, 99),
    ("r2", :red, 5, 99),
    ("w2", :white, 5, 99),
  ])
  expect order_text(mixer, 0) == "w1@0 w2@5 r1@20 r2@25"
}

test "a run is extended up to another item's latest start, and no further" {
  var mixer = Mixer.new(even_table(), :white, 0s)
  add_all(edit mixer, 0, [("r", :red, 5, 20), ("w1", :white, 5, 99), ("w2", :white, 5, 99)])
  expect order_text(mixer, 0) == "w1@0 w2@5 r@20"
  add_all(edit mixer, 0, [("w3", :white, 1, 99)])
  expect mixer.order(at(0)).map(slot => slot.lateness) == [0s, 0s, 0s, 0s]
  expect order_text(mixer, 0).ends_with("w3@35")
}

test "one item isn't made late, even to save two others" {
  var mixer = Mixer.new(even_table(), :white, 0s)
  add_all(edit mixer, 0, [("r", :red, 5, 10), ("w1", :white, 5, 0), ("w2", :white, 5, 5)])
  expect order_text(mixer, 0) == "r@10 w1@25+25 w2@30+25"
}

test "an urgent item interrupts a run, and takes the earlier items of its kind along" {
  var mixer = Mixer.new(even_table(), :white, 0s)
  add_all(edit mixer, 0, [
    ("w1", :white, 9, 0),
    ("w2", :white, 9, 99),
    ("r1", :red, 5, 99),
    ("r2", :red, 5, 24),
  ])
  expect order_text(mixer, 0) == "w1@0 r1@19 r2@24 w2@39"
}

test "the next kind is chosen for the whole order, and not for the nearest switch" {
  rows = table_of([(:white, :red, 2), (:red, :black, 2), (:white, :black, 1), (:black, :red, 30)])
  var mixer = Mixer.new(rows, :white, 0s)
  add_all(edit mixer, 0, [("b", :black, 5, 99), ("r", :red, 5, 99)])
  expect order_text(mixer, 0) == "r@2 b@9"
}

test "a run is cut short when an overrun leaves another kind no time for it" {
  var mixer = Mixer.new(even_table(), :white, 0s)
  add_all(edit mixer, 0, [("w1", :white, 5, 0), ("w2", :white, 5, 99), ("r", :red, 5, 20)])
  expect mixer.next(at(0)) == :start("w1")
  expect order_text(mixer, 0) == "w2@5 r@20"
  expect mixer.next(at(6)) == :switch(:red, at(16))
  expect order_text(mixer, 6) == "r@16 w2@31"
}

test "a run goes on when early work leaves time for it" {
  var mixer = Mixer.new(even_table(), :white, 0s)
  add_all(edit mixer, 0, [("w1", :white, 5, 0), ("w2", :white, 5, 99), ("r", :red, 5, 19)])
  expect mixer.next(at(0)) == :start("w1")
  expect order_text(mixer, 0) == "r@15 w2@30"
  expect mixer.next(at(4)) == :start("w2")
}

test "a run goes on even if switches take no time" {
  var mixer = Mixer.new(table_of([(:white, :red, 0), (:red, :white, 0)]), :white, 0s)
  add_all(edit mixer, 0, [("r", :red, 5, 99), ("w", :white, 5, 99)])
  expect order_text(mixer, 0) == "w@0 r@5"
}

test "an endless stream of one kind can't hold back an item that's already late" {
  var mixer = Mixer.new(even_table(), :white, 0s), now = 0
  add_all(edit mixer, 0, [("r", :red, 5, -1)])
  loop {
    add_all(edit mixer, now, [("w", :white, 1, now)])
    if mixer.next(at(now)) is :switch(:red, _) { break }
    now += 1
    expect now <= 10
  }

  // It was first offered a wait of 10 minutes, so its cutoff is 20.
  expect mixer.next(at(now + 10)) == :start("r") and now == 10
}

test "an overrun cuts the run short even if some other item is late anyway" {
  var mixer = Mixer.new(even_table(), :white, 0s)
  add_all(edit mixer, 0, [
    ("w1", :white, 5, 0),
    ("w2", :white, 5, 99),
    ("r1", :red, 5, 20),
    ("r2", :red, 5, 0),
  ])
  expect mixer.next(at(0)) == :start("w1")
  expect order_text(mixer, 0) == "w2@5 r1@20 r2@25+25"
  if each(false, true) { add_all(edit mixer, 6, [("r3", :red, 5, 99)]) }
  expect mixer.next(at(6)) == :switch(:red, at(16))
}

test "an item that an overrun has made late isn't rescued at another's expense" {
  var mixer = Mixer.new(even_table(), :white, 0s)
  add_all(edit mixer, 0, [("w1", :white, 5, 0), ("w2", :white, 5, 6), ("r", :red, 5, 20)])
  expect mixer.next(at(0)) == :start("w1")
  expect mixer.next(at(6)) == :start("w2")
  expect order_text(mixer, 6) == "r@21+1"
}
