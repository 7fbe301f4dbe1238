import ./paint { Mixer, add_all, at, cancel, even_table, order_text }

fn add_many(edit mixer: Mixer, count: Int, name: Str, color: paint.Color, latest_start: Int) {
  for _ in 0..count { add_all(edit mixer, 0, [(name, color, 1, latest_start)]) }
}

// Writes the projected order as in "3a 1b", which is three items named a and then one named b.
fn runs_text(mixer: Mixer) -> Text {
  names: List<Text> = mixer.order(at(0)).map(slot => slot.item)
  names.chunks_by(name => name).map(run => "{run.size}{run[0]}").join(" ")
}

test "an item joins its run from the back of a long queue" {
  var mixer = Mixer.new(even_table(), :white, 0s)
  for _ in 0..50 {
    add_all(edit mixer, 0, [("r", :red, 1, 999), ("b", :black, 1, 999), ("w", :white, 1, 999)])
  }

  expect runs_text(mixer) == "50w 50r 50b"
}

test "a long run is broken for an urgent item" {
  var mixer = Mixer.new(even_table(), :white, 0s)
  add_many(edit mixer, 30, "soon", :white, 30)
  add_many(edit mixer, 70, "w", :white, 999)
  add_many(edit mixer, 20, "r", :red, 999)
  add_many(edit mixer, 1, "urgent", :red, 65)
  expect runs_text(mixer) == "30soon 5w 20r 1urgent 65w"
}

test "a long run takes in an item from far back when early work leaves time for it" {
  var mixer = Mixer.new(even_table(), :white, 0s)
  add_many(edit mixer, 1, "first", :white, 0)
  for i in 0..40 { add_many(edit mixer, 1, "r", :red, 11 + i) }
  add_many(edit mixer, 1, "w", :white, 999)
  expect runs_text(mixer) == "1first 40r 1w"
  expect mixer.next(at(0)) == :start("first")
  expect mixer.next(at(0)) == :start("w")
}

test "in a long queue a cancellation joins the next few runs at once, and the rest as it's served" {
  // Each urgent item takes the one before it along, so the colors have to take turns.
  var mixer = Mixer.new(even_table(), :white, 0s)
  for i in 0..10 {
    add_all(edit mixer, 0, [("w", :white, 20, 9999), ("urgent", :white, 1, 62 * i + 20)])
    add_all(edit mixer, 0, [("r", :red, 20, 9999), ("urgent", :red, 1, 62 * i + 51)])
  }

  _ = cancel(edit mixer, 0, ["urgent"])
  expect runs_text(mixer) == "1w 4r 4w 1r 1w 1r 1w 1r 1w 1r 1w 1r 1w 1r"

  var now = 0, switches = 0
  while mixer.size() > 0 {
    is_switch = mixer.next(at(now)) is :switch(_, _)
    if is_switch { switches += 1 }
    now += if is_switch { 10 } else { 20 }
  }

  expect switches == 1
}
