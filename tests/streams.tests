// A late item isn't put off for ever, however many others keep arriving. Every item here takes
// longer than its work time, as one of 0s has to on a real clock.
import ./paint { Mixer, add_all, at, even_table, order_text, table_of }

test "an endless stream of items with no work time can't hold back a late item" {
  var mixer = Mixer.new(even_table(), :white, 0s)
  add_all(edit mixer, 0, [("r", :red, 5, 30)])

  // Its cutoff is 50, since it was first offered a wait of 10 minutes.
  for now in 0..=50 {
    add_all(edit mixer, now, [("w", :white, 0, 999)])
    expect mixer.next(at(now)) == :start("w")
  }

  add_all(edit mixer, 51, [("w", :white, 0, 999)])
  expect order_text(mixer, 51) == "r@61+31 w@76"
  expect mixer.next(at(51)) == :switch(:red, at(61))
}

test "with no way back, an item with no work time is refused once another's cutoff has passed" {
  var mixer = Mixer.new(table_of([(:white, :red, 10)]), :white, 0s)
  add_all(edit mixer, 0, [("r", :red, 5, 30)])
  for now in 0..=50 {
    add_all(edit mixer, now, [("w", :white, 0, 999)])
    expect mixer.next(at(now)) == :start("w")
  }

  expect mixer.add("w", :white, 0s, at(999), at(51)) fails :no_room
  expect mixer.next(at(51)) == :switch(:red, at(61))
}
