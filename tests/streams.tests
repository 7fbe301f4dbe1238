// A late item isn't put off for ever, however many others keep arriving. Every item here takes
// longer than its work time, as one of 0s has to on a real clock.
import random
import ./model { kind_count, random_shop }
import ./paint { Mixer, add_all, at, even_table, order_text, table_of }

test "an endless stream of items with no work time can't hold back a late item" {
  var mixer = Mixer.new(even_table(), :white, 0s)
  add_all(edit mixer, 0, [("r", :red, 5, 30)])

  // Its cutoff is 50, since it was first offered a wait of 10 minutes.
  for now in 0..=50 {
    add_all(edit mixer, now, [("w", :white, 0, 999)])
    expect mixer.next(at(now)) == :start("w")
  }

  add_all(edit mixer, 51, [("w", :white, 0, 999)])
  expect order_text(mixer, 51) == "r@61+31 w@76"
  expect mixer.next(at(51)) == :switch(:red, at(61))
}

test "with no way back, an item with no work time is refused once another's cutoff has passed" {
  var mixer = Mixer.new(table_of([(:white, :red, 10)]), :white, 0s)
  add_all(edit mixer, 0, [("r", :red, 5, 30)])
  for now in 0..=50 {
    add_all(edit mixer, now, [("w", :white, 0, 999)])
    expect mixer.next(at(now)) == :start("w")
  }

  expect mixer.add("w", :white, 0s, at(999), at(51)) fails :no_room
  expect mixer.next(at(51)) == :switch(:red, at(61))
}

// An item arrives before every action. The stream's kinds, work times and slack are drawn from
// narrow ranges, since it takes a steady supply of tempting items to hold another back.
test "no stream of arrivals keeps an item waiting for ever, whatever the table" {
  var rng = random.new(each(0..30))
  most_work = each(0, 1, 8)
  kinds = 1 + rng.below(2)
  most_slack = [0, 30, 999][rng.below(3)]

  var shop = random_shop(edit rng)
  for _ in 0..3 {
    _ = shop.add(rng.below(kind_count), rng.below(9), rng.below(30))
  }

  if each(false, true) { shop.book_drawn(edit rng, 100) }
  first_items = copy shop.waiting
  var actions = 0
  while shop.waiting.any(item => first_items.has(item)) {
    _ = shop.add(rng.below(kinds), rng.below(most_work + 1), rng.below(most_slack + 1))
    _ = shop.next()
    shop.finish()
    shop.pass(1 + rng.below(3))

    // No cutoff of theirs is past minute 280, and each action takes at least a minute.
    actions += 1
    expect actions <= 500
  }
}
