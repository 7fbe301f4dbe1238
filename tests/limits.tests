// The limits that README.md gives. An item's name begins with its kind, where a is white and b is
// red.
import ./paint { Mixer, add_all, at, book, cancel, even_table, order_text, working_on_a1 }

test "an item that exactly fills a gap misses it if the call is late" {
  var mixer = Mixer.new(even_table(), :white, 0s)
  for i in 0..3 { book(edit mixer, 0, 100 * i, 100 * i + 40) }
  add_all(edit mixer, 0, [("a1", :white, 60, 40)])
  expect mixer.next(at(0)) == :wait(at(40))
  expect mixer.next(at(40) + 1ms) == :wait(at(140))
  expect mixer.next(at(140)) == :start("a1")
}

test "a stop that's booked at a late call, outside an overrun, can cost a rescue" {
  var mixer = Mixer.new(even_table(), :white, 0s)
  add_all(edit mixer, 0, [("a1", :white, 10, 65), ("b1", :red, 5, 20), ("a2", :white, 20, 10)])
  var booked = copy mixer
  book(edit booked, 1, 10_000, 10_480)
  expect mixer.next(at(1)) == :switch(:red, at(11))
  expect order_text(booked, 1) == "a1@1 a2@11+1 b1@41+21"
}

test "a weekend counts twice in a cutoff" {
  var mixer = Mixer.new(even_table(), :white, 0s), now = 4320
  book(edit mixer, 0, 480, 4320)
  add_all(edit mixer, 470, [("b1", :red, 20, 475), ("a", :white, 10, 470)])
  expect mixer.next(at(470)) == :start("a")
  loop {
    add_all(edit mixer, now, [("a", :white, 10, now)])
    if mixer.next(at(now)) is :switch(:red, _) { break }
    now += 10
  }

  // It faced a wait of 3,850 minutes, so its cutoff is 8,175.
  expect now + 10 == 8170
}

test "each item that starts begins the limit on idling anew" {
  var mixer = Mixer.new(even_table(), :white, 15m)
  add_all(edit mixer, 0, [("b1", :red, 5, 600)])
  for now in 0..150 by 15 {
    add_all(edit mixer, now, [("a", :white, 1, 999)])
    expect mixer.next(at(now)) == :start("a") and mixer.next(at(now + 1)) == :idle(at(now + 16))
  }
}

test "the order of two changes at one moment of an overrun matters, until the overrun goes on" {
  var booked_first = working_on_a1([("b1", :red, 5, 55), ("a2", :white, 30, 50)])
  var added_first = copy booked_first

  book(edit booked_first, 10, 35, 45)
  add_all(edit booked_first, 10, [("b2", :red, 10, 25)])
  expect order_text(booked_first, 10) == "b1@20 a2@45 b2@85+60"

  add_all(edit added_first, 10, [("b2", :red, 10, 25)])
  book(edit added_first, 10, 35, 45)
  expect order_text(added_first, 10) == "b1@20 b2@25 a2@55+5"

  for mixer in [booked_first, added_first] {
    expect order_text(mixer, 11) == "b1@21 a2@46 b2@86+61"
  }
}

// Adds a white item that's due at once every five minutes, and returns when b1 starts.
fn start_of_b1_in_a_stream(take mixer: Mixer) -> Int {
  for now in 0..1000 by 5 {
    add_all(edit mixer, now, [("a", :white, 5, now)])
    if mixer.next(at(now)) == :start("b1") { return now }
  }

  panic("b1 never starts")
}

test "a cancellation doesn't bring another item's cutoff forward" {
  var mixer = Mixer.new(even_table(), :white, 0s), alone = copy mixer
  add_all(edit mixer, 0, [("a1", :white, 60, 900), ("b1", :red, 5, 5)])
  expect cancel(edit mixer, 0, ["a1"]) == "a1" and order_text(mixer, 0) == "b1@10+5"
  expect start_of_b1_in_a_stream(mixer) == 145

  add_all(edit alone, 0, [("b1", :red, 5, 5)])
  expect start_of_b1_in_a_stream(alone) == 25
}
