import random
import ./model { Shop, kind_count, random_shop }

type Kind = Int where 0 <= it < kind_count
type Minutes = Int where 0 <= it <= 12
type Slack = Int where -10 <= it <= 150
type Delay = Int where -15 <= it <= 60
type Id = Int where 0 <= it < 12

type Event =
  | add(Kind, Minutes, Slack)
  | book(Delay, Minutes)
  | cancel(List<Id>)
  | pass(Minutes)
  | finish
  | next

fn drain(edit shop: Shop) {
  // A stop can cost two actions, which are an idle up to it and a wait.
  for _ in 0..shop.waiting.size * (kind_count + 1) + 2 * shop.stop_count {
    shop.finish()
    _ = shop.next()
  }

  expect shop.waiting.is_empty()
}

test "every rule holds whatever the table and the calls" (
  rows: List<(Kind, Kind, Minutes)>,
  max_idle: Minutes,
  events: List<Event>,
) {
  var listed = Map<(Int, Int), Int>()
  for (from, to, time) in rows {
    if from != to { listed[(from, to)] = time }
  }

  var shop = Shop.new(listed, max_idle)
  for event in events {
    match event {
      :add(kind, work, slack) => _ = shop.add(kind, work, slack)
      :book(delay, length) => shop.book(delay, length)
      :cancel(ids) => shop.cancel(ids.map(id => Int(id)))
      :pass(time) => shop.pass(time)
      :finish => shop.finish()
      :next => _ = shop.next()
    }
  }

  drain(edit shop)
}

test "every rule holds in a long queue, with work that ends early and late" {
  var rng = random.new(each(0..20))
  var shop = random_shop(edit rng)
  for _ in 0..60 {
    for _ in 0..rng.below(4) {
      _ = shop.add(rng.below(kind_count), rng.below(9), rng.below(300) - 10)
    }

    shop.pass(rng.below(9))
    _ = shop.next()
  }

  drain(edit shop)
}

// Kinds 2 and 3 can't reach 0 or 1, so many arrivals have to go ahead of others.
test "every rule holds on a table with no way back, where items are often refused" {
  var rng = random.new(each(0..60)), listed = Map<(Int, Int), Int>()
  for from in 0..kind_count {
    for to in 0..kind_count {
      if from / 2 <= to / 2 and from != to { listed[(from, to)] = rng.below(13) }
    }
  }

  var shop = Shop.new(listed, rng.below(13))
  for _ in 0..8 {
    for _ in 0..rng.below(4) {
      _ = shop.add(rng.below(kind_count), rng.below(9), rng.below(60))
    }

    shop.pass(rng.below(9))
    if rng.below(2) == 0 { _ = shop.next() }
  }

  drain(edit shop)
}

// There's no way back from kind 3, so an arrival can't go at the back while one of those waits. The
// shifts are short and everything runs over, so that long items often hold their places.
test "an arrival is only refused for an item that holds its place if it would have to pass it" {
  var rng = random.new(each(0..200)), listed = Map<(Int, Int), Int>()
  for from in 0..kind_count - 1 {
    for to in 0..kind_count {
      if from != to { listed[(from, to)] = rng.below(4) }
    }
  }

  var shop = Shop.new(listed, 0)
  for shift in 0..8 { shop.book(60 * shift + 30, 30) }
  _ = shop.add(0, 3, 0)
  _ = shop.add(1, 15 + rng.below(10), rng.below(10))
  _ = shop.add(3, rng.below(5), 600)
  for _ in 0..8 {
    _ = shop.next()
    for _ in 0..rng.below(4) {
      shop.pass(rng.below(8))
      match rng.below(8) {
        0 => shop.book(rng.below(70), 1 + rng.below(5))
        1 => shop.cancel_drawn(edit rng, 6)
        else => _ = shop.add(rng.below(kind_count), rng.below(12), rng.below(300))
      }
    }

    if rng.below(2) == 0 { shop.finish() }
    shop.pass(rng.below(15))
  }
}

test "on a machine that keeps its times, an item that was ever on time starts on time" {
  var rng = random.new(each(0..20))
  var shop = random_shop(edit rng), promised = Set<Int>()
  for round in 0..200 {
    if round < 60 {
      for _ in 0..rng.below(3) {
        _ = shop.add(rng.below(kind_count), rng.below(9), rng.below(200))
      }
    }

    promised.add_all(shop.on_time_ids())
    shop.finish()
    if shop.next() is some(item) and promised.has(item.id) { expect shop.now <= item.latest_start }
  }
}

test "a short queue has nobody late if that's possible, and then loses the least time" {
  var rng = random.new(each(0..100))
  var shop = random_shop(edit rng)
  if each(false, true) { shop.book_drawn(edit rng, 100) }
  for _ in 0..9 {
    kind = rng.below(kind_count)
    work = rng.below(9)
    slack = rng.below(100)
    item = model.Item { id: -1, kind, work, arrival: 0, latest_start: slack }
    best = shop.best_punctual_end([], shop.waiting + [item])
    is_accepted = shop.add(kind, work, slack)
    best_end = best else continue
    expect is_accepted

    starts = shop.projection()
    var end = 0
    for waiting in shop.waiting {
      start = starts.get(waiting.id) else panic("an item is missing")
      expect start <= waiting.latest_start
      end = max(end, start + waiting.work)
    }

    // To end as a stop begins loses no less than to end as it ends, with an item of 0s.
    expect shop.first_fit(end, 0) == shop.first_fit(best_end, 0)
  }
}

test "every rule holds when many items arrive during one overrun, whatever the table" {
  var rng = random.new(each(0..40))
  var shop = random_shop(edit rng)
  for _ in 0..4 {
    _ = shop.add(rng.below(kind_count), rng.below(9), rng.below(60))
  }

  _ = shop.next()
  shop.finish()
  for _ in 0..22 {
    shop.pass(rng.below(3))
    _ = shop.add(rng.below(kind_count), rng.below(9), rng.below(150))
  }

  drain(edit shop)
}

test "the order shown after an arrival is followed, whenever the overrun ends" {
  var rng = random.new(each(0..60))
  var shop = random_shop(edit rng)
  for _ in 0..1 + rng.below(6) {
    _ = shop.add(rng.below(kind_count), rng.below(9), rng.below(60))
  }

  _ = shop.next()
  shop.finish()
  shop.pass(1)
  has_stops = each(false, true)
  for _ in 0..12 {
    shop.pass(rng.below(3))
    if has_stops and rng.below(3) == 0 { shop.book(rng.below(70) - 10, rng.below(20)) }
    _ = shop.add(rng.below(kind_count), rng.below(9), rng.below(100))

    // The overrun ends at once, or later, or by a clock that has been set back.
    for delay in [0, 1 + rng.below(12), -1 - rng.below(12)] {
      var ended = copy shop
      ended.pass(delay)
      _ = ended.next()
    }
  }
}

// The clock is sometimes set back, and most actions end early or late.
test "every rule holds with stops that are booked at any moment" {
  var rng = random.new(each(0..200))
  var shop = random_shop(edit rng)
  for _ in 0..25 {
    for _ in 0..rng.below(5) {
      match rng.below(6) {
        0 => shop.book(rng.below(70) - 10, rng.below(20))
        1 => shop.pass(rng.below(8) - 2)
        else => _ = shop.add(rng.below(kind_count), rng.below(13), rng.below(150))
      }
    }

    _ = shop.next()
    if rng.below(3) > 0 { shop.finish() }
    shop.pass(rng.below(3))
  }

  drain(edit shop)
}

test "on a machine that keeps its times, only a new stop makes late an item that was on time" {
  var rng = random.new(each(0..40))
  var shop = random_shop(edit rng), promised = Set<Int>()
  shop.book_drawn(edit rng, 400)
  for round in 0..200 {
    if round < 60 {
      for _ in 0..rng.below(3) {
        _ = shop.add(rng.below(kind_count), rng.below(9), rng.below(200))
      }
    }

    if rng.below(30) == 0 {
      shop.book(rng.below(40), 1 + rng.below(15))
      promised = Set()
    }

    promised.add_all(shop.on_time_ids())
    shop.finish()
    if shop.next() is some(item) and promised.has(item.id) { expect shop.now <= item.latest_start }
  }
}

// Actions are far apart, so most cancellations come during an overrun, among arrivals and stops.
test "every rule holds with items that are cancelled at any moment" {
  var rng = random.new(each(0..200))
  var shop = random_shop(edit rng)
  most_calls = each(5, 25)
  for _ in 0..100 / most_calls {
    for _ in 0..rng.below(most_calls) {
      match rng.below(12) {
        0 => shop.book(rng.below(70) - 10, rng.below(20))
        1 | 2 => shop.pass(rng.below(8) - 2)
        3 | 4 => shop.cancel_drawn(edit rng, 1 + rng.below(8))
        else => _ = shop.add(rng.below(kind_count), rng.below(13), rng.below(150))
      }
    }

    _ = shop.next()
    if rng.below(3) > 0 { shop.finish() }
    shop.pass(rng.below(3))
  }

  drain(edit shop)
}

test "a short queue loses the least time after a cancellation, if nobody has to be late" {
  var rng = random.new(each(0..100))
  var shop = random_shop(edit rng)
  if each(false, true) { shop.book_drawn(edit rng, 100) }
  for _ in 0..10 {
    _ = shop.add(rng.below(kind_count), rng.below(9), rng.below(100))
  }

  while shop.waiting.size > 1 {
    shop.cancel([shop.waiting[rng.below(shop.waiting.size)].id])
    best_end = shop.best_punctual_end([], shop.waiting) else continue
    end = shop.best_punctual_end(shop.order(), []) else panic("somebody is late")
    expect shop.first_fit(end, 0) == shop.first_fit(best_end, 0)
  }
}
