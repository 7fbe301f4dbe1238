import random
import ./model { Shop, kind_count, random_shop }

type Kind = Int where 0 <= it < kind_count
type Minutes = Int where 0 <= it <= 12
type Slack = Int where -10 <= it <= 150
type Delay = Int where -15 <= it <= 60
type Id = Int where 0 <= it < 12

type Event =
  | add(Kind, Minutes, Slack)
  | book(Delay, Minutes)
  | cancel(List<Id>)
  | pass(Minutes)
  | finish
  | next

fn drain(edit shop: Shop) {
  // A stop can cost two actions, which are an idle up to it and a wait.
  for _ in 0..shop.waiting.size * (kind_count + 1) + 2 * shop.stop_count {
    shop.finish()
    _ = shop.next()
  }

  expect shop.waiting.is_empty()
}

test "every rule holds whatever the table and the calls" (
  rows: List<(Kind, Kind, Minutes)>,
  max_idle: Minutes,
  events: List<Event>,
) {
  var listed = Map<(Int, Int), Int>()
  for (from, to, time) in rows {
    if from != to { listed[(from, to)] = time }
  }

  var shop = Shop.new(listed, max_idle)
  for event in events {
    match event {
      :add(kind, work, slack) => _ = shop.add(kind, work, slack)
      :book(delay, length) => shop.book(delay, length)
      :cancel(ids) => shop.cancel(ids.map(id => Int(id)))
      :pass(time) => shop.pass(time)
      :finish => shop.finish()
      :next => _ = shop.next()
    }
  }

  drain(edit shop)
}

test "every rule holds in a long queue, with work that ends early and late" {
  var rng = random.new(each(0..20))
  var shop = random_shop(edit rng)
  for _ in 0..60 {
    for _ in 0..rng.below(4) {
      _ = shop.add(rng.below(kind_count), rng.below(9), rng.below(300) - 10)
    }

    shop.pass(rng.below(9))
    _ = shop.next()
  }

  drain(edit shop)
}

// Kinds 2 and 3 can't reach 0 or 1, so many arrivals have to go ahead of others.
test "every rule holds on a table with no way back, where items are often refused" {
  var rng = random.new(each(0..60)), listed = Map<(Int, Int), Int>()
  for from in 0..kind_count {
    for to in 0..kind_count {
      if from / 2 <= to / 2 and from != to { listed[(from, to)] = rng.below(13) }
    }
  }

  var shop = Shop.new(listed, rng.below(13))
  for _ in 0..8 {
    for _ in 0..rng.below(4) {
      _ = shop.add(rng.below(kind_count), rng.below(9), rng.below(60))
    }

    shop.pass(rng.below(9))
    if rng.below(2) == 0 { _ = shop.next() }
  }

  drain(edit shop)
}

// There's no way back from kind 3, so an arrival can't go at the back while one of those waits. The
// shifts are short and everything runs over, so that long items often hold their places.
test "an arrival is only refused for an item that holds its place if it would have to pass it" {
  var rng = random.new(each(0..200)), listed = Map<(Int, Int), Int>()
  for from in 0..kind_count - 1 {
    for to in 0..kind_count {
      if from != to { listed[(from, to)] = rng.below(4) }
    }
  }

  var shop = Shop.new(listed, 0)
  for shift in 0..8 { shop.book(60 * shift + 30, 30) }
  _ = shop.add(0, 3, 0)
  _ = shop.add(1, 15 + rng.below(10), rng.below(10))
  _ = shop.add(3, rng.below(5), 600)
  for _ in 0..8 {
    _ = shop.next()
    for _ in 0..rng.below(4) {
      shop.pass(rng.below(8))
      match rng.below(8) {
        0 => shop.book(rng.below(70), 1 + rng.below(5))
        1 => shop.cancel_drawn(edit rng, 6)
        else => _ = shop.add(rng.below(kind_count), rng.below(12), rng.below(300))
      }
    }

    if rng.below(2) == 0 { shop.finish() }
    shop.pass(rng.below(15))
  }
}

test "on a machine that keeps its times, an item that was ever on time starts on time" {
  var rng = random.new(each(0..20))
  var shop = random_shop(edit rng), promised = Set<Int>()
  for round in 0..200 {
    if round < 60 {
      for _ in 0..rng.below(3) {
        _ = shop.add(rng.below(kind_count), rng.below(9), rng.below(200))
      }
    }

    starts = shop.projection()
    for item in shop.waiting {
      if starts.get(item.id) is some(start) and start <= item.latest_start { promised.add(item.id) }
    }

    shop.finish()
    if shop.next() is some(item) and promised.has(item.id) { expect shop.now <= item.latest_start }
  }
}

test "a short queue has nobody late if that's possible, and then loses the least time" {
  var rng = random.new(each(0..100))
  var shop = random_shop(edit rng)
  if each(false, true) { shop.book_drawn(edit rng, 100) }
  for _ in 0..9 {
    kind = rng.below(kind_count)
    work = rng.below(9)
    slack = rng.below(100)
    item = model.Item { id: -1, kind, work, arrival: 0, latest_start: slack }
    best = shop.best_punctual_end([], shop.waiting + [item])
    is_accepted = shop.add(kind, work, slack)
    best_end = best else continue
    expect is_accepted

    starts = shop.projection()
    var end = 0
    for waiting in shop.waiting {
      start = starts.get(waiting.id) else panic("an item is missing")
      expect start <= waiting.latest_start
      end = max(end, start + waiting.work)
    }

    // To end as a stop begins loses no less than to end as it ends, with an item of 0s.
    expect shop.first_fit(end, 0) == shop.first_fit(best_end, 0)
  }
}

// Every kind can reach every other, though some only by a detour, so an arrival can always wait.
fn shop_with_no_dead_end(edit rng: random.Rng) -> Shop {
  var listed = Map<(Int, Int), Int>()
  for from in 0..kind_count {
    for to in 0..kind_count {
      if from != to and (to == (from + 1) % kind_count or rng.below(4) > 0) {
        listed[(from, to)] = rng.below(13)
      }
    }
  }

  Shop.new(listed, rng.below(13))
}

// Ends the overrun at that time, and returns the ids of the items that are then on time.
fn on_time_after(take shop: Shop, end: Int) -> Set<Int> {
  var on_time = Set<Int>()
  shop.pass(end - shop.now)
  if shop.next() is some(item) and end <= item.latest_start { on_time.add(item.id) }
  starts = shop.projection()
  for item in shop.waiting {
    if starts.get(item.id) is some(start) and start <= item.latest_start { on_time.add(item.id) }
  }

  on_time
}

test "whoever would be on time after an overrun still is if one more item arrives during it" {
  var rng = random.new(each(0..300))
  var shop = shop_with_no_dead_end(edit rng)
  has_stops = each(false, true)
  if has_stops { shop.book_drawn(edit rng, 60) }
  for _ in 0..1 + rng.below(4) {
    _ = shop.add(rng.below(kind_count), rng.below(9), rng.below(50))
  }

  // This starts either an item or a switch, and some items may arrive before it runs over.
  shop.get_busy()
  for _ in 0..rng.below(3) {
    _ = shop.add(rng.below(kind_count), rng.below(9), rng.below(50))
  }

  shop.finish()
  shop.pass(1)

  if has_stops { shop.book(rng.below(40), rng.below(10)) }
  end = shop.now + rng.below(13)
  var saved = on_time_after(shop, end)
  for _ in 0..3 {
    shop.pass(rng.below(end - shop.now + 1))
    expect shop.add(rng.below(kind_count), rng.below(9), rng.below(70))
    on_time = on_time_after(shop, end)
    expect on_time.has_all(saved)
    saved = on_time
  }
}

// `quiet` has the same stops and cancellations, but nothing arrives there.
test "whoever would be on time after an overrun still is, however many items come and go in it" {
  var rng = random.new(each(0..300))
  var shop = shop_with_no_dead_end(edit rng)
  expect shop.add(0, 5, 0) and shop.next() is not none
  for _ in 0..3 + rng.below(7) {
    _ = shop.add(rng.below(kind_count), rng.below(9), rng.below(70))
  }

  shop.pass(6 + rng.below(8))
  var quiet = copy shop
  for _ in 0..30 {
    match rng.below(12) {
      0 => {
        (delay, length) = (rng.below(40), 1 + rng.below(15))
        shop.book(delay, length)
        quiet.book(delay, length)
      }
      1 => {
        ids = shop.waiting.filter(_ => rng.below(4) == 0).map(item => item.id)
        shop.cancel(ids)
        quiet.cancel(ids)
      }
      else => expect shop.add(rng.below(kind_count), rng.below(9), rng.below(200))
    }

    end = shop.now + 1 + rng.below(6)
    expect on_time_after(shop, end).has_all(on_time_after(quiet, end))
  }
}

test "every rule holds when many items arrive during one overrun, whatever the table" {
  var rng = random.new(each(0..40))
  var shop = random_shop(edit rng)
  for _ in 0..4 {
    _ = shop.add(rng.below(kind_count), rng.below(9), rng.below(60))
  }

  _ = shop.next()
  shop.finish()
  for _ in 0..22 {
    shop.pass(rng.below(3))
    _ = shop.add(rng.below(kind_count), rng.below(9), rng.below(150))
  }

  drain(edit shop)
}

test "the order shown after an arrival is followed, whenever the overrun ends" {
  var rng = random.new(each(0..60))
  var shop = random_shop(edit rng)
  for _ in 0..1 + rng.below(6) {
    _ = shop.add(rng.below(kind_count), rng.below(9), rng.below(60))
  }

  _ = shop.next()
  shop.finish()
  shop.pass(1)
  has_stops = each(false, true)
  for _ in 0..12 {
    shop.pass(rng.below(3))
    if has_stops and rng.below(3) == 0 { shop.book(rng.below(70) - 10, rng.below(20)) }
    _ = shop.add(rng.below(kind_count), rng.below(9), rng.below(100))

    // The overrun ends at once, or later, or by a clock that has been set back.
    for delay in [0, 1 + rng.below(12), -1 - rng.below(12)] {
      var ended = copy shop
      ended.pass(delay)
      _ = ended.next()
    }
  }
}

// The clock is sometimes set back, and most actions end early or late.
test "every rule holds with stops that are booked at any moment" {
  var rng = random.new(each(0..200))
  var shop = random_shop(edit rng)
  for _ in 0..25 {
    for _ in 0..rng.below(5) {
      match rng.below(6) {
        0 => shop.book(rng.below(70) - 10, rng.below(20))
        1 => shop.pass(rng.below(8) - 2)
        else => _ = shop.add(rng.below(kind_count), rng.below(13), rng.below(150))
      }
    }

    _ = shop.next()
    if rng.below(3) > 0 { shop.finish() }
    shop.pass(rng.below(3))
  }

  drain(edit shop)
}

test "on a machine that keeps its times, only a new stop makes late an item that was on time" {
  var rng = random.new(each(0..40))
  var shop = random_shop(edit rng), promised = Set<Int>()
  shop.book_drawn(edit rng, 400)
  for round in 0..200 {
    if round < 60 {
      for _ in 0..rng.below(3) {
        _ = shop.add(rng.below(kind_count), rng.below(9), rng.below(200))
      }
    }

    if rng.below(30) == 0 {
      shop.book(rng.below(40), 1 + rng.below(15))
      promised = Set()
    }

    starts = shop.projection()
    for item in shop.waiting {
      if starts.get(item.id) is some(start) and start <= item.latest_start { promised.add(item.id) }
    }

    shop.finish()
    if shop.next() is some(item) and promised.has(item.id) { expect shop.now <= item.latest_start }
  }
}

// Actions are far apart, so most cancellations come during an overrun, among arrivals and stops.
test "every rule holds with items that are cancelled at any moment" {
  var rng = random.new(each(0..200))
  var shop = random_shop(edit rng)
  most_calls = each(5, 25)
  for _ in 0..100 / most_calls {
    for _ in 0..rng.below(most_calls) {
      match rng.below(12) {
        0 => shop.book(rng.below(70) - 10, rng.below(20))
        1 | 2 => shop.pass(rng.below(8) - 2)
        3 | 4 => shop.cancel_drawn(edit rng, 1 + rng.below(8))
        else => _ = shop.add(rng.below(kind_count), rng.below(13), rng.below(150))
      }
    }

    _ = shop.next()
    if rng.below(3) > 0 { shop.finish() }
    shop.pass(rng.below(3))
  }

  drain(edit shop)
}

test "a short queue loses the least time after a cancellation, if nobody has to be late" {
  var rng = random.new(each(0..100))
  var shop = random_shop(edit rng)
  if each(false, true) { shop.book_drawn(edit rng, 100) }
  for _ in 0..10 {
    _ = shop.add(rng.below(kind_count), rng.below(9), rng.below(100))
  }

  while shop.waiting.size > 1 {
    shop.cancel([shop.waiting[rng.below(shop.waiting.size)].id])
    best_end = shop.best_punctual_end([], shop.waiting) else continue
    end = shop.best_punctual_end(shop.order(), []) else panic("somebody is late")
    expect shop.first_fit(end, 0) == shop.first_fit(best_end, 0)
  }
}
