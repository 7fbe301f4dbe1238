// A rescue has to be made whenever some order allows it. With up to nine items waiting the search
// is exact, so most of these compare it with trying every order. Those count the rescues that were
// due and the ones that weren't possible, so that they can't pass by drawing none. The last three
// compare an overrun in which items arrive with the same overrun without them.
import random
import ./model { Item, Shop, kind_count, random_shop }

data Tally { due: Int = 0, impossible: Int = 0 }

// Returns a shop whose work or switch is due to end now, with at most that many items waiting.
fn shop_about_to_overrun(edit rng: random.Rng, most_waiting: Int, has_stops: Bool) -> Shop {
  var shop = random_shop(edit rng)
  if has_stops { shop.book_drawn(edit rng, 80) }
  while shop.waiting.is_empty() {
    _ = shop.add(rng.below(kind_count), rng.below(9), rng.below(30))
  }

  shop.get_busy()
  for _ in 0..most_waiting - 1 {
    _ = shop.add(rng.below(kind_count), rng.below(9), rng.below(70))
  }

  shop.finish()
  shop
}

// Every kind can reach every other, though some only by a detour, so an arrival can always wait.
fn shop_with_no_dead_end(edit rng: random.Rng) -> Shop {
  var listed = Map<(Int, Int), Int>()
  for from in 0..kind_count {
    for to in 0..kind_count {
      if from != to and (to == (from + 1) % kind_count or rng.below(4) > 0) {
        listed[(from, to)] = rng.below(13)
      }
    }
  }

  Shop.new(listed, rng.below(13))
}

fn at_time(take shop: Shop, time: Int) -> Shop {
  shop.pass(time - shop.now)
  shop
}

fn starts_if_free(shop: Shop) -> Map<Int, Int> { shop.timed_from(shop.now, shop.order_if_free()) }

// The items that an overrun or a stop makes late take their turns in the last order. Each has to be
// rescued if some order does that, harms nobody, and leaves the earlier rescues in place. `shop` is
// from before it, and `ended` from after it, when the machine is free and goes on with `order`.
fn expect_rescues(shop: Shop, ended: Shop, order: [Item], edit tally: Tally) {
  end = ended.now
  expected = shop.projection()
  delayed = ended.timed_from(end, shop.order())
  starts = ended.timed_from(end, order)

  var limits = ended.limits(delayed)
  for item in shop.order() {
    if item.is_on_time_in(delayed) or not item.is_on_time_in(expected) { continue }
    var stricter = copy limits
    stricter[item.id] = item.latest_start
    if ended.can_meet(ended.waiting, stricter, end) {
      expect item.is_on_time_in(starts)
      limits = stricter
      tally.due += 1
    } else {
      tally.impossible += 1
    }
  }
}

test "an overrun leaves no item late that some order could rescue" {
  var rng = random.new(each(0..4)), tally = Tally {}
  has_stops = each(false, true)
  for _ in 0..100 {
    shop = shop_about_to_overrun(edit rng, 4 + rng.below(6), has_stops)
    for _ in 0..3 {
      ended = at_time(shop, shop.now + 1 + rng.below(15))
      expect_rescues(shop, ended, ended.order_if_free(), edit tally)
    }
  }

  expect tally.due >= 20 and tally.impossible >= 20
}

test "a new stop leaves no item late that some order could rescue, even during an overrun" {
  var rng = random.new(each(0..4)), tally = Tally {}
  overrun = each(0, 3)
  for _ in 0..100 {
    shop = shop_about_to_overrun(edit rng, 4 + rng.below(6), rng.below(2) == 0)
    for _ in 0..3 {
      var booked = at_time(shop, shop.now + overrun)
      booked.book(rng.below(50), 1 + rng.below(15))
      expect_rescues(shop, booked, booked.order(), edit tally)
      if overrun == 0 { continue }

      booked.pass(1 + rng.below(5))
      expect_rescues(shop, booked, booked.order_if_free(), edit tally)
    }
  }

  expect tally.due >= 20 and tally.impossible >= 20
}

// `shop` has just accepted an item, and `without` is the same shop before that. The item may only
// cost the others something if no order has room for it, and then it's rescued in its turn.
fn expect_turn_of_arrival(without: Shop, shop: Shop, end: Int, edit tally: Tally) {
  ended = at_time(shop, end)
  starts = starts_if_free(ended)
  var limits = without.limits(starts_if_free(at_time(without, end)))
  if not ended.can_meet(ended.waiting, limits, end) { return }
  for id, limit in limits { expect starts.get(id) is some(start) and start <= limit }

  arrival = shop.waiting.last() else panic("an item has just arrived")
  if not arrival.is_on_time_in(shop.projection()) { return }
  limits[arrival.id] = arrival.latest_start
  if not ended.can_meet(ended.waiting, limits, end) {
    tally.impossible += 1
    return
  }

  expect arrival.is_on_time_in(starts)
  if not arrival.is_on_time_in(ended.timed_from(end, shop.order())) { tally.due += 1 }
}

test "an arrival during an overrun costs nobody a rescue, and is then rescued if it can be" {
  var rng = random.new(each(0..4)), tally = Tally {}
  has_stops = each(false, true)
  for _ in 0..150 {
    var shop = shop_about_to_overrun(edit rng, 1 + rng.below(5), has_stops)
    shop.pass(1)
    end = shop.now + 4 + rng.below(10)
    for _ in 0..4 {
      shop.pass(rng.below(2))
      without = copy shop
      if shop.add(rng.below(kind_count), rng.below(9), rng.below(60)) {
        expect_turn_of_arrival(without, shop, end, edit tally)
      }
    }
  }

  expect tally.due >= 5 and tally.impossible >= 5
}

// Each item that was on time before the overrun, or as it arrived, is on time unless no order does
// that without harm to the others.
fn expect_no_rescue_left(shop: Shop, owed: Set<Int>, edit tally: Tally) {
  starts = starts_if_free(shop)
  for item in shop.waiting {
    if not owed.has(item.id) or item.is_on_time_in(starts) { continue }
    var limits = shop.limits(starts)
    limits[item.id] = item.latest_start
    expect not shop.can_meet(shop.waiting, limits, shop.now)
    tally.impossible += 1
  }
}

test "a cancellation during an overrun leaves no item late that some order could rescue" {
  var rng = random.new(each(0..4)), tally = Tally {}
  has_stops = each(false, true)
  for _ in 0..400 {
    var shop = shop_about_to_overrun(edit rng, 3 + rng.below(4), has_stops)
    var owed = shop.on_time_ids()
    for _ in 0..rng.below(4) {
      shop.pass(1 + rng.below(3))
      if not shop.add(rng.below(kind_count), rng.below(9), rng.below(60)) { continue }
      arrival = shop.waiting[shop.waiting.size - 1]
      if arrival.is_on_time_in(shop.projection()) { owed.add(arrival.id) }
    }

    if shop.waiting.is_empty() { continue }
    shop.pass(1 + rng.below(8))
    was_on_time = shop.on_time_ids()
    shop.cancel([shop.waiting[rng.below(shop.waiting.size)].id])
    expect_no_rescue_left(shop, owed, edit tally)
    tally.due += shop.on_time_ids().intersection(owed).difference(was_on_time).size
  }

  expect tally.due >= 20 and tally.impossible >= 20
}

test "no mix of changes during an overrun leaves an item late that some order could rescue" {
  var rng = random.new(each(0..8)), tally = Tally {}
  for _ in 0..300 {
    var shop = shop_about_to_overrun(edit rng, 3 + rng.below(4), rng.below(2) == 0)
    owed = shop.on_time_ids()
    shop.pass(1 + rng.below(15))
    for _ in 0..6 {
      was_on_time = shop.on_time_ids()
      if shop.waiting.is_empty() { break }
      match rng.below(4) {
        0 if shop.waiting.size < 9 =>
          _ = shop.add(rng.below(kind_count), rng.below(9), rng.below(99))
        1 => shop.cancel([shop.waiting[rng.below(shop.waiting.size)].id])
        else => shop.book(rng.below(40), 1 + rng.below(15))
      }

      expect_no_rescue_left(shop, owed, edit tally)
      tally.due += shop.on_time_ids().intersection(owed).difference(was_on_time).size
      shop.pass(rng.below(2))
    }
  }

  expect tally.due >= 20 and tally.impossible >= 20
}

// Ends the overrun at that time, and returns the ids of the items that are then on time.
fn on_time_after(shop: Shop, end: Int) -> Set<Int> {
  var ended = at_time(shop, end)
  started = ended.next()
  var on_time = ended.on_time_ids()
  if started is some(item) and end <= item.latest_start { on_time.add(item.id) }
  on_time
}

test "whoever would be on time after an overrun still is if one more item arrives during it" {
  var rng = random.new(each(0..300))
  var shop = shop_with_no_dead_end(edit rng)
  has_stops = each(false, true)
  if has_stops { shop.book_drawn(edit rng, 60) }
  for _ in 0..1 + rng.below(4) {
    _ = shop.add(rng.below(kind_count), rng.below(9), rng.below(50))
  }

  // This starts either an item or a switch, and some items may arrive before it runs over.
  shop.get_busy()
  for _ in 0..rng.below(3) {
    _ = shop.add(rng.below(kind_count), rng.below(9), rng.below(50))
  }

  shop.finish()
  shop.pass(1)

  if has_stops { shop.book(rng.below(40), rng.below(10)) }
  end = shop.now + rng.below(13)
  var saved = on_time_after(shop, end)
  for _ in 0..3 {
    shop.pass(rng.below(end - shop.now + 1))
    expect shop.add(rng.below(kind_count), rng.below(9), rng.below(70))
    on_time = on_time_after(shop, end)
    expect on_time.has_all(saved)
    saved = on_time
  }
}

// `quiet` has the same stops and cancellations, but nothing arrives there.
test "whoever would be on time after an overrun still is, however many items come and go in it" {
  var rng = random.new(each(0..300))
  var shop = shop_with_no_dead_end(edit rng)
  expect shop.add(0, 5, 0) and shop.next() is not none
  for _ in 0..3 + rng.below(7) {
    _ = shop.add(rng.below(kind_count), rng.below(9), rng.below(70))
  }

  shop.pass(6 + rng.below(8))
  var quiet = copy shop
  for _ in 0..30 {
    match rng.below(12) {
      0 => {
        (delay, length) = (rng.below(40), 1 + rng.below(15))
        shop.book(delay, length)
        quiet.book(delay, length)
      }
      1 => {
        ids = shop.waiting.filter(_ => rng.below(4) == 0).map(item => item.id)
        shop.cancel(ids)
        quiet.cancel(ids)
      }
      else => expect shop.add(rng.below(kind_count), rng.below(9), rng.below(200))
    }

    end = shop.now + 1 + rng.below(6)
    expect on_time_after(shop, end).has_all(on_time_after(quiet, end))
  }
}

test "items that come and go during an overrun leave no trace on the order that follows it" {
  var rng = random.new(each(0..100))
  var shop = shop_about_to_overrun(edit rng, 2 + rng.below(12), each(false, true))
  undisturbed = copy shop
  for _ in 0..3 {
    shop.pass(1 + rng.below(3))
    _ = shop.add(rng.below(kind_count), rng.below(9), rng.below(60))
  }

  shop.cancel(shop.waiting[undisturbed.waiting.size..].map(item => item.id))
  end = shop.now + 1 + rng.below(5)
  expect at_time(shop, end).order_if_free() == at_time(undisturbed, end).order_if_free()
}
