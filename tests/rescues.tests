// A rescue has to be made whenever some order allows it. With up to nine items waiting the search
// is exact, so these compare it with trying every order. Each test counts the rescues that were due
// and those that weren't possible, so that it can't pass by drawing none.
import random
import ./model { Item, Shop, kind_count, random_shop }

data Tally { due: Int = 0, impossible: Int = 0 }

// Returns a shop whose work or switch is due to end now, with at most that many items waiting.
fn shop_about_to_overrun(edit rng: random.Rng, most_waiting: Int, has_stops: Bool) -> Shop {
  var shop = random_shop(edit rng)
  if has_stops { shop.book_drawn(edit rng, 80) }
  while shop.waiting.is_empty() {
    _ = shop.add(rng.below(kind_count), rng.below(9), rng.below(30))
  }

  shop.get_busy()
  for _ in 0..most_waiting - 1 {
    _ = shop.add(rng.below(kind_count), rng.below(9), rng.below(70))
  }

  shop.finish()
  shop
}

fn is_on_time(item: Item, starts: Map<Int, Int>) -> Bool {
  (starts.get(item.id) else panic("an item is missing")) <= item.latest_start
}

fn at_time(take shop: Shop, time: Int) -> Shop {
  shop.pass(time - shop.now)
  shop
}

fn starts_if_free(shop: Shop) -> Map<Int, Int> { shop.timed_from(shop.now, shop.order_if_free()) }

// The items that an overrun or a stop makes late take their turns in the last order. Each has to be
// rescued if some order does that, harms nobody, and leaves the earlier rescues in place. `shop` is
// from before it, and `ended` from after it, when the machine is free and goes on with `order`.
fn expect_rescues(shop: Shop, ended: Shop, order: [Item], edit tally: Tally) {
  end = ended.now
  expected = shop.projection()
  delayed = ended.timed_from(end, shop.order())
  starts = ended.timed_from(end, order)

  var limits = ended.limits(delayed)
  for item in shop.order() {
    if is_on_time(item, delayed) or not is_on_time(item, expected) { continue }
    var stricter = copy limits
    stricter[item.id] = item.latest_start
    if ended.can_meet(ended.waiting, stricter, end) {
      expect is_on_time(item, starts)
      limits = stricter
      tally.due += 1
    } else {
      tally.impossible += 1
    }
  }
}

test "an overrun leaves no item late that some order could rescue" {
  var rng = random.new(each(0..4)), tally = Tally {}
  has_stops = each(false, true)
  for _ in 0..100 {
    shop = shop_about_to_overrun(edit rng, 4 + rng.below(6), has_stops)
    for _ in 0..3 {
      ended = at_time(shop, shop.now + 1 + rng.below(15))
      expect_rescues(shop, ended, ended.order_if_free(), edit tally)
    }
  }

  expect tally.due >= 20 and tally.impossible >= 20
}

test "a new stop leaves no item late that some order could rescue, even during an overrun" {
  var rng = random.new(each(0..4)), tally = Tally {}
  overrun = each(0, 3)
  for _ in 0..100 {
    shop = shop_about_to_overrun(edit rng, 4 + rng.below(6), rng.below(2) == 0)
    for _ in 0..3 {
      var booked = at_time(shop, shop.now + overrun)
      booked.book(rng.below(50), 1 + rng.below(15))
      expect_rescues(shop, booked, booked.order(), edit tally)
      if overrun == 0 { continue }

      booked.pass(1 + rng.below(5))
      expect_rescues(shop, booked, booked.order_if_free(), edit tally)
    }
  }

  expect tally.due >= 20 and tally.impossible >= 20
}

// `shop` has just accepted an item, and `without` is the same shop before that. The item may only
// cost the others something if no order has room for it, and then it's rescued in its turn.
fn expect_turn_of_arrival(without: Shop, shop: Shop, end: Int, edit tally: Tally) {
  ended = at_time(shop, end)
  starts = starts_if_free(ended)
  var limits = without.limits(starts_if_free(at_time(without, end)))
  if not ended.can_meet(ended.waiting, limits, end) { return }
  for id, limit in limits { expect starts.get(id) is some(start) and start <= limit }

  arrival = shop.waiting.last() else panic("an item has just arrived")
  if not is_on_time(arrival, shop.projection()) { return }
  limits[arrival.id] = arrival.latest_start
  if not ended.can_meet(ended.waiting, limits, end) {
    tally.impossible += 1
    return
  }

  expect is_on_time(arrival, starts)
  if not is_on_time(arrival, ended.timed_from(end, shop.order())) { tally.due += 1 }
}

test "an arrival during an overrun costs nobody a rescue, and is then rescued if it can be" {
  var rng = random.new(each(0..4)), tally = Tally {}
  has_stops = each(false, true)
  for _ in 0..150 {
    var shop = shop_about_to_overrun(edit rng, 1 + rng.below(5), has_stops)
    shop.pass(1)
    end = shop.now + 4 + rng.below(10)
    for _ in 0..4 {
      shop.pass(rng.below(2))
      without = copy shop
      if shop.add(rng.below(kind_count), rng.below(9), rng.below(60)) {
        expect_turn_of_arrival(without, shop, end, edit tally)
      }
    }
  }

  expect tally.due >= 5 and tally.impossible >= 5
}

// Each item that was on time before the overrun, or as it arrived, is on time unless no order does
// that without harm to the others.
fn expect_no_rescue_left(shop: Shop, owed: Set<Int>, edit tally: Tally) {
  starts = starts_if_free(shop)
  for item in shop.waiting {
    if not owed.has(item.id) or is_on_time(item, starts) { continue }
    var limits = shop.limits(starts)
    limits[item.id] = item.latest_start
    expect not shop.can_meet(shop.waiting, limits, shop.now)
    tally.impossible += 1
  }
}

test "a cancellation during an overrun leaves no item late that some order could rescue" {
  var rng = random.new(each(0..4)), tally = Tally {}
  has_stops = each(false, true)
  for _ in 0..400 {
    var shop = shop_about_to_overrun(edit rng, 3 + rng.below(4), has_stops)
    var owed = on_time_ids(shop)
    for _ in 0..rng.below(4) {
      shop.pass(1 + rng.below(3))
      if not shop.add(rng.below(kind_count), rng.below(9), rng.below(60)) { continue }
      arrival = shop.waiting[shop.waiting.size - 1]
      if is_on_time(arrival, shop.projection()) { owed.add(arrival.id) }
    }

    if shop.waiting.is_empty() { continue }
    shop.pass(1 + rng.below(8))
    was_on_time = on_time_ids(shop)
    shop.cancel([shop.waiting[rng.below(shop.waiting.size)].id])
    expect_no_rescue_left(shop, owed, edit tally)
    tally.due += on_time_ids(shop).intersection(owed).difference(was_on_time).size
  }

  expect tally.due >= 20 and tally.impossible >= 20
}

test "no mix of changes during an overrun leaves an item late that some order could rescue" {
  var rng = random.new(each(0..8)), tally = Tally {}
  for _ in 0..300 {
    var shop = shop_about_to_overrun(edit rng, 3 + rng.below(4), rng.below(2) == 0)
    owed = on_time_ids(shop)
    shop.pass(1 + rng.below(15))
    for _ in 0..6 {
      was_on_time = on_time_ids(shop)
      if shop.waiting.is_empty() { break }
      match rng.below(4) {
        0 if shop.waiting.size < 9 =>
          _ = shop.add(rng.below(kind_count), rng.below(9), rng.below(99))
        1 => shop.cancel([shop.waiting[rng.below(shop.waiting.size)].id])
        else => shop.book(rng.below(40), 1 + rng.below(15))
      }

      expect_no_rescue_left(shop, owed, edit tally)
      tally.due += on_time_ids(shop).intersection(owed).difference(was_on_time).size
      shop.pass(rng.below(2))
    }
  }

  expect tally.due >= 20 and tally.impossible >= 20
}

fn on_time_ids(shop: Shop) -> Set<Int> {
  starts = shop.projection()
  Set.of(shop.waiting.filter(item => is_on_time(item, starts)).map(item => item.id))
}

test "items that come and go during an overrun leave no trace on the order that follows it" {
  var rng = random.new(each(0..100))
  var shop = shop_about_to_overrun(edit rng, 2 + rng.below(12), each(false, true))
  undisturbed = copy shop
  for _ in 0..3 {
    shop.pass(1 + rng.below(3))
    _ = shop.add(rng.below(kind_count), rng.below(9), rng.below(60))
  }

  shop.cancel(shop.waiting[undisturbed.waiting.size..].map(item => item.id))
  end = shop.now + 1 + rng.below(5)
  expect at_time(shop, end).order_if_free() == at_time(undisturbed, end).order_if_free()
}
