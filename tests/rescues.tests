// A rescue has to be made whenever some order allows it. With up to nine items waiting the search
// is exact, so these compare it with trying every order. Each test counts the rescues that were due
// and those that weren't possible, so that it can't pass by drawing none.
import random
import ./model { Item, Shop, kind_count, random_shop }

data Tally { due: Int = 0, impossible: Int = 0 }

// Returns a shop whose work or switch is due to end now, with at most that many items waiting.
fn shop_about_to_overrun(edit rng: random.Rng, most_waiting: Int) -> Shop {
  var shop = random_shop(edit rng)
  while shop.waiting.is_empty() {
    _ = shop.add(rng.below(kind_count), rng.below(9), rng.below(30))
  }

  _ = shop.next()
  for _ in 0..most_waiting - 1 {
    _ = shop.add(rng.below(kind_count), rng.below(9), rng.below(70))
  }

  shop.finish()
  shop
}

fn is_on_time(item: Item, starts: Map<Int, Int>) -> Bool {
  (starts.get(item.id) else panic("an item is missing")) <= item.latest_start
}

fn at_time(take shop: Shop, time: Int) -> Shop {
  shop.pass(time - shop.now)
  shop
}

fn starts_if_free(shop: Shop) -> Map<Int, Int> { shop.timed_from(shop.now, shop.order_if_free()) }

// The items that the overrun makes late take their turns in the last order. Each has to be rescued
// if some order does that, harms nobody, and leaves the earlier rescues in place.
fn expect_rescues(shop: Shop, end: Int, edit tally: Tally) {
  expected = shop.projection()
  ended = at_time(shop, end)
  delayed = ended.timed_from(end, shop.order())
  starts = starts_if_free(ended)

  var limits = ended.limits(delayed)
  for item in shop.order() {
    if is_on_time(item, delayed) or not is_on_time(item, expected) { continue }
    var stricter = copy limits
    stricter[item.id] = item.latest_start
    if ended.can_meet(ended.waiting, stricter, end) {
      expect is_on_time(item, starts)
      limits = stricter
      tally.due += 1
    } else {
      tally.impossible += 1
    }
  }
}

test "an overrun leaves no item late that some order could rescue" {
  var rng = random.new(each(0..4)), tally = Tally {}
  for _ in 0..100 {
    shop = shop_about_to_overrun(edit rng, 4 + rng.below(6))
    for _ in 0..3 {
      expect_rescues(shop, shop.now + 1 + rng.below(15), edit tally)
    }
  }

  expect tally.due >= 20 and tally.impossible >= 20
}

// `shop` has just accepted an item, and `without` is the same shop before that. The item may only
// cost the others something if no order has room for it, and then it's rescued in its turn.
fn expect_turn_of_arrival(without: Shop, shop: Shop, end: Int, edit tally: Tally) {
  ended = at_time(shop, end)
  starts = starts_if_free(ended)
  var limits = without.limits(starts_if_free(at_time(without, end)))
  if not ended.can_meet(ended.waiting, limits, end) { return }
  for id, limit in limits { expect starts.get(id) is some(start) and start <= limit }

  arrival = shop.waiting.last() else panic("an item has just arrived")
  if not is_on_time(arrival, shop.projection()) { return }
  limits[arrival.id] = arrival.latest_start
  if not ended.can_meet(ended.waiting, limits, end) {
    tally.impossible += 1
    return
  }

  expect is_on_time(arrival, starts)
  if not is_on_time(arrival, ended.timed_from(end, shop.order())) { tally.due += 1 }
}

test "an arrival during an overrun costs nobody a rescue, and is then rescued if it can be" {
  var rng = random.new(each(0..4)), tally = Tally {}
  for _ in 0..100 {
    var shop = shop_about_to_overrun(edit rng, 1 + rng.below(5))
    shop.pass(1)
    end = shop.now + 4 + rng.below(10)
    for _ in 0..4 {
      shop.pass(rng.below(2))
      without = copy shop
      if shop.add(rng.below(kind_count), rng.below(9), rng.below(60)) {
        expect_turn_of_arrival(without, shop, end, edit tally)
      }
    }
  }

  expect tally.due >= 5 and tally.impossible >= 5
}
