// Long, tight batches, each built from an order that has everyone on time or just fails to. After
// every call that leaves somebody late, the model expects that no order would have done better.
import random
import ./model { Item, Shop, kind_count, random_shop }

// Shuffles the batch, but keeps the order within each kind.
fn shuffled(edit rng: random.Rng, batch: [Item]) -> List<Item> {
  var kinds = batch.map(item => item.kind), rest = copy batch
  if rng.below(2) == 0 { kinds.sort() } else { rng.shuffle(edit kinds) }
  kinds.map(kind => {
    rest.remove(rest.find_where(item => item.kind == kind) else panic("an item is missing"))
  })
}

fn add(edit shop: Shop, item: Item) -> Bool {
  shop.add(item.kind, item.work, item.latest_start - shop.now)
}

// Each action ends up to that much early or late.
fn drain(edit rng: random.Rng, edit shop: Shop, most_error: Int) {
  while not shop.waiting.is_empty() {
    shop.finish()
    shop.pass(rng.below(2 * most_error + 1) - most_error)
    _ = shop.next()
  }
}

test "a batch that can be on time is accepted and served on time, whatever the table" {
  var rng = random.new(each(0..12))
  var shop = random_shop(edit rng)
  if each(false, true) { shop.book_drawn(edit rng, 800) }
  batch = shop.draw_batch(edit rng, each(12, 30, 100), 0, rng.below(30))
  for item in shuffled(edit rng, batch) {
    expect add(edit shop, item) and not shop.shows_anyone_late()
  }

  while not shop.waiting.is_empty() {
    shop.finish()
    if shop.next() is some(item) { expect shop.now <= item.latest_start }
  }
}

test "nobody is left late who needn't be, as work ends early and late" {
  var rng = random.new(each(0..60))
  var shop = random_shop(edit rng)
  if each(false, true) { shop.book_drawn(edit rng, 300) }
  batch = shop.draw_batch(edit rng, 10 + rng.below(25), rng.below(12) - 6, rng.below(20))
  for item in shuffled(edit rng, batch) { _ = add(edit shop, item) }
  drain(edit rng, edit shop, 3)
}

test "nobody is left late who needn't be, as a batch arrives during an overrun" {
  var rng = random.new(each(0..60))
  var shop = random_shop(edit rng)
  expect shop.add(0, 5, 0) and shop.next() is not none
  if each(false, true) { shop.book_drawn(edit rng, 300) }

  batch = shop.draw_batch(edit rng, 10 + rng.below(20), rng.below(12), rng.below(20))
  overrun_from = rng.below(batch.size)
  for i, item in shuffled(edit rng, batch) {
    if i == overrun_from { shop.pass(6) }
    if i > overrun_from { shop.pass([-2, 0, 0, 1, 2][rng.below(5)]) }
    _ = add(edit shop, item)
  }

  shop.pass(rng.below(3))
  _ = shop.next()
  drain(edit rng, edit shop, 1)
}

test "a batch that can be on time around some stops is, if they're booked after it" {
  var rng = random.new(each(0..40))
  var shop = random_shop(edit rng)
  expect shop.add(0, 5, 0) and shop.next() is not none
  shop.pass(each(5, 6))  // The second is an overrun.

  var stopping = copy shop, same_draws = copy rng
  stopping.book_drawn(edit rng, 400)
  batch = stopping.draw_batch(edit rng, 10 + rng.below(40), 0, rng.below(20))
  for item in shuffled(edit rng, batch) { expect add(edit shop, item) }
  shop.book_drawn(edit same_draws, 400)
  expect not shop.shows_anyone_late()
}

// There's no way back to kind 0, so its items have to go ahead of all the others. They come last.
test "an arrival that has to go first is accepted if some order has everyone on time" {
  var rng = random.new(each(0..150)), listed = Map<(Int, Int), Int>()
  for from in 0..kind_count {
    for to in 1..kind_count {
      if from != to { listed[(from, to)] = 5 + rng.below(8) }
    }
  }

  var shop = Shop.new(listed, 0)
  expect shop.add(0, 5, 0) and shop.next() is not none
  overrun = each(0, 1)
  batch = shop.draw_batch(edit rng, 30, overrun, rng.below(10))
  for item in shuffled(edit rng, batch.filter(item => item.kind != 0)) {
    expect add(edit shop, item)
  }

  shop.finish()
  shop.pass(overrun)
  for item in batch.filter(item => item.kind == 0) {
    expect add(edit shop, item) and not shop.shows_anyone_late()
  }
}

test "a batch that can be on time is, once the items that were mixed in with it are cancelled" {
  var rng = random.new(each(0..15))
  var shop = random_shop(edit rng)
  expect shop.add(0, 5, 0) and shop.next() is not none
  if each(false, true) { shop.book_drawn(edit rng, 800) }

  overrun = each(0, 1)
  shop.finish()
  var ended = copy shop
  ended.pass(overrun)
  batch = ended.draw_batch(edit rng, [12, 30, 100][rng.below(3)], 0, rng.below(20))
  var extras = List<Int>()
  for i, item in shuffled(edit rng, batch) {
    if i == batch.size / 2 { shop.pass(overrun) }
    _ = add(edit shop, item)
    if rng.below(5) == 0 and shop.add(item.kind, rng.below(20), rng.below(100)) {
      extras.push(shop.waiting[shop.waiting.size - 1].id)
    }
  }

  shop.cancel(extras)
  expect not shop.shows_anyone_late()
}

// The model weighs the order against those that start the rush item as early as can be.
test "a rush item is no later than is worth it, behind a batch that can be on time" {
  var rng = random.new(each(0..40))
  var shop = random_shop(edit rng)
  expect shop.add(0, 5, 0) and shop.next() is not none
  if each(false, true) { shop.book_drawn(edit rng, 800) }

  rush_kind = rng.below(kind_count)
  batch = shop.draw_batch(edit rng, [12, 30, 40, 99][rng.below(4)], rng.below(20), rng.below(30))
  others_of_its_kind = batch.filter(item => item.kind == rush_kind).first_items(rng.below(4))
  for item in shuffled(edit rng, batch) {
    if item.kind != rush_kind or others_of_its_kind.has(item) { expect add(edit shop, item) }
  }

  for time in [5, 6, 7 + rng.below(20)] {
    var rushed = copy shop
    rushed.pass(time)
    _ = rushed.add(rush_kind, rng.below(9), rng.below(10) - 5)
    _ = rushed.next()
  }
}
