// A slow, plain account of the spec, which shares no code with the package. It watches a queue
// through its public calls, and expects every rule after each one. Times are in minutes.
import changeovers { Queue, Switch }
import random
import ./paint { at }

pub const kind_count = 4

pub data Item { id: Int, kind: Int, work: Int, arrival: Int, latest_start: Int }

// `starts` has each item's start by its id.
pub fn Item.is_on_time_in(self, starts: Map<Int, Int>) -> Bool {
  (starts.get(@id) else panic("an item is missing")) <= @latest_start
}

// What the machine was last told to do.
type Doing =
  | nothing(Run?)        // It idles, or has no orders. There's no run unless an item was last.
  | working(Int)         // This is the item's work time.
  | switching(Int, Int)  // This is when it began, and its listed time.
  | waiting(Wait)

data Run { ended: Int, last_work: Int }

// If it's an item and not a switch that has to wait, `gap` is when that fits.
data Wait { until: Int, gap: Int?, run: Run? }

// The order that the machine was to go on with, and when.
data Expected { order: List<Item>, free_at: Int }

pub type Shop {
  queue: Queue<Int, Item>,
  listed: Map<(Int, Int), Int>,
  quickest: Map<(Int, Int), Int>,
  max_idle: Int,
  pub readonly now: Int = 0,

  // The items.
  pub readonly waiting: List<Item> = [],  // in order of arrival
  cutoffs: List<Int> = [],                // by id
  put_off: Set<Int> = Set(),              // The items with these ids may hold their places.

  // The stops.
  pub readonly stop_count: Int = 0,
  stopped: Set<Int> = Set(),  // Each minute of each stop is here.

  // The machine.
  kind: Int = 0,
  doing: Doing = :nothing(none),
  free_at: Int = Int.min_value(),
  before_overrun: Expected? = none,  // It's kept from the first change during an overrun.
}

fn Shop.is_busy(self) -> Bool { @doing is :working(_) | :switching(_, _) }

// An arrival, a cancellation or a new stop ends an idle or a wait.
fn Shop.is_resting(self) -> Bool { @doing is :nothing(some(_)) | :waiting(_) }

fn Shop.has_overrun_change(self) -> Bool { @before_overrun is not none }

// An overrun that a change has seen goes on, even if the clock is set back.
fn Shop.has_run_over(self) -> Bool { @is_busy() and (@now > @free_at or @has_overrun_change()) }

// Returns the time from which the order is shown. A switch can't end early, but work can.
fn Shop.shown_free_at(self) -> Int {
  if @doing is :working(_) and @has_run_over() { @now } else { max(@now, @free_at) }
}

// Returns the time from which it would be shown after a change.
fn Shop.free_at_if_changed(self) -> Int {
  if @is_resting() { @now } else { @shown_free_at() }
}

// Returns what was expected, if work or a switch has run over. `order` is the one that's shown.
fn Shop.expected_if_overrun(self, order: [Item]) -> Expected? {
  if @has_run_over() { @before_overrun else Expected { order, free_at: @free_at } } else { none }
}

// Notes an arrival, a cancellation or a new stop that has just been accepted. `order` is the one
// that was shown before it.
fn Shop.note_change(edit self, order: [Item]) {
  @before_overrun = if @waiting.is_empty() { none } else { @expected_if_overrun(order) }
  if edit @doing is :waiting(wait) { wait.until = @now }
}

// Returns the run that the machine is in, if it's free now.
fn Shop.run_if_free(self) -> Run? {
  run = match @doing {
    :nothing(last) => try last
    :working(work) => Run { ended: @now, last_work: work }
    :switching(_, _) => return none
    :waiting(wait) => try wait.run
  }

  Run { ..run, ended: min(run.ended, @now) }  // The clock may have been set back.
}

fn minutes(moment: Moment) -> Int { (moment - at(0)) / 1m }

pub fn Shop.new(take listed: Map<(Int, Int), Int>, max_idle: Int) -> Shop {
  var quickest = copy listed
  for kind in 0..kind_count { quickest[(kind, kind)] = 0 }
  for _ in 0..kind_count {
    for (from, via), first in copy quickest {
      for to in 0..kind_count {
        second = listed.get((via, to)) else continue
        if quickest.get((from, to)) is some(known) and known <= first + second { continue }
        quickest[(from, to)] = first + second
      }
    }
  }

  var switches = List.filled_by(kind_count, kind => Switch { from: kind, to: kind, time: 0s })
  for (from, to), time in listed { switches.push(Switch { from, to, time: time * 1m }) }
  Shop { queue: Queue<Int, Item>.new(switches, 0, max_idle * 1m), listed, quickest, max_idle }
}

// A switch is forbidden one time in four, so some tables have detours and some have dead ends.
pub fn random_shop(edit rng: random.Rng) -> Shop {
  var listed = Map<(Int, Int), Int>()
  for from in 0..kind_count {
    for to in 0..kind_count {
      if from != to and rng.below(4) > 0 { listed[(from, to)] = rng.below(13) }
    }
  }

  Shop.new(listed, rng.below(13))
}

// A switch only gets on in the minutes outside the stops.
fn Shop.switch_end(self, begin: Int, time: Int) -> Int {
  if @stopped.is_empty() { return begin + time }
  var end = begin
  for _ in 0..time {
    while @stopped.has(end) { end += 1 }
    end += 1
  }

  end
}

// Work needs all its minutes to be outside the stops, and so does the start of work that has none.
pub fn Shop.first_fit(self, ready: Int, work: Int) -> Int {
  if @stopped.is_empty() { return ready }
  var start = ready, minute = ready
  while minute < start + max(work, 1) {
    if @stopped.has(minute) { start = minute + 1 }
    minute += 1
  }

  start
}

// Returns when that work would start on a machine that's set for `from`, and free at that time.
fn Shop.start_after(self, from: Int, free_at: Int, kind: Int, work: Int) -> Int? {
  @first_fit(@switch_end(free_at, try @quickest.get((from, kind))), work)
}

// Returns when each item would start in that order, or none if it needs a forbidden switch.
fn Shop.starts(self, order: [Item]) -> List<Int>? { @starts_from(@shown_free_at(), order) }

fn Shop.starts_from(self, free_at: Int, order: [Item]) -> List<Int>? {
  var starts = List<Int>(), kind = @kind, time = free_at
  for item in order {
    time = try @start_after(kind, time, item.kind, item.work)
    starts.push(time)
    time += item.work
    kind = item.kind
  }

  starts
}

pub fn Shop.order(self) -> List<Item> { @queue.order(at(@now)).map(slot => slot.item) }

// Returns each item's projected start by its id, and expects the projection to be true.
pub fn Shop.projection(self) -> Map<Int, Int> {
  slots = @queue.order(at(@now))
  order: List<Item> = slots.map(slot => slot.item)
  expect @queue.size() == @waiting.size
  expect order.sorted_by(item => item.kind) == @waiting.sorted_by(item => item.kind)
  expect @starts(order) == slots.map(slot => minutes(slot.start))
  for slot in slots {
    expect slot.kind == slot.item.kind
    expect slot.lateness == max(minutes(slot.start) - slot.item.latest_start, 0) * 1m
  }

  Map.of(slots, slot => (slot.item.id, minutes(slot.start)))
}

pub fn Shop.on_time_ids(self) -> Set<Int> {
  starts = @projection()
  Set.of(@waiting.filter(item => item.is_on_time_in(starts)).map(item => item.id))
}

fn Shop.expect_no_harm_since(self, before: Map<Int, Int>) {
  after = @projection()
  for item in @waiting {
    was = before.get(item.id) else continue
    start = after.get(item.id) else panic("an item is missing")
    expect start <= @limit(item, was)
  }
}

// Returns how far an item that's projected for `start` may be put back.
fn Shop.limit(self, item: Item, start: Int) -> Int {
  if start <= item.latest_start { item.latest_start } else { max(start, @cutoffs[item.id]) }
}

// An item with no work time waits for each earlier one whose cutoff had passed as it arrived.
fn Shop.has_to_wait(self, item: Item, others: [Item]) -> Bool {
  item.work == 0 and others.any(other => other.id < item.id and @cutoffs[other.id] < item.arrival)
}

pub fn Shop.pass(edit self, time: Int) { @now += time }

// Returns items in an order that the table allows, in short runs. Each is due that long after its
// start in that order, and up to `spread` later.
pub fn Shop.draw_batch(
  self,
  edit rng: random.Rng,
  size: Int,
  slack: Int,
  spread: Int,
) -> List<Item> {
  var batch = List<Item>(), kind = @kind, time = max(@now, @free_at)
  for id in 0..size {
    to = rng.below(kind_count)
    if rng.below(2) == 0 and @quickest.get((kind, to)) is some(switch_time) {
      time = @switch_end(time, switch_time)
      kind = to
    }

    work = rng.below(9)
    time = @first_fit(time, work)
    latest_start = time + slack + rng.below(spread + 1)
    batch.push(Item { id, kind, work, arrival: @now, latest_start })
    time += work
  }

  batch
}

// Waits until the machine has done what it was last told to.
pub fn Shop.finish(edit self) {
  @now = max(@now, if @doing is :waiting(wait) { wait.until } else { @free_at })
}

// Asks for actions until one starts an item or a switch, since only those can run over.
pub fn Shop.get_busy(edit self) {
  _ = @next()
  while @doing is :waiting(_) {
    @finish()
    _ = @next()
  }
}

// Returns false if the item is refused.
pub fn Shop.add(edit self, kind: Int, work: Int, slack: Int) -> Bool {
  item = Item { id: @cutoffs.size, kind, work, arrival: @now, latest_start: @now + slack }
  before = @projection()
  order = @order()
  offered = @last_offer(item)
  @queue.add(item, kind, work * 1m, at(item.latest_start), at(@now)) catch refusal {
    expect refusal == if offered is none { :unreachable } else { :no_room }
    expect @projection() == before
    if refusal == :no_room { @expect_no_room_for(item) }
    return false
  }

  wait = (offered else panic("an item with no place was accepted")) - @now
  @cutoffs.push(max(item.latest_start, @now) + 2 * wait)

  // An idle or a wait is over, and an empty machine has had nothing to do until now.
  if @is_resting() or (@waiting.is_empty() and not @is_busy()) { @free_at = @free_at_if_changed() }
  @waiting.push(item)
  @note_change(order)
  @expect_no_harm_since(before)
  if @shows_anyone_late() {
    expect not @can_all_be_on_time(@waiting, @kind, @shown_free_at())
    @expect_earliest_start_weighed(item)
  }

  true
}

// If the new item is late, the order weighs no more than any that starts it as early as it can with
// the others on time, unless that's past its cutoff.
fn Shop.expect_earliest_start_weighed(self, item: Item) {
  slots = @queue.order(at(@now))
  if slots.any(slot => slot.item == item and slot.lateness == 0s) { return }

  var too_soon = item.latest_start, start = @cutoffs[item.id]
  var end = @soonest_end_if_due(item, start) else return
  while too_soon + 1 < start {
    middle = (too_soon + start) / 2
    if @soonest_end_if_due(item, middle) is some(later_end) {
      start = middle
      end = later_end
    } else {
      too_soon = middle
    }
  }

  last = slots[slots.size - 1]
  shown = @weight(minutes(last.start) + last.item.work, slots.sum(slot => slot.lateness / 1m))
  expect shown <= @weight(end, start - item.latest_start)
}

fn Shop.soonest_end_if_due(self, item: Item, latest_start: Int) -> Int? {
  items = @waiting.map(other => if other == item { Item { ..item, latest_start } } else { other })
  @soonest_end(items, @kind, @shown_free_at())
}

// Every order has the same work, so one that ends later has lost that much more, outside the stops.
fn Shop.weight(self, end: Int, lateness: Int) -> Int {
  15 * (end - @stopped.count(minute => minute < end)) + lateness
}

// Books a stop that begins after that many minutes, which may be negative.
pub fn Shop.book(edit self, delay: Int, length: Int) {
  (begin, end) = (@now + delay, @now + delay + length)
  before = @projection()
  order = @order()
  holding = if @put_off.is_empty() { none } else { copy self }
  @queue.book_stop(at(begin), at(end), at(@now)) catch refusal {
    expect if end <= begin {
      refusal == :no_length
    } else {
      refusal == :already_over and end <= @now
    }

    expect @projection() == before
    return
  }

  expect end > begin and end > @now
  @stop_count += 1
  for minute in max(begin, @now)..end { @stopped.add(minute) }
  if holding is some(earlier) { @end_holds_in_cut_gaps(earlier) }
  if @doing is :switching(began, time) { @free_at = @switch_end(began, time) }
  if @is_resting() { @free_at = min(@free_at, @now) }
  @note_change(order)

  // The stop may harm anyone, but the new order may not add to that.
  @expect_no_harm_since(@timed_from(@shown_free_at(), order))
  if @shows_anyone_late() {
    expect not @can_all_be_on_time(@waiting, @kind, @shown_free_at())
  }
}

// Books stops at drawn times, from now until that many minutes have passed.
pub fn Shop.book_drawn(edit self, edit rng: random.Rng, period: Int) {
  var delay = rng.below(30)
  while delay < period {
    length = 1 + rng.below(15)
    @book(delay, length)
    delay += length + rng.below(50)
  }
}

// Cancels the items that have those ids, whether they're waiting or not.
pub fn Shop.cancel(edit self, ids: [Int]) {
  unchanged = copy @queue
  order = @order()
  before = @timed_from(@free_at_if_changed(), order)
  cancelled = @queue.cancel(item => ids.has(item.id), at(@now))
  expect cancelled == @waiting.filter(item => ids.has(item.id))
  if cancelled.is_empty() {
    expect @queue == unchanged
    return
  }

  @waiting.retain(item => not ids.has(item.id))
  if not @is_busy() { @free_at = @free_at_if_changed() }
  @note_change(order)

  // Nobody loses by it. Outside an overrun, whoever gets on time by moving up stays so.
  @expect_no_harm_since(before)
  if not @has_overrun_change() {
    @expect_no_harm_since(@timed_from(@shown_free_at(), order.filter(item => not ids.has(item.id))))
  }

  if @shows_anyone_late() {
    expect not @can_all_be_on_time(@waiting, @kind, @shown_free_at())
  }
}

// Cancels each waiting item with a chance of one in that many.
pub fn Shop.cancel_drawn(edit self, edit rng: random.Rng, odds: Int) {
  @cancel(@waiting.filter(_ => rng.below(odds) == 0).map(item => item.id))
}

// An item that the table has a place for is only refused if it has to go ahead of others, and no
// order has time for that without passing one that holds its place. In a long queue, the search may
// miss an order in which somebody's late.
fn Shop.expect_no_room_for(self, item: Item) {
  expect @starts(@order() + [item]) is none

  free_at = @free_at_if_changed()
  expect not @can_all_be_on_time(@waiting + [item], @kind, free_at)
  if @waiting.size >= 9 { return }

  order = if @has_run_over() { @order_if_free() } else { @order() }
  limits = @limits(@timed_from(free_at, order))
  expect not @can_meet(@waiting + [item], limits, free_at, @kept_behind(order, item))
}

// Returns the pairs of ids in which the first has to stay behind the second, as that one holds its
// place. For an arrival that can't go at the back, that only counts once the cutoff has passed.
fn Shop.kept_behind(self, order: [Item], arrival: Item) -> Set<(Int, Int)> {
  var pairs = Set<(Int, Int)>()
  for place, item in order {
    cutoff = @cutoffs[item.id]
    if not @put_off.has(item.id) or cutoff >= @now { continue }
    if order[..place + 1].any(other => @is_too_long(other.work, cutoff)) { continue }
    for behind in order[place + 1..] + [arrival] { pairs.add((behind.id, item.id)) }
  }

  pairs
}

// Returns whether the work fits no gap from then until the last stop, or no stop is left.
fn Shop.is_too_long(self, work: Int, since: Int) -> Bool {
  last_stopped = @stopped.keys().max() else return true
  last_stopped < @free_at_if_changed() or @first_fit(since, work) > last_stopped
}

// An overrun has just ended. It has put off each item that's now later than `expected_starts`, past
// its cutoff and behind a stop. The model has no exception for one that loses over a week.
fn Shop.begin_holds(edit self, expected_starts: Map<Int, Int>, due: Int) {
  first_stopped = @stopped.keys().filter(minute => minute >= due).min() else {
    @put_off.clear()
    return
  }

  for id, start in @projection() {
    if start <= @cutoffs[id] {
      @put_off.swap_remove(id)
    } else if expected_starts.get(id) is some(was) and start > max(was, first_stopped) {
      @put_off.add(id)
    }
  }
}

// `before` is the shop from just before a new stop. If that has left no part of an item's gap long
// enough, neither it nor those behind it hold their places.
fn Shop.end_holds_in_cut_gaps(edit self, before: Shop) {
  order = before.order()
  free_at = before.free_at_if_changed()
  starts = before.timed_from(free_at, order)
  minutes_stopped = before.stopped.keys()
  first_cut = order.find_where(item => {
    start = starts.get(item.id) else panic("an item is missing")
    gap_begin = minutes_stopped.filter(minute => minute < start).max().map(last => last + 1)
    gap_end = minutes_stopped.filter(minute => minute >= start).min() else return false
    @first_fit(gap_begin else free_at, item.work) > gap_end
  })

  for item in order[first_cut else order.size..] { @put_off.swap_remove(item.id) }
}

// Returns whether the machine has waited for the first item's gap, and is asked too late for it.
fn Shop.has_missed_gap(self) -> Bool {
  :waiting(wait) = @doing else return false
  first = @order().first() else return false
  wait.gap is some(gap) and gap < @now and @first_fit(@now, first.work) > @now
}

// Returns the start that a new item would get as far back as the table allows.
fn Shop.last_offer(self, item: Item) -> Int? {
  order = @order()
  for place in reverse 0..=order.size {
    var longer = copy order
    longer.insert(place, item)
    if @starts_from(@free_at_if_changed(), longer) is some(starts) { return starts[place] }
  }

  none
}

// Asks for the next action, and takes it. Returns the item, if it starts one.
pub fn Shop.next(edit self) -> Item? {
  if @doing is :switching(_, _) and @now < @free_at {
    before = @projection()
    expect @queue.next(at(@now)) == :busy(at(@free_at))
    expect @projection() == before
    return none
  }

  shown = @projection()

  // The machine is free now, even if the projection expected it to be busy for longer.
  before = @timed_from(@now, @order())
  expected = @expected_if_overrun(@order())
  expected_starts =
    expected.map(plan => @timed_from(plan.free_at, plan.order.filter(item => @waiting.has(item))))
  had_overrun_change = @before_overrun.take() is not none
  if @has_missed_gap() { @put_off.clear() }
  run = @run_if_free()
  @doing = :nothing(run)
  @free_at = @now

  waiting_before = copy @waiting
  kind_before = @kind
  var started: Item? = none
  match @queue.next(at(@now)) {
    :start(item) => {
      first = @waiting.find_where(other => other.kind == @kind) else panic("it's of the wrong kind")
      expect @waiting.remove(first) == item
      expect not @has_to_wait(item, @waiting) and @first_fit(@now, item.work) == @now
      if before.get(item.id) is some(was) { expect @now <= was }
      @free_at = @now + item.work
      @doing = :working(item.work)
      started = item
    }
    :switch(kind, until) => {
      time = @listed.get((@kind, kind)) else panic("the switch is forbidden")
      expect kind != @kind and not @waiting.is_empty() and not @stopped.has(@now)
      expect @idle_end() is none
      @kind = kind
      @free_at = @switch_end(@now, time)
      expect until == at(@free_at)
      @doing = :switching(@now, time)
    }
    :idle(until) => {
      expect @idle_end().map(end => at(end)) == until
      @free_at = minutes(until)
      expect run is some(last) and @now < @free_at <= last.ended + @max_idle
      expect not @waiting.is_empty() and @waiting.all(item => item.kind != @kind)
      expect @queue.order(at(@now)).all(slot => slot.lateness == 0s)
    }
    :wait(until) => {
      first = @order()[0]
      work = if first.kind == @kind { first.work } else { 0 }
      expect until > at(@now) and until == at(@first_fit(@now, work))
      gap = if first.kind == @kind { minutes(until) } else { none }
      @doing = :waiting(Wait { until: minutes(until), gap, run })
    }
    :busy(_) => panic("no switch is under way")
    :empty => expect @waiting.is_empty()
  }

  // After a change during an overrun, only an idle moves an item from the start that was shown.
  if had_overrun_change and @doing is not :nothing(_) {
    var followed = @projection()
    if started is some(item) { followed[item.id] = @now }
    expect followed == shown
  }

  @expect_no_harm_since(before)
  if @shows_anyone_late() or (started is some(item) and @now > item.latest_start) {
    expect not @can_all_be_on_time(waiting_before, kind_before, @now)
  }

  if expected is some(plan) and expected_starts is some(starts) {
    @begin_holds(starts, plan.free_at)
  }

  started
}

pub fn Shop.shows_anyone_late(self) -> Bool {
  @queue.order(at(@now)).any(slot => slot.lateness > 0s)
}

fn Shop.can_all_be_on_time(self, items: [Item], from: Int, free_at: Int) -> Bool {
  @soonest_end(items, from, free_at) is not none
}

// Returns the soonest end of any order that starts all the items on time. They're listed as they
// arrived. Of the orders that have done the same items and end in the same kind, only the soonest
// has to go on.
fn Shop.soonest_end(self, items: [Item], from: Int, free_at: Int) -> Int? {
  by_kind = List.filled_by(kind_count, kind => items.filter(item => item.kind == kind))
  var soonest = Map.of_pairs([((List.filled(kind_count, 0), from), free_at)])
  for _ in items {
    var longer = Map<(List<Int>, Int), Int>()
    for (done, last_kind), time in soonest {
      rest = List.filled_by(kind_count, kind => by_kind[kind][done[kind]..])
      if rest.any(of_kind => of_kind.any(item => item.latest_start < time)) { continue }
      for kind, of_kind in rest {
        item = of_kind.first() else continue
        start = @start_after(last_kind, time, kind, item.work) else continue
        if start > item.latest_start or rest.any(others => @has_to_wait(item, others)) { continue }

        var more = copy done
        more[kind] += 1
        edit end = longer.get_or_insert((more, kind), start + item.work)
        end = min(end, start + item.work)
      }
    }

    soonest = longer
  }

  soonest.values().min()
}

// Returns how long the machine should idle, now that the order begins with another kind.
fn Shop.idle_end(self) -> Int? {
  Run { ended, last_work } = try @run_if_free()
  if @waiting.any(item => item.kind == @kind) { return none }

  order = @order()
  var end = ended + @max_idle
  if @quickest.get((@kind, order[0].kind)) is some(away)
      and @quickest.get((order[0].kind, @kind)) is some(back) {
    end = min(end, ended + away + back)
  }

  // Each minute of the idle is outside the stops, and leaves time for one more item like the last.
  var until = @now
  while until < end and not @stopped.has(until) {
    starts = @timed_from(@first_fit(until + 1, last_work) + last_work, order)
    if order.any(item => starts.get(item.id) is some(start) and start > item.latest_start) {
      if @is_only_just_late(until, last_work, order) { return none }
      break
    }

    until += 1
  }

  if until > @now { until } else { none }
}

// Returns whether an idle could last until any time short of the minute after that one. The model
// counts in half minutes to see, by doubling every time.
fn Shop.is_only_just_late(self, until: Int, last_work: Int, order: [Item]) -> Bool {
  var halves = Shop { ..self, stopped: Set() }
  for minute in @stopped { halves.stopped.extend([2 * minute, 2 * minute + 1]) }
  for _, edit time in halves.quickest { time *= 2 }
  doubled = order.map(item => Item { ..item, work: 2 * item.work })
  free_at = halves.first_fit(2 * until + 1, 2 * last_work) + 2 * last_work
  starts = halves.timed_from(free_at, doubled)
  order.all(item => starts.get(item.id) is some(start) and start <= 2 * item.latest_start)
}

// Tries every order of `rest` after `order`. Returns the earliest end of any in which nobody's
// late.
pub fn Shop.best_punctual_end(self, order: [Item], rest: [Item]) -> Int? {
  starts = try @starts(order)
  if order.last() is some(last) {
    if starts[order.size - 1] > last.latest_start { return none }
    if rest.is_empty() { return starts[order.size - 1] + last.work }
  }

  var ends = List<Int>()
  for kind in 0..kind_count {
    first = rest.find_where(item => item.kind == kind) else continue
    var others = copy rest
    item = others.remove(first)
    if @best_punctual_end(order + [item], others) is some(end) { ends.push(end) }
  }

  ends.min()
}

// Returns each item's start by its id, if the machine did them in that order from that time.
pub fn Shop.timed_from(self, free_at: Int, order: [Item]) -> Map<Int, Int> {
  starts = @starts_from(free_at, order) else panic("the order needs a forbidden switch")
  Map.of_pairs(List.filled_by(order.size, i => (order[i].id, starts[i])))
}

// Returns how far each waiting item may be put back from these starts, by its id.
pub fn Shop.limits(self, starts: Map<Int, Int>) -> Map<Int, Int> {
  Map.of(@waiting, item => {
    (item.id, @limit(item, starts.get(item.id) else panic("an item is missing")))
  })
}

// Returns the order that the machine would go on with if it were free now.
pub fn Shop.order_if_free(self) -> List<Item> {
  var queue = copy @queue, order = List<Item>()
  if queue.next(at(@now)) is :start(item) { order.push(item) }
  for slot in queue.order(at(@now)) { order.push(slot.item) }
  order
}

// Tries every order of the items, which are listed as they arrived. Returns whether there's one
// that starts each by its limit, if it has one, on a machine that's free at that time. In each pair
// of ids in `kept_behind`, the first has to start after the second.
pub fn Shop.can_meet(
  self,
  items: [Item],
  limits: Map<Int, Int>,
  free_at: Int,
  kept_behind: Set<(Int, Int)> = Set(),
) -> Bool {
  @can_meet_from(@kind, free_at, items, limits, kept_behind)
}

fn Shop.can_meet_from(
  self,
  from: Int,
  free_at: Int,
  rest: [Item],
  limits: Map<Int, Int>,
  kept_behind: Set<(Int, Int)>,
) -> Bool {
  if rest.is_empty() { return true }
  for kind in 0..kind_count {
    first = rest.find_where(item => item.kind == kind) else continue
    var others = copy rest
    item = others.remove(first)
    start = @start_after(from, free_at, kind, item.work) else return false
    if limits.get(item.id) is some(limit) and start > limit { return false }
    if @has_to_wait(item, others) { continue }
    if others.any(other => kept_behind.has((item.id, other.id))) { continue }
    if @can_meet_from(kind, start + item.work, others, limits, kept_behind) { return true }
  }

  false
}
