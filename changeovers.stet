// A queue that serves items in runs of the same kind, to save the time of switching between kinds.
//
// It reads no clock and never waits. You pass in the time, and it says what the machine should do.

pub module

import ./dispatcher { Dispatcher }
import ./plan { Job, one_job_for_each_ticket }
import ./routes { Routes, Span }
import ./stops { Stop }

// One row of the table. A switch that has no row is forbidden.
pub data Switch<Kind> { from: Kind, to: Kind, time: Duration }

// Why a queue couldn't be made. A number is the index of a row in the table.
pub type SetupError =
  | negative_max_idle
  | negative_time(Int)
  | switch_to_itself(Int)  // No such switch is ever made, so any time but 0s would go uncharged.
  | conflicting_time(Int)  // An earlier row gives the same switch another time.

SetupError is Shown {
  fn text(self) -> Text {
    match self {
      :negative_max_idle => "max_idle is negative"
      :negative_time(row) => "the switch at index {row} has a negative time"
      :switch_to_itself(row) => "the switch at index {row} takes time, but doesn't change the kind"
      :conflicting_time(row) => "the switch at index {row} is already listed with another time"
    }
  }
}

pub type Refusal = dispatcher.Refusal

// Why a stop wasn't booked. A refusal changes nothing.
pub type StopRefusal =
  | no_length     // It doesn't end after it begins.
  | already_over  // It doesn't end after now.

StopRefusal is Shown {
  fn text(self) -> Text {
    match self {
      :no_length => "the stop doesn't end after it begins"
      :already_over => "the stop is already over"
    }
  }
}

// What the machine should do now. Each Moment is when to call `next` again.
pub type Action<Kind, Item> =
  | start(Item)  // Work on this item, which has left the queue.
  | switch(Kind, Moment)  // Switch to this kind.
  | idle(Moment)  // Wait for more of the same kind. If you add, cancel or book, ask again then.
  | wait(Moment)  // A stop is in the way. If you add, cancel or book, ask again then.
  | busy(Moment)  // The last switch hasn't had its full time yet.
  | empty  // Nothing is waiting.

// An item's place in the projected order. Its lateness is 0s if it's on time.
pub data Slot<Kind, Item> { item: read Item, kind: Kind, start: Moment, lateness: Duration }

pub type Queue<Kind: Key + Copy + Owned, Item: Owned> {
  dispatcher: Dispatcher,
  kinds: List<Kind>,
  kind_numbers: Map<Kind, Size>,
  items: Map<Int, Item>,
}
  // Each kind has one number, and each number one kind.
  claim @dispatcher.routes.kind_count() == @kinds.size and @dispatcher.plan.kind < @kinds.size
  claim every number, kind in @kinds { @kind_numbers.get(kind) == number }
  claim every kind, number in @kind_numbers { @kinds.get(number) == kind }
  // Each waiting item has one job in the plan, and each job has its item.
  claim @items.size == @dispatcher.plan.jobs.size
  claim every job in @dispatcher.plan.jobs { @items.has(job.ticket) and job.kind < @kinds.size }
  claim every ticket, _ in @items { @dispatcher.plan.jobs.any(job => job.ticket == ticket) }
  claim every pub method {
    identical(@dispatcher.routes, old @dispatcher.routes)
      and identical(@kind_numbers, old @kind_numbers)
      and @dispatcher.max_idle == old @dispatcher.max_idle
  }

// Makes an empty queue, for a machine that's set for `kind`. When a run has nothing left, the
// machine may idle for up to `max_idle` in case more of that kind arrives. With 0s it never does.
pub fn Queue.new(switches: [Switch<Kind>], kind: Kind, max_idle: Duration) -> Queue<Kind, Item>
    fails SetupError {
  claim if succeeds {
    result.size() == 0
      and result.is_set_for(kind)
      and result.dispatcher.max_idle == max_idle
      and result.dispatcher.plan.stops.list.is_empty()
  }

  // The queue's table has each of the user's switches with its time, and has no others.
  claim if succeeds {
    every switch in switches { result.listed_time(switch.from, switch.to) == switch.time }
  }

  claim if succeeds {
    every from in result.kinds {
      every to in result.kinds {
        result.listed_time(from, to) is none
          or any switch in switches { switch.from == from and switch.to == to }
      }
    }
  }

  patience = Span.of(max_idle) else fail :negative_max_idle
  kind_numbers = number_kinds(switches, kind)
  routes = Routes.new(numbered_table(switches, kind_numbers))
  Queue {
    dispatcher: Dispatcher.new(routes, 0, patience),
    kinds: kind_numbers.keys(),
    kind_numbers,
    items: Map(),
  }
}

// Numbers the kinds in the order that they're first named, so `first` is 0.
fn number_kinds<Kind: Key + Copy + Owned>(
  switches: [Switch<Kind>],
  first: Kind,
) -> Map<Kind, Size> {
  claim result.get(first) == 0
  claim every i, entry in result.entry_list() { entry.value == i }

  var numbers = Map<Kind, Size>()
  numbers[first] = 0
  for switch in switches {
    if not numbers.has(switch.from) { numbers.put(switch.from, numbers.size) }
    if not numbers.has(switch.to) { numbers.put(switch.to, numbers.size) }
  }

  numbers
}

fn numbered_table<Kind: Key>(
  switches: [Switch<Kind>],
  numbers: Map<Kind, Size>,
) -> List<List<Span?>> fails SetupError {
  claim if succeeds {
    result.size == numbers.size and result.all(row => row.size == numbers.size)
  }

  claim if succeeds {
    every switch in switches {
      numbers.get(switch.from) is some(from)
        and numbers.get(switch.to) is some(to)
        and from < result.size
        and to < result[from].size
        and result[from][to] == switch.time
    }
  }

  claim if succeeds {
    every from, row in result {
      every to, time in row {
        time is none or any switch in switches {
          numbers.get(switch.from) == from and numbers.get(switch.to) == to
        }
      }
    }
  }

  var listed = List.filled(numbers.size, List<Span?>.filled(numbers.size, none))
  for row, switch in switches {
    from = numbers.get(switch.from) else panic("every kind has a number")
    to = numbers.get(switch.to) else panic("every kind has a number")
    time = Span.of(switch.time) else fail :negative_time(row)
    if from == to and time != 0s { fail :switch_to_itself(row) }
    if listed[from][to] is some(earlier) and earlier != time { fail :conflicting_time(row) }
    listed[from][to] = time
  }

  listed
}

// The number of items that are waiting.
pub fn Queue.size(self) -> Size { @items.size }

// Queues an item that takes `work`, and should start no later than `latest_start`. One that can't
// be on time is still accepted, and `order` shows its lateness.
pub fn Queue.add(
  edit self,
  take item: Item,
  kind: Kind,
  work: Duration,
  latest_start: Moment,
  now: Moment,
) fails Refusal {
  claim if fails { identical(self, old self) }
  claim if succeeds { @size() == (old self).size() + 1 }
  claim @dispatcher.plan.stops == old @dispatcher.plan.stops

  // An arrival can't change the machine's kind, or end a switch early.
  claim @dispatcher.plan.kind == old @dispatcher.plan.kind
  claim every later: Moment {
    @dispatcher.is_switching_at(later) == (old @dispatcher).is_switching_at(later)
  }

  // The item is kept under the next ticket, with a job that says just what the user did.
  spec next_ticket = old @dispatcher.next_ticket
  claim if succeeds {
    @has_item(next_ticket, old item) and any job in @dispatcher.plan.jobs {
      job.ticket == next_ticket
        and @kind_numbers.get(kind) == job.kind
        and job.work == work
        and job.latest_start == latest_start
    }
  }

  // Each item that was waiting has an earlier ticket, and is left as it was.
  claim every job in old @dispatcher.plan.jobs {
    job.ticket < next_ticket and @still_has(old self, job)
  }

  // Nobody who was shown on time is now shown late.
  claim if (old self).order(now) returns shown and @order(now) returns after {
    every slot in shown { slot.lateness > 0s or shows_on_time(after, slot.item) }
  }

  number = @kind_numbers.get(kind) else fail :unknown_kind
  span = Span.of(work) else fail :negative_work
  ticket = @dispatcher.add(number, span, latest_start, now)
  @items[ticket] = item
}

// Takes out each waiting item that passes the test, and returns them in the order that they
// arrived. The others move up and are reordered. If no item passes, nothing changes.
pub fn Queue.cancel(edit self, is_unwanted: fn(Item) -> Bool, now: Moment) -> List<Item> {
  spec before = old @dispatcher.plan

  // Just the items that pass leave, and the others are left as they were.
  claim every job in before.jobs {
    (old @items).get(job.ticket) is some(item)
      and if is_unwanted(item) { not @items.has(job.ticket) } else { @still_has(old self, job) }
  }

  claim @size() + result.size == (old self).size()
  claim if result.is_empty() { identical(self, old self) }

  // They come back in the order of their tickets, which is that of their arrival.
  spec arrived = (old @items).keys().sorted()
  spec gone = arrived.filter(ticket => (old @items).get(ticket) is some(item) and is_unwanted(item))
  claim result.size == gone.size and every i, item in result { (old self).has_item(gone[i], item) }

  // A cancellation can't change the stops or the machine's kind, or end a switch early.
  claim @dispatcher.plan.stops == before.stops and @dispatcher.plan.kind == before.kind
  claim every later: Moment {
    @dispatcher.is_switching_at(later) == (old @dispatcher).is_switching_at(later)
  }

  // Whoever was shown on time is either cancelled or still shown on time.
  claim if (old self).order(now) returns shown and @order(now) returns after {
    every slot in shown {
      slot.lateness > 0s or is_unwanted(slot.item) or shows_on_time(after, slot.item)
    }
  }

  tickets = @items.keys().sorted().filter(ticket => {
    is_unwanted(@items.get(ticket) else panic("every ticket has an item"))
  })

  prove tickets == gone
  prove every ticket: Int {
    tickets.has(ticket) == (@items.get(ticket) is some(item) and is_unwanted(item))
  }

  if tickets.is_empty() { return [] }
  @dispatcher.cancel(Set.of(tickets), now)
  spec jobs = @dispatcher.plan.jobs
  prove every job in before.jobs { tickets.has(job.ticket) or jobs.has(job) }
  prove every job in jobs { before.jobs.has(job) and not tickets.has(job.ticket) }

  cancelled = remove_all(edit @items, tickets)
  prove every job in jobs { @items.has(job.ticket) }
  prove every ticket, _ in @items { (old @items).has(ticket) and not tickets.has(ticket) }
  prove every ticket, _ in @items { before.jobs.any(job => job.ticket == ticket) }
  prove every ticket, _ in @items { jobs.any(job => job.ticket == ticket) }
  proof one_job_for_each_ticket(jobs, @items.keys())
  cancelled
}

fn remove_all<Item: Owned>(edit items: Map<Int, Item>, tickets: [Int]) -> List<Item> {
  claim result.size == tickets.size and items.size + result.size == old items.size
  claim every i, ticket in tickets {
    (old items).get(ticket) is some(item) and identical(item, result[i])
  }

  claim every ticket: Int {
    if tickets.has(ticket) {
      not items.has(ticket)
    } else {
      identical(items.get(ticket), (old items).get(ticket))
    }
  }

  var removed = List<Item>()
  for ticket in tickets {
    removed.push(items.swap_remove(ticket) else panic("every ticket has an item"))
  }

  removed
}

// Books a time in which the machine stands still, from `begin` up to but not including `end`. If it
// has already begun, it counts from now. It's accepted even if it makes items late.
pub fn Queue.book_stop(edit self, begin: Moment, end: Moment, now: Moment) fails StopRefusal {
  claim fails == (end <= begin or end <= now)
  claim if fails { identical(self, old self) }
  claim if succeeds {
    every moment: Moment {
      @dispatcher.plan.stops.covers(moment)
        == ((old @dispatcher.plan.stops).covers(moment)
          or (begin <= moment < end and moment >= now))
    }
  }

  // Each item is left as it was, and so is the machine's kind.
  claim @size() == (old self).size() and @dispatcher.plan.kind == old @dispatcher.plan.kind
  claim every job in old @dispatcher.plan.jobs { @still_has(old self, job) }

  // A switch that's under way still gets its full time outside the stops.
  claim @dispatcher.last_switch() == (old @dispatcher).last_switch()
  claim if @dispatcher.last_switch() is some((began, time)) {
    @dispatcher.plan.stops.is_switch_end(began, time, @dispatcher.plan.free_at)
  }

  if end <= begin { fail :no_length }
  if end <= now { fail :already_over }
  @dispatcher.book(Stop { begin: max(begin, now), end }, now)
}

// Decides what the machine does now, and takes it that you do so. Call it only when the machine
// isn't working on an item, since the call is how the queue learns that the work has ended.
pub fn Queue.next(edit self, now: Moment) -> Action<Kind, Item> {
  spec before = old @dispatcher.plan
  claim @dispatcher.plan.stops == before.stops

  // The item that starts is the oldest of the machine's kind, and no stop is in its way. It leaves,
  // and no other does.
  claim if result is :start(item) {
    any job in before.jobs {
      (old self).has_item(job.ticket, item)
        and job.kind == before.kind
        and @dispatcher.plan.free_at == now + job.work
        and before.stops.have_room(now, job.work)
        and not @items.has(job.ticket)
        and every other in before.jobs {
          other == job
            or (@still_has(old self, other)
              and (other.kind != job.kind or other.ticket > job.ticket))
        }
    }
  } else {
    every job in before.jobs { @still_has(old self, job) }
  }

  claim @size() == (old self).size() - if result is :start(_) { 1 } else { 0 }
  claim (result is :empty) == ((old self).size() == 0 and result is not :busy(_))

  // A switch is in the user's table, and the answer is `:busy` until it has had its full time
  // outside the stops.
  claim if result is :switch(kind, until) {
    @listed_time(@kinds[before.kind], kind) is some(time)
      and not before.stops.covers(now)
      and before.stops.is_switch_end(now, time, until)
      and @dispatcher.last_switch() is some((began, needed))
      and began == now
      and needed == time
      and @is_set_for(kind)
      and every later: Moment { @dispatcher.is_switching_at(later) == (later < until) }
  } else {
    @dispatcher.plan.kind == before.kind
  }

  claim (result is :busy(_)) == (old @dispatcher).is_switching_at(now)
  claim if result is :busy(until) { until == before.free_at and identical(self, old self) }
  claim if result is :idle(until) {
    now < until <= now + @dispatcher.max_idle
      and @dispatcher.plan.free_at == until
      and before.stops.have_room(now, until - now)
  }

  claim if result is :wait(until) { now < until }

  // Whoever was shown on time either starts now or is still shown on time.
  claim if (old self).order(now) returns shown and @order(now) returns after {
    every slot in shown {
      slot.lateness > 0s
        or (result is :start(item) and identical(item, slot.item))
        or shows_on_time(after, slot.item)
    }
  }

  match @dispatcher.next(now) {
    :start(job) => :start(@items.swap_remove(job.ticket) else panic("every job has an item"))
    :switch(kind, until) => :switch(@kinds[kind], until)
    :idle(until) => :idle(until)
    :wait(until) => :wait(until)
    :busy(until) => :busy(until)
    :empty => :empty
  }
}

// Returns every waiting item in the projected order, with its start and any lateness.
pub fn Queue.order(self, now: Moment) -> List<Slot<Kind, Item>> {
  claim result.size == @size()
  claim @dispatcher.plan_at(now) returns _
  claim if @dispatcher.plan_at(now) returns shown {
    every i, job in shown.jobs {
      @is_slot_for(result[i], job, shown.start_of(@dispatcher.routes, i))
    }
  }

  // No item is shown to start during a stop, or to run into one.
  claim if @dispatcher.plan_at(now) returns shown {
    every i, job in shown.jobs { @dispatcher.plan.stops.have_room(result[i].start, job.work) }
  }

  // No start is in the past, and an item is shown on time just when its job is on time.
  claim every slot in result { slot.start >= now }
  claim if @dispatcher.plan_at(now) returns shown {
    every job in @dispatcher.plan.jobs {
      if shown.has_on_time(@dispatcher.routes, job) {
        @items.get(job.ticket) is some(item) and shows_on_time(result, item)
      }
    }
  }

  claim if @dispatcher.plan_at(now) returns shown {
    every slot in result {
      slot.lateness > 0s or any job in @dispatcher.plan.jobs {
        @has_item(job.ticket, slot.item) and shown.has_on_time(@dispatcher.routes, job)
      }
    }
  }

  var slots = List<Slot<Kind, Item>>()
  for (job, start) in @dispatcher.projection(now) {
    slots.push(Slot {
      item: @items.get(job.ticket) else panic("every job has an item"),
      kind: @kinds[job.kind],
      start,
      lateness: max(start - job.latest_start, 0s),
    })
  }

  slots
}

// The claims are written in terms of these definitions, which are never compiled.

// The kind that the machine is set for, or is switching to.
spec fn Queue.is_set_for(self, kind: Kind) -> Bool {
  @kind_numbers.get(kind) == @dispatcher.plan.kind
}

// The table's time for one switch, or none if it's forbidden.
spec fn Queue.listed_time(self, from: Kind, to: Kind) -> Duration? {
  row = try @kind_numbers.get(from)
  column = try @kind_numbers.get(to)
  try @dispatcher.routes.listed_time(row, column)
}

spec fn Queue.has_item(self, ticket: Int, item: Item) -> Bool {
  @items.get(ticket) is some(stored) and identical(stored, item)
}

// The job is still waiting, for the same item as before.
spec fn Queue.still_has(self, before: Queue<Kind, Item>, job: Job) -> Bool {
  @dispatcher.plan.jobs.has(job) and identical(@items.get(job.ticket), before.items.get(job.ticket))
}

// The slot has the job's item and kind, and says by how much that start is past its latest start.
spec fn Queue.is_slot_for(self, slot: Slot<Kind, Item>, job: Job, start: Moment) -> Bool {
  @has_item(job.ticket, slot.item)
    and @kind_numbers.get(slot.kind) == job.kind
    and slot.start == start
    and slot.lateness == if start <= job.latest_start { 0s } else { start - job.latest_start }
}

spec fn shows_on_time<Kind, Item>(slots: [Slot<Kind, Item>], item: Item) -> Bool {
  any slot in slots { identical(slot.item, item) and slot.lateness == 0s }
}
