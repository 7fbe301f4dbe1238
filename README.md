# changeovers
This package is a queue for a machine that takes time to switch between kinds of work, such as a
printer's paper, a mixer's color or a worker's dataset. It serves items in runs of the same kind to
save that time, but never lets a run go on if that makes late an item that it has shown on time.

You give it a table of switching times, and then add items. Each has a work time and a latest start,
and is on time if it starts at or before that. The queue tells you what the machine should do next,
and shows when each item will start. It plans around the breaks and nights that you book as stops.
It reads no clock and never waits, so you pass in the time.

## An example
Add the package with `stet add DIR local/changeovers`, where DIR is this folder.

```stet
import local/changeovers { Queue, Switch }

type Paper = plain | glossy

fn main() {
  switches = [
    Switch { from: Paper.plain, to: Paper.glossy, time: 4m },
    Switch { from: Paper.glossy, to: Paper.plain, time: 2m },
  ]

  var printer = Queue<Paper, Text>.new(switches, :plain, max_idle: 30s)
  var now = Clock.now()
  printer.add("poster", :glossy, work: 3m, latest_start: now + 10m, now: now)
  printer.add("memo", :plain, work: 1m, latest_start: now + 1h, now: now)
  printer.add("flyer", :glossy, work: 2m, latest_start: now + 1h, now: now)
  printer.add("thesis", :plain, work: 20m, latest_start: now + 1h, now: now)

  for slot in printer.order(now) {
    Console.print("{slot.item} starts in {slot.start - now}, {slot.lateness} late")
  }

  // This loop only pretends that time passes. A real one works or waits, and then reads the clock.
  loop {
    match printer.next(now) {
      :start(name) => Console.print("print the {name}")
      :switch(paper, until) => {
        Console.print("load {paper} paper")
        now = until
      }
      :idle(until) | :wait(until) | :busy(until) => now = until
      :empty => break
    }
  }
}
```

It prints the lines below. The memo fits in before the poster is due, and the thesis doesn't, so the
two glossy items go between them in one run.

```
memo starts in 0s, 0s late
poster starts in 300s, 0s late
flyer starts in 480s, 0s late
thesis starts in 720s, 0s late
print the memo
load glossy paper
print the poster
print the flyer
load plain paper
print the thesis
```

demo/main.stet is a longer example, with arrivals during the day and a forbidden switch.

## Calls
| Call | What it does |
|-|-|
| `Queue<Kind, Item>.new(switches, kind, max_idle)` | Makes a queue for a machine that's set for `kind`. A switch that isn't listed is forbidden. It fails with a `SetupError` for a faulty table or a negative `max_idle`. |
| `add(item, kind, work, latest_start, now)` | Queues an item, even one that will be late. It fails with a `Refusal` for an unknown kind or an impossible work time, or if forbidden switches leave the item no place. |
| `next(now)` | Returns the next action, and takes it that you do it. |
| `order(now)` | Lists the waiting items in their projected order, each with its `start` and `lateness`. |
| `size()` | Counts the waiting items. |
| `cancel(test, now)` | Takes out each waiting item that passes the test, and returns them in the order that they arrived. |
| `book_stop(begin, end, now)` | Books a time in which the machine stands still, even if that makes items late. It fails with a `StopRefusal` unless the stop ends after it begins and after `now`. |

A call that fails changes nothing. `next` returns one of these actions.

| Action | What to do | When to call `next` again |
|-|-|-|
| `:start(item)` | Work on the item. | When the work ends, early or late. Never before, as the call says that it has ended. |
| `:switch(kind, until)` | Switch to that kind. | At `until`. |
| `:busy(until)` | Let the last switch finish. A new stop can put `until` back. | At `until`. |
| `:idle(until)` | Wait for more of the same kind. | At `until`, or right after you add or cancel any item, or book a stop. |
| `:wait(until)` | Wait, since a stop keeps the next item or switch from starting. | At `until`, or right after you add or cancel any item, or book a stop. |
| `:empty` | Nothing. | After you add an item. |

## How it chooses
Each `add`, `cancel`, `book_stop` and `next` looks for an order in which nobody's late, with little
switching. NOTES.md has the finer rules.

- **Items of one kind leave in the order that they arrived.** So an urgent item takes the earlier
  items of its kind forward with it.
- **An item that's shown on time stays on time,** as long as the machine keeps its times and no new
  stop is in its way. The queue uses all the slack that you give it, so if work can take longer than
  you said, make the latest starts earlier.
- **If some order has everyone on time, it takes one.** That's certain for up to 100 waiting items
  of up to four kinds, and for up to nine items of any kinds, counting one that's arriving. Up to
  nine items, it also loses the least time to switches and waits. With more items or kinds it still
  looks, but may give up.
- **If somebody has to be late, it weighs a minute of switching as 15 minutes of lateness.** So once
  one item is late by a minute, it and a new arrival may both be left an hour late to save a
  ten-minute switch.
- **A late item can only be put back as far as its cutoff.** An item gets its cutoff as it arrives.
  That's its latest start (or its arrival, if that's later) plus twice the wait that it faces at the
  back of the queue, or as far back as the table allows.
- **It reaches a kind by the quickest chain of listed switches,** even where a slower direct one is
  listed. Each switch of the chain is an action of its own, with its full time.
- **When a run has nothing left and nobody's late, the machine may idle** for up to `max_idle`, in
  case more of that kind arrives. With 0s it never does.

## When the machine falls behind
An **overrun** is work or a switch that goes on past the time when it was due to end. It lasts until
you call `next`, and can make items late or put them past their cutoffs.

The queue then tries to **rescue** each item that was on time, which means moving it forward so that
it's on time again. A rescue may cost extra switches, but never makes another item late or puts one
back past its cutoff. So a run can go on although a switch would have saved one item at another's
expense. When not everyone can be on time, only the first nine items that were made late are tried,
and with more than nine waiting, the search may miss a rescue.

You can add, cancel and book during an overrun. Its rescues are still made, apart from the cases
under Limits, and the items that you add get their places after them.

- **Until you change something, `order` shows the last order, timed from now,** with no rescues.
- **After a change, it shows what follows if the overrun ends now,** with the rescues and with each
  arrival in its place. If you call `next` at that time, every item keeps the start that's shown,
  unless the machine idles.
- **That order is worked out afresh for each moment.** If somebody has to be late, an arrival that
  was shown on time may later have to give way to an item that was waiting. A microsecond more can
  do that, so pass the same `now` to `order` and `next` if they have to agree.

## Cancelling
Call `cancel` at any moment, with a test that picks out the items, as in
`printer.cancel(name => name == "flyer", now)`. The test is called once for each waiting item, in
order of arrival. An item that has started isn't waiting. If no waiting item passes, you get an
empty list and nothing changes.

- **The others move up, and the queue reorders at once.** That makes nobody late who was shown on
  time.
- **In a long queue, only the next few runs are joined at once.** The rest are joined as the queue
  is served, so until then `order` may show more switches than the machine will make.
- **A switch that's under way is finished,** even if it was for a cancelled item. The rest of a
  chain of switches is dropped.

## Stops
Book a break or a night as in `printer.book_stop(now + 20m, now + 30m, now)`. A stop lasts from
`begin` up to, but not including, `end`. One that has already begun counts from `now`, and those
that overlap or touch count as one. A stop can't be called off.

- **Nothing starts during a stop,** and an item only starts if its work time is up by the next one.
  In choosing an order, time that's lost waiting because an item doesn't fit counts as switching,
  and the stop itself doesn't.
- **A switch pauses for a stop,** even one that's booked while it's under way, and then takes the
  rest of its time. Work that's under way goes on. The machine keeps its kind.
- **A new stop can make items late, or put them past their cutoffs.** Lateness is by the clock, so
  it includes the stops. Those that were on time are rescued on the same terms as after an overrun.
- **An item that's too long for every gap between stops is accepted, and goes after the last one.**
  The later items of its kind wait behind it. Each further stop can put them all off again, so look
  at `order` if you keep booking nights ahead. If its work time is a mistake, cancel it.

### An item that an overrun puts off holds its place
If an overrun puts an item off past its cutoff, and a stop comes before its new start, **nothing
more goes ahead of it.** It starts in the first gap that it fits once the items already ahead of it
are done. Otherwise, others could fill the time before each shift, run over, and cost it that shift
too.

**The price is that the machine stands still until that gap,** which is usually the rest of a shift.
Items that could have used that time may be late, even urgent ones. An arrival that one-way switches
keep from the back of the queue may still go ahead until the cutoff has passed. After that, it's
refused if it has no other place.

An item holds nobody up in these cases:
- Only new stops have put it off.
- It's too long for every gap, or waits behind an item that is.
- It has been put off by over a week at a stroke, and by longer than it had waited for that start.
- Since the overrun, a new stop has cut its gap into parts that are all too short, or has done that
  to an item ahead of it.
- Since the overrun, the machine has waited for a gap, and you asked too late for the first item to
  fit.

## Limits
- **Keeping items on time has a price.** On a machine that's close to full, breaking off runs for
  them can leave more items late than simply finishing each run would.
- **Each item that starts begins the limit on idling anew.** So a run's idles can add up to much
  more than `max_idle`.
- **A cutoff never changes.** So an item that arrives behind a mistyped work time keeps a distant
  cutoff, even after you cancel that one.
- **A cutoff counts the booked stops by the clock, so a weekend counts twice.** An item that arrives
  late on Friday can be put back to Wednesday.
- **An item that exactly fills a gap misses it if you ask late,** even by a millisecond. On a real
  clock, it may miss every gap until the last stop.
- **A late call after `:idle`, `:wait` or `:empty`, or before the first action, isn't an overrun.**
  An item that you add then gets its place at once, and can cost another its rescue. So can a new
  stop, however far off it is, so call `next` first.
- **A rescue can't pass an item that holds its place,** since one rescue after another could put
  that item off for ever. The overrun that first puts it off still makes all its rescues.
- **During an overrun, two kinds of item can cost another its rescue.** One is an item that a
  cancellation puts on time. The other is an arrival that one-way switches force ahead of others, if
  the overrun goes on after it's accepted.
- **If two changes come at the same moment of an overrun, their order can matter.** The first may
  show an item on time, or within its cutoff, and the second won't take that back for a rescue. If
  the overrun goes on, the order is worked out afresh, and the rescue is made if there's still time.

## Speed
A call takes time in proportion to the queue's length, and `new` in proportion to the cube of the
number of kinds. The scripts in test/ measured these times, with up to ten kinds.

| Job | Usually | If the items arrive during one overrun | Script |
|-|-|-|-|
| Fill and drain 1,000 items | 0.1 s | 0.7 s | large.stet |
| Fill and drain 10,000 items | 3 to 6 s | 29 s | large.stet |
| Fill and drain 1,000 items around 60 stops | 0.2 to 0.5 s | 0.6 to 3.5 s | stops.stet |
| The slowest call for 100 items that just fail to fit | 0.4 s | 0.4 s | hard.stet |
| Cancel 500 of 1,000 items in one call | under 1 ms | 3 ms | cancel.stet |

## What's proved
The proofs cover each call that returns. `Queue` is a thin layer over a scheduler that only sees
numbers, so the scheduler's proofs hold whatever your types are. `Queue` itself is proved for kinds
and items of Int, with any test for `cancel` that has no effects. It's also proved as the demo and
the scripts in test/ use it.

**Items**
- `order` lists every item that's been accepted and hasn't left, once each and with its own kind. An
  item leaves only by starting or by being cancelled, and a refused item changes nothing.
- `cancel` takes out just the waiting items that pass your test, and returns them in order of
  arrival. If none passes, it changes nothing. It never ends a switch early.
- The item that starts is of the machine's kind, and is the oldest waiting item of that kind.

**Switches**
- Every switch is in your table. Until it has had its full listed time outside the stops, `next`
  only answers `:busy`. That counts the stops that are booked while it's under way.
- A route from one kind to another is a chain of listed switches, and its time is the sum of theirs.
  No chain is quicker, and none is missed. A route can't circle, unless it takes 36,000 years.

**Stops**
- A stop is refused just when it doesn't end after it begins and after now, and then nothing
  changes. Otherwise just its time from now on is added to the stops, and no other call changes
  them.
- No item starts, or is shown to start, during a stop or when its work time would run into one. No
  switch begins during a stop, and no idle runs into one.
- A `:wait` is until a later time. That's the first item's start if the machine is set for it, and
  otherwise the end of the stop that's under way.

**Projected times**
- Every order has a route to each item. Each start is the first time that the item fits, after all
  the work and the routes ahead of it, from when the machine is free.
- The machine counts as free when its item's work time is up, or when its switch or idle ends. If
  that time has passed, it counts as free now.
- An arrival, a cancellation or a new stop ends an idle. A new stop can put back a switch's end.
- An item's lateness is how far its start is past its latest start, or else 0s.
- `order` shows the order that the last call chose, timed again for now, unless items or stops have
  changed during an overrun.
- If they have, `next` follows exactly the order that's shown at that moment. Unless it idles, each
  item also keeps the start that's shown.

**Promises**
- If `order` shows an item on time, it still does after an `add`, a `cancel` or a `next` at the same
  moment, unless the item has left. That covers longer runs, switches, idles, arrivals and rescues.
- None of those calls puts a late item back past its cutoff, or any further if it's already past.
- Each item gets the cutoff that's described above, and no call changes it.
- A new stop can make an item late, or put it past its cutoff, but the reordering that `book_stop`
  then does can't.
- Outside an overrun, an item that gets on time by moving up isn't made late again by the reordering
  that `cancel` then does.
- Outside an overrun, a new item is shown on time if the back of the queue is soon enough for it.
  Otherwise it's shown within its cutoff.
- Each `:idle` ends within `max_idle` of the call, and leaves every waiting item on time. That rests
  on no check at run time, and working out how long to idle can't panic.

### Where the proofs stop
The searches aren't proved. Each order that they propose is checked, on every call, by a proved
check, and the call would panic if that failed. The same goes for the order after an arrival, a
cancellation or a new stop during an overrun. So which items an order has, their order within a
kind, its routes and the promises are checked at run time wherever the order changes. What's proved
is that no order gets past unchecked.

Many of the rules about times are proved only of the scheduler, above all those on waits, cutoffs,
reordering and overruns. For those, it's only tested that `Queue` passes the right time to it and
from it.

The proofs are about one call. They don't say that an item or a table is ever accepted, that any
call improves the order, that a rescue is made, that an order with everyone on time is found, or
that an item is served in the end. The promises compare two orders for the same moment, so they
don't cover an overrun between calls. That can make an item late, or put it past its cutoff. If
items arrive during it, an item can lose much more time than the overrun took.

## What's only tested
A plain model in tests/model.tests checks the rules through the public calls, with generated tables,
arrivals, cancellations and stops. It and the other tests check these things, which aren't proved.

- Nobody is left late, and no arrival is refused for want of room, if some order has everyone on
  time. After each call, the model works out whether one does, for up to 100 items of four kinds.
- A late arrival's order weighs no more than any that starts it as early as it can with the others
  on time. The model works that out after each arrival too.
- With up to nine items waiting, every rescue is made that some order allows, and an arrival during
  an overrun costs none. Drawn overruns with any mix of arrivals, new stops and cancellations are
  compared with trying every order. Those with dozens of arrivals are compared with the same overrun
  without them.
- An item is only refused if the table has no place for it, no order has room for it, or its work is
  out of range. For up to nine items, room is checked against every order that passes no item that's
  holding its place.
- Faulty tables are refused, and others are accepted.
- The machine idles when it should and for as long as it should, and stops within `max_idle` of the
  last item's end.
- A late item isn't put off for ever, however many others arrive, even with work times of 0s.
- An item holds its place when it should, and a long one then starts within days on an overloaded
  machine.
- A queue is drained in a bounded number of actions for each item.
- The order is a good one. That's checked against every order for short queues, and by simulated
  days of work.
- No call panics, even with extreme times on tables with one-way switches.
