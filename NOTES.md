# Notes

## Rules that must always hold
1. Items of one kind leave in the order they arrived.
2. A forbidden switch is never made, and an item only starts on a machine that's set for its kind.
3. An item that's projected on time is never made late by a longer run, an idle, an arrival, a
   cancellation or a rescue. During an overrun with arrivals, that goes for the order shown at the
   moment of the call. As long as the machine keeps its times, only a new stop can make it late.
4. Every switch gets its full listed time, outside the stops.
5. A late item isn't put off for ever, except by one new stop after another. Later arrivals can't
   keep putting off an item that fits the shifts, even if every item runs over.
6. Every item that's accepted is in the projected order until it leaves, and it leaves once, by
   starting or by being cancelled. A cancelled item is never shown or started again.
7. Adding an item during an overrun, of work or of a switch, never leaves late a waiting item that
   the queue would otherwise have saved. With more than nine waiting, the search may miss a rescue.
   The exceptions are below: an arrival that one-way switches force ahead of others, and one that's
   shown on time at the moment of a new stop or a cancellation. See Limits in README.md too.
8. After an arrival or a cancellation during an overrun, asking for the next action moves no item
   from the start that's shown at that moment, unless the machine idles.
9. Nobody is left late by an arrival, a cancellation, a new stop or an action if some allowed order
   has everyone on time around the stops, and an arrival isn't refused for want of room if such an
   order has a place for it. That holds for up to 100 waiting items of up to four kinds, counting
   the arrival, and for up to nine of any kinds.
10. No item is started during a stop, or when its work time would run into a stop that's booked.

## Other rules that a user would notice
- A kind's limit is the latest starts of its waiting items.
- The machine may pass through a kind without working on it. It follows the quickest chain of listed
  switches, even where a slower direct one is listed. Each switch of the chain is its own action,
  with its own full time.
- The whole queue is only searched if moving a few runs leaves somebody late, or finds no room for
  an arrival. If that search finds no order with everyone on time, the first answer stands, unless
  an order in which only the arrival is late weighs less. Such an order never turns a refusal into
  an acceptance, or starts the arrival past its cutoff where the first answer doesn't. With over 100
  items, it's only looked for if the first answer has the others on time.
- With over 100 items, that search is skipped if the clock has been set back to before a cutoff that
  had passed as an item of 0s arrived.
- When somebody has to be late, an arrival may be left late to save a switch, during an overrun or
  not, and isn't rescued.
- After an overrun, the order that counts is the last one, timed again from when the machine is
  really free. When not everyone can be on time, only the first nine items that the overrun has made
  late are tried for a rescue, and never by making another item late or putting a late one past its
  cutoff. So a run can go on although switching would have saved one item at another's expense.
- Items that arrive during an overrun get their places when it ends, in order of arrival and after
  the rescues. Each that was shown on time as it arrived is rescued in its turn, on the same terms.
- Once an item has arrived during an overrun, `order` shows what would follow if the overrun ended
  at that moment, with its rescues and with each arrival in its place. If it's work that has run
  over, that's so even when the clock is set back. Until an item or a stop is accepted, or an item
  is cancelled, `order` shows the last order timed again, with no rescues.
- During an overrun, items that can all be on time stay so, even if an arrival can't.
- The item that was waiting wins over an arrival. An order shown during an overrun with arrivals is
  worked out afresh for each moment. It holds if the overrun ends then, and a longer overrun may
  change it, even if it would still have worked.
- An arrival during an overrun that one-way switches force ahead of others is refused only if that
  would cost an item its time or its rescue, were the overrun to end then. If the overrun goes on,
  it's still served first, and can cost a rescue.
- A late call after an idle, a wait or an empty queue, or before the first action, isn't an overrun.
  An arrival then gets its place at once. That or a new stop can cost an item its rescue.
- An item that was on time before an overrun is owed its rescue however many items arrive in it.
  But with over 100 waiting, all but the last few arrivals count as having been there from its
  start, so one that's on time isn't made late for that rescue.
- If one-way switches leave no place for a new item, it's refused, and nothing changes. With more
  than nine items, the search may miss a place that exists, unless rule 9 covers it.
- An item that starts exactly at its latest start is on time.
- A late item can be put back only as far as its cutoff. That's its latest start (or its arrival, if
  that's later) plus twice the wait that it faced at the back of the queue when it arrived.
- An item with a work time of 0s never goes ahead of one whose cutoff had passed as it arrived. If
  one-way switches leave it no other place, it's refused as `:no_room`.
- An urgent item takes the earlier items of its kind forward with it.
- Of two orders that cost the same, the one with fewer switches wins, and then the present one. With
  stops, the search of the whole queue may miss that, if a wait evens the two out.
- The machine idles only after an item, when none of that kind is waiting and nobody's late. It
  stops at `max_idle` after the run's last item, or sooner at the time of a switch away and back,
  and leaves enough slack for one more item as long as the last. Each item that starts begins this
  anew.
- The projected order counts an idle that's under way, but not future ones.
- An empty queue leaves the machine set for its last kind, and a switch is never called off.
- A table is refused for a negative time, two times for one switch, or a switch from a kind to
  itself that takes time. A repeated row and a diagonal of zeros are accepted.
- A stop that's booked during an overrun makes the overrun's rescues, whatever was added, booked or
  cancelled before it, and then its own. From then on, `order` shows what would follow if the
  overrun ended at that moment, as after an arrival.
- If a stop is booked or an item is cancelled during an overrun, an arrival that's shown on time
  stays so at that moment, even if that costs a waiting item its rescue. If the overrun goes on, the
  waiting item wins.
- An item that's too long for every gap holds up its kind for as long as further stops are booked,
  unless it's cancelled.
- An item holds its place (README.md) from the `next` that ends the overrun, after that overrun's
  rescues. It holds it against earlier arrivals too, but only while it's shown past its cutoff.
- In deciding whether a held item is too long for every gap, those that are over count too, from a
  day before the last stop or from the item's cutoff, whichever is later. So an item holds its place
  even if stops are only booked a day at a time.
- A stop may put a late item past its cutoff. The wait from which a cutoff is worked out is by the
  clock, so it includes the stops that were booked by then.
- An item or a switch of 0s doesn't start during a stop either, nor at its very beginning.
- A switch that's done just as a stop begins ends then, and not after the stop.
- An idle ends by the next stop's beginning, and the one more item that it leaves slack for has to
  fit around the stops too. `max_idle` is by the clock, so a stop or a wait uses it up.
- The machine doesn't idle at all if the idle would end only because an item of 0s has to start
  before a stop, since that would leave it the last microsecond.
- A stop that's over is kept, and counts again if the clock is set back.
- After a cancellation, the others first move up in the order that's shown, and the queue then
  reorders. An item that moving up puts on time stays so, except during an overrun, where the order
  is worked out afresh and it may have to give way. One that's still late is weighed as usual, and
  isn't owed a rescue unless it was on time before the machine fell behind.
- A cancellation ends an idle or a wait, but only if it takes an item out. The run's `max_idle` goes
  on counting.
- A cancellation makes the rescues that are due at that moment, whether from an overrun or a late
  call. During an overrun, `order` then shows what would follow if it ended at that moment, as after
  an arrival, and an item that moving up has put on time is rescued in its turn. The others move up
  first, so such an item may cost another its rescue.
- The time that's passed in is believed, even if it goes backward.
- An item is refused if the work wouldn't end before the last `Moment`. If `now` itself nears that
  `Moment`, projected times stop there, as all arithmetic on a `Moment` does.
