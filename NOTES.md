# Notes

## Rules that must always hold
1. Items of one kind leave in the order they arrived.
2. A forbidden switch is never made, and an item only starts on a machine that's set for its kind.
3. An item that's projected on time is never made late by a longer run, an idle, an arrival, a
   cancellation or a rescue. During an overrun with arrivals, that goes for the order shown at the
   moment of the call. As long as the machine keeps its times, only a new stop can make it late.
4. Every switch gets its full listed time, outside the stops.
5. A late item isn't put off for ever, except by one new stop after another. Later arrivals can't
   keep putting off an item that fits the shifts, even if every item runs over.
6. Every item that's accepted is in the projected order until it leaves, and it leaves once, by
   starting or by being cancelled. A cancelled item is never shown or started again.
7. Adding an item during an overrun, of work or of a switch, never leaves late a waiting item that
   the queue would otherwise have saved. With more than nine waiting, the search may miss a rescue.
   The exceptions are an arrival that one-way switches force ahead of others, and one that's shown
   on time at the moment of a new stop or a cancellation. See Limits in README.md too.
8. After an arrival or a cancellation during an overrun, asking for the next action moves no item
   from the start that's shown at that moment, unless the machine idles.
9. Nobody is left late by an arrival, a cancellation, a new stop or an action if some allowed order
   has everyone on time around the stops, and an arrival isn't refused for want of room if such an
   order has a place for it. That holds for up to 100 waiting items of up to four kinds, counting
   the arrival, and for up to nine of any kinds.
10. No item is started during a stop, or when its work time would run into a stop that's booked.

## Other rules that a user would notice
These are the ones that neither SPEC.md nor README.md gives.

### Tables, items and times
- A kind's limit, in SPEC.md's words, is the latest starts of its waiting items.
- A table is refused for a negative time, two times for one switch, or a switch from a kind to
  itself that takes time. A repeated row and a diagonal of zeros are accepted.
- An item with a work time of 0s never goes ahead of one whose cutoff had passed as it arrived. If
  one-way switches leave it no other place, it's refused as `:no_room`.
- An empty queue leaves the machine set for its last kind.
- The time that's passed in is believed, even if it goes backward, and a stop that was over then
  counts again. But once a change has found work running over, that overrun goes on.
- An item is refused if the work wouldn't end before the last `Moment`. If `now` itself nears that
  `Moment`, projected times stop there, as all arithmetic on a `Moment` does.

### The search
- Of two orders that cost the same, the one with fewer switches wins, and then the present one. With
  stops, the search of the whole queue may miss that, if a wait evens the two out.
- A call first moves a few runs, and fewer with over 200 items and a stop ahead. The whole queue is
  only searched if that leaves somebody late, or finds no room for an arrival. If no order with
  everyone on time is found, the first answer stands, apart from the next rule.
- If an arrival has to be late but nobody else does, the queue takes no order that weighs more than
  starting it as early as it can with the others on time. That holds for the sizes in rule 9, and
  during an overrun too. It never turns a refusal into an acceptance, or starts the arrival past its
  cutoff where the first answer doesn't. With over 100 items, such an order is only looked for if
  the first answer has the others on time.
- Beyond the sizes in rule 9, the search may miss an order with nobody late, or the only place that
  one-way switches leave an arrival. It makes about 200,000 tries at what to do next for up to 100
  items, and about 1,000,000,000 / n² for n items beyond that, but at least 2,000. If that's too few
  for the whole queue, it reorders only the most urgent items, and with over 15 kinds it may not
  look at all. With over 100 items, it's skipped if the clock has been set back to before a cutoff
  that had passed as an item of 0s arrived.

### Idling
- The machine idles only after an item. It stops `max_idle` after that item's end, or sooner at the
  time of a switch away and back, or as a stop begins. That's by the clock, so a stop or a wait uses
  it up, and a cancellation doesn't begin it anew.
- An idle leaves enough slack for one more item as long as the last, which has to fit around the
  stops too. There's no idle at all if that would leave an item of 0s the last microsecond before a
  stop.
- The projected order counts an idle that's under way, but not future ones.

### Stops
- An item or a switch of 0s doesn't start during a stop, nor at its very beginning. But a switch
  that's done just as a stop begins ends then, and not after the stop.
- An item holds its place from the `next` that ends the overrun. It holds it against earlier
  arrivals too, but only while it's shown past its cutoff.
- In deciding whether such an item is too long for every gap, those that are over count too, from a
  day before the last stop or from the item's cutoff, whichever is later. So it holds its place even
  if stops are only booked a day at a time.

### Overruns and rescues
- An overrun's arrivals get their places in order of arrival, and each that was shown on time as it
  arrived is rescued in its turn. Items that can all be on time stay so, even if an arrival can't.
- A rescue is owed however many items arrive during the overrun. But with over 100 waiting, all but
  the last few arrivals count as having been there from its start, so one that's on time isn't made
  late for that rescue.
- An arrival during an overrun that one-way switches force ahead of others is refused only if that
  would cost an item its time or its rescue, were the overrun to end then.
- A stop or a cancellation during an overrun makes the overrun's rescues, whatever came before it,
  and a stop then makes its own. But an arrival that's shown on time stays so at that moment, even
  if that costs a waiting item its rescue.
- After a cancellation, the others first move up in the order that's shown. The queue then makes the
  rescues that are due, even from a late call, and reorders. An item that moving up puts on time
  stays so, except during an overrun, where it may have to give way and is rescued in its turn. One
  that's still late is only owed a rescue if it was on time before the machine fell behind.
