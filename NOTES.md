# Notes

## Open questions about the spec
In the examples, times are minutes and every switch takes 10.

- **Should an arrival always be put on time if some order allows it?** Today, once another item is
  late anyway, the arrival can be left late to save a switch, during an overrun or not, and isn't
  rescued. Say that four white items of 15 can wait all day, and two red ones of 5 arrive, due by 9
  and by 20. Switching at once would have the first 1 late and the second on time. The queue does
  the white ones first, and the red ones are 61 and 55 late. The other choice costs more switches on
  a busy machine. tests/overruns.tests has a case, "an arrival that's left late to save a switch…".
- **Is the search good enough for long, tight queues?** Batches of four kinds were drawn so that
  some order had 30 to spare for every item, and were added with the kinds shuffled. An item was
  served late in 4 of 300 batches of 30 items, and in 99 of 300 batches of 100, by up to 514. The
  other choice is a wider search whenever an arrival would be late, which makes `add` slower.
- **Should an order that's shown during an overrun be kept for as long as it still works?** Today
  it's worked out afresh for each moment. While white work runs over, add red by 0, white by 87 and
  white by 21, each of 5, at 7. The last is shown at 12, with 9 to spare. If the work ends a
  microsecond later, it starts at 37, since the red one would have been a microsecond past its
  cutoff. The other choice keeps the order shown unless a new one saves an item from being late.
- **Should more than nine items be tried for a rescue?** If an overrun of 1 makes nine items late
  that can't be saved, a tenth that could be saved isn't tried, and the run can go on ahead of it.
  Each further try costs one more search in that call.

## Rules that must always hold
1. Items of one kind leave in the order they arrived.
2. A forbidden switch is never made, and an item only starts on a machine that's set for its kind.
3. An item that's projected on time is never made late by a longer run, an idle, an arrival or a
   rescue. During an overrun with arrivals, that goes for the order shown at the moment of the call.
4. Every switch is charged its full listed time.
5. A late item isn't put off for ever.
6. Every item that's accepted is in the projected order until it leaves, and it leaves once.
7. Adding an item during an overrun, of work or of a switch, never leaves late a waiting item that
   the queue would otherwise have saved. With more than nine waiting, the search may miss a rescue.
   The one exception is an arrival that one-way switches force ahead of others, as below.
8. After an arrival during an overrun, asking for the next action moves no item from the start
   that's shown at that moment, unless the machine idles.

## Other rules that a user would notice
- A kind's limit is the latest starts of its waiting items.
- The machine may pass through a kind without working on it. It follows the quickest chain of listed
  switches, even where a slower direct one is listed. Each switch of the chain is its own action,
  with its own full time.
- After an overrun, the order that counts is the last one, timed again from when the machine is
  really free. The search tries to rescue the first nine items that the overrun has made late, but
  never by making another item late or putting a late one past its cutoff. So a run can go on
  although switching would have saved one item at another's expense.
- Items that arrive during an overrun get their places when it ends, in order of arrival and after
  the rescues. Each that was shown on time as it arrived is rescued in its turn, on the same terms.
- Once an item has arrived during an overrun, `order` shows what would follow if the overrun ended
  at that moment, with its rescues and with each arrival in its place. If it's work that has run
  over, that's so even when the clock is set back. Until an item is accepted, `order` shows the last
  order timed again, with no rescues.
- The item that was waiting wins over an arrival. An order shown during an overrun with arrivals
  holds if the overrun ends then, and a longer overrun may change it.
- An arrival during an overrun that one-way switches force ahead of others is refused only if that
  would cost an item its time or its rescue, were the overrun to end then. If the overrun goes on,
  it's still served first, and can cost a rescue.
- A late call after an idle or an empty queue, or before the first action, isn't an overrun. An
  arrival then gets its place at once, and can cost an item its rescue.
- After every nine arrivals in one overrun, those nine count as having been waiting from its start.
- If one-way switches leave no place for a new item, it's refused, and nothing changes. With more
  than nine items, the search may miss a place that exists.
- An item that starts exactly at its latest start is on time.
- A late item can be put back only as far as its cutoff. That's its latest start (or its arrival, if
  that's later) plus twice the wait that it faced at the back of the queue when it arrived.
- An item with a work time of 0s never goes ahead of one whose cutoff had passed as it arrived. If
  one-way switches leave it no other place, it's refused as `:no_room`.
- An urgent item takes the earlier items of its kind forward with it.
- Of two orders that cost the same, the one with fewer switches wins, and then the present one.
- The machine idles only after an item, when none of that kind is waiting and nobody's late. It
  stops at `max_idle` after the run's last item, or sooner at the time of a switch away and back, and
  leaves enough slack for one more item as long as the last. Each item that starts begins this anew.
- The projected order counts an idle that's under way, but not future ones.
- An empty queue leaves the machine set for its last kind, and a switch is never called off.
- A table is refused for a negative time, two times for one switch, or a switch from a kind to
  itself that takes time. A repeated row and a diagonal of zeros are accepted.
- The time that's passed in is believed, even if it goes backward.
- An item is refused if the work wouldn't end before the last `Moment`. If `now` itself nears that
  `Moment`, projected times stop there, as all arithmetic on a `Moment` does.
