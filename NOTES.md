# Notes

## Open questions about the spec
- **Which of rules 3 and 7 gives way when they clash?** An arrival can be on time even at the back,
  and yet be in the way of a rescue that's only needed if the overrun goes on. The item that was
  waiting wins, and from that moment `order` shows the arrival as late. In the same way, a rescue
  that `order` has shown can give way to an item that would have been on time with no arrival. So
  during an overrun with arrivals, rule 3 holds of the order that's shown at the time of each call,
  and not always of an earlier one timed again.
- **Should an arrival during an overrun be refused if one-way switches force it ahead of others?**
  It's refused only if that would cost an item its time or its rescue, were the overrun to end then.
  If the overrun goes on, it's still served first, and can leave an item late against rule 7. The
  other choice is to refuse every such arrival, however much slack there is.
- **Is a late call of `next` an overrun, after an idle or before the machine has started?** Taken as
  no, so an arrival then gets its place at once, and can cost an item its rescue.

## Rules that must always hold
1. Items of one kind leave in the order they arrived.
2. A forbidden switch is never made, and an item only starts on a machine that's set for its kind.
3. An item that's projected on time is never made late by a longer run, an idle, an arrival or a
   rescue.
4. Every switch is charged its full listed time.
5. A late item isn't put off for ever.
6. Every item that's accepted is in the projected order until it leaves, and it leaves once.
7. Adding an item during an overrun, of work or of a switch, never leaves late a waiting item that
   the queue would otherwise have saved. With more than nine waiting, the search may miss a rescue.

## Other rules that a user would notice
- A kind's limit is the latest starts of its waiting items.
- The machine may pass through a kind without working on it. It follows the quickest chain of listed
  switches, even where a slower direct one is listed. Each switch of the chain is its own action,
  with its own full time.
- After an overrun, the order that counts is the last one, timed again from when the machine is
  really free. The search tries to rescue the first nine items that the overrun has made late, but
  never by making another item late or putting a late one past its cutoff. So a run can go on
  although switching would have saved one item at another's expense.
- Items that arrive during an overrun get their places when it ends, in order of arrival and after
  the rescues. Each that could be on time as it arrived is rescued in its turn, on the same terms.
- Until then an arrival is shown at the back. The order that would follow if the overrun ended now
  is shown instead if nobody's late in it and the arrival has the least slack, if the arrival can't
  go last, or if that order leaves an item late, or past its cutoff, that the back wouldn't.
- After every nine arrivals in one overrun, those nine count as having been waiting from its start.
- If one-way switches leave no place for a new item, it's refused, and nothing changes. With more
  than nine items, the search may miss a place that exists.
- An item that starts exactly at its latest start is on time.
- A late item can be put back only as far as its cutoff. That's its latest start (or its arrival, if
  that's later) plus twice the wait that it faced at the back of the queue when it arrived.
- An urgent item takes the earlier items of its kind forward with it.
- Of two orders that cost the same, the one with fewer switches wins, and then the present one.
- The machine idles only after an item, when none of that kind is waiting and nobody's late. It
  stops at `max_idle` after the run's last item, or sooner at the time of a switch away and back, and
  leaves enough slack for one more item as long as the last. Each item that starts begins this anew.
- The projected order counts an idle that's under way, but not future ones.
- An empty queue leaves the machine set for its last kind, and a switch is never called off.
- A table is refused for a negative time, two times for one switch, or a switch from a kind to
  itself that takes time. A repeated row and a diagonal of zeros are accepted.
- The time that's passed in is believed, even if it goes backward.
- An item is refused if the work wouldn't end before the last `Moment`. If `now` itself nears that
  `Moment`, projected times stop there, as all arithmetic on a `Moment` does.
