# Reviews

## 2027-01-07, after cancelling was added (68daf97)
I drew 59,000 runs of all the calls, with one-way tables, stops, overruns and a clock that's set
back, and checked them against a separate model. I also tried extreme times, compared rescues with
the best of all orders, timed 1,500 cancellations of 500 items in 1,000 (12 ms at most), and ran
34,000 runs with no cancellation through the old code and the new, which agreed. No call panicked,
lost an item or left one late when rule 9 applied. Two kinds of rescue are missed.

Times are minutes, and items are written as in the ticket. Every switch takes 10, and the machine is
set for A and never idles.

### Bugs
**1. An arrival during an overrun costs a waiting item its rescue, if a stop is then booked.**
- **Input:** At 0, add a1 (5, by 0), c1 (10, by 45) and b1 (20, by 30). All are shown on time, and
  `next` starts a1. At 15, while a1 is still running, add a2 (5, by 1000), and then book 35 to 65.
- **Right answer:** c1 is on time, as in c1 at 25, b1 at 75 (45 late), a2 at 105. That's what the
  queue gives c1 and b1 without a2. Rule 7 says that an arrival costs no rescue, and NOTES.md that a
  stop "makes the overrun's rescues along with its own". The exception for an arrival that's shown
  on time doesn't explain it, since a2 is on time in this order too.
- **What it did:** a2 at 15, c1 at 65 (20 late), b1 at 85 (55 late). `next` at 15 starts a2.

**2. After ten arrivals in one overrun, a cancellation misses a rescue.**
- **Input:** At 0, add a1 (5, by 0), a2 (5, by 5), b1 (30, by 20), a3 (30, by 75) and b2 (5, by 30).
  b1 is shown on time at 20, and `next` starts a1. At 10, while a1 is still running, add ten items
  of B, each (5, by 1000). Then, in one call at 10, cancel a2 and those ten. Three items are left.
- **Right answer:** b1 at 20, b2 at 50 (20 late), a3 at 65, which it gives with nine arrivals or
  none. b1 was on time before the machine fell behind, so NOTES.md owes it a rescue. A cancellation
  "makes the rescues that are due", and this one harms nobody.
- **What it did:** a3 at 10, b1 at 50 (30 late), b2 at 80 (50 late). `next` at 10 starts a3. If only
  a2 is cancelled, b1 is likewise 30 late with ten arrivals, and on time with nine.

### For the owner to decide
- **A mistyped work time still does harm after it's cancelled** (open question 2). At 0, add a1
  (6000, by 9000) and b1 (5, by 5), and cancel a1. b1 is shown at 10. From 0 on, add an A item (5,
  due at once) before each `next`. b1 starts at 12,025, or at 25 if a1 was never added.
- **In a long queue, an item that has to be a minute late can be hours late.** At 0, add 40 items of
  A, B and C in turn, each of 30, due by 100, 140, 180 and so on. Then add d1 (5, by 9). It's shown
  1,141 late and starts 611 late. If it's due by 10, all 41 are on time, with just two more
  switches. So the weighing in README.md favors that order, but the search doesn't find it. The same
  happens to an item behind a mistyped one, if it can't be on time when that's cancelled.
- **With a real clock, an item that exactly fills a gap waits for the last stop.** Book five nights
  that leave shifts of 480, and add an item of 480 that's shown on time at the next shift's start.
  If each `next` comes 1 ms after its `:wait`, the item starts four days later. Rule 10 requires
  that, and an earlier latest start doesn't help.
- **A switch for a cancelled item is finished, even if it has only just begun** (open question 1).
  With switches of 60, add b1 (5, by 60), and `next` at 0 switches to B. Still at 0, add a1 (5, by
  30) and cancel b1. a1 is shown at 120, after a switch there and back.

## 2027-01-07, a second look at the same code (60f1997)
I added the package to a new program, and tried what the review above didn't: weeks of shifts with
steady arrivals and work that runs over, several stops in one overrun, stops booked at a late call,
idling, and up to 50 kinds and 1,000 stops. In 16,000 drawn batches of up to 100 items, rule 9 held
against a separate search, and shifting the times, scaling them or booking each stop in two parts
changed no answer. With up to 200 items, 50 kinds and 1,000 stops, no call in the drawn queues that
I timed took over 0.04 s. Nothing panicked. I found two more bugs. Cases are written as above.

### Bugs
**3. A long item that fits every shift is put off until the last night that's booked.**
- **Input:** At 0, book 365 nights, from 480 to 1,440 of each day. Each day, add an A item at 0, 96,
  192, 288 and 384, with a work time of 90 and due 1,440 after it arrives. Each really takes 100, so
  the machine is a little overloaded. At 30 on the first day, add b1 (400, by 600). Follow `next`,
  passing in each arrival at its own time.
- **Right answer:** b1 starts within a few days, since it's first shown at 1,440 and its cutoff is
  3,420. It starts at 1,440 if the A items are added with their true 100, and at 510 with no stops.
  SPEC.md lets no kind wait past its limit, and rule 5 excepts only new stops, of which there are
  none. README.md lets an overrun hold an item past its cutoff, but also says that a late item isn't
  put off for ever, however many others arrive.
- **What it did:** b1 starts at 525,600, a year later, after 1,459 items that arrived later. In the
  first days it's always shown a day or two ahead, so `order` gives no warning. With 40 nights it
  starts after 40 days. If a week of nights is always kept booked, it's still waiting after a year.
  I only saw this with steady overload. With drawn arrivals and loads of 80 to 100%, the longest
  wait was ten days.

**4. A stop misses a rescue if a stop or a cancellation came before it in the same overrun.** It's
like bug 1, but nothing arrives, so rule 7 and its exceptions don't come into it.
- **Input:** At 0, add a1 (5, by 0), b1 (30, by 25) and c1 (10, by 55). All are shown on time, and
  `next` starts a1. At 10, while a1 is still running, book 10,000 to 10,480, and then 20 to 30.
- **Right answer:** c1 at 30, b1 at 50 (25 late, and within its cutoff of 55). It gives that without
  the distant stop, or with the two booked the other way round. b1 can't be on time, c1 was on time
  before the overrun, and NOTES.md says a stop "makes the overrun's rescues along with its own".
- **What it did:** b1 at 30 (5 late), c1 at 70 (15 late), and `next` at 10 switches to B. If `next`
  comes 1 ms later than the bookings, c1 is rescued.
- **With a cancellation:** At 0, add a1 (5, by 0), a2 (10, by 35), a3 (20, by 40) and b1 (5, by 35).
  All are shown on time, and `next` starts a1. At 20, while it's still running, cancel a2, and then
  book 30 to 40. That gives b1 at 40 (5 late), a3 at 55 (15 late). It should be a3 at 40, b1 at 70
  (35 late), as it is if the stop is booked first.

### For the owner to decide
- **A stop that's a week away can cost a rescue at a late call.** At 0, add a1 (10, by 65), b1 (5,
  by 20) and a2 (20, by 10). b1 is shown on time. A first `next` at 1 rescues it, for a start at 11.
  If 10,000 to 10,480 is booked at 1 before that `next`, b1 is shown at 41 (21 late). A call that's
  1 ms late is enough, and it also happens after a `:wait`. README.md warns of this for an arrival
  only, and a cancellation does make such rescues.
- **An item that arrives just before a weekend can wait until Wednesday,** since the stop counts
  twice in its cutoff. Book 480 to 4,320, and the nights after that. At 470, add b1 (20, by 475),
  which is shown at 4,320, as Monday begins. Then add an A item (10, due at once), and another
  whenever one ends. b1 starts at 7,660.
- **README.md says that a run's idles add up to at most `max_idle`, and they don't.** With 15, add
  a1 (1, by 0) and b1 (5, by 600), and add an A item (1, with time to spare) 14 into each idle. The
  run idles for 549 in all, and b1 starts at 599. NOTES.md says that each item begins the count
  anew, so either README.md's words or the rule should change.
