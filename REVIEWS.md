# Reviews

## 2027-01-07, after cancelling was added (68daf97)
I drew 59,000 runs of all the calls, with one-way tables, stops, overruns and a clock that's set
back, and checked them against a separate model. I also tried extreme times, compared rescues with
the best of all orders, timed 1,500 cancellations of 500 items in 1,000 (12 ms at most), and ran
34,000 runs with no cancellation through the old code and the new, which agreed. No call panicked,
lost an item or left one late when rule 9 applied. Two kinds of rescue are missed.

Times are minutes, and items are written as in the ticket. Every switch takes 10, and the machine is
set for A and never idles.

### Bugs
**1. An arrival during an overrun costs a waiting item its rescue, if a stop is then booked.**
- **Input:** At 0, add a1 (5, by 0), c1 (10, by 45) and b1 (20, by 30). All are shown on time, and
  `next` starts a1. At 15, while a1 is still running, add a2 (5, by 1000), and then book 35 to 65.
- **Right answer:** c1 is on time, as in c1 at 25, b1 at 75 (45 late), a2 at 105. That's what the
  queue gives c1 and b1 without a2. Rule 7 says that an arrival costs no rescue, and NOTES.md that a
  stop "makes the overrun's rescues along with its own". The exception for an arrival that's shown
  on time doesn't explain it, since a2 is on time in this order too.
- **What it did:** a2 at 15, c1 at 65 (20 late), b1 at 85 (55 late). `next` at 15 starts a2.

**2. After ten arrivals in one overrun, a cancellation misses a rescue.**
- **Input:** At 0, add a1 (5, by 0), a2 (5, by 5), b1 (30, by 20), a3 (30, by 75) and b2 (5, by 30).
  b1 is shown on time at 20, and `next` starts a1. At 10, while a1 is still running, add ten items
  of B, each (5, by 1000). Then, in one call at 10, cancel a2 and those ten. Three items are left.
- **Right answer:** b1 at 20, b2 at 50 (20 late), a3 at 65, which it gives with nine arrivals or
  none. b1 was on time before the machine fell behind, so NOTES.md owes it a rescue. A cancellation
  "makes the rescues that are due", and this one harms nobody.
- **What it did:** a3 at 10, b1 at 50 (30 late), b2 at 80 (50 late). `next` at 10 starts a3. If only
  a2 is cancelled, b1 is likewise 30 late with ten arrivals, and on time with nine.

### For the owner to decide
- **A mistyped work time still does harm after it's cancelled** (open question 2). At 0, add a1
  (6000, by 9000) and b1 (5, by 5), and cancel a1. b1 is shown at 10. From 0 on, add an A item (5,
  due at once) before each `next`. b1 starts at 12,025, or at 25 if a1 was never added.
- **In a long queue, an item that has to be a minute late can be hours late.** At 0, add 40 items of
  A, B and C in turn, each of 30, due by 100, 140, 180 and so on. Then add d1 (5, by 9). It's shown
  1,141 late and starts 611 late. If it's due by 10, all 41 are on time, with just two more
  switches. So the weighing in README.md favors that order, but the search doesn't find it. The same
  happens to an item behind a mistyped one, if it can't be on time when that's cancelled.
- **With a real clock, an item that exactly fills a gap waits for the last stop.** Book five nights
  that leave shifts of 480, and add an item of 480 that's shown on time at the next shift's start.
  If each `next` comes 1 ms after its `:wait`, the item starts four days later. Rule 10 requires
  that, and an earlier latest start doesn't help.
- **A switch for a cancelled item is finished, even if it has only just begun** (open question 1).
  With switches of 60, add b1 (5, by 60), and `next` at 0 switches to B. Still at 0, add a1 (5, by
  30) and cancel b1. a1 is shown at 120, after a switch there and back.
