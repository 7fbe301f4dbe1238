# Notes

## Open questions about the spec
- **What is a kind's limit?** The spec gives limits only as items' latest starts, so a kind's limit
  is taken to be those of its waiting items.
- **May the machine pass through a kind without working on it?** Taken as yes. It follows the
  quickest chain of listed switches, even where a slower direct one is listed. Each switch of the
  chain is its own action, with its own full time.
- **Which projected order counts after the machine has run late?** The last order, timed again from
  when the machine is really free. An item that the overrun has made late is rescued if the search
  finds a way, but never by making another item late.
- **What protects an item that's already late?** By the spec's rule, nothing, so a steady stream of
  another kind could hold it back for ever. Rule 5 is added to stop that.
- **What if one-way switches leave no place for a new item?** It's refused, and nothing changes. The
  other choices are to strand an item or to break rule 3.

## Rules that must always hold
1. Items of one kind leave in the order they arrived.
2. A forbidden switch is never made, and an item only starts on a machine that's set for its kind.
3. An item that's projected on time is never made late by a longer run, an idle or a new arrival.
4. Every switch is charged its full listed time.
5. A late item isn't put off for ever.
6. Every item that's accepted is in the projected order until it leaves, and it leaves once.
