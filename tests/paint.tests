// What the example tests share, above all a paint mixer. Times are in minutes.
import changeovers { Queue, Switch }

pub type Color = white | red | black | rinse
pub type Mixer = Queue<Color, Text>

pub fn at(minutes: Int) -> Moment { Moment.epoch() + minutes * 1m }

pub fn table_of(rows: [(Color, Color, Int)]) -> List<Switch<Color>> {
  rows.map(((from, to, minutes)) => Switch { from, to, time: minutes * 1m })
}

// Every switch among white, red and black takes 10 minutes.
pub fn even_table() -> List<Switch<Color>> {
  table_of([
    (:white, :red, 10),
    (:white, :black, 10),
    (:red, :white, 10),
    (:red, :black, 10),
    (:black, :white, 10),
    (:black, :red, 10),
  ])
}

// Returns an empty queue with numbered kinds, set for 0, in which every switch takes 10 minutes.
pub fn even_queue<Item: Owned>(kind_count: Int) -> Queue<Int, Item> {
  var switches = List<Switch<Int>>()
  for from in 0..kind_count {
    for to in 0..kind_count {
      if from != to { switches.push(Switch { from, to, time: 10m }) }
    }
  }

  Queue<Int, Item>.new(switches, 0, 0s)
}

// Queues each (name, color, work, latest start).
pub fn add_all(edit mixer: Mixer, now: Int, items: [(Str, Color, Int, Int)]) {
  for (name, color, work, latest_start) in items {
    mixer.add(name, color, work * 1m, at(latest_start), at(now))
  }
}

// Returns a mixer that started a1, a white item, at minute 0, with those items waiting.
pub fn working_on_a1(
  waiting: [(Str, Color, Int, Int)],
  work: Int = 5,
  rows: [Switch<Color>] = even_table(),
) -> Mixer {
  var mixer = Mixer.new(rows, :white, 0s)
  add_all(edit mixer, 0, [("a1", :white, work, 0)])
  add_all(edit mixer, 0, waiting)
  expect mixer.next(at(0)) == :start("a1")
  mixer
}

pub fn book(edit mixer: Mixer, now: Int, begin: Int, end: Int) {
  mixer.book_stop(at(begin), at(end), at(now))
}

// Cancels the items that have those names, and returns the names that come back.
pub fn cancel(edit mixer: Mixer, now: Int, names: [Str]) -> Text {
  mixer.cancel(item => names.has(item), at(now)).join(" ")
}

// Writes the projected order as in "a@0 b@15+3", where b starts at 15 and is 3 minutes late.
pub fn order_text<Kind: Key + Copy + Owned, Item: Owned + Shown>(
  queue: Queue<Kind, Item>,
  now: Int,
) -> Text {
  queue.order(at(now))
    .map(slot => {
      lateness = if slot.lateness > 0s { "+{slot.lateness / 1m}" } else { "" }
      "{slot.item}@{(slot.start - at(0)) / 1m}{lateness}"
    })
    .join(" ")
}
