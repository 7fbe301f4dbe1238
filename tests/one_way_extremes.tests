// Times at the ends of their ranges, on tables with forbidden switches. The model in model.tests
// counts in minutes, so this watches just the rules that still make sense where times are clamped.
import changeovers { Queue, Refusal, Switch }
import random

const kind_count = 4
const forever = Duration.from_seconds(Int.max_value())
const first_moment = Moment.epoch() - forever
const last_moment = Moment.epoch() + forever

type Kind = Int where 0 <= it < kind_count

type Call =
  | add(Kind, Duration, Moment, Moment)
  | book(Moment, Moment, Moment)
  | cancel(Kind, Moment)
  | next(Moment)

type Machine {
  queue: Queue<Int, Int>,
  listed: Map<(Int, Int), Duration>,
  waiting: List<(Int, Int)> = [],  // Each is a kind and an id, in order of arrival.
  next_id: Int = 0,
  kind: Int = 0,
  switch: (Moment, Duration)? = none,  // This is when it began, and its listed time.
  stops: List<(Moment, Moment)> = [],  // These are in order of their beginnings, and may overlap.
  works: List<Duration> = [],          // by id
  refusals: List<Refusal> = [],
}

fn Machine.new(take listed: Map<(Int, Int), Duration>, max_idle: Duration) -> Machine {
  var switches = List.filled_by(kind_count, kind => Switch { from: kind, to: kind, time: 0s })
  for (from, to), time in listed { switches.push(Switch { from, to, time }) }
  Machine { queue: Queue<Int, Int>.new(switches, 0, max_idle), listed }
}

fn Machine.reaches(self, from: Int, to: Int) -> Bool {
  var reached = Set.of([from])
  for _ in 0..kind_count {
    for (a, b), _ in @listed {
      if reached.has(a) { reached.add(b) }
    }
  }

  reached.has(to)
}

// Returns each item's id and start, and expects an order that the table allows.
fn Machine.shown(self, now: Moment) -> List<(Int, Moment)> {
  slots = @queue.order(now)
  order: List<(Int, Int)> = slots.map(slot => (slot.kind, slot.item + 0))
  expect order.sorted_by(item => item.0) == @waiting.sorted_by(item => item.0)

  var kind = @kind
  for slot in slots {
    expect @reaches(kind, slot.kind)
    kind = slot.kind
  }

  slots.map(slot => (slot.item + 0, slot.start))
}

fn Machine.add(edit self, kind: Int, work: Duration, latest_start: Moment, now: Moment) {
  before = @shown(now)
  has_place = @reaches(@kind, kind)
    and @waiting.all(((other, _)) => @reaches(other, kind) or @reaches(kind, other))
  can_go_last = has_place and @waiting.all(((other, _)) => @reaches(other, kind))

  @queue.add(@next_id, kind, work, latest_start, now) catch refusal {
    expect (refusal == :unreachable) == not has_place
    expect refusal is :unreachable | :out_of_range or (refusal == :no_room and not can_go_last)
    expect @shown(now) == before
    @refusals.push_unique(refusal)
    return
  }

  expect has_place
  @waiting.push((kind, @next_id))
  @works.push(work)
  @next_id += 1
  _ = @shown(now)
}

fn Machine.book(edit self, begin: Moment, end: Moment, now: Moment) {
  @queue.book_stop(begin, end, now) catch _ {
    expect end <= begin or end <= now
    return
  }

  expect end > begin and end > now
  @stops.push((max(begin, now), end))
  @stops.sort_by(stop => stop.0)
  _ = @shown(now)
}

// Cancels every fourth item, beginning with that id.
fn Machine.cancel(edit self, first: Int, now: Moment) {
  before = @queue.order(now)
  late = Set.of(before.filter_map(slot => if slot.lateness > 0s { slot.item + 0 } else { none }))
  cancelled = @queue.cancel(id => id % 4 == first, now)
  expect cancelled == @waiting.map(item => item.1).filter(id => id % 4 == first)
  @waiting.retain(item => item.1 % 4 != first)
  _ = @shown(now)
  expect @queue.order(now).all(slot => slot.lateness == 0s or late.has(slot.item))
}

fn Machine.has_room(self, start: Moment, work: Duration) -> Bool {
  @stops.all(((begin, end)) => end <= start or begin - start >= max(work, 1us))
}

fn Machine.switch_end(self) -> Moment? {
  (began, time) = try @switch
  var end = began + time, counted = began
  for stop in @stops {
    pause = max(stop.0, counted)
    if pause >= min(end, stop.1) { continue }
    end += stop.1 - pause
    counted = stop.1
  }

  end
}

fn Machine.next(edit self, now: Moment) {
  action = @queue.next(now)
  if @switch_end() is some(end) and now < end {
    expect action == :busy(end)
    return
  }

  @switch = none
  match action {
    :start(id) => {
      first = @waiting.find_where(item => item.0 == @kind) else panic("it's of the wrong kind")
      expect @waiting.remove(first).1 == id and @has_room(now, @works[id])
    }
    :switch(kind, until) => {
      @switch = (now, @listed.get((@kind, kind)) else panic("the switch is forbidden"))
      expect @switch_end() == until and @has_room(now, 0s)
      @kind = kind
    }
    :idle(until) => expect now < until and @queue.order(now).all(slot => slot.lateness == 0s)
    :wait(until) => expect now < until and @stops.any(stop => stop.1 == until)
    :busy(_) => panic("no switch is under way")
    :empty => expect @waiting.is_empty()
  }

  _ = @shown(now)
}

// No item needs more than one action for each kind, unless a route goes round in a circle.
fn Machine.drain(edit self) {
  for _ in 0..kind_count * @waiting.size { @next(last_moment) }
  expect @waiting.is_empty()
}

test "no time causes a panic, a lost item or a wrong refusal, whichever switches are forbidden" (
  rows: List<(Kind, Kind, Duration)>,
  max_idle: Duration,
  calls: List<Call>,
) {
  var listed = Map<(Int, Int), Duration>()
  for (from, to, time) in rows {
    if from != to { listed[(from, to)] = time.abs() }
  }

  var machine = Machine.new(listed, max_idle.abs())
  for call in calls {
    match call {
      :add(kind, work, latest_start, now) => machine.add(kind, work.abs(), latest_start, now)
      :book(begin, end, now) => machine.book(begin, end, now)
      :cancel(first, now) => machine.cancel(first, now)
      :next(now) => machine.next(now)
    }
  }

  machine.drain()
}

// Half are tiny. The others are at or just below the whole range, or a half, a quarter and so on.
fn draw_duration(edit rng: random.Rng) -> Duration {
  if rng.below(2) == 0 { return rng.below(3) * 1us }
  forever / (1 << rng.below(7)) - rng.below(2) * 1us
}

fn draw_moment(edit rng: random.Rng) -> Moment {
  offset = draw_duration(edit rng)
  if rng.below(3) == 0 { last_moment - offset } else { first_moment + offset }
}

// Generated calls are mostly refused as out of range, so these are drawn to fill the queue.
fn run_drawn_calls(seed: Int, has_stops: Bool, has_cancellations: Bool) -> List<Refusal> {
  var rng = random.new(seed), listed = Map<(Int, Int), Duration>()
  for from in 0..kind_count {
    for to in 0..kind_count {
      if from != to and rng.below(if from < to { 4 } else { 2 }) > 0 {
        listed[(from, to)] = draw_duration(edit rng)
      }
    }
  }

  var machine = Machine.new(listed, draw_duration(edit rng))
  for _ in 0..30 {
    now = draw_moment(edit rng)
    if has_stops and rng.below(6) == 0 {
      begin = draw_moment(edit rng)
      machine.book(begin, begin + draw_duration(edit rng), now)
    } else if has_cancellations and rng.below(6) == 0 {
      machine.cancel(rng.below(4), now)
    } else if rng.below(4) == 0 {
      machine.next(now)
    } else {
      machine.add(rng.below(kind_count), draw_duration(edit rng), draw_moment(edit rng), now)
    }
  }

  machine.drain()
  machine.refusals
}

test "drawn extreme times meet each refusal that a table or a time can cause" {
  var refusals = List<Refusal>()
  has_stops = each(false, true)
  has_cancellations = each(false, true)
  for seed in 0..200 {
    refusals.extend(run_drawn_calls(seed, has_stops, has_cancellations))
  }

  expect refusals.has(:unreachable) and refusals.has(:no_room) and refusals.has(:out_of_range)
}
