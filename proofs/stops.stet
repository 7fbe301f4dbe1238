// How the time outside the stops adds up, and what follows from that for a switch.
part of stops

proof fn running_time_adds_up(stops: Stops, from: Moment, via: Moment, to: Moment) {
  require from <= via <= to
  claim stops.running_time(from, to) == stops.running_time(from, via) + stops.running_time(via, to)
  decreases (to - via).micros()

  if to > via { running_time_adds_up(stops, from, via, to - 1us) }
}

proof fn gap_counts_in_full(stops: Stops, from: Moment, to: Moment) {
  require from <= to
    and every stop in stops.list { stop.end <= from or to <= stop.begin or from == to }
  claim stops.running_time(from, to) == (to - from).micros()
  decreases (to - from).micros()

  if to > from { gap_counts_in_full(stops, from, to - 1us) }
}

proof fn gap_then_stop(stops: Stops, begin: Moment, from: Moment, pause: Moment, to: Moment) {
  require begin <= from <= pause <= to
  require every stop in stops.list { stop.end <= from or pause <= stop.begin or from == pause }
  require any stop in stops.list { stop.begin <= pause and to <= stop.end }
  claim stops.running_time(begin, to) == stops.running_time(begin, from) + (pause - from).micros()

  gap_counts_in_full(stops, from, pause)
  running_time_adds_up(stops, begin, from, pause)
}

proof fn ends_in_a_gap(stops: Stops, begin: Moment, from: Moment, to: Moment) {
  require begin <= from <= to
  require every stop in stops.list { stop.end <= from or to <= stop.begin or from == to }
  claim stops.running_time(begin, to) == stops.running_time(begin, from) + (to - from).micros()
  claim to == from or stops.running_time(begin, to - 1us) == stops.running_time(begin, to) - 1
}

proof fn stop_then_gap(stops: Stops, from: Moment, resume: Moment, to: Moment, end: Moment) {
  require from <= resume <= to <= end
  require every stop in stops.list { stop.end <= resume or to <= stop.begin or resume == to }
  require any stop in stops.list { stop.begin <= from and resume <= stop.end }
  claim stops.running_time(from, end) == (to - resume).micros() + stops.running_time(to, end)

  // The stop counts for nothing, and the gap after it in full.
  gap_then_stop(stops, from, from, from, resume)
  running_time_adds_up(stops, from, resume, end)
  begins_in_a_gap(stops, resume, to, end)
}

proof fn begins_in_a_gap(stops: Stops, from: Moment, to: Moment, end: Moment) {
  require from <= to <= end
  require every stop in stops.list { stop.end <= from or to <= stop.begin or from == to }
  claim stops.running_time(from, end) == (to - from).micros() + stops.running_time(to, end)

  gap_counts_in_full(stops, from, to)
  running_time_adds_up(stops, from, to, end)
}

proof fn sooner_switch_ends_no_later(stops: Stops, early: Moment, late: Moment, time: Span) {
  require early <= late
  claim stops.switch_end(early, time) <= stops.switch_end(late, time)

  spec first = stops.switch_end(early, time)
  spec second = stops.switch_end(late, time)
  if first > second {
    running_time_adds_up(stops, early, late, second)
    running_time_adds_up(stops, early, second, first - 1us)
  }
}

pub proof fn sooner_starts_no_later(
  stops: Stops,
  early: Moment,
  late: Moment,
  switching: Span,
  work: Span,
) {
  require early <= late
  claim stops.start_time(early, switching, work) <= stops.start_time(late, switching, work)

  sooner_switch_ends_no_later(stops, early, late, switching)
}

// Work that fits at `start` begins by then, if the switch has had its time.
pub proof fn timely_switch_starts_by(
  stops: Stops,
  free_at: Moment,
  switching: Span,
  work: Span,
  start: Moment,
) {
  require free_at <= start and stops.running_time(free_at, start) == switching.micros()
  require stops.have_room(start, work)
  claim stops.start_time(free_at, switching, work) <= start

  spec end = stops.switch_end(free_at, switching)
  if end > start { running_time_adds_up(stops, free_at, start, end - 1us) }
}

// Two switches in a row end when one would that took the time of both.
pub proof fn switches_add_up(stops: Stops, begin: Moment, first: Span, rest: Span, work: Span) {
  claim stops.start_time(stops.switch_end(begin, first), rest, work)
    == stops.start_time(begin, first + rest, work)

  spec via = stops.switch_end(begin, first)
  spec apart = stops.switch_end(via, rest)
  spec whole = stops.switch_end(begin, first + rest)
  running_time_adds_up(stops, begin, via, apart)
  if apart < whole { running_time_adds_up(stops, begin, apart, whole - 1us) }
  if whole < apart { running_time_adds_up(stops, begin, whole, apart - 1us) }
}

// Work starts no later after one switch than after two that take as long, with work between them.
pub proof fn shortcut_starts_no_later(
  stops: Stops,
  free_at: Moment,
  direct: Span,
  first: Span,
  between: Span,
  second: Span,
  work: Span,
) {
  require direct <= first + second
  claim stops.start_time(free_at, direct, work)
    <= stops.start_time(stops.start_time(free_at, first, between) + between, second, work)

  // The direct switch is no slower than the two in a row.
  spec saved = first + second - direct
  switches_add_up(stops, free_at, saved, direct, work)
  sooner_starts_no_later(stops, free_at, stops.switch_end(free_at, saved), direct, work)

  // And the work between them only holds up the second.
  spec end = stops.start_time(free_at, first, between) + between
  switches_add_up(stops, free_at, first, second, work)
  sooner_starts_no_later(stops, stops.switch_end(free_at, first), end, second, work)
}
