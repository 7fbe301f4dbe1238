// How the time outside the stops adds up, and what follows from that for a switch.
part of stops

proof fn running_time_adds_up(stops: Stops, from: Moment, via: Moment, to: Moment) {
  require from <= via <= to
  claim stops.running_time(from, to) == stops.running_time(from, via) + stops.running_time(via, to)
  decreases (to - via).micros()

  if to > via { running_time_adds_up(stops, from, via, to - 1us) }
}

proof fn gap_counts_in_full(stops: Stops, from: Moment, to: Moment) {
  require from <= to
    and every stop in stops.list { stop.end <= from or to <= stop.begin or from == to }
  claim stops.running_time(from, to) == (to - from).micros()
  decreases (to - from).micros()

  if to > from { gap_counts_in_full(stops, from, to - 1us) }
}

proof fn stop_counts_nothing(stops: Stops, from: Moment, to: Moment) {
  require from <= to and any stop in stops.list { stop.begin <= from and to <= stop.end }
  claim stops.running_time(from, to) == 0
  decreases (to - from).micros()

  if to > from { stop_counts_nothing(stops, from, to - 1us) }
}

proof fn gap_then_stop(stops: Stops, begin: Moment, from: Moment, pause: Moment, to: Moment) {
  require begin <= from <= pause <= to
  require every stop in stops.list { stop.end <= from or pause <= stop.begin or from == pause }
  require any stop in stops.list { stop.begin <= pause and to <= stop.end }
  claim stops.running_time(begin, to) == stops.running_time(begin, from) + (pause - from).micros()

  gap_counts_in_full(stops, from, pause)
  stop_counts_nothing(stops, pause, to)
  running_time_adds_up(stops, begin, from, pause)
  running_time_adds_up(stops, begin, pause, to)
}

proof fn ends_in_a_gap(stops: Stops, begin: Moment, from: Moment, to: Moment) {
  require begin <= from <= to
  require every stop in stops.list { stop.end <= from or to <= stop.begin or from == to }
  claim stops.running_time(begin, to) == stops.running_time(begin, from) + (to - from).micros()
  claim to == from or stops.running_time(begin, to - 1us) == stops.running_time(begin, to) - 1

  gap_counts_in_full(stops, from, to)
  running_time_adds_up(stops, begin, from, to)
}
