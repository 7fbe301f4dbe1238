// Which jobs are rescued, and in what turn.
//
// A job that has been on time is owed a rescue if an overrun or a new stop makes it late. Those
// that are owed one are kept as a set of tickets. The late ones among them then take turns, in each
// of which `revisions.review` puts one back on time if that harms nobody.
import ./plan { Plan }
import ./routes { Routes }

// Each rescue takes a search, so only this many jobs get a turn.
pub const max_turns = 9

// Returns the tickets of the first jobs that the plan has late, among those that are `owed`.
pub fn turns(routes: Routes, plan: Plan, owed: Set<Int>) -> List<Int> {
  var tickets = List<Int>()
  for i, start in plan.starts(routes) {
    job = plan.jobs[i]
    if start > job.latest_start and owed.has(job.ticket) { tickets.push(job.ticket) }
    if tickets.size == max_turns { break }
  }

  tickets
}

// Returns the turns in `after` of the jobs that are on time in `before`, which is the same order
// with other times. Every action asks this, and in a long queue it's quicker to build no set.
pub fn turns_since(routes: Routes, before: Plan, after: Plan) -> List<Int> {
  var tickets = List<Int>()
  earlier_starts = before.starts(routes)
  for i, start in after.starts(routes) {
    job = after.jobs[i]
    if earlier_starts[i] <= job.latest_start < start { tickets.push(job.ticket) }
    if tickets.size == max_turns { break }
  }

  tickets
}
