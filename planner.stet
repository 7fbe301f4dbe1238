// Chooses where to cut an order for the search.
import ./search { Problem, max_pieces }

// Returns the best order that it finds near the job at index `focus` of the order, or none if it
// finds none that keeps to the limits.
pub fn improve(problem: Problem, order: [Size], focus: Size) -> List<Size>? {
  first = max(min(focus, order.size - max_pieces + 1), 1)
  var cuts: List<Size> = [0]
  for cut in first..min(first + max_pieces - 1, order.size) { cuts.push(cut) }
  cuts.push(order.size)
  problem.rearrange(order, cuts)
}
