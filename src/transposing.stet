// Puts a table's axes in another order.
import ./axes
import ./selection

// Returns the same entries with their axes in another order. Axis k of the result is order[k].
pub fn transposed(values: [F64], lengths: [Int], order: [Int]) -> List<F64> {
  old_strides = axes.strides(lengths)
  strides = order.map(axis => old_strides[axis])
  new_lengths = order.map(axis => lengths[axis])

  // Two short lists of offsets stand in for one that would be as long as the table.
  var split = order.size, run = 1
  while split > 0 and run < 4096 {
    split -= 1
    run *= new_lengths[split]
  }

  starts = selection.whole(new_lengths[..split]).offsets(strides[..split])
  within_run = selection.whole(new_lengths[split..]).offsets(strides[split..])
  var moved = List.filled(values.size, 0.0)
  moved.parallel_chunks(run, (first, edit part) => {
    start = starts[first / run]
    for i, edit value in part { value = values[start + within_run[i]] }
  })

  moved
}
