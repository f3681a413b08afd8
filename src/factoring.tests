import math
import ./axes
import ./samples
import ./sweep { Sweep }

const ample = Effort { free_rank: 0, max_numbers: 1 << 20 }

fn factors_of(original: Sweep, limit: F64, effort: Effort = ample) -> Factors? {
  allowance = math.dot(original.values, original.values) * limit * limit
  samples.factors(original, allowance, effort)
}

// Multiplies the chain out for each entry, as `Factors` describes it.
fn rebuilt(cores: [Core]) -> List<F64> {
  lengths: List<Int> = cores.map(core => Int(core.length))
  List.filled_by(axes.product(lengths), entry => {
    var vector: List<F64> = [1.0]
    for k, i in axes.positions_of(entry, lengths) {
      core = cores[k]
      var next = List.filled(core.strengths.size, 0.0)
      for a, x in vector {
        for b, edit y in next {
          y += x * core.cells.row(a * core.length + i)[b] / core.strengths[b]
        }
      }

      vector = next
    }

    vector[0]
  })
}

fn ranks(found: Factors) -> List<Int> { found.cores.map(core => core.strengths.size) }

test "tables whose ranks are known get those ranks" {
  product = samples.of_function([5, 6, 4, 7], x => (x[0] + x[1] + x[2] - x[3]).exp())
  expect factors_of(product, 1e-9).map(found => ranks(found)) == [1, 1, 1, 1]

  wave = samples.of_function([5, 6, 4, 7], x => (x[0] + 2.0 * x[1] + x[2] + 3.0 * x[3]).sin())
  expect factors_of(wave, 1e-9).map(found => ranks(found)) == [2, 2, 2, 1]
}

test "the chain's product is the table, to within what was lost" {
  smooth = samples.of_function([6, 5, 7, 6], x => 1.0 / (1.0 + x[0] * x[3] + x[1] + x[2]))
  original = each(smooth, samples.noise([3, 4, 5], 1), samples.noise([2, 40], 2))
  limit = each(0.1, 1e-5, 1e-12)
  found = factors_of(original, limit) else panic("there's room")
  lost = (found.lost / math.dot(original.values, original.values)).sqrt()
  expect lost <= limit
  expect samples.relative_error(rebuilt(found.cores), original.values) <= lost + 0.01 * limit
}

test "a change to one cell changes the table by the same amount" {
  original = samples.noise([3, 4, 3], 1)
  var found = factors_of(original, 1e-9) else panic("there's room")
  found.cores[each(0..3)].cells.cells[each(0, 4, 8)] += 0.125
  norm = math.dot(original.values, original.values).sqrt()
  expect (samples.relative_error(rebuilt(found.cores), original.values) * norm).is_near(
    0.125,
    1e-12,
  )
}

test "it gives up when the cores would hold too many numbers, unless its ranks are free" {
  original = samples.noise([6, 6, 6, 6], 1)
  expect factors_of(original, 1e-3, Effort { free_rank: 0, max_numbers: 1296 }) is none
  expect factors_of(original, 1e-3, Effort { free_rank: 36, max_numbers: 1296 }) is not none
}
