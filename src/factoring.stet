// Factors a table into a tensor train, before any trimming or rounding.
import ./low_rank { Goal }
import ./matrix { Matrix }
import ./orthogonal

// One axis's part of the train. The cell in row `a * length + i` and column b joins component a of
// the link on its left to component b of the link on its right, for the axis's position i.
//
// The columns are orthogonal, and their lengths are `strengths`, which are the singular values of
// the table at the right link. The last core has one column, and its strength is given as 1.
pub data Core { length: Size, cells: Matrix, strengths: List<F64> }

// The table is the product of the cores, after each column is divided by its strength. In this
// form, a small change to any cell of any core changes the table by that same amount.
pub data Factors {
  cores: List<Core>,
  lost: F64,          // The sum of the squares of what was left out.
  number_count: Int,  // How many numbers the factoring had to hold.
}

// When to give up. A link may always have `free_rank`, and more if the cores stay within about
// `max_numbers`.
pub data Effort { free_rank: Int, max_numbers: Int }

// The share of the allowance that may be lost here, which leaves the rest for rounding.
const max_lost_share = 0.95

// The share that's too small to be worth any effort.
const negligible_share = 0.01

// `allowance` is a sum of squares. The values have to be scaled so that the largest is near 1.
// Returns none if that takes too much effort, or if the cores would be all zeros.
pub fn factor(take values: List<F64>, lengths: [Int], allowance: F64, effort: Effort) -> Factors? {
  require lengths.size >= 2, allowance >= 1e-200

  // Each step splits one axis off the right of what remains.
  var rest = Matrix { rows: values.size, columns: 1, cells: values }
  var cores = List<Matrix>(), lost = 0.0, number_count = 0
  for length in reverse lengths[1..] {
    rank = rest.columns
    rest = rest.with_columns(length * rank)

    // A component has a row in this core, and probably as much again in the next.
    component_size = rest.columns + min(rest.rows, rest.columns)
    goal = Goal {
      negligible: negligible_share * allowance / F64(lengths.size),
      allowed: max_lost_share * allowance - lost,
      max_rank: max(effort.free_rank, (effort.max_numbers - number_count) / component_size),
    }

    found = try low_rank.split(rest, goal)
    lost += found.lost
    number_count += found.basis.cells.size
    cores.push(take found.basis)
    rest = take found.weights
  }

  number_count += rest.cells.size
  cores.reverse()
  Factors { cores: try balance(rest, cores, lengths, 1e-4 * allowance.sqrt()), lost, number_count }
}

// Turns each link to the table's singular vectors, from the left. The later cores have orthonormal
// rows, so the table's singular values at a link are those of the core before it.
fn balance(take first: Matrix, later: [Matrix], lengths: [Int], floor: F64) -> List<Core>? {
  var cores = List<Core>(), current = first
  for k, next in later {
    orthogonal.Spectrum { strengths, directions } = orthogonal.spectrum(current, floor)
    if strengths.is_empty() { return none }
    cores.push(Core {
      length: lengths[k],
      cells: current.times(directions.transposed()),
      strengths,
    })

    var carried = copy directions
    for at, edit x in carried.cells { x *= strengths[at / directions.columns] }
    current = carried.times(next).with_rows(strengths.size * lengths[k + 1])
  }

  cores.push(Core { length: lengths[later.size], cells: current, strengths: [1.0] })
  cores
}
