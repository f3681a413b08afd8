// Values and tables that several modules' tests use.
import random
import ./axes
import ./factoring { Effort, Factors, Job }
import ./matrix { Matrix }
import ./sweep { Sweep }

pub type Finite = F64 where it.is_finite()

pub fn of_values(lengths: [Int], values: [F64]) -> Sweep {
  Sweep { axes: axes.numbered(lengths) catch _ { panic("no axis is empty") }, values }
}

// The function is given each setting as a number from 0 up to 1.
pub fn of_function(lengths: [Int], f: fn([F64]) -> F64) -> Sweep {
  values = List.filled_by(axes.product(lengths), entry => {
    positions = axes.positions_of(entry, lengths)
    f(List.filled_by(lengths.size, k => F64(positions[k]) / F64(lengths[k])))
  })

  of_values(lengths, values)
}

pub fn repeating(lengths: [Int], pattern: [F64]) -> Sweep {
  of_values(lengths, List.filled_by(axes.product(lengths), i => pattern[i % pattern.size]))
}

pub fn noise(lengths: [Int], seed: Int) -> Sweep {
  var rng = random.new(seed)
  of_values(lengths, List.filled_by(axes.product(lengths), _ => rng.normal()))
}

pub fn noisy_matrix(rows: Size, columns: Size, seed: Int) -> Matrix {
  var rng = random.new(seed)
  Matrix { rows, columns, cells: List.filled_by(rows * columns, _ => rng.normal()) }
}

// Factors the table in its own order.
pub fn factors(original: Sweep, allowance: F64, effort: Effort) -> Factors? {
  lengths = original.axes.lengths()
  order = List.filled_by(lengths.size, k => k)
  job = Job { values: original.values, lengths, factor: 1.0, allowance, effort }
  middle = job.split_at(factoring.cut_of(order, lengths)) catch _ { return none }
  job.factor_halves(middle, order) catch _ { return none }
}

// The relative error in the obvious way, for values whose squares are ordinary floats.
pub fn relative_error(found: [F64], original: [F64]) -> F64 {
  require found.size == original.size

  var differences = 0.0, total = 0.0
  for i, value in original {
    differences += (found[i] - value) * (found[i] - value)
    total += value * value
  }

  (differences / total).sqrt()
}
