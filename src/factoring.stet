// Factors a table into a tensor train, before any trimming or rounding.
import parallel
import ./axes
import ./low_rank { Goal, Split, Stop }
import ./matrix { Matrix }
import ./train
import ./transposing
import ./view { View }

// One axis's part of the train. The cell in row `a * length + i` and column b joins component a of
// the link on its left to component b of the link on its right, for the axis's position i.
//
// The columns' lengths are `strengths`, which are the singular values of the table at the right
// link, or near them for noise. The last core has one column, and its strength is given as 1.
pub data Core { length: Size, cells: Matrix, strengths: List<F64> }

// The table is the product of the cores, after each column is divided by its strength. In this
// form, a small change to any cell of any core changes the table by that same amount.
pub data Factors {
  cores: List<Core>,
  lost: F64,          // The sum of the squares of what was left out.
  number_count: Int,  // How many numbers the factoring had to hold.
}

// When to give up. A link may always have `free_rank`, and more if the cores stay within about
// `max_numbers`.
pub data Effort { free_rank: Int, max_numbers: Int }

// The share of the allowance that may be lost here, which leaves the rest for rounding.
const max_lost_share = 0.995

// The share that's too small to be worth any effort.
const negligible_share = 0.01

// `allowance` is a sum of squares, once the values are multiplied by `factor`. That has to bring
// the largest near 1.
pub data Job { values: [F64], lengths: List<Int>, factor: F64, allowance: F64, effort: Effort }
  where lengths.size >= 2, allowance >= 1e-200

// The goal for one link, when the cores hold `number_count` numbers so far.
fn Job.goal(self, rows: Size, columns: Size, allowed: F64, number_count: Int) -> Goal {
  // A component has a row in this core, and probably as much again in the next.
  component_size = columns + min(rows, columns)
  Goal {
    negligible: negligible_share * min(@allowance, 10.0 * allowed) / F64(@lengths.size),
    allowed,
    max_rank: max(@effort.free_rank, (@effort.max_numbers - number_count) / component_size),
    is_train: @lengths.size == 2,
  }
}

// Returns the axes that go across when the table is cut at this order's middle link, in the table's
// order. They're the side with fewer entries, or else the one that's read more nearly in sequence.
pub fn cut_of(order: [Int], lengths: [Int]) -> List<Int> {
  link = train.middle(order.map(k => lengths[k]))
  sides = [order[..link].sorted(), order[link..].sorted()]
  sides.min_by(side => (axes.product(side.map(k => lengths[k])), -side[side.size - 1]))
    else panic("there are two sides")
}

// The table in two halves, which serve for every order that has this cut. Only this step reads the
// table. Each half has a row for each of its entries, and columns whose lengths are `strengths`.
pub type Middle { pub readonly across: List<Int>, halves: Split }

pub fn Job.split_at(self, across: [Int]) -> Middle fails Stop {
  seen = View.of_table(@values, @lengths, across, @factor)
  goal = @goal(seen.rows(), seen.columns(), max_lost_share * @allowance, 0)
  var halves = low_rank.split(seen, goal)
  halves.basis.scale_columns(halves.strengths)
  Middle { across, halves }
}

// Whether it took noise to meet the allowance.
pub fn Middle.has_noise(self) -> Bool { @halves.has_noise }

// Factors both halves, each from its end of the train inward.
pub fn Job.factor_halves(self, middle: Middle, order: [Int]) -> Factors fails Stop {
  link = train.middle(order.map(k => @lengths[k]))
  allowed = (max_lost_share * @allowance - middle.halves.lost) / 2.0
  sides = parallel.map([order[..link].reversed(), order[link..].list()], outward => {
    half = if middle.across.has(outward[0]) { middle.halves.basis } else { middle.halves.weights }
    @peel(half, middle.halves.strengths, outward, allowed)
  })

  [left, right] = take sides else panic("there are two sides")
  (lost, number_count) = (middle.halves.lost + left.lost + right.lost, left.numbers + right.numbers)
  var cores = List<Core>()
  for link_core in left.cores {
    cores.push(Core {
      length: link_core.length,
      cells: link_core.mirrored(),
      strengths: link_core.inner,
    })
  }

  for HalfCore { length, cells, outer, .. } in take right.cores.reversed() {
    cores.push(Core { length, cells, strengths: outer })
  }

  Factors { cores, lost, number_count }
}

// A core as it is in the right half, with the strengths at its links toward the middle and the end.
type HalfCore { length: Size, cells: Matrix, inner: List<F64>, outer: List<F64> }

// Returns the cells with the two links swapped.
fn HalfCore.mirrored(self) -> Matrix {
  cells = transposing.transposed(@cells.cells, [@inner.size, @length, @outer.size], [2, 1, 0])
  Matrix { rows: @outer.size * @length, columns: @inner.size, cells }
}

// A half's cores, from the train's end to its middle.
type Side { cores: List<HalfCore> = [], lost: F64 = 0.0, numbers: Int = 0 }

// `outward` has the half's axes from the middle to the end. Each step splits the last one off.
fn Job.peel(self, half: Matrix, strengths: [F64], outward: [Int], allowed: F64) -> Side fails Stop {
  stored = outward.sorted()
  places = outward.map(axis => stored.partition_point(other => other < axis))
  cells = transposing.transposed(
    half.cells,
    stored.map(k => @lengths[k]) + [half.columns],
    [stored.size] + places,
  )

  var rest = Matrix { rows: cells.size, columns: 1, cells }
  var outer: List<F64> = [1.0]
  var side = Side {}
  for axis in reverse outward[1..] {
    length = @lengths[axis]
    rest = rest.with_columns(length * outer.size)
    goal = Goal {
      ..@goal(rest.rows, rest.columns, allowed - side.lost, side.numbers),
      is_half: true,
    }

    Split { weights, basis, strengths: inner, lost, .. } = take low_rank.split_matrix(rest, goal)
    var weighted = basis.transposed()
    weighted.scale_rows(inner)
    side.cores.push(HalfCore { length, cells: weighted.with_columns(outer.size), inner, outer })
    side.lost += lost
    side.numbers += basis.cells.size
    (rest, outer) = (weights, inner)
  }

  side.numbers += rest.cells.size
  side.cores.push(HalfCore { length: @lengths[outward[0]], cells: rest, inner: strengths, outer })
  side
}
