// A slice of a train, with each half of the chain multiplied out. An entry is then the dot product
// of a vector from each half, and a stretch of entries is one product of matrices.
import ./axes
import ./grouping
import ./matrix { Matrix, Panels, Window }
import ./selection { Selection }

// A vector for each combination of the positions that are chosen on this half's axes. `strides`
// says how many vectors apart they are along each axis of the table, with 0 for the other axes.
pub data Half { vectors: Matrix, strides: List<Int> }

// A half as the columns of a product, in the table's own order.
pub type Columns { panels: Panels, strides: List<Int> }

pub fn Columns.of(half: Half, lengths: [Int]) -> Columns {
  own_lengths = half.own(lengths)
  order = selection.whole(own_lengths).offsets(half.strides)
  Columns {
    panels: Panels.of_columns(half.vectors.columns, order, half.vectors.cells),
    strides: half.own(axes.strides(own_lengths), 0),
  }
}

// Returns the numbers, with `other` in place of those for the axes that aren't this half's.
fn Half.own(self, numbers: [Int], other: Int = 1) -> List<Int> {
  List.filled_by(numbers.size, k => if @strides[k] > 0 { numbers[k] } else { other })
}

pub type Halves { chosen: Selection, rows: Half, columns: Columns, factor: F64 }

pub fn Halves.new(
  take chosen: Selection,
  take rows: Half,
  take columns: Columns,
  factor: F64,
) -> Halves {
  Halves { chosen, rows, columns, factor }
}

pub fn Halves.rank(self) -> Size { @rows.vectors.columns }

// Passes on the entries of a piece of the slice, as `archive.Reader.each_block` describes.
pub fn Halves.each_block(self, piece: Selection, use: fn([F64])) {
  // A product stays in the cache, unless the rank is so high that reading the columns costs more.
  parts = piece.pieces(1024 * @rank().clamp(64, 512))
  var product = Product {}, block = List.filled(min(piece.entry_count(), grouping.block_size), 0.0)
  var filled = 0
  for index in 0..parts.count() {
    @multiply(parts.at(index), edit product)
    var taken = 0
    while taken < product.starts.size * product.run {
      count = min(block.size - filled, product.starts.size * product.run - taken)
      product.copy_to(edit block[filled..][..count], taken, @factor)
      taken += count
      filled += count
      if filled == block.size {
        use(block)
        filled = 0
      }
    }
  }

  if filled > 0 { use(block[..filled]) }
}

// The entries of a part, which are in runs at these places among the cells. The lists are reused.
type Product {
  left: List<F64> = [],
  cells: List<F64> = [],
  shape: (List<Int>, Int) = ([], 0),  // The part's lengths, and its first column among the cells.
  starts: List<Int> = [],
  run: Int = 1,
}

// How many numbers of the rows are gathered at a time, which stay in the cache.
const band_size = 1 << 16

fn Halves.multiply(self, part: Selection, edit product: Product) {
  var first_row = 0, first_column = 0
  for k, positions in part.positions {
    place = @chosen.positions[k].partition_point(position => position < positions[0])
    first_row += place * @rows.strides[k]
    first_column += place * @columns.strides[k]
  }

  lengths = part.lengths()
  rows = selection.whole(@rows.own(lengths)).offsets(@rows.strides)
  skipped = first_column % matrix.panel_width
  columns = skipped + part.entry_count() / rows.size
  product.cells.grow_to(rows.size * columns, 0.0)
  window = Window { ..@columns.panels.whole(), first_column: first_column - skipped, columns }
  band_rows = max(band_size / @rank(), 64).round_up(8)
  for top in 0..rows.size by band_rows {
    band = rows[top..].first_items(band_rows)
    product.left.clear()
    for row in band { product.left.extend(@rows.vectors.row(first_row + row)) }
    edit out = product.cells[top * columns..][..band.size * columns]
    matrix.multiply(edit out, product.left, @columns.panels, window)
  }

  if product.shape == (lengths, skipped) { return }

  // A run is along the last axes, as far back as they all go across.
  split = @rows.own(lengths).find_last_where(length => length > 1).map(k => k + 1) else 0
  row_strides = @rows.own(axes.strides(@rows.own(lengths)), 0)
  strides = List.filled_by(split, k => row_strides[k] * columns + @columns.strides[k])
  product.starts = selection.whole(lengths[..split]).offsets(strides).map(at => skipped + at)
  product.run = axes.product(lengths[split..])
  product.shape = (lengths, skipped)
}

// Fills `out` with the entries from the one numbered `first`, times the factor.
simd fn Product.copy_to(self, edit out: [F64], first: Int, factor: F64) {
  var index = first / @run, within = first % @run, filled = 0
  while filled < out.size {
    count = min(@run - within, out.size - filled)
    matrix.copy_scaled(edit out[filled..][..count], @cells[@starts[index] + within..], factor)
    (index, within, filled) = (index + 1, 0, filled + count)
  }
}
