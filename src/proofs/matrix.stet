// How far a product has got, as it goes by panels, by stretches of terms and by tiles.
part of matrix

// The columns before this panel have all their terms. In it, each cell has `start` of them, and
// those above `row` have the next stretch too.
spec fn has_reached(
  out: [F64],
  left: [F64],
  right: Panels,
  window: Window,
  column: Int,
  start: Int,
  row: Int,
) -> Bool {
  window.adds or window.columns == 0 or every r in 0..out.size / window.columns {
    every c in 0..min(column + panel_width, window.columns) {
      terms = if c < column {
        window.rows
      } else {
        min(if r < row { start + panel_depth } else { start }, window.rows)
      }

      terms <= 0
        or identical(
          out.get(r * window.columns + c),
          some(cell_after(terms, left, right, window, r, c, 0.0)),
        )
    }
  }
}

// One of a tile's sums, once it has taken this many terms.
spec fn lane_after(
  terms: Int,
  left: [F64],
  first: Int,
  panel: [Lanes],
  lane: Int,
  start: F64,
) -> F64 {
  require terms <= panel.size, 0 <= lane < panel_width

  if terms <= 0 { return start }
  k = terms - 1
  (left.get(first + k) else 0.0).mul_add(
    panel[k][lane],
    lane_after(k, left, first, panel, lane, start),
  )
}

proof fn tile_takes_terms(
  terms: Int,
  left: [F64],
  right: Panels,
  window: Window,
  row: Int,
  i: Int,
  column: Int,
  j: Int,
  start: Int,
  panel: [Lanes],
) {
  require 0 <= terms <= panel.size,
    0 <= j < panel_width,
    i >= 0,
    start >= 0,
    0 <= row * window.rows + start <= left.size
  require column >= 0, (window.first_column + column) % panel_width == 0
  require every k in 0..panel.size {
    identical(
      right.lanes.get(
        (window.first_column + column) / panel_width * right.rows + window.top + start + k
      ),
      some(panel[k]),
    )
  }

  claim identical(
    lane_after(
      terms,
      left[row * window.rows + start..],
      i * window.rows,
      panel,
      j,
      cell_after(start, left, right, window, row + i, column + j, 0.0),
    ),
    cell_after(start + terms, left, right, window, row + i, column + j, 0.0),
  )

  if terms > 0 {
    tile_takes_terms(terms - 1, left, right, window, row, i, column, j, start, panel)
  }
}

// Whether that's the source's cell there.
spec fn Source.has(self, rows: Int, row: Int, column: Int, cell: F64) -> Bool {
  match self {
    :rows(matrix) => column >= matrix.columns
      or identical(matrix.cells.get(row * matrix.columns + column), some(cell))
    :chunks(cells, order) => {
      chunk = if order is some(numbers) { numbers.get(column) else 0 } else { column }
      identical(cells.get(chunk * rows + row), some(cell))
    }
  }
}

// Whether these are the lanes that belong at this place among the panels.
spec fn is_filled(lanes: Lanes, at: Int, source: Source, rows: Int, columns: Int) -> Bool {
  rows > 0 and every j in 0..min(panel_width, columns - at / rows * panel_width) {
    source.has(rows, at % rows, at / rows * panel_width + j, lanes[j])
  }
}

pub proof fn splits(number: Int, divisor: Int, quotient: Int, rest: Int) {
  require quotient >= 0, 0 <= rest < divisor, number == quotient * divisor + rest

  claim number / divisor == quotient and number % divisor == rest
}
