// Multiplies vectors by the matrices of one of a train's cores. One vector takes another path than
// many do, and both are proved to give the bits of `sum_after`, which is part of the format.
part of train

// Its first matrix's codes begin at bit `start`. `steps` has one for each column.
type StoredCore {
  codes: [u8],
  start: Int,
  matrix_bits: Int,
  left_rank: Size,
  widths: [u8],
  steps: List<F64>,
}

type End = left | right

// Cell (a, b) of the matrix at this position.
spec fn StoredCore.cell(self, position: Int, a: Int, b: Int) -> F64 {
  at = a * @steps.size + b
  width = Width.of(@widths.get(at) else 0) else return 0.0
  steps_of(low_bits.number_at(@codes, @code_start(position, at), width), width)
    * (@steps.get(b) else 0.0)
}

spec fn StoredCore.code_start(self, position: Int, cell: Int) -> Int {
  @start + position * @matrix_bits + @widths[..min(max(cell, 0), @widths.size)].sum()
}

// The cell that a vector's item i is multiplied by, for the product's item j.
spec fn StoredCore.factor(self, position: Int, end: End, i: Int, j: Int) -> F64 {
  if end is :left { @cell(position, i, j) } else { @cell(position, j, i) }
}

// Item j of a vector's product with a matrix, after this many of its terms. They're taken in order,
// by fused multiply-adds.
spec fn StoredCore.sum_after(
  self,
  terms: Int,
  vector: [F64],
  end: End,
  position: Int,
  j: Int,
) -> F64 {
  if terms <= 0 { return 0.0 }

  i = terms - 1
  (vector.get(i) else 0.0).mul_add(
    @factor(position, end, i, j),
    @sum_after(i, vector, end, position, j),
  )
}

// Reads a row of cells that starts at this bit, and returns the bit after it.
inline fn read_cells(
  codes: [u8],
  start: Size,
  widths: [u8],
  steps: [F64],
  edit row: [F64],
) -> Size {
  require widths.size == row.size, steps.size == row.size

  claim result == start + widths.sum()
  claim every b in 0..row.size {
    identical(row[b], cell_in_row(codes, start, widths, steps, b))
  }

  var bit = start, at = 0
  while at < row.size {
    invariant at <= row.size and bit == start + widths[..at].sum()

    // Eight codes of up to 7 bits are all in one word.
    if at + 8 <= row.size
        and widths.load_le64(at) & 0xF8F8_F8F8_F8F8_F8F8 == 0
        and bit / 8 + 8 <= codes.size {
      ends = widths.load_le64(at) *% 0x0101_0101_0101_0101
      word = codes.load_le64(bit / 8) >> (bit % 8)
      proof ends_are_sums(widths, at)
      var lanes = [0.0; 8]
      for j in 0..8 {
        invariant every b in 0..j {
          identical(lanes[b], cell_in_row(codes, start, widths, steps, at + b))
        }

        largest = (u64(1) << Int(widths[at + j] & 7)) - 1
        code = (word >> Int(((ends <<% 8) >> (8 * j)) & 63)) & largest
        proof fields.is_in_word(
          codes,
          bit,
          widths[..at + j].sum() - widths[..at].sum(),
          widths[at + j],
        )
        proof small_steps_are_exact(code, widths[at + j])
        lanes[j] =
          fields.small_float(largest).mul_add(-0.5, fields.small_float(code)) * steps[at + j]
      }

      for j in 0..8 { row[at + j] = lanes[j] }
      (bit, at) = (bit + Int(ends >> 56), at + 8)
    } else {
      width = Width(widths[at])
      row[at] = steps_of(fields.get(codes, bit, width), width) * steps[at]
      (bit, at) = (bit + width, at + 1)
    }
  }

  bit
}

fn StoredCore.first_bit(self, position: Int) -> Size { @start + position * @matrix_bits }

// Reads row a of the matrix at this position, and returns the bit after it.
inline fn StoredCore.read_row(self, position: Int, a: Int, bit: Size, edit row: [F64]) -> Size {
  proved require a >= 0, bit == @code_start(position, a * @steps.size)
  claim result == @code_start(position, (a + 1) * @steps.size)
  claim row.size == @steps.size
  claim every b in 0..row.size { identical(row[b], @cell(position, a, b)) }

  read_cells(@codes, bit, @widths.chunk(a, @steps.size), @steps, edit row)
}

// Whether the cells begin with this many rows of a matrix, from row `top` on.
spec fn StoredCore.has_rows(self, cells: [F64], position: Int, top: Int, count: Int) -> Bool {
  every a in 0..count {
    every b in 0..@steps.size {
      identical(cells.get(a * @steps.size + b), some(@cell(position, top + a, b)))
    }
  }
}

simd fn StoredCore.read_matrix(self, position: Int, edit cells: [F64]) {
  claim @has_rows(cells, position, 0, @left_rank)

  var bit = @first_bit(position)
  for a in 0..@left_rank {
    bit = @read_row(position, a, bit, edit cells.chunk(a, @steps.size))
  }
}

// Sets `out` to the vector times a matrix, which is never in memory.
simd fn StoredCore.vector_times(self, vector: [F64], position: Int, edit out: [F64]) {
  claim every j, sum in out {
    identical(sum, @sum_after(vector.size, vector, :left, position, j))
  }

  out.fill(0.0)
  var bit = @first_bit(position), row = List.filled(@steps.size, 0.0)
  for a, x in vector {
    bit = @read_row(position, a, bit, edit row)
    matrix.add_scaled(edit out, row, x)
  }
}

// Sets `out` to a matrix times the vector. Eight rows' sums overlap, since each waits on itself.
simd fn StoredCore.times_vector(self, vector: [F64], position: Int, edit out: [F64]) {
  require vector.size == @steps.size

  claim every j, sum in out {
    identical(sum, @sum_after(vector.size, vector, :right, position, j))
  }

  size = vector.size
  var bit = @first_bit(position), rows = List.filled(8 * size, 0.0)
  for top in 0..out.size by 8 {
    count = min(8, out.size - top)
    for i in 0..count {
      invariant bit == @code_start(position, (top + i) * size) and @has_rows(rows, position, top, i)

      bit = @read_row(position, top + i, bit, edit rows.chunk(i, size))
    }

    var sums = [0.0; 8]
    for b, x in vector {
      invariant every i in 0..count {
        identical(sums[i], @sum_after(b, vector, :right, position, top + i))
      }

      for i in 0..8 { sums[i] = x.mul_add(rows[i * size + b], sums[i]) }
    }

    out[top..][..count].copy_from(sums[..count])
  }
}

// Some vectors that have come from one end of the train, and the core that they come to next.
type Extension { vectors: read Matrix, end: End, core: StoredCore }

// How many items each product has.
fn Extension.columns(self) -> Size {
  if @end is :left { @core.steps.size } else { @core.left_rank }
}

// Whether that's item `at` of the vectors' products with one matrix, one after another.
spec fn Extension.has(self, position: Int, at: Int, item: F64) -> Bool {
  (columns, size) = (@columns(), @vectors.columns)
  columns > 0
    and @vectors.cells.slice(at / columns * size, (at / columns + 1) * size) is some(vector)
    and identical(item, @core.sum_after(size, vector, @end, position, at % columns))
}

// The same, of their products with the first position's matrix, then the next's.
spec fn Extension.has_among(self, positions: [Int], at: Int, item: F64) -> Bool {
  size = @vectors.rows * @columns()
  size > 0 and positions.get(at / size) is some(position) and @has(position, at % size, item)
}

fn Extension.at(self, positions: [Int]) -> Matrix {
  // A product has the same bits however many other vectors and positions there are.
  claim result.rows == positions.size * @vectors.rows and result.columns == @columns()
  claim every at, item in result.cells { @has_among(positions, at, item) }

  size = @vectors.rows * @columns()
  per_job = 16_384.ceil_div(size + @core.widths.size)
  var cells = List.filled(positions.size * size, 0.0)
  cells.parallel_chunks(per_job * size, (first, edit part) => {
    invariant every at in 0..min(first, cells.size) { @has_among(positions, at, cells[at]) }

    prove first == first / size * size and part.size == part.size / size * size
    var one = Matrix.zeros(if @vectors.rows == 1 { 0 } else { @core.left_rank }, @core.steps.size)
    for i, position in positions[first / size..][..part.size / size] {
      invariant @has_room_in(one)
      invariant every at in 0..i * size { @has_among(positions, first + at, part[at]) }

      @put_products(position, edit one, edit part.chunk(i, size))
      prove every at in i * size..(i + 1) * size {
        @has_among(positions, first + at, part[at])
      } by {
        matrix.splits(first + at, size, first / size + i, at - i * size)
      }
    }
  })

  Matrix { rows: positions.size * @vectors.rows, columns: @columns(), cells }
}

spec fn Extension.has_room_in(self, one: Matrix) -> Bool {
  @vectors.rows == 1 or (one.rows == @core.left_rank and one.columns == @core.steps.size)
}

// Several vectors share the matrix, which is read into `one`.
fn Extension.put_products(self, position: Int, edit one: Matrix, edit out: [F64]) {
  require @vectors.columns > 0

  proved require @vectors.rows > 0, @has_room_in(one), out.size == @vectors.rows * @columns()
  claim @has_room_in(one)
  claim every at, item in out { @has(position, at, item) }

  if @vectors.rows == 1 {
    return match @end {
      :left => @core.vector_times(@vectors.cells, position, edit out)
      :right => @core.times_vector(@vectors.cells, position, edit out)
    }
  }

  @core.read_matrix(position, edit one.cells)
  panels = if @end is :left { Panels.of(one) } else { Panels.of_transposed(one) }
  matrix.multiply(edit out, @vectors.cells, panels, panels.whole())
  prove every at in 0..out.size { @has(position, at, out[at]) } by {
    (row, j) = (at / panels.columns, at % panels.columns)
    sums_agree(self, panels.rows, panels, position, row, j)
  }
}
