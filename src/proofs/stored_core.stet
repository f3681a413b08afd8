// Why the quick ways to read and multiply a train's matrices give the bits that the plain ones do.
part of train

spec fn cell_in_row(codes: [u8], start: Int, widths: [u8], steps: [F64], column: Int) -> F64 {
  width = Width.of(widths.get(column) else 0) else return 0.0
  step = steps.get(column) else return 0.0
  code = low_bits.number_at(codes, start + widths[..min(column, widths.size)].sum(), width)
  steps_of(code, width) * step
}

spec fn byte_of(word: u64, j: Int) -> u64 {
  require 0 <= j < 8

  (word >> (8 * j)) & 255
}

// Multiplying adds up eight small widths, each in a byte of its own.
proof fn ends_are_sums(widths: [u8], at: Int) {
  require 0 <= at, at + 8 <= widths.size, widths.load_le64(at) & 0xF8F8_F8F8_F8F8_F8F8 == 0

  claim every j in 0..8 {
    starts = (widths.load_le64(at) *% 0x0101_0101_0101_0101) <<% 8
    skipped = widths[..at + j].sum() - widths[..at].sum()
    widths[at + j] < 8 and (starts >> (8 * j)) & 63 == skipped and 0 <= skipped <= 7 * j
  }

  claim (widths.load_le64(at) *% 0x0101_0101_0101_0101) >> 56
    == widths[..at + 8].sum() - widths[..at].sum()

  word = widths.load_le64(at)
  starts = (word *% 0x0101_0101_0101_0101) <<% 8
  prove every j in 0..8 { byte_of(word, j) == widths[at + j] }
  bytes_add_up(word)
  prove every j in 0..8 {
    (starts >> (8 * j)) & 63 == widths[..at + j].sum() - widths[..at].sum()
      and (starts >> (8 * j)) & 63 <= 7 * j
  }
}

proof fn bytes_add_up(word: u64) {
  require word & 0xF8F8_F8F8_F8F8_F8F8 == 0

  claim every j in 0..8 { byte_of(word, j) < 8 } by bits
  claim ((word *% 0x0101_0101_0101_0101) <<% 8) & 63 == 0 by bits
  claim every j in 0..8 {
    ends = word *% 0x0101_0101_0101_0101
    (((ends <<% 8) >> (8 * j)) & 63) + byte_of(word, j)
      == if j < 7 { ((ends <<% 8) >> (8 * (j + 1))) & 63 } else { ends >> 56 }
  } by bits
}

inline fn is_exact(code: Int, width: Int) -> Bool {
  require 0 <= width < 8, 0 <= code < 128

  fields.small_float((u64(1) << width) - 1).mul_add(-0.5, fields.small_float(u64(code))).bits()
    == steps_of(code, width).bits()
}

// The build tries every case.
const are_all_exact: Bool = try_small_codes()

fn try_small_codes() -> Bool {
  every width in 0..8 {
    every code in 0..128 { is_exact(code, width) }
  }
}

proof fn small_steps_are_exact(code: u64, width: Int) {
  require 0 <= width < 8, code < 128

  claim identical(
    fields.small_float((u64(1) << width) - 1).mul_add(-0.5, fields.small_float(code)),
    steps_of(Int(code), width),
  )

  prove are_all_exact
  prove try_small_codes()
}

// A cell of a product of matrices takes the very terms that one vector's product does.
proof fn sums_agree(of: Extension, terms: Int, panels: Panels, position: Int, row: Int, j: Int) {
  require 0 <= terms <= panels.rows == of.vectors.columns, 0 <= row < of.vectors.rows
  require every i in 0..terms {
    identical(panels.at(i, j), of.core.factor(position, of.end, i, j))
  }

  claim of.vectors.cells.slice(row * panels.rows, (row + 1) * panels.rows) is some(vector)
    and identical(
      matrix.cell_after(terms, of.vectors.cells, panels, panels.whole(), row, j, 0.0),
      of.core.sum_after(terms, vector, of.end, position, j),
    )

  if terms > 0 { sums_agree(of, terms - 1, panels, position, row, j) }
}
