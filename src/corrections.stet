// What brings each value of a plain table or a train, the base, within a tolerance. Most entries
// need nothing. One that does is moved by some steps, or failing that, is stored exactly.
//
//   a scaling as scaling.stet describes. Steps are taken before a value is unscaled
//   24 bytes  the `Pace`, as floats
//   marks     for the entries that are moved. Their notes are a level, and a zigzag coded number of
//             steps. Each level halves the step
//   marks     only if the scaling drops signs: where each run of negative values starts and ends
//   marks     the same for zeros
//   marks     for the exact entries. Their notes are the high and the low 32 bits of the float
import cursor
import leb128
import parallel
import ./grouping
import ./marks { Mark, Marks, Note }
import ./scaling { Scaling }
import ./tolerance { Absolute, Tolerance }

// From a value in the base, a step is twice the smaller of `absolute + relative * |value|` and
// `most`.
pub data Pace { absolute: F64, relative: F64, most: F64 }

// A finer step would take about as many bits as the exact value.
const max_level = 31

inline fn Pace.step(self, base: F64, level: Int) -> F64 {
  min(@relative.mul_add(base.abs(), @absolute), @most).ldexp(1 - level)
}

pub type Corrections {
  pub readonly scaling: Scaling,
  pace: Pace,
  moved: Marks,
  negatives: Marks,
  zeros: Marks,
  exact: Marks,
}

// Returns none if they don't fit a table of this many entries.
pub fn read_from(edit input: cursor.Cursor, entry_count: Size) -> Corrections? {
  scaled_by = try scaling.read_from(edit input)
  has_signs = scaled_by.drops_signs()
  Corrections {
    scaling: scaled_by,
    pace: Pace {
      absolute: F64.from_bits(input.le64()),
      relative: F64.from_bits(input.le64()),
      most: F64.from_bits(input.le64()),
    },
    moved: try marks.read_from(edit input, entry_count),
    negatives: if has_signs { try marks.read_from(edit input, entry_count) } else { Marks.empty() },
    zeros: if has_signs { try marks.read_from(edit input, entry_count) } else { Marks.empty() },
    exact: try marks.read_from(edit input, entry_count),
  }
}

pub fn Corrections.count(self) -> Int { @moved.count + @exact.count }

// Turns the base's values for these rising entries into the table's.
pub fn Corrections.apply(self, entries: [Int], edit values: [F64]) {
  @moved.each_marked(entries, (i, notes) => {
    steps = F64(leb128.from_zigzag(u64(notes[1])))
    values[i] = steps.mul_add(@pace.step(values[i], notes[0]), values[i])
  })

  @scaling.unscale(edit values)
  @negatives.each_in_run(entries, i => { values[i] = -values[i] })
  @zeros.each_in_run(entries, i => { values[i] = 0.0 })
  @exact.each_marked(entries, (i, notes) => {
    values[i] = F64.from_bits((u64(notes[0]) <<% 32) | u64(notes[1]))
  })
}

// Returns the stored runs of negative values and of zeros, or nothing if the scaling keeps signs.
pub fn signs_of(values: [F64], scaled_by: Scaling) -> List<u8> {
  if not scaled_by.drops_signs() { return [] }

  var negatives = marks.Writer(), zeros = marks.Writer(), is_negative = false, is_zero = false
  for entry, value in values {
    if (value == 0.0) != is_zero {
      zeros.add(Mark { entry })
      is_zero = not is_zero
    }

    // A zero goes on with either sign's run.
    if not is_zero and (value < 0.0) != is_negative {
      negatives.add(Mark { entry })
      is_negative = not is_negative
    }
  }

  negatives.finish() + zeros.finish()
}

// Corrections that are being made, in the order of their entries. Each value has to keep both the
// tolerance and the cap.
pub type Draft {
  tolerance: Tolerance,
  cap: Tolerance,
  pub readonly scaling: Scaling,
  pace: Pace,
  marker: F64?,
  moved: marks.Writer,
  exact: marks.Writer,
}

// No value is left more than `cap` off, even if the tolerance would allow it. An entry that has the
// `marker` is never moved, since exact values that are all alike take fewer bits than steps do.
pub fn Draft.new(given: Tolerance, cap: Absolute = F64.max_value(), marker: F64? = none) -> Draft {
  Draft {
    tolerance: given,
    cap: Tolerance { atol: cap, rtol: 0.0 },
    scaling: :linear,
    pace: Pace { absolute: given.atol, relative: given.rtol, most: cap },
    marker,
    moved: marks.Writer(),
    exact: marks.Writer(),
  }
}

// The same for a base of scaled values, which may usually be off by `reach`.
pub fn Draft.scaled(take self, scaled_by: Scaling, reach: F64) -> Draft {
  Draft { ..self, scaling: scaled_by, pace: Pace { absolute: reach, relative: 0.0, most: reach } }
}

inline fn with_sign_of(magnitude: F64, original: F64) -> F64 {
  if original == 0.0 { 0.0 } else { magnitude.copysign(original) }
}

inline fn Draft.accepts(self, found: F64, original: F64) -> Bool {
  @tolerance.keeps(found, original) and @cap.keeps(found, original)
}

// Corrects a stretch of entries from the one numbered `first`. `found` gets the values that `apply`
// will give.
pub simd fn Draft.add(edit self, first: Int, base: [F64], original: [F64], edit found: [F64]) {
  require base.size == found.size, original.size == found.size

  found.copy_from(base)
  @scaling.unscale(edit found)
  if @scaling.drops_signs() {
    for i in 0..found.size { found[i] = with_sign_of(found[i], original[i]) }
  }

  for start in 0..found.size by scan_size {
    end = min(start + scan_size, found.size)
    if @clearly_accepts_all(found[start..end], original[start..end]) { continue }

    for i in start..end {
      if not @accepts(found[i], original[i]) {
        found[i] = @correct(first + i, base[i], original[i])
      }
    }
  }
}

// This many entries are checked side by side, and then one by one if any may need correcting.
const scan_size = 32

inline fn Draft.clearly_accepts_all(self, found: [F64], original: [F64]) -> Bool {
  require found.size == original.size

  var kept = 0
  for i, value in original {
    kept += Int(@tolerance.clearly_keeps(found[i], value) & @cap.clearly_keeps(found[i], value))
  }

  kept == found.size
}

fn Draft.correct(edit self, entry: Int, base: F64, original: F64) -> F64 {
  if @marker == original { return @keep_exactly(entry, original) }

  wanted = @scaling.scaled(original)
  for level in 0..=max_level {
    step = @pace.step(base, level)
    steps = ((wanted - base) / step).round_half_even().to_int(-(1 << 50), 1 << 50) else break
    unscaled = @scaling.unscaled(F64(steps).mul_add(step, base))
    found = if @scaling.drops_signs() { with_sign_of(unscaled, original) } else { unscaled }
    if @accepts(found, original) {
      @moved.add(Mark { entry, notes: [Note(level), Note(leb128.zigzag(steps))] })
      return found
    }

    if @tolerance.at(original) == 0.0 { break }
  }

  @keep_exactly(entry, original)
}

fn Draft.keep_exactly(edit self, entry: Int, original: F64) -> F64 {
  @exact.add(exact_mark(entry, original))
  original
}

fn exact_mark(entry: Int, value: F64) -> Mark {
  Mark { entry, notes: [Note(value.bits() >> 32), Note(value.bits() & 0xFFFF_FFFF)] }
}

// Returns about how many bytes it takes to correct every entry that has this marker.
pub fn size_for_marker(values: [F64], marker: F64) -> Int {
  parallel
    .map(values.chunks(grouping.piece_entries).list(), chunk => {
      var exact = marks.Writer()
      for entry, value in chunk {
        if value == marker { exact.add(exact_mark(entry, value)) }
      }

      exact.end_chunk()
      exact.size
    })
    .sum()
}

// Adds the corrections for entries that all come after these.
pub fn Draft.append(edit self, take later: Draft) {
  @moved.append(take later.moved)
  @exact.append(take later.exact)
}

// Returns about how many bytes the marks take. Until a draft is appended, its latest aren't
// counted.
pub fn Draft.size(self) -> Int { @moved.size + @exact.size }

// Whether the base gives the table as it is.
pub fn Draft.is_empty(self) -> Bool { @scaling is :linear and @size() == 0 }

// `signs` is from `signs_of`.
pub fn Draft.finish(take self, signs: [u8]) -> List<u8> {
  var out = List<u8>()
  @scaling.put(edit out)
  out.put_le64s([@pace.absolute, @pace.relative, @pace.most], number => number.bits())
  out.append((take @moved).finish())
  out.extend(signs)
  out.append((take @exact).finish())
  out
}
