// What brings each value of a plain table or a train, the base, within a tolerance. Most entries
// need nothing. One that does is moved by some steps, or failing that, is stored exactly.
//
//   24 bytes  the `Pace`, as floats
//   marks     for the entries that are moved. Their notes are a level, and a zigzag coded number of
//             steps. Each level halves the step
//   marks     for the exact entries. Their notes are the high and the low 32 bits of the float
import cursor
import leb128
import ./marks { Mark, Marks, Note }
import ./tolerance { Absolute, Tolerance }

// From a value in the base, a step is twice the smaller of `absolute + relative * |value|` and
// `most`.
pub data Pace { absolute: F64, relative: F64, most: F64 }

// A finer step would take about as many bits as the exact value.
const max_level = 31

inline fn Pace.step(self, base: F64, level: Int) -> F64 {
  min(@relative.mul_add(base.abs(), @absolute), @most).ldexp(1 - level)
}

pub type Corrections { pace: Pace, moved: Marks, exact: Marks }

// Returns none if they don't fit a table of this many entries.
pub fn read_from(edit input: cursor.Cursor, entry_count: Size) -> Corrections? {
  Corrections {
    pace: Pace {
      absolute: F64.from_bits(input.le64()),
      relative: F64.from_bits(input.le64()),
      most: F64.from_bits(input.le64()),
    },
    moved: try marks.read_from(edit input, entry_count),
    exact: try marks.read_from(edit input, entry_count),
  }
}

pub fn Corrections.count(self) -> Int { @moved.count + @exact.count }

// Turns the base's values for these rising entries into the table's.
pub fn Corrections.apply(self, entries: [Int], edit values: [F64]) {
  @moved.each_marked(entries, (i, notes) => {
    steps = F64(leb128.from_zigzag(u64(notes[1])))
    values[i] = steps.mul_add(@pace.step(values[i], notes[0]), values[i])
  })

  @exact.each_marked(entries, (i, notes) => {
    values[i] = F64.from_bits((u64(notes[0]) <<% 32) | u64(notes[1]))
  })
}

// Corrections that are being made, in the order of their entries. Each value has to keep both the
// tolerance and the cap.
pub type Draft {
  tolerance: Tolerance,
  cap: Tolerance,
  pace: Pace,
  moved: marks.Writer,
  exact: marks.Writer,
}

// No value is left more than `cap` off, even if the tolerance would allow it.
pub fn Draft.new(given: Tolerance, cap: Absolute = F64.max_value()) -> Draft {
  Draft {
    tolerance: given,
    cap: Tolerance { atol: cap, rtol: 0.0 },
    pace: Pace { absolute: given.atol, relative: given.rtol, most: cap },
    moved: marks.Writer(),
    exact: marks.Writer(),
  }
}

inline fn Draft.accepts(self, found: F64, original: F64) -> Bool {
  @tolerance.keeps(found, original) and @cap.keeps(found, original)
}

// Corrects a stretch of entries from the one numbered `first`. `found` gets the values that `apply`
// will give.
pub fn Draft.add(edit self, first: Int, base: [F64], original: [F64], edit found: [F64]) {
  found.copy_from(base)
  if @tolerance.first_outside(found, original) is none
      and @cap.first_outside(found, original) is none {
    return
  }

  for i in 0..found.size {
    if not @accepts(found[i], original[i]) { found[i] = @correct(first + i, base[i], original[i]) }
  }
}

fn Draft.correct(edit self, entry: Int, base: F64, original: F64) -> F64 {
  for level in 0..=max_level {
    step = @pace.step(base, level)
    steps = ((original - base) / step).round_half_even().to_int(-(1 << 50), 1 << 50) else break
    found = F64(steps).mul_add(step, base)
    if @accepts(found, original) {
      @moved.add(Mark { entry, notes: [Note(level), Note(leb128.zigzag(steps))] })
      return found
    }

    if @tolerance.at(original) == 0.0 { break }
  }

  bits = original.bits()
  @exact.add(Mark { entry, notes: [Note(bits >> 32), Note(bits & 0xFFFF_FFFF)] })
  original
}

// Adds the corrections for entries that all come after these.
pub fn Draft.append(edit self, take later: Draft) {
  @moved.append(take later.moved)
  @exact.append(take later.exact)
}

// Returns about how many bytes the marks take. Until a draft is appended, its latest aren't
// counted.
pub fn Draft.size(self) -> Int { @moved.size + @exact.size }

pub fn Draft.finish(take self) -> List<u8> {
  var out = List<u8>()
  out.put_le64s([@pace.absolute, @pace.relative, @pace.most], number => number.bits())
  out.append((take @moved).finish())
  out.append((take @exact).finish())
  out
}
