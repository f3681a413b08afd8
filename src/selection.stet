// A slice of a table: some of the coordinates of each axis, in every combination.
import ./axes { Axes, Axis }

// For each axis, the positions of the chosen coordinates, in rising order.
pub data Selection { positions: List<List<Int>> }

pub fn whole(lengths: [Int]) -> Selection {
  Selection { positions: lengths.map(length => List.filled_by(length, i => i)) }
}

pub fn Selection.lengths(self) -> List<Int> { @positions.map(positions => positions.size) }

pub fn Selection.entry_count(self) -> Int { axes.product(@lengths()) }

// Returns the axes that the slice has as a table of its own.
pub fn Selection.axes_in(self, from: Axes) -> List<Axis> {
  List.filled_by(from.list.size, k => Axis {
    name: from.list[k].name,
    coordinates: @positions[k].map(position => from.list[k].coordinates[position]),
  })
}

// Returns the number of the first selected entry, in a table whose axes have these lengths.
pub fn Selection.first_entry(self, lengths: [Int]) -> Int {
  var entry = 0
  for k, length in lengths { entry = entry * length + @positions[k][0] }
  entry
}

// Returns where a piece of this slice starts, among the slice's own entries.
pub fn Selection.number_of(self, piece: Selection) -> Int {
  var entry = 0
  for k, positions in @positions {
    entry = entry * positions.size
      + positions.partition_point(position => position < piece.positions[k][0])
  }

  entry
}

// Returns the offset of each selected entry, in a table whose axes have these strides.
pub fn Selection.offsets(self, strides: [Int]) -> List<Int> {
  var offsets: List<Int> = [0]
  for k, along_axis in @positions {
    var longer = List<Int>()
    longer.reserve(offsets.size * along_axis.size)
    for offset in offsets {
      for position in along_axis { longer.push(offset + position * strides[k]) }
    }

    offsets = longer
  }

  offsets
}

// A selection cut into pieces that follow one another, so that it needn't be in memory at once.
// Each piece has one position on the axes before `axis`, `span` on that one, and all of the rest.
pub type Pieces { all: Selection, axis: Int, span: Int, counts: List<Int> }

pub fn Selection.pieces(self, max_entries: Int) -> Pieces {
  require max_entries > 0

  lengths = @lengths()
  strides = axes.strides(lengths)
  axis = strides.find_where(stride => stride <= max_entries) else panic("the last stride is 1")
  span = max_entries / strides[axis]
  Pieces { all: self, axis, span, counts: lengths[..axis] + [lengths[axis].ceil_div(span)] }
}

pub fn Pieces.count(self) -> Int { axes.product(@counts) }

pub fn Pieces.at(self, index: Int) -> Selection {
  places = axes.positions_of(index, @counts)
  Selection {
    positions: List.filled_by(@all.positions.size, k => {
      along_axis = @all.positions[k]
      if k < @axis {
        [along_axis[places[k]]]
      } else if k == @axis {
        copy along_axis.chunk_up_to(places[k], @span)
      } else {
        along_axis
      }
    }),
  }
}
