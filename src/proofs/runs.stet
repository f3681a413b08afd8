// How the positions that are kept for a run stand for its coordinates.
part of runs

spec fn varints(numbers: List<Int>) -> List<u8> {
  numbers.flat_map(n => leb128.encoding(max(n, 0)))
}

spec fn spells(columns: [Column], place: [Int], setting: [Text]) -> Bool {
  place.size == setting.size == columns.size
    and every k in 0..place.size { columns[k].coordinates.get(place[k]) == setting[k] }
}

spec fn entry_at(list: [Axis], place: [Int]) -> Int {
  if list.size == 0 or place.size != list.size { return 0 }
  last = list.size - 1
  entry_at(list[..last], place[..last]) * list[last].coordinates.size + place[last]
}

proof fn named_at(list: [Axis], place: [Int], setting: [Text]) {
  require place.size == setting.size == list.size
  require every k, axis in list {
    axes.all_differ(axis.coordinates) and axis.coordinates.get(place[k]) == setting[k]
  }

  claim axes.entry_named(list, setting) is some(entry) and entry == entry_at(list, place)

  if list.size > 0 {
    named_at(list[..list.size - 1], place[..list.size - 1], setting[..list.size - 1])
  }
}
