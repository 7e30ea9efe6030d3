import ./samples { at }

type Column = Int where 0 <= it < 4

test "the returns to a square are the times that he entered it, less the first" (
  walk: List<Column>,
) {
  var tracks = Tracks.new(), entered = copy walk
  for x in walk { tracks.note(at(x, 8)) }
  entered.dedup()
  for x in 0..4 {
    expect tracks.returns_to(at(x, 8)) == max(entered.count(each => each == x) - 1, 0)
  }
}

test "a rest leaves one return to the square that he's on, if he had any, and none elsewhere" (
  walk: List<Column>,
  last: Column,
) {
  var tracks = Tracks.new()
  for x in walk + [last] { tracks.note(at(x, 8)) }
  had_come_back = tracks.has_come_back_to(at(last, 8))
  tracks.rest_at(at(last, 8))
  tracks.note(at(last, 8))
  for x in 0..4 {
    expect tracks.returns_to(at(x, 8)) == if x == last and had_come_back { 1 } else { 0 }
  }
}
