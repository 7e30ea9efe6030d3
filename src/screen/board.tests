import /src/land/terrain { Village }

// A lake with one village, in the south-east.
fn lake() -> Terrain {
  at = Spot { x: 34, y: 15 }
  var land = Terrain { ..Terrain.flat(), villages: [Village { name: "Holm", at }] }
  for spot in spots.all() {
    land.set_ground(spot, if spot == at { :village } else { :river })
  }

  land
}

fn shown(columns: Int, rows: Int, focus: Spot) -> Text {
  var frame = Frame.new((columns, rows))
  Board.new(lake(), columns, rows, _ => true).show(edit frame, focus)
  frame.text()
}

test "the map fills a frame of any size" {
  (columns, rows) = each((39, 17), (80, 17), (211, 47), (20, 5))
  lines = shown(columns, rows, Spot { x: 0, y: 0 }).lines().map(line => line.char_count())
  expect lines == List.filled(rows, columns)
}

test "a small frame shows the part around the focus" {
  expect not shown(20, 5, Spot { x: 0, y: 0 }).contains("Holm")
  expect shown(20, 5, Spot { x: 34, y: 15 }).contains("Holm")
}
