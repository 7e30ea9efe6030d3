import /src/command/samples { blue, foot, red }
import /src/land/terrain { Village }

// A lake with one village, in the south-east.
fn lake() -> Terrain {
  at = Spot { x: 34, y: 15 }
  var land = Terrain { ..Terrain.flat(), villages: [Village { name: "Holm", at }] }
  for spot in spots.all() {
    land.set_ground(spot, if spot == at { :village } else { :river })
  }

  land
}

fn shown(columns: Int, rows: Int, focus: Spot) -> Text {
  var frame = Frame.new((columns, rows))
  var board = Board.new(lake(), columns, rows, _ => true)
  board.name_villages(lake(), [])
  board.show(edit frame, focus)
  frame.text()
}

test "the map fills a frame of any size" {
  (columns, rows) = each((39, 17), (80, 17), (211, 47), (20, 5))
  lines = shown(columns, rows, Spot { x: 0, y: 0 }).lines().map(line => line.char_count())
  expect lines == List.filled(rows, columns)
}

test "blank ground is colored to the edge of the frame" {
  var frame = Frame.new((80, 17))
  Board.new(Terrain.flat(), 80, 17, _ => true).show(edit frame, Spot { x: 0, y: 0 })
  expect frame.runs().all(row => tui.row_width(row) == 80 and row.size == 1)
}

test "a small frame shows the part around the focus" {
  expect not shown(20, 5, Spot { x: 0, y: 0 }).contains("Holm")
  expect shown(20, 5, Spot { x: 34, y: 15 }).contains("Holm")
}

fn with_brigades(brigades: [Sighting], now: Minute) -> Frame {
  var board = Board.new(lake(), 78, 17, _ => true)
  board.place_brigades(brigades, now, selected: blue(6))
  board.frame
}

test "a counter is drawn on its square, and fades as its news ages" {
  sighting = foot(red(1), Spot { x: 10, y: 4 })
  looks = [0, 30, 60, 120].map(now => {
    runs = with_brigades([sighting], now).runs()[4]
    expect runs[0].text.char_count() == 20
    runs[1]
  })

  expect looks.map(run => run.text) == ["A▪", "A▪", "A▪", "A?"]
  for newer in 0..3 {
    expect looks[newer].style.background != looks[newer + 1].style.background
  }

  expect looks[0].style.bold and not looks[1].style.bold and looks[3].style.dim
}

test "no counter hides another" (at: Spot) {
  ids = units.brigades_of(:blue) + units.brigades_of(:red)
  text = with_brigades(ids.map(id => foot(id, at)), 0).text()
  expect ids.all(id => text.contains("{id.label()}▪"))
}

test "a village's name makes way for a brigade" {
  brigades = [foot(red(1), Spot { x: 34, y: 14 })]
  var board = Board.new(lake(), 78, 17, _ => true)
  board.name_villages(lake(), brigades)
  board.place_brigades(brigades, 0, selected: blue(1))
  expect board.frame.text().contains("Holm") and board.frame.text().contains("A▪")
}
