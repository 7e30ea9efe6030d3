import extra/tui { Run }
import /src/command/samples { blue, foot, red }
import /src/land/terrain { Village }

// A lake with one village, in the south-east.
fn lake() -> Terrain {
  at = Spot { x: 34, y: 15 }
  var land = Terrain { ..Terrain.flat(), villages: [Village { name: "Holm", at }] }
  for spot in spots.all() {
    land.set_ground(spot, if spot == at { :village } else { :river })
  }

  land
}

fn shown(columns: Int, rows: Int, focus: Spot) -> Text {
  var frame = Frame.new((columns, rows))
  var board = Board.new(lake(), columns, rows, :true_color, _ => true)
  board.name_villages(lake(), [])
  board.show(edit frame, focus)
  frame.text()
}

test "the map fills a frame of any size" {
  (columns, rows) = each((39, 17), (80, 17), (211, 47), (20, 5))
  lines = shown(columns, rows, Spot { x: 0, y: 0 }).lines().map(line => line.char_count())
  expect lines == List.filled(rows, columns)
}

test "blank ground is colored to the edge of the frame" {
  var frame = Frame.new((80, 17))
  Board.new(Terrain.flat(), 80, 17, :true_color, _ => true).show(edit frame, Spot { x: 0, y: 0 })
  expect frame.runs().all(row => tui.row_width(row) == 80 and row.size == 1)
}

test "a small frame shows the part around the focus" {
  expect not shown(20, 5, Spot { x: 0, y: 0 }).contains("Holm")
  expect shown(20, 5, Spot { x: 34, y: 15 }).contains("Holm")
}

fn with_brigades(brigades: [Sighting], now: Minute) -> Frame {
  var board = Board.new(lake(), 78, 17, :true_color, _ => true)
  board.place_brigades(brigades, now, selected: blue(6))
  board.frame
}

test "a counter is drawn on its square, and fades as its news ages" {
  sighting = foot(red(1), Spot { x: 10, y: 4 })
  looks = [0, 30, 60, 120].map(now => {
    runs = with_brigades([sighting], now).runs()[4]
    expect runs[0].text.char_count() == 20
    runs[1]
  })

  expect looks.map(run => run.text) == ["A▪", "A▪", "A▪", "A?"]
  for newer in 0..3 {
    expect looks[newer].style.background != looks[newer + 1].style.background
  }

  expect looks[0].style.bold and not looks[1].style.bold and looks[3].style.dim
}

test "no counter hides another" (at: Spot) {
  ids = units.brigades_of(:blue) + units.brigades_of(:red)
  text = with_brigades(ids.map(id => foot(id, at)), 0).text()
  expect ids.all(id => text.contains("{id.label()}▪"))
}

test "a village's name makes way for a brigade" {
  brigades = [foot(red(1), Spot { x: 34, y: 14 })]
  var board = Board.new(lake(), 78, 17, :true_color, _ => true)
  board.name_villages(lake(), brigades)
  board.place_brigades(brigades, 0, selected: blue(1))
  expect board.frame.text().contains("Holm") and board.frame.text().contains("A▪")
}

// Returns a style as it reaches a terminal that has these colors.
fn as_sent(style: Style, support: ColorSupport) -> Style {
  var pane = tui.Pane.new(2, 2, 0)
  _ = pane.push(tui.format_runs([Run { text: "x", style }], support))
  pane.frame(0).runs()[0][0].style
}

// The Linux console has no bright backgrounds, and gives the plain color for each.
fn without_brightness(color: Color) -> Color {
  plain: [Color; 8] = [:black, :red, :green, :yellow, :blue, :magenta, :cyan, :white]
  if color is :numbered(number) and number < 16 { plain[number % 8] } else { color }
}

const in_color: [ColorSupport; 3] = [:ansi16, :ansi256, :true_color]

fn plain_of(ground: Ground) -> Terrain {
  Terrain {
    squares: [ground; spots.width * spots.height],
    villages: [Village { name: "Holm", at: Spot { x: 34, y: 15 } }],
  }
}

test "all that the map can show stands out from every ground, in sight or not, with any colors" {
  (ground, is_lit, support) = (each(Ground.all), each(true, false), each(in_color))
  var board = Board.new(plain_of(ground), 78, 17, support, _ => is_lit)
  riders = Side.all.map(side => palette.banner(side).toward(palette.white, 60))
  for x, ink in riders + [palette.gold, palette.white] { board.mark(Spot { x, y: 0 }, "•", ink) }
  for side in Side.all { board.mark_hill(side, Spot { x: Int(side), y: 1 }) }
  board.point_at(Spot { x: 5, y: 1 })

  // The village is held by either side, or by neither.
  garrison = foot(each(blue(1), red(1)), Spot { x: each(34, 0), y: 15 })
  board.name_villages(plain_of(ground), [garrison])
  for run in board.frame.runs().join([]).filter(each => not each.text.is_blank()) {
    sent = as_sent(run.style, support)
    expect without_brightness(sent.color) != without_brightness(sent.background)
  }
}

test "no ground in sight has the background of any that's out of it, with 16 colors" {
  papers = [true, false].map(is_lit => Set.of(Ground.all.map(ground => {
    style = Board.new(plain_of(ground), 78, 17, :ansi16, _ => is_lit).frame.runs()[0][0].style
    "{without_brightness(as_sent(style, :ansi16).background)}"
  })))

  expect not papers[0].has_any(papers[1])
}

test "a counter of any age can be read, and an old one doesn't look fresh, with any colors" {
  (side, is_selected, support) = (each(Side.all), each(true, false), each(in_color))
  fresh = as_sent(palette.counter(side, 0, is_selected), support)
  for age in 0..=units.nightfall {
    sent = as_sent(palette.counter(side, age, is_selected), support)
    expect without_brightness(sent.color) != without_brightness(sent.background)
    if age > 15 { expect sent != fresh }
    if age >= 60 { expect sent.color != fresh.color }
  }
}
