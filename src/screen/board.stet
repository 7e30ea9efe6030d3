// Draws the map, stretched to fill a frame.
pub module

import colors { ColorSupport }
import splitmix
import extra/tui { Color, Frame, Style }
import /src/command/chart { Sighting }
import /src/command/units { BrigadeId, Minute, Side }
import /src/command/victory
import /src/land/spots { Spot }
import /src/land/terrain { Ground, Terrain }
import ./palette { Rgb, ink_on, rgb }

// A map that's being drawn. It's never smaller than one cell for each square.
pub type Board { frame: Frame, papers: List<Color> }

// Starts with the bare ground, which is brighter where `is_lit`.
pub fn Board.new(
  land: Terrain,
  columns: Int,
  rows: Int,
  support: ColorSupport,
  is_lit: fn(Spot) -> Bool,
) -> Board {
  var board = Board {
    frame: Frame.new((max(columns, spots.width), max(rows, spots.height))),
    papers: List.filled(spots.width * spots.height, palette.black.color()),
  }

  for spot in spots.all() {
    ground = land.ground(spot)
    board.paint_square(spot, look(ground).marks, ground_style(ground, is_lit(spot), support))
  }

  board
}

// Writes each village's name beside it, in the color of whoever holds it among these brigades.
pub fn Board.name_villages(edit self, land: Terrain, brigades: [Sighting]) {
  for village in land.villages {
    paper = match victory.holder(village.at, brigades) {
      some(side) => palette.banner(side).toward(palette.black, 60)
      none => palette.panel
    }

    places = [-1, 1, -2, 2].map(down => spots.nearest(village.at.x, village.at.y + down))
    clear = places.first_where(place => {
      brigades.all(each => each.at.y != place.y or (each.at.x - place.x).abs() > 3)
    })

    (column, row) = @center(clear else places[0])
    style = Style { ..ink_on(palette.parchment, paper), italic: true }
    @frame.put(column - (village.name.size - 1) / 2, row, village.name, style)
  }
}

// Puts one character on a square, and keeps the ground's color behind it.
pub fn Board.mark(edit self, at: Spot, glyph: Str, ink: Rgb) {
  (column, row) = @center(at)
  @frame.put(column, row, glyph, Style {
    color: ink.color(),
    background: @papers[at.index()],
    bold: true,
  })
}

// Brackets a square, and leaves what's on it in view.
pub fn Board.point_at(edit self, at: Spot) {
  (left, _) = @corner(at.x, at.y)
  (right, _) = @corner(at.x + 1, at.y)
  (_, row) = @center(at)
  style = Style { ..ink_on(palette.black, palette.gold), bold: true }
  @frame.put(left - 1, row, "[", style)
  @frame.put(right, row, "]", style)
}

pub fn Board.mark_hill(edit self, side: Side, hill: Spot) {
  (column, row) = @center(hill)
  @frame.put(column, row, "★", ink_on(palette.gold, palette.banner(side).toward(palette.black, 40)))
}

// Draws a counter for each sighting. Where two are on one square, the older is moved aside, so that
// none is hidden.
pub fn Board.place_brigades(edit self, brigades: [Sighting], now: Minute, selected: BrigadeId) {
  var taken = List<Spot>(), crowded_out = List<Sighting>()
  for sighting in brigades.sorted_by(each => -each.seen) {
    if taken.has(sighting.at) {
      crowded_out.push(sighting)
      continue
    }

    taken.push(sighting.at)
    @place_counter(sighting.at, sighting, now - sighting.seen, sighting.brigade == selected)
  }

  for sighting in crowded_out {
    free = spots.all().filter(spot => not taken.has(spot))
    at = free.min_by(spot => spot.tenths_to(sighting.at)) else panic("squares outnumber brigades")
    taken.push(at)
    @place_counter(at, sighting, now - sighting.seen, sighting.brigade == selected)
  }
}

fn Board.place_counter(edit self, at: Spot, sighting: Sighting, age: Int, is_selected: Bool) {
  (left, _) = @corner(at.x, at.y)
  (right, _) = @corner(at.x + 1, at.y)
  (_, row) = @center(at)
  label = sighting.brigade.label()
  doubt = if age >= palette.minutes_doubtful { "?" } else { "" }
  text = match right - left {
    1 => label
    2 => "{label}{if doubt.is_empty() { emblem(sighting) } else { doubt }}"
    else => "{label}{emblem(sighting)}{doubt}".pad_end(3)
  }

  style = Style {
    ..palette.counter(sighting.brigade.side, age, is_selected),
    strike: not sighting.condition.can_fight,
  }

  @frame.put(left + max(right - left - 3, 0) / 2, row, text, style)
}

fn emblem(sighting: Sighting) -> Str {
  if not sighting.condition.can_fight { return "!" }
  if sighting.activity is :fighting { return "×" }
  if sighting.arm is :horse { "♞" } else { "▪" }
}

// Returns the first column and row of a square, given its coordinates.
fn Board.corner(self, x: Int, y: Int) -> (Int, Int) {
  (x * @frame.columns / spots.width, y * @frame.rows / spots.height)
}

fn Board.center(self, at: Spot) -> (Int, Int) {
  (left, top) = @corner(at.x, at.y)
  (right, bottom) = @corner(at.x + 1, at.y + 1)
  ((left + right - 1) / 2, (top + bottom - 1) / 2)
}

// A ground's cells are picked from `marks` at random, so that it doesn't look like a grid.
data Look { marks: Str, ink: Rgb, paper: Rgb }

table look(ground: Ground) -> Look {
  :open    => Look { marks: "            .,", ink: rgb(0x66783e), paper: rgb(0x46562c) }
  :road    => Look { marks: "·", ink: rgb(0xc8b080), paper: rgb(0x6e6040) }
  :bridge  => Look { marks: "=", ink: rgb(0xf0e0b8), paper: rgb(0x6e6040) }
  :wood    => Look { marks: "♣♣♠ ", ink: rgb(0x4c9050), paper: rgb(0x203e22) }
  :hill    => Look { marks: "^^ ", ink: rgb(0xb8a868), paper: rgb(0x605c30) }
  :marsh   => Look { marks: `"" `, ink: rgb(0x70a890), paper: rgb(0x345448) }
  :river   => Look { marks: "~~≈", ink: rgb(0x70a8d0), paper: rgb(0x284c68) }
  :village => Look { marks: "⌂", ink: rgb(0xfff0c8), paper: rgb(0x94602c) }
}

// Of 16 colors, the nearest to a ground's ink is often the nearest to its paper too, so those
// terminals get their own. Only the first eight are safe as backgrounds.
table in_16_colors(ground: Ground, is_lit: Bool) -> Style {
  :marsh or :river    | true  => Style { color: :blue, background: :green }
  _                   | true  => Style { color: :black, background: :green }
  :open or :wood      | false => Style { color: :green, background: :black }
  :road or :hill      | false => Style { color: :yellow, background: :black }
  :marsh or :river    | false => Style { color: :cyan, background: :black }
  :bridge or :village | false => Style { color: :white, background: :black }
}

fn ground_style(ground: Ground, is_lit: Bool, support: ColorSupport) -> Style {
  if support is :ansi16 { return in_16_colors(ground, is_lit) }
  Look { ink, paper, .. } = look(ground)
  shade = if is_lit { 0 } else { 35 }
  ink_on(ink.toward(palette.black, shade), paper.toward(palette.black, shade))
}

fn Board.paint_square(edit self, at: Spot, marks: Str, style: Style) {
  @papers[at.index()] = style.background
  choices = marks.char_list()
  (left, top) = @corner(at.x, at.y)
  (right, bottom) = @corner(at.x + 1, at.y + 1)
  for row in top..bottom {
    for column in left..right {
      pick = splitmix.mix(u64(row * @frame.columns + column)) % u64(choices.size)
      @frame.put(column, row, "{choices[Int(pick)]}", style)
    }
  }
}

// Copies the map onto `frame`. If it doesn't all fit, this shows the part around `focus`.
pub fn Board.show(self, edit frame: Frame, focus: Spot) {
  (column, row) = @center(focus)
  left = (column - frame.columns / 2).clamp(0, max(@frame.columns - frame.columns, 0))
  top = (row - frame.rows / 2).clamp(0, max(@frame.rows - frame.rows, 0))
  for line, runs in @frame.runs() {
    // `put_row` would drop the blanks at the end of a row, and their color with them.
    frame.put(-left, line - top, "", Style {})
    for run in runs { frame.append(run.text, run.style) }
  }
}
