// Draws the map, stretched to fill a frame.
pub module

import splitmix
import extra/tui { Frame, Style }
import /src/land/spots { Spot }
import /src/land/terrain { Ground, Terrain }
import ./palette { Rgb, ink_on, rgb }

// A map that's being drawn. It's never smaller than one cell for each square.
pub type Board { frame: Frame }

// Starts with the bare ground, which is brighter where `is_lit`.
pub fn Board.new(land: Terrain, columns: Int, rows: Int, is_lit: fn(Spot) -> Bool) -> Board {
  var board = Board { frame: Frame.new((max(columns, spots.width), max(rows, spots.height))) }
  for spot in spots.all() { board.paint_square(spot, land.ground(spot), is_lit(spot)) }
  for village in land.villages {
    (column, row) = board.center(village.at)
    style = Style { ..ink_on(palette.parchment, rgb(0x241c12)), italic: true }
    board.frame.put(column - village.name.size / 2, row - 1, village.name, style)
  }

  board
}

// Returns the first column and row of a square, given its coordinates.
fn Board.corner(self, x: Int, y: Int) -> (Int, Int) {
  (x * @frame.columns / spots.width, y * @frame.rows / spots.height)
}

fn Board.center(self, at: Spot) -> (Int, Int) {
  (left, top) = @corner(at.x, at.y)
  (right, bottom) = @corner(at.x + 1, at.y + 1)
  ((left + right - 1) / 2, (top + bottom - 1) / 2)
}

// A ground's cells are picked from `marks` at random, so that it doesn't look like a grid.
data Look { marks: Str, ink: Rgb, paper: Rgb }

table look(ground: Ground) -> Look {
  :open    => Look { marks: "            .,", ink: rgb(0x66783e), paper: rgb(0x46562c) }
  :road    => Look { marks: "·", ink: rgb(0xc8b080), paper: rgb(0x6e6040) }
  :bridge  => Look { marks: "=", ink: rgb(0xf0e0b8), paper: rgb(0x6e6040) }
  :wood    => Look { marks: "♣♣♠ ", ink: rgb(0x4c9050), paper: rgb(0x203e22) }
  :hill    => Look { marks: "^^ ", ink: rgb(0xb8a868), paper: rgb(0x605c30) }
  :marsh   => Look { marks: `"" `, ink: rgb(0x70a890), paper: rgb(0x345448) }
  :river   => Look { marks: "~~≈", ink: rgb(0x70a8d0), paper: rgb(0x284c68) }
  :village => Look { marks: "⌂", ink: rgb(0xfff0c8), paper: rgb(0x94602c) }
}

fn Board.paint_square(edit self, at: Spot, ground: Ground, is_lit: Bool) {
  Look { marks, ink, paper } = look(ground)
  shade = if is_lit { 0 } else { 35 }
  style = ink_on(ink.toward(palette.black, shade), paper.toward(palette.black, shade))
  choices = marks.char_list()
  (left, top) = @corner(at.x, at.y)
  (right, bottom) = @corner(at.x + 1, at.y + 1)
  for row in top..bottom {
    for column in left..right {
      pick = splitmix.mix(u64(row * @frame.columns + column)) % u64(choices.size)
      @frame.put(column, row, "{choices[Int(pick)]}", style)
    }
  }
}

// Copies the map onto `frame`. If it doesn't all fit, this shows the part around `focus`.
pub fn Board.show(self, edit frame: Frame, focus: Spot) {
  (column, row) = @center(focus)
  left = (column - frame.columns / 2).clamp(0, max(@frame.columns - frame.columns, 0))
  top = (row - frame.rows / 2).clamp(0, max(@frame.rows - frame.rows, 0))
  for line, runs in @frame.runs() { frame.put_row(-left, line - top, runs) }
}
