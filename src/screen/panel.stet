// Rows of text around the map.
pub module

import extra/tui { Frame, Run, Style }
import ./palette { Rgb, ink_on }

pub fn text(words: Str, ink: Rgb = palette.parchment) -> Run {
  Run { text: words, style: ink_on(ink, palette.panel) }
}

pub fn strong(words: Str, ink: Rgb = palette.gold) -> Run {
  Run { text: words, style: Style { ..ink_on(ink, palette.panel), bold: true } }
}

// Fills a row. A line that's too long for it ends in an ellipsis.
pub fn put_line(edit frame: Frame, row: Int, runs: [Run], paper: Rgb = palette.panel) {
  blank = ink_on(palette.gray, paper)
  frame.put(0, row, " ".repeat(frame.columns), blank)
  frame.put(0, row, "", blank)
  for run in runs {
    is_plain = run.style.background == palette.panel.color()
    frame.append(
      run.text,
      if is_plain { Style { ..run.style, background: paper.color() } } else { run.style },
    )
  }

  var line = copy runs
  tui.trim_row_end(edit line)
  if tui.row_width(line) > frame.columns { frame.put(frame.columns - 1, row, "…", blank) }
}

// Fills the rows from `top` to just before `end` with as many lines as fit.
pub fn put_lines(edit frame: Frame, top: Int, end: Int, lines: [List<Run>]) {
  for row in top..end {
    if lines.get(row - top) is some(line) {
      put_line(edit frame, row, line)
    } else {
      put_line(edit frame, row, [])
    }
  }
}

pub fn wrapped(paragraphs: [List<Run>], columns: Size) -> List<List<Run>> {
  paragraphs.flat_map(runs => tui.wrap(runs, columns))
}

// Fills the last row with keys, and what each does.
pub fn put_keys(edit frame: Frame, keys: [(Str, Str)]) {
  runs = keys.flat_map(((key, effect)) => [strong(key), text(" {effect}  ", palette.gray)])
  put_line(edit frame, frame.rows - 1, runs, palette.bar)
}

test "a line that's too long ends in an ellipsis" {
  var frame = Frame.new((8, 2))
  put_lines(edit frame, 0, 2, [[text("12345678")], [text("1234"), strong("56789")]])
  expect frame.text().lines() == ["12345678", "1234567…"]
}
