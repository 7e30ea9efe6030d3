// Rows of text around the map.
pub module

import extra/tui { Frame, Run, Style }
import ./palette { Rgb, ink_on }

pub fn text(words: Str, ink: Rgb = palette.parchment) -> Run {
  Run { text: words, style: ink_on(ink, palette.panel) }
}

pub fn strong(words: Str, ink: Rgb = palette.gold) -> Run {
  Run { text: words, style: Style { ..ink_on(ink, palette.panel), bold: true } }
}

// Fills a row. A line that's too long for it ends in an ellipsis.
pub fn put_line(edit frame: Frame, row: Int, runs: [Run], paper: Rgb = palette.panel) {
  blank = ink_on(palette.gray, paper)
  frame.put(0, row, " ".repeat(frame.columns), blank)
  frame.put(0, row, "", blank)
  for run in runs {
    is_plain = run.style.background == palette.panel.color()
    frame.append(
      run.text,
      if is_plain { Style { ..run.style, background: paper.color() } } else { run.style },
    )
  }

  var line = copy runs
  tui.trim_row_end(edit line)
  if tui.row_width(line) > frame.columns { frame.put(frame.columns - 1, row, "…", blank) }
}

// Fills the rows from `top` to just before `end` with as many lines as fit.
pub fn put_lines(edit frame: Frame, top: Int, end: Int, lines: [List<Run>]) {
  for row in top..end {
    if lines.get(row - top) is some(line) {
      put_line(edit frame, row, line)
    } else {
      put_line(edit frame, row, [])
    }
  }
}

// Paragraphs from top to bottom. Where there's no room for all, the vital ones get it first, and
// then those above them.
pub data Passage {
  above: List<List<Run>> = [],
  vital: List<List<Run>>,
  below: List<List<Run>> = [],
}

// Fills the rows from `top` to just before `end`.
pub fn put_passage(edit frame: Frame, top: Int, end: Int, passage: Passage) {
  rows = max(end - top, 0)
  vital = wrapped(passage.vital, frame.columns, rows)
  above = wrapped(passage.above, frame.columns, rows - vital.size)
  below = wrapped(passage.below, frame.columns, rows - vital.size - above.size)
  put_lines(edit frame, top, end, above + vital + below)
}

// Returns how many rows it takes to show the whole of these paragraphs.
pub fn rows_for(paragraphs: [List<Run>], columns: Size) -> Int {
  paragraphs.sum(runs => tui.wrap(runs, columns).size)
}

// Where the rows run out, the rest of the paragraph stays on the last, to end in an ellipsis.
fn wrapped(paragraphs: [List<Run>], columns: Size, rows: Size) -> List<List<Run>> {
  claim result.size <= rows

  var lines = List<List<Run>>()
  for runs in paragraphs {
    if lines.size == rows { break }
    for line in tui.wrap(runs, columns) {
      if lines.size < rows { lines.push(line) } else { lines[rows - 1].extend(line) }
    }
  }

  lines
}

// Fills the last row with keys, and what each does.
pub fn put_keys(edit frame: Frame, keys: [(Str, Str)]) {
  runs = keys.flat_map(((key, effect)) => [strong(key), text(" {effect}  ", palette.gray)])
  put_line(edit frame, frame.rows - 1, runs, palette.bar)
}

test "a line that's too long ends in an ellipsis" {
  var frame = Frame.new((8, 2))
  put_lines(edit frame, 0, 2, [[text("12345678")], [text("1234"), strong("56789")]])
  expect frame.text().lines() == ["12345678", "1234567…"]
}

test "what's vital gets its rows first, and a paragraph that's cut ends in an ellipsis" {
  passage = Passage {
    above: [[text("one two three")]],
    vital: [[text("four five six")]],
    below: [[text("seven eight")]],
  }

  (rows, shown) = each(
    (1, "four fiv…"),
    (2, "four five|six"),
    (3, "one two …|four five|six"),
    (5, "one two|three|four five|six|seven ei…"),
  )
  var frame = Frame.new((9, rows))
  put_passage(edit frame, 0, rows, passage)
  expect frame.text().lines().join("|") == shown
}
