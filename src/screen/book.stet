// The dispatch book: every order that the general wrote and every letter that he got, in full.
pub module

import extra/tui { Frame, Key, Run }
import /src/command/headquarters { Headquarters }
import /src/command/units { Minute, clock_time }
import /src/land/terrain { Terrain }
import ./palette
import ./panel { Passage, strong, text }
import ./words

// `skipped` counts the newest entries that have been scrolled past.
pub data Book { skipped: Size = 0 }

const entries_per_page = 10

pub fn Book.scroll(edit self, key: Key, hq: Headquarters) {
  change = match key {
    :down | :char('j') => 1
    :up | :char('k') => -1
    :page_down | :char(' ') => entries_per_page
    :page_up => -entries_per_page
    else => 0
  }

  @skipped = (@skipped + change).clamp(0, max(hq.inbox.size + hq.errands.size - 1, 0))
}

pub fn Book.draw(self, edit frame: Frame, land: Terrain, hq: Headquarters) {
  title = "{clock_time(hq.now)} Dispatch book, newest first"
  panel.put_line(edit frame, 0, [strong(title)], palette.bar)
  var shown = copy entries(land, hq)[@skipped..]
  if shown.is_empty() {
    shown.push([text("Nothing has been written yet.", palette.gray)])
  }

  panel.put_passage(edit frame, 1, frame.rows - 1, Passage { vital: shown })
  panel.put_keys(edit frame, [("Up Down", "scroll"), ("Esc", "back to the map")])
}

fn entries(land: Terrain, hq: Headquarters) -> List<List<Run>> {
  var timed = List<(Minute, Run)>()
  for arrival in hq.inbox {
    ink = if arrival.was_overtaken { palette.gray } else { palette.parchment }
    timed.push((arrival.at, text("◄ {words.arrival(land, hq, arrival)}", ink)))
  }

  for errand in hq.errands {
    given = errand.order.instruction
    entry = "► {words.name(hq, given.brigade)}: {words.instruction(land, given)}"
    timed.push(
      (errand.order.written, text("{entry} ({words.errand_status(hq, errand)})", palette.gold))
    )
  }

  timed.sort_by(entry => entry.0)
  timed.reversed().map(((minute, entry)) => [text("{clock_time(minute)} ", palette.gray), entry])
}
