// Draws the battle as the general believes it to be.
pub module

import colors { ColorSupport }
import extra/tui { Frame, Run }
import /src/command/headquarters { Headquarters }
import /src/command/orders { Instruction }
import /src/command/units { BrigadeId, Minute, clock_time }
import /src/command/victory
import /src/land/spots { Spot }
import /src/land/terrain { Terrain }
import ./board { Board }
import ./composer { Draft }
import ./desk { Desk }
import ./palette
import ./panel { Passage, strong, text }
import ./words

// The roster, two rows on one brigade, two of letters, and the keys.
const least_panel_rows = 6

pub fn draw(edit frame: Frame, land: Terrain, hq: Headquarters, desk: Desk, support: ColorSupport) {
  if desk.book is some(book) { return book.draw(edit frame, land, hq) }

  // The map gets two thirds of any rows beyond the 24 that everything needs.
  spare_rows = max(frame.rows - 1 - spots.height - least_panel_rows, 0)
  panel_rows = least_panel_rows + spare_rows / 3
  roster_row = max(frame.rows - panel_rows, 1)
  panel.put_line(edit frame, 0, heading(land, hq, desk), palette.bar)
  frame.put_frame(0, 1, map(land, hq, desk, frame.columns, roster_row - 1, support))
  panel.put_line(edit frame, roster_row, roster(hq, desk.selected, frame.columns))

  panel.put_passage(edit frame, roster_row + 1, frame.rows - 1, passage(land, hq, desk))
  panel.put_keys(edit frame, keys(desk, hq.now))
}

fn passage(land: Terrain, hq: Headquarters, desk: Desk) -> Passage {
  brigade = about_brigade(land, hq, desk.selected)
  if desk.draft is some(draft) {
    return Passage { ..about_draft(land, hq, draft), above: [brigade[0]] }
  }

  var vital = List<List<Run>>()
  if desk.notice is some(notice) { vital.push([strong(notice.line(hq), palette.alarm)]) }
  Passage { above: brigade, vital, below: letters(land, hq) }
}

fn keys(desk: Desk, now: Minute) -> List<(Str, Str)> {
  if desk.draft is some(draft) { return draft_keys(draft, now) }
  [
    ("1-6", "pick"),
    ("m", "march"),
    ("h", "hold"),
    ("a", "attack"),
    ("Space", if desk.is_running { "stop" } else { "run" }),
    ("d", "letters"),
    ("?", "help"),
    ("q", "quit"),
  ]
}

fn draft_keys(draft: Draft, now: Minute) -> List<(Str, Str)> {
  var extras = List<(Str, Str)>()
  if draft.can_add_step() { extras.push(("n", "step")) }
  if draft.can_set_hour(now) { extras.push(("t", "hour")) }
  match draft.phase {
    :placing_goal => [("Arrows", "move"), ("Tab", "landmark"), ("Enter", "there")]
      + extras
      + [("f", "fallback"), ("Esc", if draft.can_drop_step() { "no step" } else { "cancel" })]
    :reviewing =>
      [("Enter", "send the rider")] + extras + [("f", "add a fallback"), ("Esc", "tear it up")]
    :choosing_task => [("m", "then march"), ("a", "then attack"), ("Esc", "no step")]
    :setting_hour => [
      ("Left Right", "five minutes"),
      ("Down Up", "an hour"),
      ("Enter", "confirm"),
      ("Esc", "no hour"),
    ]
    :choosing_trigger => [
      ("e", "if the enemy nears"),
      ("o", "if outnumbered"),
      ("l", "if losses mount"),
      ("Esc", "no fallback"),
    ]
    :placing_fallback => [
      ("Arrows", "move"),
      ("Tab", "next landmark"),
      ("Enter", "fall back there"),
      ("Esc", "no fallback"),
    ]
  }
}

fn heading(land: Terrain, hq: Headquarters, desk: Desk) -> List<Run> {
  pace = if desk.is_clock_running() { "►".repeat(desk.speed + 1) } else { "paused" }
  var runs: List<Run> = [
    strong("{clock_time(hq.now)} {pace.pad_end(6)} "),
    text("{words.duration(units.nightfall - hq.now)} left  Riders {hq.riders_at_hand()} "),
  ]
  for village in land.villages {
    runs.push(text(" {village.name} ", palette.gray))
    runs.push(match victory.holder(village.at, hq.chart.latest.values()) {
      some(:blue) => strong("ours?", palette.banner(:blue).toward(palette.white, 50))
      some(:red) => strong("theirs?", palette.alarm)
      none => text("?")
    })
  }

  runs
}

fn map(
  land: Terrain,
  hq: Headquarters,
  desk: Desk,
  columns: Int,
  rows: Int,
  support: ColorSupport,
) -> Frame {
  // On a narrow terminal the map scrolls, so that each square keeps room for a whole counter.
  var board = Board.new(
    land,
    max(columns, 2 * spots.width),
    rows,
    support,
    spot => land.can_see(hq.eye(), spot),
  )
  brigades = hq.chart.latest.values()
  selected = hq.chart.of(desk.selected) else panic("only a brigade on the chart can be picked")
  if desk.draft is some(draft) {
    trace_order(edit board, land, selected.at, draft.instruction)
  } else if hq.last_errand(desk.selected) is some(errand) {
    trace_order(edit board, land, selected.at, errand.order.instruction)
  }

  board.name_villages(land, brigades)
  for rider in hq.riders_in_view { board.mark(rider, "•", palette.white) }
  board.mark_hill(hq.side, hq.hill)
  board.place_brigades(brigades, hq.now, desk.selected)

  cursor = if desk.draft is some(draft) { draft.cursor() } else { none }
  if cursor is some(spot) { board.point_at(spot) }

  var frame = Frame.new((columns, rows))
  board.show(edit frame, cursor else selected.at)
  frame
}

// Shows the way that the general expects a brigade to go, which needn't be the way that it goes.
// Every step is shown, since he can't tell from here which are done.
fn trace_order(edit board: Board, land: Terrain, from: Spot, instruction: Instruction) {
  goals = instruction.steps().map(step => step.goal())
  for index, goal in goals {
    start = if index == 0 { from } else { goals[index - 1] }
    for spot in land.route(start, goal, _ => 0) { board.mark(spot, "∘", palette.gold) }
  }

  for goal in goals { board.mark(goal, "◎", palette.gold) }
  if instruction.fallback is some(fallback) { board.mark(fallback.to, "◇", palette.white) }
}

// Each of the general's brigades, with the age of its news, and a star if it wants orders.
fn roster(hq: Headquarters, selected: BrigadeId, columns: Int) -> List<Run> {
  width = max(columns / units.brigades_per_side - 1, 1)
  units.brigades_of(hq.side).flat_map(brigade => {
    age = hq.now - hq.last_seen(brigade).seen
    when = if age == 0 { "now" } else { words.duration(age) }

    // Where there's little room, the name is cut and not the age.
    name = words.name(hq, brigade).first_bytes(max(width - 1 - when.size, 1))
    var entry = "{name} {when}"
    if has_star(hq, brigade) { entry = "{entry[..1]}*{entry[2..]}" }
    style = palette.counter(hq.side, age, brigade == selected)
    [Run { text: entry.pad_end(width), style }, text(" ")]
  })
}

fn has_star(hq: Headquarters, brigade: BrigadeId) -> Bool {
  // There's never a star beside an order that reads "answer due", and nothing else hides one.
  claim if hq.last_errand(brigade) is some(errand)
      and words.errand_status(hq, errand).starts_with("answer due") {
    not result
  } else {
    result == (hq.latest_report(brigade)?.reason is some(:withdrawn(_) | :rallied | :missed(_)))
  }

  hq.call_for_orders(brigade) is not none
}

fn about_brigade(land: Terrain, hq: Headquarters, brigade: BrigadeId) -> List<List<Run>> {
  seen = hq.chart.of(brigade) else panic("only a brigade on the chart can be picked")
  news = text(" at {clock_time(seen.seen)}: {words.sighting(land, seen)}")
  if brigade.side != hq.side {
    age = hq.now - seen.seen
    when = if age == 0 { "In your sight." } else { "That was {words.duration(age)} ago." }
    return [[strong(words.name(hq, brigade), palette.alarm), news], [text(when, palette.gray)]]
  }

  name = strong("{words.name(hq, brigade)} ({hq.commander(brigade.number).temper})")
  errand =
    hq.last_errand(brigade) else return [[name, news], [text("No orders yet.", palette.gray)]]
  sent = "Order of {clock_time(errand.order.written)}, {words.errand_status(hq, errand)}: "
  [
    [name, news],
    [text(sent, palette.gold), text(words.instruction(land, errand.order.instruction))],
  ]
}

// The longest order takes three of the four rows that 80 by 24 has, so the estimate shares its row
// with anything else that has to be seen.
fn about_draft(land: Terrain, hq: Headquarters, draft: Draft) -> Passage {
  (brigade, steps) = (draft.instruction.brigade, draft.instruction.steps())
  commander = hq.commander(brigade.number)
  ride = words.duration(hq.minutes_to_reach(land, brigade))
  advice = match draft.cursor() {
    some(spot) => about_square(land, hq, spot)
    none if draft.phase is :choosing_trigger => words.limits(commander.temper)
    none if draft.phase is :setting_hour => words.late_limit(commander.temper)
    none => "A rider needs about {ride} to reach where the brigade was last reported."
  }

  writing = [strong("Write: "), strong(words.instruction(land, draft.instruction), palette.white)]
  character = text("{commander.name} {words.character(commander.temper)}.", palette.gray)
  if steps.is_empty() or draft.phase is :choosing_trigger {
    return Passage { vital: [writing], below: [[text(advice)], [character]] }
  }

  estimate = text(words.estimate(hq.expected_through(land, brigade, steps)), palette.gold)
  if draft.phase is :reviewing | :choosing_task {
    return Passage { vital: [writing, [estimate]], below: [[text(advice)], [character]] }
  }

  Passage { vital: [writing, [estimate, text(" {advice}")]], below: [[character]] }
}

fn about_square(land: Terrain, hq: Headquarters, spot: Spot) -> Text {
  var about = "There: {words.ground(land.ground(spot))}."
  for seen in hq.chart.latest.values().filter(each => each.at == spot) {
    about += " {words.name(hq, seen.brigade)} at {clock_time(seen.seen)}, {seen.men.with_commas()} {seen.arm}."
  }

  about
}

// The latest letters first. One that has just come is brighter.
fn letters(land: Terrain, hq: Headquarters) -> List<List<Run>> {
  hq.inbox.last_items(20).reversed().map(arrival => {
    ink = if hq.now - arrival.at <= 5 { palette.white } else { palette.gray }
    [text("{clock_time(arrival.at)} {words.arrival(land, hq, arrival)}", ink)]
  })
}
