import /src/command/units { Number }
import /src/field/scripted { Move }
import /src/field/umpire

fn screen(viewer: Viewer, game: Battle) -> Text {
  var frame = Frame.new((80, 24))
  viewer.draw(edit frame, game, :true_color)
  frame.text()
}

// Returns the map on the left and the one on the right.
fn maps(viewer: Viewer, game: Battle) -> (Text, Text) {
  var left = "", right = ""
  for line in screen(viewer, game).lines()[1..18] {
    for column, char in line.char_list() {
      if column < 40 { left.push_char(char) } else { right.push_char(char) }
    }
  }

  (left, right)
}

test "belief is on the left and the truth on the right, and either general's can be shown" {
  game = scripted.play(1, [], (_, _) => {})
  var viewer = Viewer.new(game)
  (believed, real) = maps(viewer, game)
  expect believed.contains("1") and not believed.contains("F")
  expect real.contains("1") and real.contains("F")

  viewer.press(:char('e'), false)
  (enemy_believed, _) = maps(viewer, game)
  expect enemy_believed.contains("F") and not enemy_believed.contains("1")
}

// Each brigade that has a square to itself is drawn on it, in the map that begins at this column.
fn expect_counters(shown: Text, left: Int, brigades: [Sighting]) {
  for each in brigades {
    if brigades.count(other => other.at == each.at) > 1 { continue }
    cell = shown.lines()[1 + each.at.y].char_list()[left + each.at.x]
    expect "{cell}" == each.brigade.label()
  }
}

test "the maps and the words on the screen are those of the minute that's shown" {
  set_time_limit(120s)
  var moments = List<Battle>()
  finished = scripted.play(15, scripted.busy_day(15), (_, game) => {
    if game.now % 97 == 0 { moments.push(game) }
  })

  var viewer = Viewer.new(finished)
  believer = each(Side.all)
  if believer is :red { viewer.press(:char('e'), false) }
  for then in moments + [finished] {
    viewer.step(then.now - viewer.minute)
    chart = then.general(believer).chart
    truth = then.armies.map(troops => umpire.counted(troops, to_nearest: 1, seen: then.now))
    expect_counters(screen(viewer, finished), 0, chart.latest.values())
    expect_counters(screen(viewer, finished), 41, truth)

    for index, real in truth {
      var frame = Frame.new((160, 36))  // No line is wrapped at this width.
      viewer.draw(edit frame, finished, :true_color)
      shown = frame.text()
      belief = chart.of(real.brigade).map(seen => {
        "{words.sighting(then.land, seen)} (as of {clock_time(seen.seen)})"
      })

      expect shown.contains("Believed: {belief else "nothing at all"}")
      expect shown.contains("In truth: {words.sighting(then.land, real)}")
      expect shown.contains("): {words.reason(then.land, then.staffs[index].decision.reason)}")
      viewer.press(:tab, false)
    }
  }
}

test "Down goes to a brigade's next event, and shows the order and the reason" {
  game = scripted.play(1, [], (_, _) => {})
  var viewer = Viewer.new(game)
  expect screen(viewer, game).contains("none has reached him")
  viewer.press(:down, false)
  for part in [
    "09:00 attack Ashby",
    "advancing on Ashby",
    "A rider hands over the order of 09:00",
  ] {
    expect screen(viewer, game).contains(part)
  }
}

test "at 80 by 24, Down shows the whole of the event that it goes to, the reason and the belief" (
  seed: u32,
  moves: List<Move>,
  side: Side,
  number: Number,
) {
  set_time_limit(120s)
  game = scripted.play(seed, scripted.long_orders(seed) + moves, (_, _) => {})
  var viewer = Viewer { ..Viewer.new(game), selected: BrigadeId { side, number } }
  while viewer.minute < game.now {
    shown = screen(viewer, game).replace("\n", " ")
    fact = viewer.past.scenes[viewer.minute].facts[place(viewer.selected)]
    expect shown.contains(words.reason(game.land, fact.reason))
    belief = viewer.past.scenes[viewer.minute].charts[0].of(viewer.selected).map(seen => {
      "{words.sighting(game.land, seen)} (as of {clock_time(seen.seen)})"
    })

    expect shown.contains("Believed: {belief else "nothing at all"}")

    // A decision is the reason itself.
    if viewer.story().last_where(each => each.minute == viewer.minute and not each.is_decision)
        is some(event) {
      expect shown.contains(event.text)
    }

    viewer.press(:down, false)
  }
}

test "an enemy officer's name, temper and reasons are shown too" {
  game = scripted.play(1, [], (_, _) => {})
  var viewer = Viewer.new(game)
  viewer.press(:tab, true)
  viewer.step(30)
  commander = game.general(:red).commander(6)
  expect screen(viewer, game).contains("F {commander.name} ({commander.temper}): marching to")
  expect screen(viewer, game).contains("Believed: nothing at all")
}

test "time stops at both ends" {
  game = scripted.play(1, [], (_, _) => {})
  var viewer = Viewer.new(game)
  viewer.press(:left, false)
  expect viewer.minute == 0
  viewer.press(:char(' '), false)
  viewer.step(1000)
  expect viewer.minute == game.now and not viewer.is_playing
}
