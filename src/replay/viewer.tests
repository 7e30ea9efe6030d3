import /src/field/fairness

fn screen(viewer: Viewer, game: Battle) -> Text {
  var frame = Frame.new((80, 24))
  viewer.draw(edit frame, game)
  frame.text()
}

// Returns the map on the left and the one on the right.
fn maps(viewer: Viewer, game: Battle) -> (Text, Text) {
  var left = "", right = ""
  for line in screen(viewer, game).lines()[1..18] {
    for column, char in line.char_list() {
      if column < 40 { left.push_char(char) } else { right.push_char(char) }
    }
  }

  (left, right)
}

test "belief is on the left and the truth on the right, and either general's can be shown" {
  game = fairness.play(1, [], (_, _) => {})
  var viewer = Viewer.new(game)
  (believed, real) = maps(viewer, game)
  expect believed.contains("1") and not believed.contains("F")
  expect real.contains("1") and real.contains("F")

  viewer.press(:char('e'), false)
  (enemy_believed, _) = maps(viewer, game)
  expect enemy_believed.contains("F") and not enemy_believed.contains("1")
}

test "Down goes to a brigade's next event, and shows the order and the reason" {
  game = fairness.play(1, [], (_, _) => {})
  var viewer = Viewer.new(game)
  expect screen(viewer, game).contains("none has reached him")
  viewer.press(:down, false)
  for part in [
    "09:00 attack Ashby",
    "advancing on Ashby",
    "A rider hands over the order of 09:00",
  ] {
    expect screen(viewer, game).contains(part)
  }
}

test "an enemy officer's name, temper and reasons are shown too" {
  game = fairness.play(1, [], (_, _) => {})
  var viewer = Viewer.new(game)
  viewer.press(:tab, true)
  viewer.step(30)
  commander = game.general(:red).commander(6)
  expect screen(viewer, game).contains("F {commander.name} ({commander.temper}): marching to")
  expect screen(viewer, game).contains("Believed: nothing at all")
}

test "time stops at both ends" {
  game = fairness.play(1, [], (_, _) => {})
  var viewer = Viewer.new(game)
  viewer.press(:left, false)
  expect viewer.minute == 0
  viewer.press(:char(' '), false)
  viewer.step(1000)
  expect viewer.minute == game.now and not viewer.is_playing
}
