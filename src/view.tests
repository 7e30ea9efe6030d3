// A Session runs the view with no terminal.

test "the screen shows the villages and the keys" {
  var app = App.new(1), session = ui.Session.new((80, 24))
  screen = session.render((edit provider) => with ui.View = edit provider { show(edit app) }).text()
  expect app.field.terrain.villages.all(village => screen.contains(village.name))
  expect screen.contains("quit")
}
