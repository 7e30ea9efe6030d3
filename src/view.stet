// Connects the app to the terminal's keys, clock and screen.
import extra/term_ui as ui
import ./app { App }
import ./screen/hilltop

// This runs again after every key or timer, so change the state only inside a handler.
pub fn show(edit app: App) {
  ui.intercept_keys(event => {
    :key(key, mods) = event else return false
    if mods.has_ctrl { return false }
    if key == :char('q') { ui.quit() } else { app.press(key, mods.has_shift) }
    true
  })

  if app.beat_length() is some(period) and ui.every("clock", period) { app.beat() }

  ui.canvas((edit frame) => match app.replay {
    some(viewer) => viewer.draw(edit frame, app.battle)
    none => hilltop.draw(edit frame, app.battle.land, app.battle.general(:blue), app.desk)
  })
}
