// What the screen shows, and what each key does.
import extra/term_ui as ui
import ./app { App }
import ./screen/board { Board }

// This runs again after every key or timer, so change the state only inside a handler.
pub fn show(edit app: App) {
  ui.canvas((edit frame) => {
    var board = Board.new(app.field.terrain, frame.columns, frame.rows, _ => true)
    board.name_villages(app.field.terrain, [])
    board.show(edit frame, app.field.west_hill)
  })

  if ui.is_pressed(:char('q'), help: "quit") { ui.quit() }
  ui.key_help()
}
