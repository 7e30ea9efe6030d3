// Connects the app to the terminal's keys, clock and screen.
import colors { ColorSupport }
import extra/term_ui as ui
import extra/tui
import ./app { App, Prompt, look_alike }
import ./notices
import ./screen/hilltop
import ./screen/palette

// This runs again after every key or timer, so change the state only inside a handler.
pub fn show(edit app: App, support: ColorSupport) {
  ui.intercept_keys(event => {
    :key(key, mods) = event else return false
    if mods.has_ctrl { return false }

    // These scroll a box that's too tall for the terminal.
    if app.prompt is not none and key is :page_up | :page_down { return false }

    app.press(key, mods.has_shift)
    if app.has_quit { ui.quit() }
    true
  })

  if app.beat_length() is some(period) and ui.every("clock", period) { app.beat() }

  ui.canvas((edit frame) => draw(edit frame, app, support))
  if app.prompt is some(prompt) { show_prompt(app, prompt) }
}

fn draw(edit frame: tui.Frame, app: App, support: ColorSupport) {
  match app.replay {
    some(viewer) => viewer.draw(edit frame, app.battle, support)
    none => hilltop.draw(edit frame, app.battle.land, app.battle.general(:blue), app.desk, support)
  }
}

// However else two battles differ, the same news and the same desk give the same picture.
pub fn the_screen_shows_only_my_own_news(
  a: App,
  b: App,
  blank: tui.Frame,
  support: ColorSupport,
) -> ProofOnly<Bool> {
  proved require look_alike(a, b)

  claim result

  var picture_a = copy blank, picture_b = copy blank
  draw(edit picture_a, a, support)
  draw(edit picture_b, b, support)
  proof_only(identical(picture_a, picture_b))
}

fn show_prompt(app: App, prompt: Prompt) {
  match prompt {
    :help if app.replay is not none => box("The replay", notices.replay_help, "Press any key.")
    :help => box(
      "Orders by Courier: battle {app.battle.seed}",
      notices.briefing,
      "Press any key to take command, and ? to see this again.",
    )
    :result => {
      (title, account) = notices.result(app.battle)
      box(title, account, "Press Enter for the replay.")
    }
    :concede =>
      box("Concede?", "The battle ends, and you see what happened.", "y concede   Esc fight on")
    :unsaved(exit) => box(
      if exit is :quit { "Quit?" } else { "Start a new battle?" },
      "This battle isn't saved as it stands.",
      "s save it   d discard it   Esc stay",
    )
    :saved(file) => box("Saved", "The battle is in {file}", "Press any key.")
    :not_saved(why) => box("Not saved", why, "Press any key.")
  }
}

fn box(title: Str, body: Str, keys: Str) {
  widest = (body.lines() + [keys]).map(line => tui.display_width(line)).max() else 0
  ui.dialog("prompt", title, width: :fixed(widest + 4), gap: 1, () => {
    ui.text(body)
    ui.label(keys, style: tui.Style { color: palette.gold.color(), bold: true })
  })
}
