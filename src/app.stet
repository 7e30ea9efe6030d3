// Joins the battle to the player. The desk and the screen are given only his headquarters.
import extra/tui { Key }
import ./field/battle { Battle }
import ./screen/desk { Desk }

pub type App { pub readonly battle: Battle, pub readonly desk: Desk = Desk {} }

pub fn App.new(seed: u32) -> App { App { battle: Battle.new(seed) } }

pub fn App.press(edit self, key: Key, is_shifted: Bool) {
  match @desk.press(key, is_shifted, @battle.land, @battle.general(:blue)) {
    some(:wait(minutes)) => @pass_time(minutes)
    some(:send(instruction)) => @battle.send(instruction) catch _ {
      panic("an order is begun only with a rider at hand, and no time passes until it's sent")
    }
    none => {}
  }
}

// Stops early for urgent news.
pub fn App.pass_time(edit self, minutes: Int) {
  for _ in 0..minutes {
    if @battle.verdict is not none { return }
    @battle.advance()
    if @desk.read_news(@battle.general(:blue)) { return }
  }
}
