// The words in the boxes that cover the map.
import /src/command/units { Side, clock_time }
import /src/command/victory
import /src/field/battle { Battle }

// This fits a terminal of 80 columns and 24 rows.
pub const briefing: Text = """
  Hold more of the three villages than the enemy at 18:00, or put four of
  his six brigades to flight at once. From your hill (★) you see only the
  bright ground. All else comes by rider, and riders get lost and captured.

  1▪ 6♞  your foot and horse    A▪ F♞  the enemy's    • one of your riders
  2×     fighting    2!  on the run    2?  no news for an hour and a half
  Counters fade as their news ages. ◎ is a goal, and ◇ a fallback.
  ♣ woods, ^ hills and ⌂ villages give cover. ~ rivers and " marsh are slow.
  1* in the roster wants orders. The star is hidden while an answer is due.

  1-6, Tab   pick a brigade           Space  run or stop the clock
  m, a, h    march, attack or hold    .      wait five minutes
  Arrows     aim (Shift goes faster)  + -    change the clock's speed
  Tab        aim at a landmark        p      stop for urgent news, or don't
  n          add a step, by m or a    d      read the dispatch book
  t          give the step an hour    x      concede
  f          add a fallback           s, q   save, quit
  Enter      confirm, and send        Esc    cancel

  Know your officers: the bold and the cautious read one order differently.
  """

pub const replay_help: Text = """
  The left map is what a general believed, and the right is what happened.

  Space        play or stop            1-6, Tab  pick a brigade of either army
  Left, Right  five minutes            Up, Down  its last or next event
  , .          one minute              e         the other general's belief
  Home, End    the start or the end    v         the result
  s, q         save, quit              n         fight a new battle
  """

// Returns a title and an account of a finished battle.
pub fn result(game: Battle) -> (Str, Text) {
  verdict = game.verdict else panic("the battle is over")
  title = match verdict.winner {
    some(:blue) => "Victory"
    some(:red) => "Defeat"
    none => "A drawn battle"
  }

  how = match (verdict.ending, verdict.winner) {
    (:night_fell, _) => "Night fell"
    (:conceded, _) => "You gave up the field"
    (:army_broke, some(:blue)) => "The enemy's army broke"
    (:army_broke, some(:red)) => "Your army broke"
    (:army_broke, none) => "Both armies broke"
  }

  believed = game.general(:blue).chart.latest.values()
  tallies = [
    "".pad_end(22) + "You".pad_start(7) + "Enemy".pad_start(7),
    tally("Villages held", side => victory.villages_held(game.land, side, game.truth())),
    tally("  as you believed", side => victory.villages_held(game.land, side, believed)),
    tally("Men lost", side => game.armies.sum(troops => {
      if troops.id.side == side { troops.mustered - troops.men } else { 0 }
    })),
    tally("Orders written", side => game.general(side).errands.size),
    tally("Riders captured", side => game.incidents.count(incident => {
      incident.brigade.side == side and incident.fate is :captured
    })),
  ]
  (title, "{how} at {clock_time(game.now)}.\n\n{tallies.join("\n")}")
}

fn tally(title: Str, count: fn(Side) -> Int) -> Text {
  title.pad_end(22) + Side.all.map(side => count(side).with_commas().pad_start(7)).join("")
}
