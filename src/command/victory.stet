// Who is winning. The same rules judge the truth at the end and a general's chart before that.
pub module

import /src/land/spots { Spot }
import /src/land/terrain { Terrain }
import ./chart { Sighting }
import ./units { Minute, Side, nightfall }

pub const holding_distance = 2

// An army breaks when this many of its brigades are on the run at once.
pub const brigades_to_break = 4

pub type Ending = night_fell | army_broke | conceded

// There's no winner in a draw.
pub data Verdict { winner: Side?, ending: Ending }

// A village is held by the nearest brigade that can fight, if it's near enough and no enemy is as
// near.
pub fn holder(village: Spot, brigades: [Sighting]) -> Side? {
  side_ahead(side => {
    fit = brigades.filter(each => each.brigade.side == side and each.condition.can_fight)
    nearest = fit.map(each => each.at.steps_to(village)).min() else return 0
    max(holding_distance + 1 - nearest, 0)
  })
}

pub fn villages_held(land: Terrain, side: Side, brigades: [Sighting]) -> Int {
  land.villages.count(village => holder(village.at, brigades) == side)
}

// Returns none while the battle goes on.
pub fn judge(land: Terrain, brigades: [Sighting], now: Minute) -> Verdict? {
  // Every battle ends by nightfall, and ends before it only if an army has broken.
  claim (result is none)
    == (now < nightfall and Side.all.all(side => not is_broken(side, brigades)))

  // A broken army never wins.
  claim if result is some(verdict) and verdict.winner is some(side) {
    not is_broken(side, brigades)
  }

  if is_broken(:blue, brigades) or is_broken(:red, brigades) {
    winner = side_ahead(side => if is_broken(side, brigades) { 0 } else { 1 })
    return Verdict { winner, ending: :army_broke }
  }

  if now < nightfall { return none }
  Verdict { winner: side_ahead(side => villages_held(land, side, brigades)), ending: :night_fell }
}

fn is_broken(side: Side, brigades: [Sighting]) -> Bool {
  running = brigades.count(each => each.brigade.side == side and not each.condition.can_fight)
  running >= brigades_to_break
}

fn side_ahead(score: fn(Side) -> Int) -> Side? {
  (blue, red) = (score(:blue), score(:red))
  if blue > red { :blue } else if red > blue { :red } else { none }
}
