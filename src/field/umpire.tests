// What the umpire says can be seen. It's written from NOTES.md, and mustn't call `sight`.
import /src/command/chart { Sighting }
import /src/command/outlook { Outlook }
import /src/command/units { Minute, Side }
import /src/land/spots { Spot }
import /src/land/terrain { Eye, Terrain }
import ./troops { Troops }

pub fn general_eye(hill: Spot) -> Eye { Eye { at: hill, range: 10 } }

pub fn rider_eye(at: Spot) -> Eye { Eye { at, range: 3 } }

pub fn officer_eye(land: Terrain, own: Troops) -> Eye {
  range =
    (if own.arm is :horse { 5 } else { 4 }) + (if land.ground(own.at) is :hill { 2 } else { 0 })
  Eye { at: own.at, range: u8(range) }
}

pub fn counted(troops: Troops, to_nearest: Int, seen: Minute) -> Sighting {
  men = max(troops.men.mul_div(1, to_nearest, :half_up) else panic("it's small"), 1) * to_nearest
  Troops { id, arm, at, condition, activity, .. } = troops
  Sighting { brigade: id, arm, at, men, condition, activity, seen }
}

pub fn in_view(
  land: Terrain,
  eye: Eye,
  side: Side,
  armies: [Troops],
  now: Minute,
) -> List<Sighting> {
  armies.filter_map(troops => {
    if not land.can_see(eye, troops.at) { return none }
    counted(troops, if troops.id.side == side { 100 } else { 500 }, now)
  })
}

pub fn outlook(land: Terrain, own: Troops, armies: [Troops], now: Minute) -> Outlook {
  others = armies.filter(troops => troops.id != own.id)
  Outlook {
    own: counted(own, 1, now),
    others: in_view(land, officer_eye(land, own), own.id.side, others, now),
  }
}
