// The only way that the truth about a brigade becomes news: someone looks at it.
import /src/command/chart { Sighting }
import /src/command/outlook { Outlook }
import /src/command/units { Minute, Side }
import /src/land/terrain { Eye, Terrain }
import ./troops { Troops }

// Onlookers count their own side's men to the first, and the enemy's to the second.
const friendly_rounding = 100
const enemy_rounding = 500

const extra_range_from_hill = 2

// Returns what someone on this side sees.
pub fn look(land: Terrain, eye: Eye, side: Side, armies: [Troops], now: Minute) -> List<Sighting> {
  // Each sighting is of a brigade that's really there, now, and in his line of sight.
  claim every sighting in result {
    sighting.seen == now
      and land.can_see(eye, sighting.at)
      and any troops in armies { troops.id == sighting.brigade and troops.at == sighting.at }
  }

  // He misses nothing that's in plain view.
  claim every troops in armies {
    if land.can_see(eye, troops.at) { result.has(appearance(troops, side, now)) }
  }

  armies.filter(troops => land.can_see(eye, troops.at)).map(troops => appearance(troops, side, now))
}

pub fn appearance(troops: Troops, onlooker: Side, now: Minute) -> Sighting {
  step = if troops.id.side == onlooker { friendly_rounding } else { enemy_rounding }
  Sighting { ..exactly(troops, now), men: max((troops.men + step / 2) / step, 1) * step }
}

// A brigade as its own officer knows it, or as the replay shows it.
pub fn exactly(troops: Troops, now: Minute) -> Sighting {
  Sighting {
    brigade: troops.id,
    arm: troops.arm,
    at: troops.at,
    men: troops.men,
    condition: troops.condition,
    activity: troops.activity,
    seen: now,
  }
}

pub fn officer_eye(land: Terrain, own: Troops) -> Eye {
  claim result.at == own.at
  claim result.range
    == (if own.arm is :horse { 5 } else { 4 }) + (if land.ground(own.at) is :hill { 2 } else { 0 })

  extra = if land.ground(own.at) is :hill { extra_range_from_hill } else { 0 }
  Eye { at: own.at, range: u8(own.arm.sight + extra) }
}

pub fn outlook_of(land: Terrain, own: Troops, armies: [Troops], now: Minute) -> Outlook {
  claim result.own == exactly(own, now)
  claim every other in result.others { land.can_see(officer_eye(land, own), other.at) }

  in_view = look(land, officer_eye(land, own), own.id.side, armies, now)
  Outlook { own: exactly(own, now), others: in_view.filter(other => other.brigade != own.id) }
}

// Whether two worlds differ only in brigades that this eye can't see in either.
pub spec fn differ_out_of_sight(land: Terrain, eye: Eye, a: [Troops], b: [Troops]) -> Bool {
  a.size == b.size and every i in 0..a.size {
    a[i] == b[i] or (not land.can_see(eye, a[i].at) and not land.can_see(eye, b[i].at))
  }
}

// Whatever the brigades out of sight do, and whatever befalls them, an onlooker sees the same.
pub proof fn the_unseen_changes_nothing(
  land: Terrain,
  eye: Eye,
  side: Side,
  a: [Troops],
  b: [Troops],
  now: Minute,
) {
  require differ_out_of_sight(land, eye, a, b)

  claim look(land, eye, side, a, now) == look(land, eye, side, b, now)
}
