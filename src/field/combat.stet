// One minute of fighting. Everyone fires before anyone falls, so neither side goes first.
import /src/command/decisions { Action }
import /src/command/editions { Edition }
import /src/land/terrain { Terrain }
import ./dice { Dice }
import ./troops { Troops }

// On open ground, it takes this many men to bring down one enemy in a minute.
const men_per_casualty = 220

// Troops who have stood this long have made the most of their ground.
const minutes_to_dig_in = 20

// `actions` has what each brigade's officer told it to do.
pub fn fight(
  land: Terrain,
  edit armies: [Troops],
  actions: [Action],
  dice: Dice,
  edition: Edition,
) {
  require actions.size == armies.size

  // A shattered brigade loses no more men.
  claim every index, was in old armies {
    if was.condition is :shattered and edition.has(:shattered_are_spared) {
      armies[index].men == was.men
    }
  }

  // Troops who are told to move fight only in the first minute that they're held up.
  claim every index, was in old armies {
    if must_hold_fire(was, actions[index]) and edition.has(:held_up_stand_to_fight) {
      armies[index].activity == was.activity
    }
  }

  var losses = List.filled(armies.size, 0), attackers = List.filled(armies.size, 0)
  var has_fired = List.filled(armies.size, false)
  for index, shooter in armies {
    invariant every other, troops in armies {
      if troops.condition is :shattered and edition.has(:shattered_are_spared) {
        losses[other] == 0
      }
    }

    target = choose_target(shooter, actions[index], armies, edition) else continue
    var rng = dice.for_roll(:fire, shooter.id)
    crowd = armies.count(other => other.at == shooter.at and other.condition.can_fight)
    losses[target] += casualties(land, shooter, armies[target]) * rng.between(70, 130) / 100 / crowd
    attackers[target] += 1
    has_fired[index] = true
  }

  for index, edit troops in armies {
    if has_fired[index] { troops.activity = :fighting }
    troops.endure(losses[index], attackers[index])
  }
}

spec fn must_hold_fire(troops: Troops, action: Action) -> Bool {
  action is :move(_) and (troops.activity is :marching or troops.minutes_held_up > 1)
}

// Prefers an enemy who can fire back, and then the one that the officer named.
fn choose_target(shooter: Troops, action: Action, armies: [Troops], edition: Edition) -> Int? {
  if not shooter.condition.can_fight { return none }
  if action is :move(_) {
    // They fire in the minute that they're held up. To go on, their officer has to stand and fight.
    was_held_up_before = shooter.minutes_held_up > 1 and edition.has(:held_up_stand_to_fight)
    if shooter.activity is :marching or was_held_up_before { return none }
  }

  in_reach = armies.filter(other => {
    is_spared = other.condition is :shattered and edition.has(:shattered_are_spared)
    shooter.opposes(other) and shooter.is_next_to(other) and not is_spared
  })

  chosen = try in_reach.min_by(other => {
    is_named = action is :close_with(foe, _) and foe == other.id
    (not other.condition.can_fight, not is_named, shooter.at.tenths_to(other.at))
  })

  armies.find(chosen)
}

// Returns a minute's losses with average luck.
fn casualties(land: Terrain, shooter: Troops, target: Troops) -> Int {
  exposure = land.ground(target.at).exposure
  var percent = exposure
  if target.minutes_in_place >= minutes_to_dig_in { percent = percent * 85 / 100 }
  if shooter.condition is :shaken { percent = percent * 70 / 100 }

  // Horse are twice the men in the open, and no better than foot against cover.
  if shooter.arm is :horse and exposure >= 100 { percent *= 2 }
  if not target.condition.can_fight { percent *= 2 }
  (shooter.men * percent).ceil_div(100 * men_per_casualty)
}
