// How the enemy general thinks. He's given the map and his own headquarters, and nothing else.
pub module

import /src/land/spots { Spot }
import /src/land/terrain { Terrain }
import ./chart { Sighting }
import ./headquarters { Headquarters }
import ./orders { Fallback, Instruction, Task, Trigger }
import ./units { BrigadeId, nightfall }

// A place that he wants, the enemy that he believes is there, and the men that he'd like to send.
data Objective { at: Spot, threat: Int, wanted: Int }

// He goes by sightings up to this old, however wrong they've become.
const minutes_believed = 150

// An enemy is taken to be bound for the nearest village within this many squares.
const approach_distance = 8

// An enemy this close to his hill is taking his riders.
const raid_distance = 6

// These weigh a choice, and are all in men.
const garrison = 3500
const picket = 1200
const most_urgent_need = 4000
const worth_of_first_arrival = 2500
const cost_of_a_square = 150
const cost_of_counterorder = 2000

// Returns the order that he most wants to send now, if any. Until he has news, he makes little
// effort for the village that's numbered `neglected`.
pub fn next_order(land: Terrain, hq: Headquarters, neglected: Size) -> Instruction? {
  // He commands only his own brigades, and only when he has a rider to send.
  claim if result is some(order) { order.brigade.side == hq.side and hq.riders_at_hand() > 0 }

  if hq.riders_at_hand() <= 0 { return none }
  objectives = choose_objectives(land, hq, neglected)
  for number in 1..=units.brigades_per_side {
    brigade = BrigadeId { side: hq.side, number }
    own = hq.last_seen(brigade)

    // He waits for one order's answer before he writes the next, unless its rider is overdue.
    if not own.condition.can_fight or hq.awaits_answer_from(brigade) { continue }
    objective = best_objective(hq, own, objectives)
    if needs_order(hq, own, objective) { return compose(hq, brigade, objective) }
  }

  none
}

// Two villages win the day, so he gives up the one where he believes that he's weakest.
fn choose_objectives(land: Terrain, hq: Headquarters, neglected: Size) -> List<Objective> {
  foes = hq.chart.fighting_force(hq.side.enemy(), hq.now - minutes_believed)
  threats = land.villages.map(village => foes.sum(foe => {
    if bound_for(land, foe) == village.at { foe.men } else { 0 }
  }))

  weakness = List.filled_by(threats.size, index => {
    reluctance = if index == neglected { picket } else { 0 }
    threats[index] + reluctance - men_sent_to(hq, land.villages[index].at, except: none)
  })

  given_up = weakness.find_max_by(men => men)

  var objectives = List<Objective>()
  for index, village in land.villages {
    threat = threats[index]
    if given_up != index {
      objectives.push(Objective { at: village.at, threat, wanted: garrison + threat * 3 / 2 })
    } else if threat == 0 {
      objectives.push(Objective { at: village.at, threat, wanted: picket })
    }
  }

  raiders = foes.filter(foe => hq.hill.is_within(raid_distance, foe.at) and foe.seen == hq.now)
  if raiders.first() is some(raider) {
    objectives.push(Objective { at: raider.at, threat: raider.men, wanted: garrison })
  }

  objectives
}

fn bound_for(land: Terrain, foe: Sighting) -> Spot? {
  village = try land.villages.min_by(each => each.at.tenths_to(foe.at))
  if village.at.is_within(approach_distance, foe.at) { village.at } else { none }
}

// Whether a brigade was last sent to this square, or near enough to it.
fn was_sent_to(hq: Headquarters, brigade: BrigadeId, spot: Spot) -> Bool {
  errand = hq.last_errand(brigade) else return false
  errand.order.instruction.last_step() is some(step) and step.goal().is_within(2, spot)
}

fn men_sent_to(hq: Headquarters, spot: Spot, except: BrigadeId?) -> Int {
  hq.chart.fighting_force(hq.side, 0).sum(own => {
    if except != own.brigade and was_sent_to(hq, own.brigade, spot) { own.men } else { 0 }
  })
}

fn best_objective(hq: Headquarters, own: Sighting, objectives: [Objective]) -> Objective {
  best = objectives.max_by(objective => {
    sent = men_sent_to(hq, objective.at, except: own.brigade)
    is_current = was_sent_to(hq, own.brigade, objective.at)
    squares = own.at.steps_to(objective.at)
    var worth = min(objective.wanted - sent, most_urgent_need) - cost_of_a_square * squares
    if sent == 0 and objective.wanted >= garrison { worth += worth_of_first_arrival }
    if is_current { worth += cost_of_counterorder }

    // A brigade that couldn't get there by dark is better left where it is.
    (is_current or hq.now + squares * 100 / own.arm.pace < nightfall, worth)
  })

  best else panic("he always wants two villages")
}

fn needs_order(hq: Headquarters, own: Sighting, objective: Objective) -> Bool {
  errand = hq.last_errand(own.brigade) else return true
  if not hq.is_confirmed(errand) { return true }
  if not was_sent_to(hq, own.brigade, objective.at) { return own.activity is not :fighting }

  match hq.latest_report(own.brigade)?.reason {
    some(:withdrawn(_) | :rallied) => own.condition is :firm or is_late(hq)
    some(:halted_by(_)) =>
      errand.order.instruction.last_step()?.task is some(:march(_)) and objective.threat > 0
    else => false
  }
}

// In the last two hours, he keeps nothing back.
fn is_late(hq: Headquarters) -> Bool { hq.now >= nightfall - 120 }

fn compose(hq: Headquarters, brigade: BrigadeId, objective: Objective) -> Instruction {
  task: Task = if objective.threat > 0 { :attack(objective.at) } else { :march(objective.at) }

  // He knows that a cautious officer would take a fallback at the first excuse.
  if is_late(hq) or hq.commander(brigade.number).temper is :cautious {
    return Instruction { brigade, task }
  }

  refuge = spots.nearest(objective.at.x + 5 * hq.side.rearward(), objective.at.y)
  trigger: Trigger = if objective.wanted < garrison { :outnumbered } else { :heavy_losses }
  Instruction { brigade, task, fallback: Fallback { trigger, to: refuge } }
}
