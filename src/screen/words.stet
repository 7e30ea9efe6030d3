// Puts orders, sightings and reasons into words.
pub module

import /src/command/chart { Sighting }
import /src/command/decisions { Cause, Reason }
import /src/command/headquarters { Arrival, Errand, Headquarters }
import /src/command/letters { Report }
import /src/command/orders { Instruction, Step, Task }
import /src/command/temper { Odds, Temper, leeway }
import /src/command/units { BrigadeId, Minute, clock_time }
import /src/land/spots { Spot }
import /src/land/terrain { Ground, Terrain }

pub fn duration(minutes: Int) -> Text {
  if minutes < 60 { "{minutes}m" } else { "{minutes / 60}h{(minutes % 60).zero_pad(2)}" }
}

pub fn sentence(clause: Str) -> Text { "{clause[..1].upper_ascii()}{clause[1..]}." }

// A general knows the names of his own officers only.
pub fn name(hq: Headquarters, brigade: BrigadeId) -> Text {
  if brigade.side != hq.side { return "Enemy {brigade.label()}" }
  "{brigade.label()} {hq.commander(brigade.number).name}"
}

pub table character(temper: Temper) -> Str {
  :bold     => "picks fights, chases the beaten and is slow to use a fallback"
  :steady   => "does as he's told, but won't attack worse odds than 3 to 2"
  :cautious => "halts short of an enemy, wants even odds and falls back early"
}

// What each trigger of a fallback means to an officer.
pub fn limits(temper: Temper) -> Text {
  near = temper.near.with_noun("square", "squares")
  "To him, near is {near}, outnumbered is over {temper.overmatch} to 100, and losses are {temper.heavy}%."
}

// How late an officer may come to a step and still begin it.
pub fn late_limit(temper: Temper) -> Text {
  most = leeway(temper) else return "He always goes on, however late he is."
  "He goes on if he's at most {most} minutes late."
}

pub fn ground(kind: Ground) -> Text {
  going = if kind.effort > 100 {
    ", slow going"
  } else if kind.effort < 100 {
    ", quick going"
  } else {
    ""
  }

  cover = if kind.exposure < 100 {
    ", good cover"
  } else if kind.exposure > 100 {
    ", exposed"
  } else {
    ""
  }

  "{kind.title}{going}{cover}"
}

pub fn task(land: Terrain, given: Task) -> Text {
  match given {
    :march(goal) => "march to {land.place_name(goal)}"
    :hold => "hold your ground"
    :attack(goal) => "attack {land.place_name(goal)}"
  }
}

fn step(land: Terrain, given: Step) -> Text {
  hour = given.hour else return task(land, given.task)
  "at {clock_time(hour)}, {task(land, given.task)}"
}

pub fn instruction(land: Terrain, given: Instruction) -> Text {
  steps = given.steps().map(each => step(land, each))
  written = if steps.is_empty() { task(land, :hold) } else { steps.join("; then ") }
  fallback = given.fallback else return written
  "{written}; {fallback.trigger.phrase}, fall back to {land.place_name(fallback.to)}"
}

pub fn estimate(arrival_time: Minute) -> Text {
  if arrival_time >= units.midnight { return "Expected there after midnight." }
  "Expected there about {clock_time(arrival_time)}."
}

pub fn sighting(land: Terrain, seen: Sighting) -> Text {
  "{seen.men.with_commas()} {seen.arm}, {seen.condition}, {seen.activity} {whereabouts(land, seen.at)}"
}

pub fn whereabouts(land: Terrain, spot: Spot) -> Text {
  if land.ground(spot) is :village { "in {land.place_name(spot)}" } else { land.place_name(spot) }
}

pub fn reason(land: Terrain, why: Reason) -> Text {
  match why {
    :awaiting_orders => "waiting, since no order has come"
    :holding(post) => "holding {land.place_name(post)}"
    :waiting(hour, next) => "waiting until {clock_time(hour)} to {task(land, next)}"
    :missed(hour) => "missed the hour of {clock_time(hour)}, and wants orders"
    :returning(post) => "going back to the post {whereabouts(land, post)}"
    :marching(goal) => "marching to {land.place_name(goal)} as ordered"
    :advancing(goal) => "advancing on {land.place_name(goal)} as ordered"
    :assaulting(met) => "attacking {met.foe.label()} as ordered, {odds(met.odds)}"
    :balking(met) => "won't attack {met.foe.label()} without help, {odds(met.odds)}"
    :seizing_chance(met) => "going for {met.foe.label()} unbidden, liking {odds(met.odds)}"
    :halted_by(met) => "halted, with {met.foe.label()} in the way, {odds(met.odds)}"
    :defending(met) => "standing to fight {met.foe.label()}, {odds(met.odds)}"
    :pursuing(foe) => "chasing {foe.label()}, who is on the run"
    :baffled_by(foe) => "won't go for {foe.label()}, having turned back too often"
    :withdrawing(refuge, why_so) => "falling back to {land.place_name(refuge)}, {cause(why_so)}"
    :withdrawn(refuge) => "fell back to {land.place_name(refuge)}, and wants orders"
    :fleeing => "the men have broken, and heed no orders"
    :rallied => "has rallied the men, and wants orders"
  }
}

fn odds(counted: Odds) -> Text {
  "{counted.friends.with_commas()} against {counted.foes.with_commas()}"
}

fn cause(why: Cause) -> Text {
  match why {
    :fallback(:enemy_near, peril) => {
      squares = peril.nearest_foe else panic("only an enemy in sight is near")
      "calling an enemy at {squares.with_noun("square", "squares")} near"
    }
    :fallback(:outnumbered, peril) => "calling {odds(peril.odds)} outnumbered"
    :fallback(:heavy_losses, peril) => "calling {peril.percent_lost}% heavy losses"
    :lost_heart(counted) => "unbidden, for fear of {odds(counted)}"
  }
}

// What the general can tell of an order. A captured rider is just one who's late.
pub fn errand_status(hq: Headquarters, errand: Errand) -> Text {
  claim (result == "received") == hq.is_confirmed(errand)
  claim result.starts_with("answer due") == hq.is_answer_due(errand)

  if hq.is_confirmed(errand) { return "received" }
  if errand.outcome is :not_found { return "UNDELIVERED" }
  if hq.is_answer_due(errand) { return "answer due {clock_time(errand.due)}" }
  "OVERDUE {duration(hq.now - errand.due)}"
}

pub fn arrival(land: Terrain, hq: Headquarters, arrived: Arrival) -> Text {
  match arrived.letter {
    :report(written) => report(land, hq, written, arrived.was_overtaken, "")
    :receipt(serial, written) => {
      answer = if written.obeying == serial { "has your order; " } else { "has a later order; " }
      report(land, hq, written, arrived.was_overtaken, answer)
    }
    :not_found(serial) => {
      order = hq.errands[serial].order
      sought = name(hq, order.instruction.brigade)
      "A rider couldn't find {sought}, and brings back your order of {clock_time(order.written)}"
    }
  }
}

fn report(land: Terrain, hq: Headquarters, written: Report, is_old: Bool, answer: Str) -> Text {
  when = "{if is_old { "old news" } else { "wrote" }} {clock_time(written.written())}"
  enemies = written.in_sight.map(enemy => enemy.label()).join(" ")
  in_sight = if enemies.is_empty() { "" } else { ". Sees {enemies}" }
  "{name(hq, written.own.brigade)} ({when}): {answer}{reason(land, written.reason)}{in_sight}"
}
