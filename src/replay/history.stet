// All that happened in a finished battle, and all that each general believed, minute by minute.
import /src/command/chart { Chart, Sighting }
import /src/command/decisions { Contact, Reason }
import /src/command/orders { Order }
import /src/command/temper { Odds }
import /src/command/units { BrigadeId, Minute, Side, clock_time }
import /src/field/battle { Battle, Incident, place }
import /src/field/record { Record }
import /src/land/spots { Spot }
import /src/land/terrain { Terrain }
import /src/screen/words

// A brigade as it really was, with the order that its officer had and the reason that he acted on.
// The last two are how far he had got with that order's steps.
pub data Fact { state: Sighting, order: Order?, reason: Reason, steps_begun: Size, delay: Reason? }

// `facts` has each brigade at its `place`, and `charts` has blue's and then red's.
pub data Scene { facts: List<Fact>, riders: List<(Side, Spot)>, charts: List<Chart> }

pub data Event { minute: Minute, brigade: BrigadeId, text: Text, is_decision: Bool = false }

// There's a scene for each minute, and the events are in order of time.
pub data History { scenes: List<Scene>, events: List<Event> }

pub fn History.of(finished: Battle) -> History {
  require finished.verdict is not none

  var scenes = List<Scene>()
  _ = Record.of(finished).play(finished.edition, game => scenes.push(scene_of(game))) catch _ {
    panic("a battle that was fought can be fought again")
  }

  var events = orders_written(finished)
    + finished.incidents.map(incident => mishap(finished.land, incident))
    + decisions(finished.land, scenes)
  events.sort_by(event => event.minute)
  History { scenes, events }
}

fn scene_of(game: Battle) -> Scene {
  Scene {
    facts: game.truth().map(state => {
      staff = game.staffs[place(state.brigade)]
      Fact {
        state,
        order: staff.officer.order,
        reason: staff.decision.reason,
        steps_begun: staff.officer.steps_begun,
        delay: staff.officer.delay(),
      }
    }),
    riders: game.riders.map(rider => (rider.brigade.side, rider.at)),
    charts: Side.all.map(side => game.general(side).chart),
  }
}

fn orders_written(game: Battle) -> List<Event> {
  Side.all.flat_map(side => game.general(side).errands.map(errand => {
    writer = if side is :blue { "You write" } else { "The enemy general writes" }
    given = errand.order.instruction
    text = "{writer}: {words.instruction(game.land, given)}."
    Event { minute: errand.order.written, brigade: given.brigade, text }
  }))
}

fn mishap(land: Terrain, incident: Incident) -> Event {
  paper = match incident.mission {
    :outward(order) => "the order of {clock_time(order.written)}"
    :homeward(:report(report) | :receipt(_, report)) =>
      "the report of {clock_time(report.written())}"
    :homeward(:not_found(_)) => "an undelivered order"
  }

  spot = words.whereabouts(land, incident.at)
  text = match incident.fate {
    :delivered => "A rider hands over {paper}."
    :set_aside => "A rider brings {paper}, but a later one got there first."
    :lost_the_trail => "The rider with {paper} finds nobody {spot}."
    :gave_up => "A rider gives up the search {spot}, and turns back."
    :captured => "The rider with {paper} is captured {spot}."
  }

  Event { minute: incident.minute, brigade: incident.brigade, text }
}

// Each time that an officer changed his mind, or moved on through his order.
fn decisions(land: Terrain, scenes: [Scene]) -> List<Event> {
  var events = List<Event>()
  for minute in 1..scenes.size {
    for index, fact in scenes[minute].facts {
      (earlier, brigade) = (scenes[minute - 1].facts[index], fact.state.brigade)
      new_reason = if gist(fact.reason) == gist(earlier.reason) { none } else { some(fact.reason) }
      for text in progress(land, earlier, fact, told: new_reason) {
        events.push(Event { minute, brigade, text })
      }

      reason = new_reason else continue
      text = words.sentence(words.reason(land, reason))
      events.push(Event { minute, brigade, text, is_decision: true })
    }
  }

  events
}

// Tells of each step or wait that began in a minute, and of a missed hour, unless `told` does. An
// officer's reason doesn't show these if he's in a fight, say, or is already at the step's goal.
fn progress(land: Terrain, earlier: Fact, fact: Fact, told: Reason?) -> List<Text> {
  var lines = List<Text>()
  order = fact.order else return lines
  if order.instruction.is_plain() { return lines }

  is_new = fact.order != earlier.order
  first = if is_new { 0 } else { earlier.steps_begun }
  for index in first..fact.steps_begun {
    if index == fact.steps_begun - 1 and told is some(:marching(_) | :advancing(_)) { continue }
    task = order.instruction.steps()[index].task
    lines.push("He begins step {index + 1}: {words.task(land, task)}.")
  }

  if fact.delay is some(delay) and (is_new or earlier.delay != delay) and told != delay {
    lines.push(words.sentence(words.reason(land, delay)))
  }

  lines
}

// The odds shift in every minute of a fight, which isn't a change of mind.
fn gist(reason: Reason) -> Reason {
  match reason {
    :assaulting(met) => :assaulting(without_odds(met))
    :balking(met) => :balking(without_odds(met))
    :seizing_chance(met) => :seizing_chance(without_odds(met))
    :halted_by(met) => :halted_by(without_odds(met))
    :defending(met) => :defending(without_odds(met))
    else => reason
  }
}

fn without_odds(met: Contact) -> Contact { Contact { ..met, odds: Odds {} } }
