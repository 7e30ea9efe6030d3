// In whole battles, each officer has an understudy, who's told only what the umpire allows.
import ./battle { Battle }
import ./fairness { Move }
import ./umpire

fn umpire_the_decisions(before: Battle, game: Battle) {
  incidents = game.incidents[before.incidents.size..]
  for index, troops in game.armies {
    var understudy = copy before.staffs[index]
    for incident in incidents.filter(each => each.brigade == troops.id) {
      if incident.fate is :delivered | :set_aside and incident.mission is :outward(order) {
        expect incident.at.steps_to(troops.at) <= 1
        expect understudy.officer.receive(order, troops.men) == (incident.fate is :delivered)
      }
    }

    outlook = umpire.outlook(game.land, troops, game.armies, game.now)
    understudy.decision = understudy.officer.decide(game.land, outlook)
    understudy.clerk.record(outlook)
    staff = game.staffs[index]
    expect staff.decision == understudy.decision and staff.officer == understudy.officer
    expect staff.clerk.chart == understudy.clerk.chart
  }
}

// Marches the brigades again, in the battle's order, on the decisions that the replay would show.
fn umpire_the_marches(before: Battle, game: Battle) {
  var armies = copy before.armies
  for turn in 0..armies.size {
    index = if game.now % 2 == 0 { turn } else { armies.size - 1 - turn }
    outlook = umpire.outlook(game.land, armies[index], armies, game.now)
    edit troops = armies[index]
    action = before.staffs[index].decision.action
    if action is :move(goal) | :close_with(_, goal)
        and (action is :move(_) or troops.at.steps_to(goal) > 1) {
      troops.march(
        game.land,
        goal,
        () => before.staffs[index].officer.next_step(game.land, outlook, goal),
        square => outlook.foes().any(foe => foe.at == square),
      )
    } else {
      troops.halt()
    }

    expect game.armies[index].at == troops.at and game.armies[index].stride == troops.stride
  }
}

test "an officer decides and marches by the orders that reached him and what he sees, and no more" (
  seed: u32,
  moves: List<Move>,
) {
  set_time_limit(120s)
  _ = fairness.play(seed, moves, (before, game) => {
    umpire_the_decisions(before, game)
    umpire_the_marches(before, game)
  })
}
