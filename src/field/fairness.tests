// Whole battles, watched by an umpire who knows everything, to see that nobody else does.
import /src/command/units { Side }
import /src/land/spots { Spot }
import /src/land/terrain { Eye }
import ./battle { Battle, place }
import ./scripted { Move }
import ./troops { Troops }
import ./umpire

// Where everyone was at the end of a minute. `eyes` has blue's and then red's.
data Scene { armies: List<Troops>, eyes: List<List<Eye>> }

fn scene_of(game: Battle) -> Scene {
  eyes = Side.all.map(side => {
    var found: List<Eye> = [umpire.general_eye(game.general(side).hill)]
    for troops in game.armies.filter(each => each.id.side == side) {
      found.push(umpire.officer_eye(game.land, troops))
    }

    for rider in game.riders.filter(each => each.brigade.side == side) {
      found.push(umpire.rider_eye(rider.at))
    }

    found
  })

  Scene { armies: game.armies, eyes }
}

// Not even on a road does a horse cover two squares in three minutes.
fn could_ride(from: Spot, to: Spot, minutes: Int) -> Bool {
  3 * (from.steps_to(to) - 1) <= 2 * minutes
}

fn umpire_the_news(seed: u32, moves: [Move]) {
  var scenes: List<Scene> = [scene_of(Battle.new(seed))]
  _ = scripted.play(seed, moves, (before, game) => {
    scenes.push(scene_of(game))
    for side in Side.all {
      (was, hq) = (before.general(side), game.general(side))
      for id, news in hq.chart.latest {
        if was.chart.of(id) == news { continue }
        expect news.seen > (was.chart.of(id)?.seen else -1)

        real = scenes[news.seen].armies[place(id)]
        expect news.at == real.at and news.condition == real.condition
        if id.side != side { expect news.men % 500 == 0 }
        witnesses = scenes[news.seen].eyes[Int(side)].filter(eye => game.land.can_see(eye, real.at))
        expect witnesses.any(eye => could_ride(eye.at, hq.hill, game.now - news.seen))

        // If he didn't see it himself, a rider has just come in.
        is_in_view = news.seen == game.now and game.land.can_see(hq.eye(), real.at)
        expect is_in_view or hq.inbox.size > was.inbox.size
      }
    }
  })
}

test "a general knows only what his side saw, and no sooner than a horse could bring it" (
  seed: u32,
  moves: List<Move>,
) {
  set_time_limit(120s)
  umpire_the_news(seed, moves)
}

test "news is no faster in the battles where a rider once outran his horse" {
  seed = each(1621, 1882, 2196, 3548)
  umpire_the_news(u32(seed), scripted.busy_day(seed))
}

test "an officer on either side has only orders that a rider brought him" (
  seed: u32,
  moves: List<Move>,
) {
  set_time_limit(120s)
  _ = scripted.play(seed, moves, (before, game) => {
    for index, troops in game.armies {
      (had, has) = (before.staffs[index].officer.order, game.staffs[index].officer.order)
      if has == had { continue }
      order = has else panic("an order was forgotten")
      hq = game.general(troops.id.side)
      expect order == hq.errands[order.serial].order and order.instruction.brigade == troops.id
      expect order.serial > (had?.serial else -1)
      expect could_ride(hq.hill, troops.at, game.now - order.written + 1)

      // The enemy general writes as a minute begins, so his rider may still have been on the hill.
      rider = before.riders.first_where(each => each.mission == :outward(order))
      expect rider is not none or order.written == before.now
      expect (rider?.at else hq.hill).steps_to(troops.at) <= 2

      // The rider wasn't one who had been captured.
      expect game.incidents.all(each => each.fate != :captured or each.mission != :outward(order))
    }
  })
}

test "no decision names an enemy that the officer can't see" (seed: u32, moves: List<Move>) {
  set_time_limit(120s)
  _ = scripted.play(seed, moves, (_, game) => {
    for index, troops in game.armies {
      named = match game.staffs[index].decision.reason {
        :assaulting(met) | :balking(met) | :seizing_chance(met) => met.foe
        :halted_by(met) | :defending(met) => met.foe
        :pursuing(foe) | :baffled_by(foe) => foe
        else => continue
      }

      expect game.land.can_see(umpire.officer_eye(game.land, troops), game.armies[place(named)].at)
    }
  })
}
