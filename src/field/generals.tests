// In whole battles, each general and each rider has an understudy, who's told only what the umpire
// allows. A leak to either shows in the minute that it happens, whatever it goes on to change.
import /src/command/headquarters { Headquarters }
import /src/command/letters { Report }
import /src/command/strategy
import /src/command/units { BrigadeId, Side }
import ./battle { Battle, place }
import ./dice { Dice }
import ./riders { Rider }
import ./scripted { Move }
import ./umpire

// Every five minutes, the enemy general writes all that his own news calls for.
fn hold_council(before: Battle, edit hq: Headquarters) -> List<Rider> {
  var sent = List<Rider>()
  if before.now % 5 != 0 { return sent }
  while strategy.next_order(before.land, hq, before.neglected) is some(instruction) {
    order = hq.write(before.land, instruction)
    sent.push(Rider.with_order(order, hq.hill, hq.chart))
  }

  sent
}

// Returns what a brigade's officer could truthfully write now.
fn report_of(game: Battle, brigade: BrigadeId) -> Report {
  staff = game.staffs[place(brigade)]
  outlook = umpire.outlook(game.land, game.armies[place(brigade)], game.armies, game.now)
  Report {
    own: outlook.own,
    reason: staff.decision.reason,
    obeying: staff.officer.order?.serial,
    in_sight: outlook.others.map(other => other.brigade).filter(id => id.side != brigade.side),
  }
}

// Rides a minute for each, and returns those who are still on the road and those who are home.
fn ride_on(game: Battle, take couriers: List<Rider>) -> (List<Rider>, List<Rider>) {
  var on_the_road = List<Rider>(), home = List<Rider>()
  for edit rider in couriers {
    from = rider.at
    var known = copy rider.chart
    dice = Dice { seed: game.seed, now: game.now }
    progress = rider.ride(game.land, game.armies, dice, game.edition)
    if progress is :captured { continue }

    (eye, side) = (umpire.rider_eye(rider.at), rider.brigade.side)
    for seen in umpire.in_view(game.land, eye, side, game.armies, game.now) { known.note(seen) }
    expect rider.chart == known and from.steps_to(rider.at) <= 1

    if progress is :found_brigade and rider.mission is :outward(order) {
      answer = report_of(game, rider.brigade)
      rider.turn_home(:receipt(order.serial, answer), game.staffs[place(rider.brigade)].clerk.chart)
    }

    if progress is :reached_hill { home.push(rider) } else { on_the_road.push(rider) }
  }

  (on_the_road, home)
}

fn umpire_one_side(before: Battle, game: Battle, side: Side) {
  var hq = copy before.general(side)
  var couriers = before.riders.filter(rider => rider.brigade.side == side)
  for rider in couriers {
    if rider.mission is :outward(order) and order.written == before.now {
      expect rider == Rider.with_order(order, hq.hill, hq.chart)
    }
  }

  if side is :red { couriers += hold_council(before, edit hq) }
  (on_the_road, home) = ride_on(game, couriers)

  // Any other rider has just set out from his brigade, with its report.
  real = game.riders.filter(rider => rider.brigade.side == side)
  expect on_the_road.all(rider => real.has(rider))
  for rider in real.filter(each => not on_the_road.has(each)) {
    clerk = game.staffs[place(rider.brigade)].clerk
    expect rider == Rider.with_report(report_of(game, rider.brigade), hq.hill, clerk.chart)
  }

  eye = umpire.general_eye(hq.hill)
  riders_in_view = real.map(rider => rider.at).filter(spot => game.land.can_see(eye, spot))
  hq.watch(game.now, umpire.in_view(game.land, eye, side, game.armies, game.now), riders_in_view)
  for rider in home {
    :homeward(letter) = rider.mission else panic("a rider came home with an order")
    expect rider.at == hq.hill
    hq.receive(letter, rider.chart)
  }

  expect game.general(side) == hq
}

test "each general and rider knows and does just what his own news allows, in every minute" (
  seed: u32,
  moves: List<Move>,
) {
  set_time_limit(120s)
  _ = scripted.play(seed, moves, (before, game) => {
    expect game.neglected == before.neglected
    for side in Side.all { umpire_one_side(before, game, side) }
  })
}
