import /src/command/orders { Task }
import /src/command/samples { at, blue }

fn Battle.run_until(edit self, minute: Minute) {
  while @now < minute and @verdict is none { @advance() }
}

fn Battle.tell(edit self, brigade: BrigadeId, task: Task) { @send(Instruction { brigade, task }) }

test "the armies start level, each in sight of its own general and not the other" (seed: u32) {
  var battle = Battle.new(seed)
  battle.advance()
  for side in Side.all {
    known = battle.general(side).chart.latest.values()
    expect known.map(each => each.brigade) == units.brigades_of(side)
    expect known.all(each => each.seen == 1) and known.sum(each => each.men) == 12_100
  }
}

test "a brigade moves only once the rider has reached it, and he brings back its answer" {
  var battle = Battle.new(1)
  battle.tell(blue(2), :march(at(12, 8)))
  while battle.incidents.all(incident => incident.brigade != blue(2)) {
    expect battle.staffs[1].decision.reason is :awaiting_orders
    battle.advance()
  }

  expect battle.now > 1 and battle.staffs[1].decision.reason == :marching(at(12, 8))
  expect battle.general(:blue).errands[0].outcome is :out
  battle.run_until(90)
  expect battle.general(:blue).errands[0].outcome is :delivered and battle.armies[1].at == at(12, 8)
}

test "beyond the general's sight, his chart lags behind the truth" {
  var battle = Battle.new(1)
  corner = at(14, 0)  // This is far from any village, so the enemy won't interfere.
  battle.tell(blue(1), :march(corner))
  battle.run_until(60)
  believed = battle.general(:blue).last_seen(blue(1))
  expect believed.seen < 60 and believed.at != battle.armies[0].at
  battle.run_until(150)
  expect battle.general(:blue).last_seen(blue(1)).at == corner
}

test "a general who gives no orders loses" {
  var battle = Battle.new(u32(each(0..5)))
  battle.run_until(units.nightfall)
  expect battle.verdict == Verdict { winner: :red, ending: :night_fell }
}

// Returns the same battle, but with a disaster wherever this general can't see: every such rider
// has been captured, and every such brigade with an odd number has lost half of its men.
fn Battle.with_unseen_disaster(self, side: Side) -> Battle {
  var twin = copy self
  eye = @general(side).eye()
  for edit troops in twin.armies {
    if troops.id.number % 2 == 0 or @land.can_see(eye, troops.at) { continue }
    troops.endure(troops.men / 2, attackers: 1)
  }

  twin.riders.retain(rider => @land.can_see(eye, rider.at))
  twin
}

test "an unseen disaster changes nothing that a general knows or orders, until news comes" {
  side = each(Side.all)
  var minutes_compared = 0
  for seed in 0..40 {
    var battle = Battle.new(u32(seed))
    for id in units.brigades_of(:blue) {
      battle.tell(id, :attack(battle.land.villages[seed % 3].at))
    }

    battle.run_until(100 + 8 * seed)
    var twin = battle.with_unseen_disaster(side)
    while battle.verdict is none and twin.verdict is none {
      battle.advance()
      twin.advance()
      if in_view(battle, side) != in_view(twin, side) { break }
      expect battle.general(side) == twin.general(side)
      minutes_compared += 1
    }
  }

  expect minutes_compared >= 80
}

fn in_view(battle: Battle, side: Side) -> (List<Troops>, List<Rider>) {
  eye = battle.general(side).eye()
  (
    battle.armies.filter(troops => battle.land.can_see(eye, troops.at)),
    battle.riders.filter(
      rider => rider.brigade.side == side and battle.land.can_see(eye, rider.at)
    ),
  )
}
