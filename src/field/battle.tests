import /src/command/orders { Task }
import /src/command/samples { at, blue }

fn Battle.run_until(edit self, minute: Minute) {
  while @now < minute and @verdict is none { @advance() }
}

fn Battle.tell(edit self, brigade: BrigadeId, task: Task) { @send(Instruction { brigade, task }) }

test "the armies start level, each in sight of its own general and not the other" (seed: u32) {
  var battle = Battle.new(seed)
  battle.advance()
  for side in Side.all {
    known = battle.general(side).chart.latest.values()
    expect known.map(each => each.brigade) == units.brigades_of(side)
    expect known.all(each => each.seen == 1) and known.sum(each => each.men) == 12_100
  }
}

test "a brigade moves only once the rider has reached it, and he brings back its answer" {
  var battle = Battle.new(1)
  battle.tell(blue(2), :march(at(12, 8)))
  while battle.incidents.is_empty() {
    expect battle.staffs[1].decision.reason is :awaiting_orders
    battle.advance()
  }

  expect battle.now > 1 and battle.staffs[1].decision.reason == :marching(at(12, 8))
  expect battle.general(:blue).errands[0].outcome is :out
  battle.run_until(90)
  expect battle.general(:blue).errands[0].outcome is :delivered and battle.armies[1].at == at(12, 8)
}

test "beyond the general's sight, his chart lags behind the truth" {
  var battle = Battle.new(1)
  battle.tell(blue(1), :march(battle.land.villages[0].at))
  battle.run_until(60)
  believed = battle.general(:blue).last_seen(blue(1))
  expect believed.seen < 60 and believed.at != battle.armies[0].at
  battle.run_until(150)
  expect battle.general(:blue).last_seen(blue(1)).at == battle.land.villages[0].at
}
