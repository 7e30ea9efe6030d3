import /src/command/orders { Hour, Order, Step, Task }
import /src/command/samples { at, blue }
import /src/land/spots
import ./scripted { LaterSteps, Move }
import ./umpire

fn Battle.run_until(edit self, minute: Minute) {
  while @now < minute and @verdict is none { @advance() }
}

fn Battle.tell(edit self, brigade: BrigadeId, task: Task) { @send(Instruction { brigade, task }) }

test "the armies start level, each in sight of its own general and not the other" (seed: u32) {
  var battle = Battle.new(seed)
  battle.advance()
  for side in Side.all {
    known = battle.general(side).chart.latest.values()
    expect known.map(each => each.brigade) == units.brigades_of(side)
    expect known.all(each => each.seen == 1) and known.sum(each => each.men) == 12_100
  }
}

test "a brigade moves only once the rider has reached it, and he brings back its answer" {
  var battle = Battle.new(1)
  battle.tell(blue(2), :march(at(12, 8)))
  while battle.incidents.all(incident => incident.brigade != blue(2)) {
    expect battle.staffs[1].decision.reason is :awaiting_orders
    battle.advance()
  }

  expect battle.now > 1 and battle.staffs[1].decision.reason == :marching(at(12, 8))
  expect battle.general(:blue).errands[0].outcome is :out
  battle.run_until(90)
  expect battle.general(:blue).errands[0].outcome is :delivered and battle.armies[1].at == at(12, 8)
}

test "beyond the general's sight, his chart lags behind the truth" {
  var battle = Battle.new(1)
  corner = at(14, 0)  // This is far from any village, so the enemy won't interfere.
  battle.tell(blue(1), :march(corner))
  battle.run_until(60)
  believed = battle.general(:blue).last_seen(blue(1))
  expect believed.seen < 60 and believed.at != battle.armies[0].at
  battle.run_until(150)
  expect battle.general(:blue).last_seen(blue(1)).at == corner
}

test "a general who gives no orders loses" {
  var battle = Battle.new(u32(each(0..5)))
  battle.run_until(units.nightfall)
  expect battle.verdict == Verdict { winner: :red, ending: :night_fell }
}

test "enemies never pass through each other, and nobody moves two squares at once" (
  seed: u32,
  moves: List<Move>,
) {
  set_time_limit(120s)
  _ = scripted.play(seed, moves, (before, game) => {
    for index, troops in game.armies {
      was = before.armies[index]
      expect was.at.steps_to(troops.at) <= 1 and troops.men <= was.men
      if was.at == troops.at { continue }
      for other, enemy in before.armies {
        // Troops may overrun a routed brigade, even on the square that it has just run to.
        is_overrun = not was.condition.can_fight and enemy.at != troops.at
        if enemy.opposes(was) and not is_overrun { expect game.armies[other].at != troops.at }
      }
    }
  })
}

test "in real battles, riders are captured, lose the trail and are overtaken" {
  var fates = List<Fate>(), overtaken = 0
  for seed in 0..12 {
    moves = List.filled_by(60, turn => Move {
      wait: u8(turn % 3 * 50),
      number: 1 + turn / 2 % 6,
      task: :attack(Spot { x: 14 + turn * 7 % 12, y: turn * 5 % 17 }),
      fallback: none,
    })

    game = scripted.play(u32(seed), moves, (_, _) => {})
    for incident in game.incidents { fates.push_unique(incident.fate) }
    overtaken += game.general(:blue).inbox.count(arrival => arrival.was_overtaken)
  }

  expect fates.size == Fate.all.size and overtaken > 0
}

// What can befall a battle where a general can't see.
type Disaster = troops_and_riders | troops | enemy_riders

// Returns the same battle, but out of this general's sight, riders have been captured or every
// brigade with an odd number has lost half of its men.
fn Battle.with_unseen(self, disaster: Disaster, side: Side) -> Battle {
  var twin = copy self
  eye = @general(side).eye()
  for edit troops in twin.armies {
    if disaster is :enemy_riders or troops.id.number % 2 == 0 { continue }
    if not @land.can_see(eye, troops.at) { troops.endure(troops.men / 2, attackers: 1) }
  }

  twin.riders.retain(
    rider => @land.can_see(eye, rider.at) or match disaster {
      :troops_and_riders => false
      :troops => true
      :enemy_riders => rider.brigade.side == side
    }
  )
  twin
}

// Plays both on until this general could tell them apart, and returns for how many minutes he
// couldn't. `meddle` is called on the twin before each.
fn minutes_alike(
  take battle: Battle,
  take twin: Battle,
  side: Side,
  meddle: fn(edit Battle),
) -> Int {
  var minutes = 0
  while battle.verdict is none and twin.verdict is none {
    meddle(edit twin)
    if at_the_door(battle, side) != at_the_door(twin, side) { break }
    battle.advance()
    twin.advance()
    if in_view(battle, side) != in_view(twin, side) { break }
    expect battle.general(side) == twin.general(side)
    minutes += 1
  }

  minutes
}

// The riders who could come in with the next step.
fn at_the_door(battle: Battle, side: Side) -> List<Rider> {
  hill = battle.general(side).hill
  battle.riders.filter(rider => rider.brigade.side == side and rider.at.steps_to(hill) <= 1)
}

fn in_view(battle: Battle, side: Side) -> (List<Sighting>, List<Spot>) {
  eye = umpire.general_eye(battle.general(side).hill)
  own_riders = battle.riders.filter(rider => rider.brigade.side == side)
  (
    umpire.in_view(battle.land, eye, side, battle.armies, battle.now),
    own_riders.map(rider => rider.at).filter(spot => battle.land.can_see(eye, spot)),
  )
}

test "an unseen disaster changes nothing that a general knows or orders, until news comes" {
  set_time_limit(120s)
  side = each(Side.all)
  var minutes_compared = [0; Disaster.all.size]
  for seed in 0..40 {
    var battle = Battle.new(u32(seed))
    for id in units.brigades_of(:blue) {
      battle.tell(id, :attack(battle.land.villages[seed % 3].at))
    }

    battle.run_until(100 + 8 * seed)
    for disaster in Disaster.all {
      twin = battle.with_unseen(disaster, side)
      minutes_compared[Int(disaster)] += minutes_alike(battle, twin, side, (edit _) => {})
    }
  }

  // A general soon misses his own riders, but it's hours before he could miss the enemy's.
  expect minutes_compared[0] >= 80 and minutes_compared[1] >= 150 and minutes_compared[2] >= 6000
}

test "the enemy's plans don't depend on how many orders I write, or what they say" {
  set_time_limit(120s)
  var minutes_compared = [0, 0]
  for seed in 0..10 {
    var battle = Battle.new(u32(seed))
    for number in 1..=4 {
      battle.tell(blue(number), :attack(battle.land.villages[number % 3].at))
    }

    // In one twin, the reserve is kept busy behind my hill. In the other, the attack is redirected.
    for index, (number, goal) in [(5, at(1, seed)), (1, at(24, seed))] {
      minutes_compared[index] += minutes_alike(battle, battle, :red, (edit twin) => {
        if twin.now % (3 + seed) == 0 and twin.general(:blue).riders_at_hand() > 0 {
          twin.tell(blue(number + twin.now % 2), :march(goal))
        }
      })
    }
  }

  expect minutes_compared[0] >= 4000 and minutes_compared[1] >= 500
}

// Whether these squares, in the order that they were entered, end by going to and fro four times.
fn ends_in_pacing(entered: [Spot]) -> Bool {
  entered.size >= 8 and Set.of(entered.last_items(8)).size == 2
}

test "no brigade paces between two squares in the battles where one did so for hours" {
  var tracks = List.filled(12, List<Spot>())
  _ = scripted.play(u32(each(6, 7, 16, 19, 97)), [], (before, game) => {
    for index, troops in game.armies {
      if troops.at != before.armies[index].at { tracks[index].push(troops.at) }
      expect not ends_in_pacing(tracks[index])
    }
  })
}

fn near(middle: Spot, squares: Int, edit rng: random.Rng) -> Spot {
  (across, down) = (rng.between(-squares, squares), rng.between(-squares, squares))
  spots.nearest(middle.x + across, middle.y + down)
}

// The player's first brigade is sent to `goal`, where up to four friends and two enemies stand
// about.
fn Battle.staged(self, goal: Spot, edit rng: random.Rng) -> Battle {
  var stage = copy self
  stage.armies[0].at = near(goal, 6, edit rng)
  for index in [1, 2, 3, 4, 6, 7] {
    spot = near(goal, if index == 1 { 0 } else if index < 6 { 1 } else { 4 }, edit rng)
    if rng.below(3) > 0 and stage.armies.all(other => other.at != spot) {
      stage.armies[index].at = spot
    }
  }

  task: Task = if rng.below(2) == 0 { :march(goal) } else { :attack(goal) }
  order = Order { serial: 0, written: 0, instruction: Instruction { brigade: blue(1), task } }
  _ = stage.staffs[0].officer.receive(order, stage.armies[0].men)
  stage
}

fn expect_to_stop(seed: u32) {
  var rng = random.new(seed)
  field = Battle.new(seed)
  for _ in 0..20 {
    goal = near(at(19, 8), 8, edit rng)
    var stage = field.staged(goal, edit rng), entered = List<Spot>()
    while stage.now == 0 or stage.armies[0].activity is :marching {
      from = stage.armies[0].at
      _ = stage.staffs[0].take_stock(stage.land, stage.armies[0], stage.armies, stage.now)
      stage.now += 1
      stage.move_troops()
      if stage.armies[0].at != from { entered.push(stage.armies[0].at) }
      expect stage.now < 1000 and not ends_in_pacing(entered)
    }

    outlook = umpire.outlook(stage.land, stage.armies[0], stage.armies, stage.now)
    has_fallen_back = stage.staffs[0].decision.reason is :withdrawn(_)
    is_taken = outlook.others.any(other => other.at == goal)
    expect outlook.own.at.steps_to(goal) <= (if is_taken { 1 } else { 0 })
      or has_fallen_back
      or not outlook.foes().is_empty()
  }
}

test "if nobody else moves, an officer comes to a stop, and it's at his goal unless he sees why not" (
  seed: u32,
) {
  set_time_limit(120s)
  expect_to_stop(seed)
}

test "he comes to a stop though he loses sight of an enemy whenever he goes for him" {
  expect_to_stop(each(4294964024, 4294965317, 4294965368, 4294967295))
}

test "a brigade that has the field to itself gets there when it's expected to" (
  seed: u32,
  goal: Spot,
  hour: Hour?,
  later: LaterSteps,
) {
  set_time_limit(120s)
  var stage = Battle.new(seed)
  hq = copy stage.general(:blue)
  index = hq.commanders.find_where(each => each.temper is :bold) else panic("two are bold")
  (stage.armies, stage.staffs) = ([stage.armies[index]], [stage.staffs[index]])
  instruction = Instruction.in_steps(blue(index + 1), [Step { task: :march(goal), hour }] + later)
  stage.now = hq.minutes_to_reach(stage.land, instruction.brigade)
  _ = stage.staffs[0].officer.receive(
    Order { serial: 0, written: 0, instruction },
    stage.armies[0].men,
  )

  // Each step's march is rounded up to a minute.
  expected = hq.expected_through(stage.land, instruction.brigade, instruction.steps())
  while stage.staffs[0].take_stock(stage.land, stage.armies[0], stage.armies, stage.now).reason
      is not :holding(_) {
    expect stage.now < expected
    stage.now += 1
    stage.move_troops()
  }

  expect stage.now >= expected - later.size
}
