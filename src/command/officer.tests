import ./chart { Activity }
import ./orders { Fallback, Instruction, Trigger }
import ./samples { at, blue, foot, red }
import ./temper { Odds }

const start = Spot { x: 10, y: 8 }
const ahead = Spot { x: 14, y: 8 }
const rear = Spot { x: 4, y: 8 }

fn order(serial: Size, task: Task, fallback: Fallback? = none) -> Order {
  Order { serial, written: 0, instruction: Instruction { brigade: blue(1), task, fallback } }
}

fn ordered(temper: Temper, task: Task, fallback: Fallback? = none) -> Officer {
  var officer = Officer.new(temper)
  _ = officer.receive(order(0, task, fallback), men: 2000)
  officer
}

fn Officer.sees(
  edit self,
  others: List<Sighting>,
  spot: Spot = start,
  men: Int = 2000,
  now: Int = 0,
) -> Decision {
  @decide(Terrain.flat(), Outlook { own: foot(blue(1), spot, men, now), others })
}

// Returns what a bold, a steady and a cautious officer each do with one order.
fn readings(task: Task, enemy: Sighting) -> List<Reason> {
  Temper.all.map(temper => {
    var officer = ordered(temper, task)
    officer.sees([enemy]).reason
  })
}

test "with no orders, he stays where he is" {
  var officer = Officer.new(each(Temper.all))
  expect officer.sees([]) == Decision { action: :stand, reason: :awaiting_orders }
}

test "an old order that arrives late is set aside" {
  var officer = Officer.new(:steady)
  expect officer.receive(order(5, :march(ahead)), men: 2000)
  expect not officer.receive(order(4, :march(rear)), men: 2000)
  expect officer.sees([]).action == :move(ahead)
}

test "he holds the ground that he was sent to" {
  var officer = ordered(each(Temper.all), each(Task.march(ahead), Task.attack(ahead)))
  expect officer.sees([]).action == :move(ahead)
  expect officer.sees([], spot: ahead) == Decision { action: :stand, reason: :holding(ahead) }
}

test "marching toward an enemy, the bold attack, the steady go on and the cautious halt" {
  expect readings(:march(ahead), foot(red(1), at(13, 8)))
    is [:seizing_chance(_), :marching(_), :halted_by(_)]
}

test "marching away breaks off a fight" {
  expect readings(:march(rear), foot(red(1), at(11, 8))).all(reason => reason == :marching(rear))
}

test "told to attack, each wants different odds" {
  expect readings(:attack(ahead), foot(red(1), ahead, men: 2000))
    is [:assaulting(_), :assaulting(_), :assaulting(_)]
  expect readings(:attack(ahead), foot(red(1), ahead, men: 3000))
    is [:assaulting(_), :assaulting(_), :balking(_)]
  expect readings(:attack(ahead), foot(red(1), ahead, men: 3500))
    is [:assaulting(_), :balking(_), :balking(_)]
}

test "only the bold chase a beaten enemy" {
  expect readings(:attack(ahead), Sighting { ..foot(red(1), at(14, 10)), condition: :routed })
    is [:pursuing(_), :advancing(_), :advancing(_)]
}

test "told to hold, the bold sally against the weak and the cautious shrink from the strong" {
  expect readings(:hold, foot(red(1), at(12, 8), men: 1000))
    is [:seizing_chance(_), :holding(_), :holding(_)]
  expect readings(:hold, foot(red(1), at(12, 8), men: 4500))
    is [:holding(_), :holding(_), :withdrawing(_, :lost_heart(_))]
}

test "after a sally he goes back to his post" {
  var officer = ordered(:bold, :hold)
  _ = officer.sees([foot(red(1), at(13, 8), men: 1000)])
  expect officer.sees([], spot: at(12, 8)).action == :move(start)
}

test "once he has taken his fallback, he stays there until he gets a new order" {
  var officer = ordered(:steady, :attack(ahead), Fallback { trigger: :heavy_losses, to: rear })
  expect officer.sees([], men: 1761).reason == :advancing(ahead)
  expect officer.sees([], men: 1760).action == :move(rear)
  expect officer.sees([], spot: rear, men: 1760).reason == :withdrawn(rear)
  _ = officer.receive(order(1, :march(ahead), Fallback { trigger: :heavy_losses, to: rear }), 1760)
  expect officer.sees([], spot: rear, men: 1760).reason == :marching(ahead)
}

test "a routed brigade runs for the rear, and waits for new orders when it rallies" {
  var officer = ordered(:bold, :attack(ahead))
  own = Sighting { ..foot(blue(1), start), condition: :routed }
  expect officer.decide(Terrain.flat(), Outlook { own, others: [] }).action == :move(at(0, 8))
  expect officer.sees([]) == Decision { action: :stand, reason: :rallied }
}

test "he stops going for an enemy whom he loses sight of each time, until he has been at rest" {
  var officer = ordered(:bold, :hold)
  enemy = foot(red(1), at(13, 8), men: 1000)
  for _ in 0..3 {
    expect officer.sees([enemy]).reason is :seizing_chance(_)
    expect officer.sees([], spot: at(11, 8)).reason is :returning(_)
  }

  expect officer.sees([enemy]) == Decision { action: :stand, reason: :baffled_by(red(1)) }
  expect officer.sees([enemy]).action is :stand
  expect officer.sees([]).reason == :holding(start)
  expect officer.sees([enemy]).reason is :seizing_chance(_)
}

test "a fight with another enemy isn't a rest, and he still won't go for the one he kept losing" {
  var officer = ordered(:bold, :march(ahead))
  (enemy, behind) = (foot(red(1), at(13, 8), men: 1000), foot(red(2), at(9, 8)))
  for _ in 0..3 {
    expect officer.sees([enemy]).reason is :seizing_chance(_)
    expect officer.sees([], spot: at(11, 8)).reason is :marching(_)
  }

  expect officer.sees([enemy, behind]).reason is :defending(met) and met.foe == red(2)
  expect officer.sees([enemy]).reason == :baffled_by(red(1))
}

test "he sallies any number of times if he rests between them" {
  var officer = ordered(:bold, :hold)
  for _ in 0..10 {
    expect officer.sees([foot(red(1), at(13, 8), men: 1000)]).reason is :seizing_chance(_)
    _ = officer.sees([], spot: at(11, 8))
    expect officer.sees([]).reason == :holding(start)
  }
}

const beyond = Spot { x: 18, y: 8 }

fn planned(temper: Temper, steps: [Step], fallback: Fallback? = none) -> Officer {
  instruction = Instruction.in_steps(blue(1), steps, fallback)
  var officer = Officer.new(temper)
  _ = officer.receive(Order { serial: 0, written: 0, instruction }, men: 2000)
  officer
}

fn march(goal: Spot, hour: Hour? = none) -> Step { Step { task: :march(goal), hour } }

fn attack(goal: Spot, hour: Hour? = none) -> Step { Step { task: :attack(goal), hour } }

test "he goes straight on from each goal to the next, and holds the last" {
  var officer = planned(each(Temper.all), [march(ahead), attack(beyond), march(start)])
  expect officer.sees([]).reason == :marching(ahead)
  expect officer.sees([], spot: beyond).reason == :marching(ahead)
  expect officer.sees([], spot: ahead).reason == :advancing(beyond)
  expect officer.sees([], spot: beyond).reason == :marching(start)
  expect officer.sees([]).reason == :holding(start)
}

test "steps that leave him where he is take no time" {
  var officer = planned(:steady, [march(start), attack(start), march(ahead)])
  expect officer.sees([]).reason == :marching(ahead)
}

test "an attack isn't finished while an enemy is near its goal" {
  var officer = planned(:steady, [attack(ahead), march(rear)])
  expect officer.sees([foot(red(1), at(16, 8))], spot: ahead).reason is :assaulting(_)
  expect officer.sees([], spot: ahead).reason == :marching(rear)
}

test "a step is finished beside a friend who has its goal" {
  var officer = planned(:steady, [march(ahead), march(beyond)])
  expect officer.sees([foot(blue(2), ahead)], spot: at(13, 8)).reason == :marching(beyond)
}

test "losses count from when the order came, and falling back ends its steps" {
  fallback = Fallback { trigger: :heavy_losses, to: rear }
  var officer = planned(:steady, [march(ahead), march(rear), attack(beyond)], fallback)
  expect officer.sees([], spot: ahead, men: 1800).reason == :marching(rear)
  expect officer.sees([], men: 1760).reason is :withdrawing(_, _)
  for _ in 0..2 {
    expect officer.sees([], spot: rear, men: 1760).reason == :withdrawn(rear)
  }
}

test "a new order starts from its own first step" {
  var officer = planned(:steady, [march(start), march(ahead), attack(beyond)])
  _ = officer.sees([])
  _ = officer.receive(order(1, :march(rear)), men: 2000)
  expect officer.sees([]).reason == :marching(rear)
  expect officer.sees([], spot: rear).reason == :holding(rear)
}

test "if he's early he waits, and begins on the hour" {
  var officer = planned(each(Temper.all), [march(ahead, 30), attack(beyond, 90)])
  expect officer.sees([], now: 29)
    == Decision { action: :stand, reason: :waiting(30, :march(ahead)) }
  expect officer.sees([], now: 30).reason == :marching(ahead)
  expect officer.sees([], spot: ahead, now: 89).reason == :waiting(90, :attack(beyond))
  expect officer.sees([], spot: ahead, now: 90).reason == :advancing(beyond)
}

test "if he's late, the bold go on, the steady within 45 minutes and the cautious within 15" {
  (late, going_on) = each((0, 3), (15, 3), (16, 2), (45, 2), (46, 1), (500, 1))
  var steps: List<Step> = [attack(ahead, 30)]
  if each(false, true) { steps.insert(0, march(start)) }
  for rank, temper in Temper.all {
    var officer = planned(temper, steps)
    expect officer.sees([], now: 30 + late).reason
      == if rank < going_on { Reason.advancing(ahead) } else { Reason.missed(30) }
  }
}

test "once he has missed an hour he drops every step, but keeps his fallback" {
  fallback = Fallback { trigger: :heavy_losses, to: rear }
  var officer = planned(:cautious, [march(start, 5), attack(ahead, 60)], fallback)
  for now in 21..90 { expect officer.sees([], now: now).reason == :missed(5) }
  expect officer.sees([], men: 1800, now: 90).reason is :withdrawing(_, _)
}

test "he waits as he would hold, and a sally doesn't make him late" {
  (temper, men) = (each(Temper.all), each(1000, 4500))
  enemy = foot(red(1), at(each(11, 12), 8), men)
  var waiter = planned(temper, [march(rear, 30)]), holder = ordered(temper, :hold)
  expect waiter.sees([enemy]).action == holder.sees([enemy]).action

  has_lost_heart = temper is :cautious and men == 4500
  expect (waiter.sees([], spot: at(9, 8), now: 30).reason == :marching(rear)) != has_lost_heart
}

test "his post while he waits is the goal before, which he takes over if a friend leaves it" {
  var officer = planned(:steady, [march(ahead), attack(beyond, 90)])
  expect officer.sees([foot(blue(2), ahead)], spot: at(13, 8)).reason is :waiting(_, _)
  expect officer.sees([], spot: at(13, 8)).reason == :returning(ahead)
}

test "a rout ends his steps for good" {
  var officer = planned(:bold, [march(ahead, 30)])
  own = Sighting { ..foot(blue(1), start), condition: :routed }
  _ = officer.decide(Terrain.flat(), Outlook { own, others: [] })
  expect officer.sees([], now: 30).reason == :rallied
}

test "a later order stops him at once, though its own hour is still to come" {
  var officer = ordered(:steady, :march(ahead))
  _ = officer.sees([])
  instruction = Instruction.in_steps(blue(1), [march(rear, 60)])
  _ = officer.receive(Order { serial: 1, written: 0, instruction }, men: 2000)
  expect officer.sees([], spot: at(12, 8), now: 20).reason == :waiting(60, :march(rear))
}

// A slow model of an order in steps: an aide who hands the officer one plain order at a time.
type Aide {
  officer: Officer,
  steps_left: List<Step>,
  fallback: Fallback?,
  // What the officer is to say in place of "holding".
  excuse: Reason? = none,
}

fn Aide.new(temper: Temper, steps: List<Step>, fallback: Fallback?) -> Aide {
  Aide { officer: ordered(temper, :hold, fallback), steps_left: steps, fallback }
}

fn Aide.decide(edit self, outlook: Outlook) -> Decision {
  now = outlook.own.seen
  var decision = @officer.decide(Terrain.flat(), outlook)
  while @officer.stage is :posted(_) and @steps_left.first() is some(step) {
    hour = step.hour else now
    most_late = match @officer.temper {
      :bold => 10_000
      :steady => 45
      :cautious => 15
    }

    if now < hour {
      @excuse = :waiting(hour, step.task)
      break
    }

    if now - hour > most_late and @excuse is none {
      @excuse = :missed(hour)
      @steps_left.clear()
      break
    }

    @excuse = none
    _ = @officer.receive(order(9 - @steps_left.size, step.task, @fallback), men: 2000)
    _ = @steps_left.remove(0)
    decision = @officer.decide(Terrain.flat(), outlook)
  }

  if decision.reason is :holding(_) and @excuse is some(excuse) { decision.reason = excuse }
  decision
}

// All happens on one short stretch of a row, so that goals are often reached and contested.
type Place = Int where 0 <= it < 4
type Fives = Int where 1 <= it <= 30
data Leg { is_attack: Bool, to: Place, fives: Fives? }
type Legs = List<Leg> where 1 <= it.size <= 3
type Sight = friend(Place) | enemy(Place, is_strong: Bool) | far_enemy | losses | rout
type Pause = Int where 1 <= it <= 20

fn square(place: Place) -> Spot { at(10 + place, 8) }

test "he does with an order in steps what he'd do with each as a single order" (
  temper: Temper,
  legs: Legs,
  trigger: Trigger?,
  minutes: List<(Pause, Place, Sight?)>,
) {
  steps = legs.map(leg => {
    hour = leg.fives.map(fives => 5 * fives)
    if leg.is_attack { attack(square(leg.to), hour) } else { march(square(leg.to), hour) }
  })

  fallback = trigger.map(chosen => Fallback { trigger: chosen, to: square(0) })
  var officer = planned(temper, steps, fallback), aide = Aide.new(temper, steps, fallback)
  var now = 0, men = 2000
  for (pause, place, sight) in minutes {
    now += pause
    if sight is some(:losses) { men -= men / 20 }
    var outlook = Outlook { own: foot(blue(2), square(place), men, now), others: [] }
    match sight {
      some(:friend(there)) => outlook.others.push(foot(blue(1), square(there)))
      some(:enemy(there, is_strong)) =>
        outlook.others.push(foot(red(1), at(11 + there, 9), if is_strong { 4500 } else { 1000 }))
      some(:far_enemy) => outlook.others.push(foot(red(1), at(16, 8)))
      some(:rout) => outlook.own.condition = :routed
      some(:losses) | none => {}
    }

    expect officer.decide(Terrain.flat(), outlook) == aide.decide(outlook)
  }
}

test "an officer does just what he'd do if a shattered enemy weren't there" (
  temper: Temper,
  legs: Legs,
  is_holding: Bool,
  minutes: List<(Place, Place, Place?)>,
) {
  steps =
    legs.map(leg => if leg.is_attack { attack(square(leg.to)) } else { march(square(leg.to)) })
  var officer = if is_holding { ordered(temper, :hold) } else { planned(temper, steps) }
  var twin = copy officer
  for (place, wreck_place, routed_place) in minutes {
    var others = List<Sighting>()
    if routed_place is some(there) {
      others.push(Sighting { ..foot(red(2), at(11 + there, 10)), condition: :routed })
    }

    wreck = Sighting { ..foot(red(1), square(wreck_place)), condition: :shattered }
    expect officer.sees([wreck] + others, square(place)) == twin.sees(others, square(place))
  }
}

fn Officer.sees_while(edit self, activity: Activity, others: List<Sighting>) -> Decision {
  @decide(Terrain.flat(), Outlook { own: Sighting { ..foot(blue(1), start), activity }, others })
}

test "once he's held up he stands to fight, and when his way is clear he goes on" {
  goal = at(11, 8)
  enemy = foot(red(1), goal)
  var officer = ordered(each(Temper.all), :march(rear), Fallback { trigger: :enemy_near, to: goal })
  expect officer.sees_while(:marching, [enemy]).reason is :withdrawing(_, _)
  expect officer.sees_while(each(:halted, :fighting), [enemy]) == Decision {
    action: :stand,
    reason: :defending(Contact { foe: red(1), odds: Odds { friends: 2000, foes: 2000 } }),
  }

  cleared = each(Sighting { ..enemy, condition: :routed }, Sighting { ..enemy, at: at(11, 9) })
  going_on = officer.sees_while(:fighting, [cleared])
  expect going_on.action == :move(goal) and going_on.reason is :withdrawing(_, _)
}

test "one who falls back to the square that he's fighting on doesn't say that he's moving" {
  var officer = ordered(:steady, :hold, Fallback { trigger: :enemy_near, to: start })
  expect officer.sees_while(:fighting, [foot(red(1), at(11, 8))]).reason is :defending(_)
  expect officer.sees([]).reason == :withdrawn(start)
}

test "an order to march away breaks off the fight of one who was held up" {
  enemy = foot(red(1), at(11, 8))
  var officer = ordered(:steady, :hold, Fallback { trigger: :enemy_near, to: enemy.at })
  expect officer.sees_while(:fighting, [enemy]).reason is :defending(_)
  _ = officer.receive(order(1, :march(rear)), men: 2000)
  expect officer.sees_while(:fighting, [enemy])
    == Decision { action: :move(rear), reason: :marching(rear) }
}
