// Couriers: how they find their way, search for a brigade and get caught.
import random { Rng }
import /src/command/chart { Chart, Sighting, is_as_fresh }
import /src/command/editions { Edition }
import /src/command/headquarters { rider_pace }
import /src/command/letters { Letter, Report }
import /src/command/orders { Order }
import /src/command/units { Arm, BrigadeId, Minute }
import /src/land/spots { Spot }
import /src/land/terrain { Eye, Terrain }
import ./dice { Dice, Purpose }
import ./sight
import ./troops { Troops }

pub type Mission = outward(Order) | homeward(Letter)

pub type Rider {
  // The brigade that he's riding to or from.
  pub readonly brigade: BrigadeId,
  pub readonly mission: Mission,
  pub readonly at: Spot,
  // What he knew when he left, and what he has seen since.
  pub readonly chart: Chart,
  set_out: Minute,
  hill: Spot,
  destination: Spot,
  way: Way? = none,
  effort_spent: Int = 0,
  minutes_to_wait: Int = 0,
  leads_followed: Int = 0,
}
  // He forgets no news on the road, and never swaps it for older.
  claim every method { is_as_fresh(@chart, old @chart) }

// The squares that are left to ride, and what they were chosen for.
data Way { squares: List<Spot>, to: Spot, avoiding: List<Spot> }

// How a rider's minute ended.
pub type Progress = riding | lost_the_trail | gave_up | found_brigade | reached_hill | captured

const rider_sight = 3

// Where he doesn't find a brigade, he spends this long asking stragglers. They point him to within
// `vagueness` squares of it, and he gives up when `most_leads` have come to nothing.
const minutes_asking = 8
const vagueness = 4
const most_leads = 2

// He steers clear of enemies that were seen this recently.
const minutes_of_dread = 45

// He leaves the hill with a copy of the general's chart, and rides to where that has the brigade.
pub fn Rider.with_order(order: Order, hill: Spot, known: Chart) -> Rider {
  claim result.mission == :outward(order) and result.brigade == order.instruction.brigade
  claim result.at == hill and identical(result.chart, known)
  claim known.of(result.brigade)?.at == result.destination

  brigade = order.instruction.brigade
  last_seen = known.of(brigade) else panic("each brigade was at the roll call")
  Rider {
    brigade,
    mission: :outward(order),
    at: hill,
    chart: known,
    set_out: order.written,
    hill,
    destination: last_seen.at,
  }
}

pub fn Rider.with_report(report: Report, hill: Spot, known: Chart) -> Rider {
  Rider {
    brigade: report.own.brigade,
    mission: :homeward(:report(report)),
    at: report.own.at,
    chart: known,
    set_out: report.written(),
    hill,
    destination: hill,
  }
}

// Starts back to the hill with a letter, and with whatever is new on the writer's chart.
pub fn Rider.turn_home(edit self, letter: Letter, news: Chart) {
  claim is_as_fresh(@chart, news)

  @mission = :homeward(letter)
  @destination = @hill
  @minutes_to_wait = 0
  @chart.merge(news)
}

pub fn Rider.ride(
  edit self,
  land: Terrain,
  armies: [Troops],
  dice: Dice,
  edition: Edition,
) -> Progress {
  // A letter is handed over only on the hill, and an order only next to its brigade.
  claim if result is :reached_hill { @at == @hill }
  claim if result is :found_brigade {
    any troops in armies { troops.id == @brigade and @at.steps_to(troops.at) <= 1 }
  }

  // He learns only what he sees for himself, from three squares.
  claim every id, entry in @chart.latest {
    (old @chart).of(id) == entry
      or sight.look(land, Eye { at: @at, range: 3 }, @brigade.side, armies, dice.now).has(entry)
  }

  if @minutes_to_wait > 0 { @minutes_to_wait -= 1 } else { @gallop(land, dice.now, edition) }
  if @is_caught(armies, dice) { return :captured }

  in_view = sight.look(land, Eye { at: @at, range: rider_sight }, @brigade.side, armies, dice.now)
  progress = @take_in(in_view)
  if progress is :lost_the_trail { @ask_the_way(armies, dice) }
  progress
}

fn Rider.take_in(edit self, in_view: [Sighting]) -> Progress {
  for sighting in in_view { @chart.note(sighting) }
  :outward(order) = @mission else return if @at == @hill { :reached_hill } else { :riding }

  if in_view.first_where(sighting => sighting.brigade == @brigade) is some(found) {
    @destination = found.at
    @minutes_to_wait = 0
    return if @at.steps_to(found.at) <= 1 { :found_brigade } else { :riding }
  }

  if @at != @destination or @minutes_to_wait > 0 { return :riding }
  if @leads_followed == most_leads {
    @turn_home(:not_found(order.serial), Chart.new())
    return :gave_up
  }

  :lost_the_trail
}

// A rider who isn't caught, and doesn't stop to ask the way, rides the same whatever the brigades
// out of his sight do.
pub fn riders_ignore_the_unseen(
  rider: Rider,
  land: Terrain,
  a: [Troops],
  b: [Troops],
  dice: Dice,
  edition: Edition,
) -> ProofOnly<Bool> {
  claim result

  var in_a = copy rider, in_b = copy rider
  (ended_a, ended_b) = (in_a.ride(land, a, dice, edition), in_b.ride(land, b, dice, edition))
  if ended_a is :captured | :lost_the_trail or ended_b is :captured { return proof_only(true) }
  eye = Eye { at: in_a.at, range: 3 }
  spec is_unseen = sight.differ_out_of_sight(land, eye, a, b)
  prove if is_unseen {
    sight.look(land, eye, rider.brigade.side, a, dice.now)
      == sight.look(land, eye, rider.brigade.side, b, dice.now)
  } by {
    sight.the_unseen_changes_nothing(land, eye, rider.brigade.side, a, b, dice.now)
  }

  proof_only(if is_unseen { ended_a == ended_b and identical(in_a, in_b) })
}

fn Rider.gallop(edit self, land: Terrain, now: Minute, edition: Edition) {
  if @at == @destination { return }
  dangers = @chart.fighting_force(@brigade.side.enemy(), now - minutes_of_dread).map(foe => foe.at)
  if @way?.to != @destination or @way?.avoiding != dangers {
    squares = land.route(@at, @destination, spot => {
      200 * dangers.count(foe => foe.steps_to(spot) <= 1)
        + 100 * dangers.count(foe => foe.is_within(2, spot))
    })

    // What he has spent on one square doesn't count toward another, beyond the odd part of a
    // minute.
    if edition.has(:turning_aside_costs_time) and @way?.squares.first() != squares.first() {
      @effort_spent = min(@effort_spent, rider_pace - 1)
    }

    @way = Way { squares, to: @destination, avoiding: dangers }
  }

  edit way = @way else panic("a way was just chosen")
  @effort_spent += rider_pace
  needed = land.effort(@at, way.squares[0])
  if @effort_spent >= needed {
    @effort_spent -= needed
    @at = way.squares.remove(0)
  }
}

fn Rider.ask_the_way(edit self, armies: [Troops], dice: Dice) {
  sought = armies.first_where(troops => troops.id == @brigade) else panic("no brigade leaves")
  var rng = @luck(:lead, dice)
  @destination = spots.nearest(
    sought.at.x + rng.between(-vagueness, vagueness),
    sought.at.y + rng.between(-vagueness, vagueness),
  )
  @minutes_to_wait = minutes_asking
  @leads_followed += 1
}

// The chance in a thousand, each minute, that a brigade's pickets take a rider this far from it.
table risk(arm: Arm, steps: Int) -> Int {
  :horse | 0..=1 => 200
  :horse | 2     => 90
  :horse | 3     => 30
  :foot  | 0..=1 => 100
  :foot  | 2     => 30
  _      | _     => 0
}

// A brigade that's in a fight has fewer men to spare for it.
fn Rider.is_caught(self, armies: [Troops], dice: Dice) -> Bool {
  chance = armies.sum(troops => {
    if troops.id.side == @brigade.side or not troops.condition.can_fight { return 0 }
    risk(troops.arm, troops.at.steps_to(@at)) / if troops.activity is :fighting { 3 } else { 1 }
  })

  var rng = @luck(:capture, dice)
  rng.below(1000) < chance
}

// Two riders who took orders to one brigade in the same minute still have different luck.
fn Rider.luck(self, purpose: Purpose, dice: Dice) -> Rng {
  errand = match @mission {
    :outward(order) => order.serial + 1
    :homeward(:receipt(serial, _) | :not_found(serial)) => serial + 1
    :homeward(:report(_)) => 0
  }

  dice.for_roll(purpose, @brigade, errand * 1000 + @set_out)
}
