// The battle as it really is. This is the only module that holds both the truth and the people who
// don't know it, and it tells them only what `sight` and their riders give.
import random
import /src/command/chart { Sighting, is_as_fresh }
import /src/command/decisions { Decision }
import /src/command/editions { Edition }
import /src/command/headquarters { Headquarters }
import /src/command/letters { Clerk, Report }
import /src/command/officer { Officer }
import /src/command/orders { Instruction }
import /src/command/strategy
import /src/command/units { BrigadeId, Minute, Side }
import /src/command/victory { Verdict }
import /src/land/generate
import /src/land/spots { Spot }
import /src/land/terrain { Terrain }
import ./combat
import ./deployment { Army }
import ./dice { Dice }
import ./riders { Mission, Rider }
import ./sight
import ./troops { Troops }

// The people who run a brigade. The troops carry out `decision` in the next minute.
pub data Staff { officer: Officer, clerk: Clerk, decision: Decision }

pub type Fate = delivered | set_aside | lost_the_trail | gave_up | captured

// Something that befell a rider. Only the replay tells of these.
pub data Incident { minute: Minute, brigade: BrigadeId, mission: Mission, at: Spot, fate: Fate }

pub type Battle {
  pub readonly seed: u32,
  pub readonly edition: Edition,
  pub readonly land: Terrain,
  pub readonly now: Minute = 0,
  // These two have an item for each brigade, at its `place`.
  pub readonly armies: List<Troops>,
  pub readonly staffs: List<Staff>,
  pub readonly riders: List<Rider> = [],
  // Blue's and then red's.
  generals: [Headquarters; 2],
  // The village that the enemy general cares least about.
  pub readonly neglected: Size,
  pub readonly incidents: List<Incident> = [],
  pub readonly verdict: Verdict? = none,
}
  // The ground and the enemy's leanings are settled before anyone gives an order.
  claim every method { @land == old @land and @neglected == old @neglected }
  // Nothing in a battle takes a general back to older news, or unconfirms one of his orders.
  claim every method {
    every side in 0..2 { forgets_nothing(@generals[side], (old @generals)[side]) }
  }

spec fn forgets_nothing(now: Headquarters, earlier: Headquarters) -> Bool {
  is_as_fresh(now.chart, earlier.chart) and every serial, errand in earlier.errands {
    serial < now.errands.size
      and if earlier.is_confirmed(errand) { now.is_confirmed(now.errands[serial]) }
  }
}

const minutes_between_councils = 5

pub fn place(brigade: BrigadeId) -> Size {
  Int(brigade.side) * units.brigades_per_side + brigade.number - 1
}

pub fn Battle.new(seed: u32, edition: Edition = editions.latest) -> Battle {
  var rng = random.new(seed)
  field = generate.battlefield(edit rng)
  blue = deployment.raise(:blue, field.west_hill, edit rng)
  red = deployment.raise(:red, field.east_hill, edit rng)
  staffs = (blue.commanders + red.commanders).map(commander => Staff {
    officer: Officer.new(commander.temper, edition),
    clerk: Clerk.new(edition),
    decision: Decision { action: :stand, reason: :awaiting_orders },
  })

  Battle {
    seed,
    edition,
    land: field.terrain,
    armies: blue.troops + red.troops,
    staffs,
    generals: [
      take_command(:blue, field.west_hill, blue),
      take_command(:red, field.east_hill, red),
    ],
    neglected: rng.below(field.terrain.villages.size),
  }
}

fn take_command(side: Side, hill: Spot, army: Army) -> Headquarters {
  roll_call = army.troops.map(troops => sight.appearance(troops, side, 0))
  Headquarters.new(side, hill, army.commanders, roll_call)
}

pub fn Battle.general(self, side: Side) -> read Headquarters { @generals[Int(side)] }

pub fn Battle.truth(self) -> List<Sighting> { @armies.map(troops => sight.exactly(troops, @now)) }

// All that an order does is put a rider on the road.
pub fn Battle.send(edit self, instruction: Instruction) {
  require @verdict is none

  claim identical(@staffs, old @staffs) and @armies == old @armies
  claim if succeeds {
    @riders.size == (old @riders).size + 1
      and identical(@riders[..@riders.size - 1], old @riders)
      and is_setting_out(@riders[@riders.size - 1], (old self).general(instruction.brigade.side))
  }

  // The other general learns nothing of it.
  spec other = Int(instruction.brigade.side.enemy())
  claim identical(@generals[other], (old @generals)[other])

  @riders.push(dispatch(@land, edit @generals[Int(instruction.brigade.side)], instruction))
}

// Both generals give every order by this.
fn dispatch(land: Terrain, edit general: Headquarters, instruction: Instruction) -> Rider {
  order = general.write(land, instruction)
  Rider.with_order(order, general.hill, general.chart)
}

// Whether he's leaving this general's hill with a new order, and knows just what the general does.
spec fn is_setting_out(rider: Rider, general: Headquarters) -> Bool {
  rider.mission is :outward(order)
    and order.written == general.now
    and identical(rider, Rider.with_order(order, general.hill, general.chart))
}

pub fn Battle.concede(edit self) {
  require @verdict is none

  @verdict = Verdict { winner: :red, ending: :conceded }
}

// Plays one minute. The troops act first, so all that's seen in a minute is as that minute ends.
pub fn Battle.advance(edit self) {
  require @verdict is none

  claim @verdict is not none or @now < units.nightfall

  @consult_enemy_general()
  @now += 1
  dice = Dice { seed: @seed, now: @now }
  @move_troops()
  combat.fight(@land, edit @armies, @staffs.map(staff => staff.decision.action), dice, @edition)

  (at_brigades, at_hills) = @move_riders(dice)
  for rider in at_brigades { @hand_over(rider) }
  reports =
    @armies.map(troops => @staffs[place(troops.id)].take_stock(@land, troops, @armies, @now))
  @send_reports(reports, at_brigades)

  @watch_from_hills()
  for rider in at_hills {
    :homeward(letter) = rider.mission else panic("only a homeward rider stops at the hill")
    @generals[Int(rider.brigade.side)].receive(letter, rider.chart)
  }

  @verdict = victory.judge(@land, @truth(), @now)
}

fn Battle.consult_enemy_general(edit self) {
  claim identical(@staffs, old @staffs) and @armies == old @armies
  claim identical(@general(:blue), (old self).general(:blue))
  claim every rider in @riders[(old @riders).size..] {
    is_setting_out(rider, (old self).general(:red))
  }

  @riders.append(hold_council(@land, edit @generals[Int(Side.red)], @neglected))
}

// Returns a rider for each order that the general wants to send in this minute.
fn hold_council(land: Terrain, edit general: Headquarters, neglected: Size) -> List<Rider> {
  claim every rider in result { is_setting_out(rider, old general) }

  var sent = List<Rider>()
  if general.now % minutes_between_councils != 0 { return sent }
  while strategy.next_order(land, general, neglected) is some(instruction) {
    sent.push(dispatch(land, edit general, instruction) catch _ {
      panic("he writes only when he has a rider")
    })
  }

  sent
}

// However else two battles differ, as in my orders or where anyone really is, an enemy general who
// has the same news writes the same orders, and sends the same riders with them.
pub fn the_enemy_plans_from_his_own_news(a: Battle, b: Battle) -> ProofOnly<Bool> {
  proved require a.land == b.land and a.neglected == b.neglected
  proved require identical(a.general(:red), b.general(:red))

  claim result

  var after_a = copy a, after_b = copy b
  after_a.consult_enemy_general()
  after_b.consult_enemy_general()
  proof_only(
    identical(after_a.general(:red), after_b.general(:red))
      and identical(after_a.riders[a.riders.size..], after_b.riders[b.riders.size..])
  )
}

// The sides take turns to move first, since the first into a square keeps the other out.
fn Battle.move_troops(edit self) {
  for turn in 0..@armies.size {
    index = if @now % 2 == 0 { turn } else { @armies.size - 1 - turn }
    var troops = @armies[index]
    goal = match @staffs[index].decision.action {
      :move(spot) => some(spot)
      :close_with(_, spot) if troops.at.steps_to(spot) > 1 => some(spot)
      :close_with(_, _) | :stand => none
    }

    if goal is some(spot) {
      outlook = sight.outlook_of(@land, troops, @armies, @now)
      troops.march(
        @land,
        spot,
        () => @staffs[index].officer.next_square(@land, outlook, spot),
        square => {
          @armies.any(other => other.at == square and other.opposes(@armies[index]))
        },
      )
    } else {
      troops.halt()
    }

    @armies[index] = troops
  }
}

// Takes off the road, and returns, the riders who have reached a brigade and those who are home.
fn Battle.move_riders(edit self, dice: Dice) -> (List<Rider>, List<Rider>) {
  var at_brigades = List<Rider>(), at_hills = List<Rider>()
  for taken in replace(edit @riders, []) {
    var rider = copy taken
    progress = rider.ride(@land, @armies, dice, @edition)
    match progress {
      :found_brigade => at_brigades.push(rider)
      :reached_hill => at_hills.push(rider)
      :captured => @record(rider, :captured)
      :riding | :lost_the_trail | :gave_up => {
        if progress is :lost_the_trail { @record(rider, :lost_the_trail) }
        if progress is :gave_up { @record(rider, :gave_up) }
        @riders.push(rider)
      }
    }
  }

  (at_brigades, at_hills)
}

fn Battle.record(edit self, rider: Rider, fate: Fate) {
  @incidents.push(Incident {
    minute: @now,
    brigade: rider.brigade,
    mission: rider.mission,
    at: rider.at,
    fate,
  })
}

fn Battle.hand_over(edit self, rider: Rider) {
  :outward(order) = rider.mission else panic("only an outward rider looks for a brigade")
  index = place(rider.brigade)
  was_taken_up = @staffs[index].officer.receive(order, @armies[index].men)
  @record(rider, if was_taken_up { :delivered } else { :set_aside })
}

// The officer looks around and decides. Returns what he'd write if he wrote now.
fn Staff.take_stock(
  edit self,
  land: Terrain,
  own: Troops,
  armies: [Troops],
  now: Minute,
) -> Report {
  outlook = sight.outlook_of(land, own, armies, now)
  @decision = @officer.decide(land, outlook)
  @clerk.record(outlook)
  Report {
    own: outlook.own,
    reason: @decision.reason,
    obeying: @officer.order?.serial,
    in_sight: outlook.enemies().map(enemy => enemy.brigade),
  }
}

// Whatever the brigades out of an officer's sight do, friend or foe, he decides, notes and writes
// the same.
pub fn officers_ignore_the_unseen(
  staff: Staff,
  land: Terrain,
  own: Troops,
  a: [Troops],
  b: [Troops],
  now: Minute,
) -> ProofOnly<Bool> {
  proved require sight.differ_out_of_sight(land, sight.officer_eye(land, own), a, b)

  claim result

  proof sight.the_unseen_changes_nothing(land, sight.officer_eye(land, own), own.id.side, a, b, now)
  var in_a = copy staff, in_b = copy staff
  (report_a, report_b) = (in_a.take_stock(land, own, a, now), in_b.take_stock(land, own, b, now))
  proof_only(identical(in_a, in_b) and report_a == report_b)
}

// A rider who has just brought an order takes the answer back. Other reports go by the brigade's
// own riders.
fn Battle.send_reports(edit self, reports: [Report], take waiting: List<Rider>) {
  for edit rider in waiting {
    :outward(order) = rider.mission else panic("only an outward rider waits for an answer")
    index = place(rider.brigade)
    rider.turn_home(:receipt(order.serial, reports[index]), @staffs[index].clerk.chart)
    @staffs[index].clerk.mark_sent(reports[index])
  }

  @riders.append(waiting)
  for index, report in reports {
    edit clerk = @staffs[index].clerk
    if not clerk.is_worth_sending(report) { continue }
    clerk.mark_sent(report)
    hill = @generals[Int(report.own.brigade.side)].hill
    @riders.push(Rider.with_report(report, hill, clerk.chart))
  }
}

fn Battle.watch_from_hills(edit self) {
  for edit general in @generals {
    (eye, side) = (general.eye(), general.side)
    own_riders = @riders.filter_map(rider => {
      if rider.brigade.side == side and @land.can_see(eye, rider.at) { rider.at } else { none }
    })

    general.watch(@now, sight.look(@land, eye, side, @armies, @now), own_riders)
  }
}
