// All that a general knows. The player's screen and the enemy's plans are each made from one of
// these, and it learns only by `watch` and `receive`.
pub module

import /src/land/spots { Spot }
import /src/land/terrain { Eye, Terrain }
import ./chart { Chart, Sighting, is_as_fresh }
import ./letters { Letter, Report }
import ./orders { Instruction, Order, Step }
import ./temper { Temper }
import ./units { BrigadeId, Minute, Number, Side }

// A general knows his own officers.
pub data Commander { name: Text, temper: Temper }

// What's known of the rider who took an order. One who was captured stays `out` for ever.
pub type Outcome = out | delivered | not_found

// `due` is when the rider should be back.
pub data Errand { order: Order, due: Minute, outcome: Outcome = :out }

// `was_overtaken` means that the general already had a later letter from the writer.
pub data Arrival { at: Minute, letter: Letter, was_overtaken: Bool }

pub type NoRider {}

pub type Headquarters {
  pub readonly side: Side,
  pub readonly hill: Spot,
  pub readonly commanders: List<Commander>,
  pub readonly now: Minute = 0,
  pub readonly chart: Chart,
  // An order's serial is its place in this list.
  pub readonly errands: List<Errand> = [],
  pub readonly inbox: List<Arrival> = [],
  pub readonly riders_in_view: List<Spot> = [],
}
  // Whatever arrives, and in whatever order, the general's chart never goes back to older news.
  claim every method { is_as_fresh(@chart, old @chart) }
  // No letter is lost or changed.
  claim every method { @inbox.first_items((old @inbox).size) == old @inbox }
  // Once he knows that an order arrived, nothing makes him doubt it.
  claim every method {
    every serial, errand in old @errands {
      serial < @errands.size
        and if (old self).is_confirmed(errand) { @is_confirmed(@errands[serial]) }
    }
  }

pub const staff_riders = 8

// In squares. It's less than half of the way to the enemy's hill.
pub const sight_from_hill = 10

// In effort for each minute, as for an Arm.
pub const rider_pace = 40

// The time that's allowed for finding a brigade and getting its answer.
const minutes_at_brigade = 15

// When a rider is this late, he's given up for lost and a trooper of the escort takes his place.
const minutes_to_give_up = 60

// `roll_call` has each of the general's own brigades.
pub fn Headquarters.new(
  side: Side,
  hill: Spot,
  commanders: List<Commander>,
  roll_call: [Sighting],
) -> Headquarters {
  var known = Chart.new()
  for sighting in roll_call { known.note(sighting) }
  Headquarters { side, hill, commanders, chart: known }
}

pub fn Headquarters.eye(self) -> Eye { Eye { at: @hill, range: sight_from_hill } }

pub fn Headquarters.commander(self, number: Number) -> Commander { @commanders[number - 1] }

pub fn Headquarters.last_seen(self, own: BrigadeId) -> Sighting {
  @chart.of(own) else panic("each of his own brigades was at the roll call")
}

// Takes in what can be seen from the hill this minute.
pub fn Headquarters.watch(edit self, now: Minute, in_view: [Sighting], riders: List<Spot>) {
  @now = now
  @riders_in_view = riders
  for sighting in in_view { @chart.note(sighting) }
}

// Takes in a rider's letter, and the chart that he carried.
pub fn Headquarters.receive(edit self, letter: Letter, news: Chart) {
  // What a rider brings is never ignored.
  claim is_as_fresh(@chart, news)

  was_overtaken = letter.enclosed() is some(report) and @has_report_after(report)
  @inbox.push(Arrival { at: @now, letter, was_overtaken })
  @chart.merge(news)
  match letter {
    :report(_) => {}
    :receipt(serial, _) => @errands[serial].outcome = :delivered
    :not_found(serial) => @errands[serial].outcome = :not_found
  }
}

fn Headquarters.has_report_after(self, report: Report) -> Bool {
  @latest_report(report.own.brigade) is some(latest) and latest.written() > report.written()
}

// Returns the report that a brigade wrote last, which needn't be the last to arrive.
pub fn Headquarters.latest_report(self, brigade: BrigadeId) -> Report? {
  claim every arrival in @inbox {
    if arrival.letter.enclosed() is some(other) and other.own.brigade == brigade {
      result is some(latest) and latest.own.seen >= other.own.seen
    }
  }

  claim if result is some(latest) {
    latest.own.brigade == brigade and @inbox.any(arrival => arrival.letter.enclosed() == latest)
  }

  // The roster asks at every frame, so this copies no other brigade's letters.
  reports = @inbox.filter_map(arrival => match arrival.letter {
    :report(report) | :receipt(_, report) if report.own.brigade == brigade => some(report)
    else => none
  })

  reports.max_by(report => report.written())
}

pub fn Headquarters.last_errand(self, brigade: BrigadeId) -> Errand? {
  @errands.last_where(errand => errand.order.instruction.brigade == brigade)
}

// Whether the general has been told that an order arrived, by its rider or by any other.
pub fn Headquarters.is_confirmed(self, errand: Errand) -> Bool {
  @inbox.any(arrival => arrival.letter.confirms(errand.order.serial))
}

// Whether nothing has been heard of an order, and its rider isn't yet late.
pub fn Headquarters.is_answer_due(self, errand: Errand) -> Bool {
  @now <= errand.due and errand.outcome is not :not_found and not @is_confirmed(errand)
}

// Whether an answer is due to the last order that was sent to a brigade.
pub fn Headquarters.awaits_answer_from(self, brigade: BrigadeId) -> Bool {
  @last_errand(brigade) is some(errand) and @is_answer_due(errand)
}

// Returns a brigade's latest report if that wants orders, unless the general has done what he can,
// and is waiting for the answer. The roster has a star for each of these.
pub fn Headquarters.call_for_orders(self, brigade: BrigadeId) -> Report? {
  // It's from a letter of his that has come, and that no other has overtaken.
  claim if result is some(call) {
    call.own.brigade == brigade
      and call.reason is :withdrawn(_) | :rallied | :missed(_)
      and @inbox.any(arrival => arrival.letter.enclosed() == call)
      and every arrival in @inbox {
        if arrival.letter.enclosed() is some(other) and other.own.brigade == brigade {
          other.own.seen <= call.own.seen
        }
      }
  }

  if @awaits_answer_from(brigade) { return none }
  report = try @latest_report(brigade)
  if report.wants_orders() { report } else { none }
}

// This goes by who has come back, and so can't give away who has been captured.
pub fn Headquarters.riders_at_hand(self) -> Int {
  staff_riders - @errands.count(errand => {
    errand.outcome is :out and @now < errand.due + minutes_to_give_up
  })
}

// Estimates the ride to where a brigade was last reported.
pub fn Headquarters.minutes_to_reach(self, land: Terrain, brigade: BrigadeId) -> Int {
  land.least_effort(@hill, @last_seen(brigade).at).ceil_div(rider_pace)
}

// Estimates when a brigade would be through these steps of an order that's sent now, if nobody gets
// in its way and its officer gives nothing up. With no steps, that's when the order reaches him.
pub fn Headquarters.expected_through(
  self,
  land: Terrain,
  brigade: BrigadeId,
  steps: [Step],
) -> Minute {
  seen = @last_seen(brigade)
  var minute = @now + @minutes_to_reach(land, brigade), here = seen.at
  for step in steps {
    if step.hour is some(hour) { minute = max(minute, hour) }
    minute += land.least_effort(here, step.goal()).ceil_div(seen.arm.pace)
    here = step.goal()
  }

  minute
}

// Writes an order for a rider to take.
pub fn Headquarters.write(edit self, land: Terrain, instruction: Instruction) -> Order {
  require instruction.brigade.side == @side

  claim fails == ((old self).riders_at_hand() <= 0)
  claim if fails { identical(self, old self) }
  claim if succeeds {
    result == Order { serial: (old @errands).size, written: @now, instruction }
      and @errands.size == (old @errands).size + 1
  }

  if @riders_at_hand() <= 0 { fail NoRider {} }
  order = Order { serial: @errands.size, written: @now, instruction }
  due = @now + 2 * @minutes_to_reach(land, instruction.brigade) + minutes_at_brigade
  @errands.push(Errand { order, due })
  order
}
