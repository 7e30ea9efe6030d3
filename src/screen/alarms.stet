// Picks out the news that's worth stopping the clock for.
pub module

import /src/command/chart { Sighting }
import /src/command/headquarters { Headquarters }
import /src/command/letters { Report, Topic, topic }
import /src/command/units { BrigadeId }
import ./words

// `writer` is a brigade as it was when its officer wrote.
pub type Alarm = not_found(BrigadeId) | in_trouble(writer: Sighting, Trouble) | sighted(BrigadeId)

// The second wording is for a brigade that's known to have broken or rallied since it wrote.
pub table Trouble | plain: Str        | outdated: Str {
  fight           | "is engaged"      | "was engaged, but has since broken"
  halt            | "has stopped"     | "had stopped, but has since broken"
  retreat         | "is falling back" | "was falling back, but has since broken"
  rout            | "has broken"      | "broke, but has since rallied"
  idle            | "wants orders"    | "wanted orders, but has since broken"
}

// What a letter tells of. Another on the same subject isn't news.
data Subject { topic: Topic, halted_under: Size? }

// A halt under one order isn't the same halt as under the last.
fn subject_of(report: Report) -> Subject {
  about = topic(report.reason)
  Subject { topic: about, halted_under: if about is :stalled { report.obeying } else { none } }
}

// How far the general's news has been looked through.
pub type Alarms {
  letters_read: Size = 0,
  enemies_known: Size = 0,
  subjects: Map<BrigadeId, Subject> = Map(),
  starred: Set<BrigadeId> = Set(),
}

pub fn Alarms.new() -> Alarms { Alarms {} }

// Returns each urgent thing that has been learned since the last call.
pub fn Alarms.check(edit self, hq: Headquarters) -> List<Alarm> {
  var urgent = List<Alarm>()
  for arrival in hq.inbox[@letters_read..] {
    if arrival.letter is :not_found(serial) {
      urgent.push(:not_found(hq.errands[serial].order.instruction.brigade))
    }

    report = arrival.letter.enclosed() else continue
    (brigade, latest) = (report.own.brigade, subject_of(report))
    if arrival.was_overtaken or @subjects.get(brigade) == latest { continue }
    @subjects[brigade] = latest
    trouble = trouble_in(latest.topic) else continue

    // The answers to two orders can come together, and the line needn't say it twice.
    if trouble is :halt { urgent.retain(alarm => not alarm.is_halt_of(brigade)) }
    urgent.push(:in_trouble(report.own, trouble))
  }

  for report in @new_stars(hq) {
    if report.reason is :missed(_) {
      urgent.retain(alarm => not alarm.is_halt_of(report.own.brigade))
    }

    urgent.push(:in_trouble(report.own, :idle))
  }

  // A chart keeps its brigades in the order that they were first heard of.
  enemies = hq.chart.latest.keys().filter(brigade => brigade.side != hq.side)
  for enemy in enemies[@enemies_known..] { urgent.push(:sighted(enemy)) }

  (@letters_read, @enemies_known) = (hq.inbox.size, enemies.size)
  urgent
}

// Returns the report behind each star that has appeared since the last call, by brigade number.
fn Alarms.new_stars(edit self, hq: Headquarters) -> List<Report> {
  // Every new star is told of, and no other.
  claim every brigade in units.brigades_of(hq.side) {
    @starred.has(brigade) == (hq.call_for_orders(brigade) is not none)
      and result.any(call => call.own.brigade == brigade)
        == (@starred.has(brigade) and not (old @starred).has(brigade))
  }

  calls = units.brigades_of(hq.side).filter_map(brigade => hq.call_for_orders(brigade))
  earlier = replace(edit @starred, Set.of(calls.map(call => call.own.brigade)))
  calls.filter(call => not earlier.has(call.own.brigade))
}

// An order hides its brigade's star at once, and not at the next minute's check.
pub fn Alarms.note_order_to(edit self, brigade: BrigadeId) { _ = @starred.swap_remove(brigade) }

fn Alarm.is_halt_of(self, brigade: BrigadeId) -> Bool {
  self is :in_trouble(writer, :halt) and writer.brigade == brigade
}

table trouble_in(about: Topic) -> Trouble? {
  :at_rest or :on_the_move => none
  :in_action               => :fight
  :stalled                 => :halt
  :in_retreat              => :retreat
  :broken                  => :rout
}

// The words go by all that the general knows now, which may be more than when it was raised.
pub fn Alarm.sentence(self, hq: Headquarters) -> Text {
  match self {
    :not_found(sought) => "{words.name(hq, sought)} couldn't be found."
    :sighted(enemy) => "{words.name(hq, enemy)} is sighted."
    :in_trouble(writer, trouble) => {
      newest = hq.last_seen(writer.brigade)
      is_outdated =
        newest.seen > writer.seen and newest.condition.can_fight != writer.condition.can_fight
      "{words.name(hq, writer.brigade)} {if is_outdated { trouble.outdated } else { trouble.plain }}."
    }
  }
}
