// Picks out the news that's worth stopping the clock for.
pub module

import /src/command/chart { Sighting }
import /src/command/headquarters { Headquarters }
import /src/command/letters { Report, Topic, topic }
import /src/command/units { BrigadeId }
import ./words

// `writer` is a brigade as it was when its officer wrote.
pub type Alarm = not_found(BrigadeId) | in_trouble(writer: Sighting, Trouble) | sighted(BrigadeId)

// The second wording is for a brigade that's known to have broken or rallied since it wrote.
pub table Trouble | plain: Str        | outdated: Str {
  fight           | "is engaged"      | "was engaged, but has since broken"
  halt            | "has stopped"     | "had stopped, but has since broken"
  retreat         | "is falling back" | "was falling back, but has since broken"
  rout            | "has broken"      | "broke, but has since rallied"
  idle            | "wants orders"    | "wanted orders, but has since broken"
}

// What a letter tells of. Another on the same subject isn't news.
data Subject { topic: Topic, halted_under: Size? }

// A halt under one order isn't the same halt as under the last.
fn subject_of(report: Report) -> Subject {
  about = topic(report.reason)
  Subject { topic: about, halted_under: if about is :stalled { report.obeying } else { none } }
}

// How far the general's news has been looked through.
pub type Alarms {
  letters_read: Size = 0,
  enemies_known: Size = 0,
  subjects: Map<BrigadeId, Subject> = Map(),
  starred: Set<BrigadeId> = Set(),
}

pub fn Alarms.new() -> Alarms { Alarms {} }

// Returns each urgent thing that has been learned since the last call, in the News line's order.
pub fn Alarms.check(edit self, hq: Headquarters) -> List<Alarm> {
  from_letters = @read_letters(hq)
  calls = @new_stars(hq)
  var urgent = List<Alarm>()
  for index, alarm in from_letters {
    if not is_halt_told_later(alarm, from_letters[index + 1..], calls) { urgent.push(alarm) }
  }

  for call in calls { urgent.push(:in_trouble(call.own, :idle)) }
  for enemy in @new_enemies(hq) { urgent.push(:sighted(enemy)) }
  urgent
}

// The line tells once that a brigade has stopped. The answers to two orders can come together, and
// then it tells of the later. If a missed hour has brought a star, "wants orders" says it all.
fn is_halt_told_later(alarm: Alarm, later: [Alarm], calls: [Report]) -> Bool {
  brigade = alarm.halted_brigade() else return false
  later.any(other => other.halted_brigade() == brigade)
    or calls.any(call => call.own.brigade == brigade and call.reason is :missed(_))
}

fn Alarm.halted_brigade(self) -> BrigadeId? {
  if self is :in_trouble(writer, :halt) { writer.brigade } else { none }
}

// Returns what's urgent in the letters that have come since the last call, in the order they came.
fn Alarms.read_letters(edit self, hq: Headquarters) -> List<Alarm> {
  unread = hq.inbox[@letters_read..]
  @letters_read = hq.inbox.size
  unread.filter_map(arrival => match arrival.letter {
    :not_found(serial) => some(:not_found(hq.errands[serial].order.instruction.brigade))
    _ if arrival.was_overtaken => none
    :report(report) | :receipt(_, report) => @read_report(report)
  })
}

// Returns the trouble that a brigade's newest report tells of, unless its last told of the same.
fn Alarms.read_report(edit self, report: Report) -> Alarm? {
  (brigade, subject) = (report.own.brigade, subject_of(report))
  if @subjects.get(brigade) == subject { return none }
  @subjects[brigade] = subject
  :in_trouble(report.own, try trouble_in(subject.topic))
}

// Returns the enemies that have been heard of for the first time since the last call.
fn Alarms.new_enemies(edit self, hq: Headquarters) -> List<BrigadeId> {
  // A chart keeps its brigades in the order that they were first heard of.
  enemies = hq.chart.latest.keys().filter(brigade => brigade.side != hq.side)
  known = replace(edit @enemies_known, enemies.size)
  enemies[known..]
}

// Returns the report behind each star that has appeared since the last call, by brigade number.
fn Alarms.new_stars(edit self, hq: Headquarters) -> List<Report> {
  // Every new star is told of, and no other.
  claim every brigade in units.brigades_of(hq.side) {
    @starred.has(brigade) == (hq.call_for_orders(brigade) is not none)
      and result.any(call => call.own.brigade == brigade)
        == (@starred.has(brigade) and not (old @starred).has(brigade))
  }

  calls = units.brigades_of(hq.side).filter_map(brigade => hq.call_for_orders(brigade))
  earlier = replace(edit @starred, Set.of(calls.map(call => call.own.brigade)))
  calls.filter(call => not earlier.has(call.own.brigade))
}

// An order hides its brigade's star at once, and not at the next minute's check.
pub fn Alarms.note_order_to(edit self, brigade: BrigadeId) { _ = @starred.swap_remove(brigade) }

table trouble_in(about: Topic) -> Trouble? {
  :at_rest or :on_the_move => none
  :in_action               => :fight
  :stalled                 => :halt
  :in_retreat              => :retreat
  :broken                  => :rout
}

// The words go by all that the general knows now, which may be more than when it was raised.
pub fn Alarm.sentence(self, hq: Headquarters) -> Text {
  match self {
    :not_found(sought) => "{words.name(hq, sought)} couldn't be found."
    :sighted(enemy) => "{words.name(hq, enemy)} is sighted."
    :in_trouble(writer, trouble) => {
      newest = hq.last_seen(writer.brigade)
      is_outdated =
        newest.seen > writer.seen and newest.condition.can_fight != writer.condition.can_fight
      "{words.name(hq, writer.brigade)} {if is_outdated { trouble.outdated } else { trouble.plain }}."
    }
  }
}
