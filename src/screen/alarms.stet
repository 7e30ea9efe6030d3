// Picks out the news that's worth stopping the clock for.
pub module

import /src/command/chart { Sighting }
import /src/command/headquarters { Headquarters }
import /src/command/letters { Report, Topic, topic }
import /src/command/units { BrigadeId }
import ./words

// How far the general's news has been looked through.
pub type Alarms {
  letters_read: Size = 0,
  enemies_known: Size = 0,
  topics: Map<BrigadeId, Topic> = Map(),
}

pub fn Alarms.new() -> Alarms { Alarms {} }

// Returns a line for each urgent thing that has been learned since the last call.
pub fn Alarms.check(edit self, hq: Headquarters) -> List<Text> {
  var urgent = List<Text>()
  for arrival in hq.inbox[@letters_read..] {
    if arrival.letter is :not_found(serial) {
      sought = hq.errands[serial].order.instruction.brigade
      urgent.push("{words.name(hq, sought)} couldn't be found.")
    }

    report = arrival.letter.enclosed() else continue
    (brigade, latest) = (report.own.brigade, topic(report.reason))
    if arrival.was_overtaken or @topics.get(brigade) == latest { continue }
    @topics[brigade] = latest
    what = trouble(latest, is_outdated(report, hq.last_seen(brigade))) else continue
    urgent.push("{words.name(hq, brigade)} {what}.")
  }

  // A chart keeps its brigades in the order that they were first heard of.
  enemies = hq.chart.latest.keys().filter(brigade => brigade.side != hq.side)
  for enemy in enemies[@enemies_known..] { urgent.push("{words.name(hq, enemy)} is sighted.") }

  (@letters_read, @enemies_known) = (hq.inbox.size, enemies.size)
  urgent
}

// Whether the brigade is known to have broken or rallied since it wrote.
fn is_outdated(report: Report, newest: Sighting) -> Bool {
  newest.seen > report.written() and newest.condition.can_fight != report.own.condition.can_fight
}

table trouble(subject: Topic, outdated: Bool) -> Str? {
  :at_rest or :on_the_move | _     => none
  :in_action               | false => "is engaged"
  :in_action               | true  => "was engaged, but has since broken"
  :stalled                 | false => "has stopped"
  :stalled                 | true  => "had stopped, but has since broken"
  :in_retreat              | false => "is falling back"
  :in_retreat              | true  => "was falling back, but has since broken"
  :broken                  | false => "has broken"
  :broken                  | true  => "broke, but has since rallied"
}
