import /src/command/chart { Chart, Condition, Sighting }
import /src/command/decisions { Contact, Reason }
import /src/command/letters { Report }
import /src/command/orders { Instruction }
import /src/command/samples { at, blue, foot, general, hear, red, report }
import /src/command/temper { Odds }
import /src/land/terrain { Terrain }

fn Alarms.read_out(edit self, hq: Headquarters) -> List<Text> {
  @check(hq).map(alarm => alarm.sentence(hq))
}

test "trouble is announced once, and routine or old news never" {
  var hq = general(:blue), alarms = Alarms.new()
  hear(edit hq, report(10))
  expect alarms.check(hq).is_empty()
  hear(edit hq, Report { ..report(40), reason: :fleeing }, [foot(red(2), at(20, 8))])
  expect alarms.read_out(hq) == ["1 Abel has broken.", "Enemy B is sighted."]
  hear(edit hq, Report { ..report(50), reason: :fleeing }, [foot(red(2), at(19, 8), seen: 50)])
  expect alarms.check(hq).is_empty()
  hear(edit hq, report(90))
  hear(edit hq, Report { ..report(60), reason: :fleeing })
  expect alarms.check(hq).is_empty()
}

test "a missed hour wants orders, and a wait isn't news" {
  var hq = general(:blue), alarms = Alarms.new()
  hear(edit hq, Report { ..report(10), reason: :waiting(60, :attack(at(20, 8))) })
  expect alarms.check(hq).is_empty()
  hear(edit hq, Report { ..report(90), reason: :missed(70) })
  expect alarms.read_out(hq) == ["1 Abel wants orders."]
}

const met = Contact { foe: red(1), odds: Odds { friends: 2000, foes: 2000 } }

// What a letter can tell of, and its news when a later sighting agrees with it and when one
// doesn't.
table Tale | reason: Reason                                | plain: Str        | outdated: Str {
  fight    | :defending(met)                               | "is engaged"      | "was engaged, but has since broken"
  halt     | :halted_by(met)                               | "has stopped"     | "had stopped, but has since broken"
  retreat  | :withdrawing(at(5, 8), :lost_heart(met.odds)) | "is falling back" | "was falling back, but has since broken"
  rout     | :fleeing                                      | "has broken"      | "broke, but has since rallied"
  rally    | :rallied                                      | "wants orders"    | "wanted orders, but has since broken"
}

// How a sighting reaches the general, by the end of the minute in which a letter does.
type Source = hill | same_rider | rider_ahead | rider_behind

test "every kind of letter is set beside every kind of sighting, however that came" {
  (tale, condition, source) = (each(Tale.all), each(Condition.all), each(Source.all))
  own = Sighting { ..report(40).own, condition: if tale is :rout { :routed } else { :shaken } }
  letter = Report { ..report(40), own, reason: tale.reason }
  sighting = Sighting { ..own, condition, seen: each(39, 40, 41, 60) }
  from_neighbor = Report { ..report(50), own: foot(blue(2), at(9, 8), seen: 50) }

  var hq = general(:blue), alarms = Alarms.new()
  hq.watch(60, if source is :hill { [sighting] } else { [] }, [])
  if source is :rider_ahead { hear(edit hq, from_neighbor, [sighting]) }
  hear(edit hq, letter, if source is :same_rider { [sighting] } else { [] })
  if source is :rider_behind { hear(edit hq, from_neighbor, [sighting]) }

  is_outdated = sighting.seen > 40 and (tale is :rout) == (condition is :firm | :shaken)
  expect alarms.read_out(hq) == ["1 Abel {if is_outdated { tale.outdated } else { tale.plain }}."]
}

fn letter_from(number: Int, written: Int, reason: Reason) -> Report {
  Report { ..report(written), own: foot(blue(number), at(10, 8), seen: written), reason }
}

const hold = Instruction { brigade: BrigadeId { side: :blue, number: 1 }, task: :hold }

test "a star is news once, and again only if it has gone in between" {
  var hq = general(:blue), alarms = Alarms.new()
  for (letter, is_news) in [
    (letter_from(1, 10, :withdrawn(at(5, 8))), true),
    (letter_from(1, 20, :withdrawn(at(5, 8))), false),
    (letter_from(1, 30, :rallied), false),
    (report(50), false),
    (letter_from(1, 40, :rallied), false),
    (letter_from(1, 60, :rallied), true),
  ] {
    hear(edit hq, letter)
    expect alarms.read_out(hq).join(" ") == if is_news { "1 Abel wants orders." } else { "" }
  }
}

test "stars go by number, after other news of your brigades and before sightings" {
  var hq = general(:blue), alarms = Alarms.new()
  hear(edit hq, letter_from(5, 10, :missed(5)), [foot(red(2), at(20, 8))])
  hear(edit hq, letter_from(2, 10, :rallied))
  hear(edit hq, letter_from(6, 10, :halted_by(met)))
  expect alarms.read_out(hq).join(" ")
    == "6 Ford has stopped. 2 Bell wants orders. 5 Egan wants orders. Enemy B is sighted."
}

test "of two letters in one minute, the later decides the star" {
  (first, second, line) = each(
    (Reason.rallied, Reason.holding(at(5, 8)), ""),
    (Reason.missed(5), Reason.holding(at(5, 8)), "1 Abel has stopped."),
    (Reason.missed(5), Reason.missed(5), "1 Abel wants orders."),
    (Reason.defending(met), Reason.missed(5), "1 Abel is engaged. 1 Abel wants orders."),
  )
  var hq = general(:blue), alarms = Alarms.new()
  hear(edit hq, letter_from(1, 60, first))
  hear(edit hq, letter_from(1, 75, second))
  expect alarms.read_out(hq).join(" ") == line
}

test "a missed hour that brings no star is still a halt" {
  var hq = general(:blue), alarms = Alarms.new()
  if each(false, true) {
    _ = hq.write(Terrain.flat(), hold)
  } else {
    hear(edit hq, letter_from(1, 5, :rallied))
  }

  _ = alarms.check(hq)
  hear(edit hq, letter_from(1, 10, :missed(5)))
  expect alarms.read_out(hq) == ["1 Abel has stopped."]
}

test "an undelivered order brings the star back, as news" {
  var hq = general(:blue), alarms = Alarms.new()
  hear(edit hq, letter_from(1, 5, :rallied))
  _ = alarms.check(hq)
  _ = hq.write(Terrain.flat(), hold)
  alarms.note_order_to(blue(1))
  hq.receive(:not_found(0), Chart.new())
  expect alarms.read_out(hq) == ["1 Abel couldn't be found.", "1 Abel wants orders."]
}

table Saying | reason: Reason       | is_halt: Bool {
  marching   | :marching(at(20, 8)) | false
  holding    | :holding(at(20, 8))  | false
  fighting   | :defending(met)      | false
  refusing   | :balking(met)        | true
  halted     | :halted_by(met)      | true
  baffled    | :baffled_by(met.foe) | true
  too_late   | :missed(5)           | true
}

// Abel writes a letter every ten minutes, and one with a slow rider is overtaken by the next two.
data Posting { saying: Saying, has_new_order: Bool, is_slow: Bool }

test "each halt is news once under each order, in whatever order the letters come" (
  postings: List<Posting>,
) {
  var post = List<(Int, Saying, Report)>(), serial = 0
  for index, posting in postings {
    if posting.has_new_order { serial += 1 }
    letter = Report { ..report(10 * index), reason: posting.saying.reason, obeying: serial }
    post.push((10 * index + if posting.is_slow { 25 } else { 0 }, posting.saying, letter))
  }

  var hq = general(:blue), alarms = Alarms.new(), known: (Saying, Report)? = none
  for (_, saying, letter) in post.sorted_by(each => each.0) {
    hear(edit hq, letter)
    news = alarms.read_out(hq)
    if known is some((_, last)) and last.written() > letter.written() {
      expect news.is_empty()
      continue
    }

    is_same_halt = known is some((said, last)) and said.is_halt and last.obeying == letter.obeying
    if saying is :too_late and known is not some((:too_late, _)) {
      expect news == ["1 Abel wants orders."]
    } else {
      expect news.count(each => each == "1 Abel has stopped.")
        == if saying.is_halt and not is_same_halt { 1 } else { 0 }
    }

    known = (saying, letter)
  }
}

test "halts under two orders that come in one minute are told once" {
  var hq = general(:blue), alarms = Alarms.new()
  for serial in 0..2 {
    hear(edit hq, Report { ..report(10 + serial), reason: :balking(met), obeying: serial })
  }

  expect alarms.read_out(hq) == ["1 Abel has stopped."]
}

test "of two halts in one minute the later is told, unless a missed hour brings a star" {
  (call, line) = each(
    (Reason.rallied, "2 Bell is engaged. 1 Abel has stopped. 1 Abel wants orders."),
    (Reason.missed(5), "2 Bell is engaged. 1 Abel wants orders."),
  )
  var hq = general(:blue), alarms = Alarms.new()
  hear(edit hq, Report { ..letter_from(1, 10, :balking(met)), obeying: 0 })
  hear(edit hq, letter_from(2, 10, :defending(met)))
  hear(edit hq, Report { ..letter_from(1, 20, :balking(met)), obeying: 1 })
  hear(edit hq, Report { ..letter_from(1, 30, call), obeying: 1 })
  expect alarms.read_out(hq).join(" ") == line
}

test "a fight that goes on under a new order isn't news again" {
  var hq = general(:blue), alarms = Alarms.new()
  for serial, line in ["1 Abel is engaged.", ""] {
    hear(edit hq, Report { ..report(10 + serial), reason: :defending(met), obeying: serial })
    expect alarms.read_out(hq).join(" ") == line
  }
}
