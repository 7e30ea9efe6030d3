import /src/command/letters { Report }
import /src/command/samples { at, foot, general, hear, red, report }

test "trouble is announced once, and routine or old news never" {
  var hq = general(:blue), alarms = Alarms.new()
  hear(edit hq, report(10))
  expect alarms.check(hq).is_empty()
  hear(edit hq, Report { ..report(40), reason: :fleeing }, [foot(red(2), at(20, 8))])
  expect alarms.check(hq) == ["1 Abel has broken.", "Enemy B is sighted."]
  hear(edit hq, Report { ..report(50), reason: :fleeing }, [foot(red(2), at(19, 8), seen: 50)])
  expect alarms.check(hq).is_empty()
  hear(edit hq, report(90))
  hear(edit hq, Report { ..report(60), reason: :fleeing })
  expect alarms.check(hq).is_empty()
}
