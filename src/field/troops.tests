import /src/command/samples { at, blue }
import ./muster { foot_at }

// Marches east along a row for an hour, and returns the column reached.
fn column_after_an_hour(arm: Arm, land: Terrain, barred: Spot? = none) -> Int {
  var troops = Troops { ..foot_at(blue(1), 0, 8), arm }
  for _ in 0..60 {
    next = at(troops.at.x + 1, 8)
    troops.march(land, at(38, 8), () => next, spot => spot == barred)
  }

  troops.at.x
}

test "horse outpace foot, a river slows them, and an enemy stops them" {
  var land = Terrain.flat()
  expect column_after_an_hour(:foot, land) == 7 and column_after_an_hour(:horse, land) == 12
  expect column_after_an_hour(:foot, land, barred: at(3, 8)) == 2
  land.set_ground(at(2, 8), :river)
  expect column_after_an_hour(:foot, land) == 4
}

test "losses shake a brigade and then rout it, and it rallies if it's left alone" {
  var troops = foot_at(blue(1), 0, 0)
  troops.endure(400, attackers: 1)
  expect troops.condition is :shaken
  troops.endure(160, attackers: 1)
  expect troops.condition is :routed
  for _ in 0..70 { troops.endure(0, attackers: 0) }
  expect troops.condition is :routed
  troops.endure(0, attackers: 0)
  expect troops.condition is :shaken and troops.men == 1440
}

test "a brigade that runs with a third of its men lost never comes back" {
  var troops = foot_at(blue(1), 0, 0)
  troops.endure(each(700, 5000), attackers: 1)
  for _ in 0..500 { troops.endure(0, attackers: 0) }
  expect troops.condition is :shattered
}

test "men don't recover while they fight, even if nobody fires back" {
  var troops = Troops { ..foot_at(blue(1), 0, 0), morale: 400, activity: :fighting }
  troops.endure(0, attackers: 0)
  expect troops.morale == 400
}
