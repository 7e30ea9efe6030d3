// How officers chase, fight and fall back, and the reasons that they give.
import /src/command/samples { blue, red }
import /src/command/units { BrigadeId }
import /src/field/battle { Battle, place }
import /src/replay/history { Fact, History }
import ./game { Game, unwrapped }
import ./keys { right, three_attacks_with }

// Sends every brigade against the square that's the enemy's hill in battle 10, and then against a
// village, and returns the whole day.
fn raid(seed: u32) -> History {
  var game = Game.new(seed)
  for number in 1..=6 {
    _ = game.press("{number}a\t\tLLLLLkkna{"\t".repeat((number + 1) / 2)}\r\r")
  }

  while game.app.replay is none { game.app.beat() }
  History.of(game.app.battle)
}

// Returns the first minute at which a brigade's state and reason are such, if there is one.
fn History.first_time(self, brigade: BrigadeId, is_such: fn(Fact) -> Bool) -> Text? {
  units.clock_time(try @scenes.find_where(scene => is_such(scene.facts[place(brigade)])))
}

// Concedes, and returns what the replay has of a brigade in each minute from one time to another.
fn Game.facts_between(edit self, number: Int, from: Str, to: Str) -> List<Fact> {
  _ = @press("xy")
  facts = History.of(@app.battle).scenes.map(scene => scene.facts[place(blue(number))])
  facts.filter(fact => from <= units.clock_time(fact.state.seen)[..] <= to)
}

test "a bold officer chases a routed brigade, and goes on with his order when one is shattered" {
  set_time_limit(120s)

  // In battle 10, F is shattered, and D gets away from Lowe. In 21, the chase itself shatters A.
  (seed, chaser, quarry, wreck, shattered_at) =
    each((10, blue(2), red(4), red(6), "12:32"), (21, blue(2), red(1), red(1), "14:12"))
  day = raid(u32(seed))
  expect day.first_time(chaser, fact => fact.reason == :pursuing(quarry)) is not none
  expect day.first_time(wreck, fact => fact.state.condition is :shattered) == shattered_at

  after = day.scenes.filter(scene => scene.facts[place(wreck)].state.condition is :shattered)
  for scene in after {
    expect scene.facts[place(wreck)].state.men == after[0].facts[place(wreck)].state.men
    expect scene.facts.all(fact => fact.reason != :pursuing(wreck))
  }

  northern_village = Battle.new(u32(seed)).land.villages[0].at
  expect after.any(scene => scene.facts[place(chaser)].reason == :advancing(northern_village))
}

test "Ellis, who fights in Marden while Drake has it, gives the fight as his reason" {
  var game = Game.new(77)
  _ = game.press("1m\t\r\r2m\t\r\r")
  expect game.news_until("11:35").filter(line => line.contains("Ellis"))
    == ["11:11 News: 2 Ellis is engaged."]
  expect game.book_at("11:35").contains("11:11 ◄ 2 Ellis (wrote 10:37): standing to fight")

  marden = game.app.battle.land.villages[0].at
  for fact in game.facts_between(2, "10:28", "10:55") {
    expect fact.state.at == marden and fact.state.activity is :fighting
    expect fact.reason is :defending(_)
  }

  expect game.press("\r2{right.repeat(18)}").contains("2 Ellis (bold): standing to fight ")
}

test "Hale falls back toward Dunlow though the enemy has it, and says so only until he's held up" {
  var game = Game.new(17)
  _ = game.press(three_attacks_with("fo\t\t"))
  expect unwrapped(game.press("1")).contains("if outnumbered, fall back to Dunlow")
  _ = game.fight_until("11:00")

  land = game.app.battle.land
  for fact in game.facts_between(1, "10:03", "11:00") {
    expect fact.steps_begun == 1
    if units.clock_time(fact.state.seen) < "10:21" {
      expect fact.reason is :withdrawing(refuge, _) and land.place_name(refuge) == "Dunlow"
    } else if fact.state.condition.can_fight {
      expect land.place_name(fact.state.at) == "1 NW of Dunlow" and fact.reason is :defending(_)
    }
  }
}
