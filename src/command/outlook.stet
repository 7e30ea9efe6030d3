// What an officer can see in one minute, and what he makes of it.
pub module

import /src/land/spots { Spot }
import /src/land/terrain { Terrain }
import ./chart { Sighting }
import ./temper { Odds }

// `own` is his brigade, whose men he has counted exactly, and `others` are the rest in his sight.
pub data Outlook { own: Sighting, others: List<Sighting> }

pub fn Outlook.enemies(self) -> List<Sighting> {
  @others.filter(other => other.brigade.side != @own.brigade.side)
}

// Returns the enemies that can still fight, nearest first.
pub fn Outlook.foes(self) -> List<Sighting> {
  claim every foe in result { @others.has(foe) and foe.condition.can_fight }

  @enemies().filter(other => other.condition.can_fight).sorted_by(foe => foe.at.tenths_to(@own.at))
}

pub fn Outlook.is_next_to(self, other: Sighting) -> Bool { @own.at.steps_to(other.at) <= 1 }

// Returns the nearest enemy that can still fight, if he's on a neighboring square or this one.
pub fn Outlook.adjacent_foe(self) -> Sighting? {
  claim if result is some(foe) { @others.has(foe) }

  adjacent = @others.filter(other => {
    other.brigade.side != @own.brigade.side and other.condition.can_fight and @is_next_to(other)
  })

  adjacent.min_by(foe => foe.at.tenths_to(@own.at))
}

// Adds up the men within these distances of a square. He always counts his own.
fn Outlook.odds_at(self, spot: Spot, friends_within: Int, foes_within: Int) -> Odds {
  var odds = Odds { friends: @own.men }
  for other in @others {
    if not other.condition.can_fight { continue }
    if other.brigade.side == @own.brigade.side {
      if spot.is_within(friends_within, other.at) { odds.friends += other.men }
    } else if spot.is_within(foes_within, other.at) {
      odds.foes += other.men
    }
  }

  odds
}

pub fn Outlook.odds_here(self) -> Odds { @odds_at(@own.at, friends_within: 3, foes_within: 3) }

// Friends count from farther off than foes, or two brigades would each wait for the other to start.
pub fn Outlook.odds_against(self, foe: Sighting) -> Odds {
  @odds_at(foe.at, friends_within: 5, foes_within: 2)
}

// Returns where to stand at `goal`: the square itself or, if a friend has it, the best beside it.
// With `will_stay`, none beside it is better than the one that he's on.
pub fn Outlook.berth(self, land: Terrain, goal: Spot, will_stay: Bool = false) -> Spot {
  claim result.steps_to(goal) <= 1
  claim if result == @own.at { @has_reached(goal) }

  if not @is_taken(goal) { return goal }
  free = goal.neighbors().filter(spot => not @is_taken(spot))
  if will_stay and free.has(@own.at) { return @own.at }
  free.min_by(spot => (land.ground(spot).exposure, spot.tenths_to(@own.at))) else goal
}

// Whether he's on a square, or beside a friend who is.
pub spec fn Outlook.has_reached(self, goal: Spot) -> Bool {
  @own.at == goal
    or (@own.at.steps_to(goal) <= 1
      and any other in @others { other.at == goal and other.brigade.side == @own.brigade.side })
}

// Of two brigades on one square, the one with the higher number makes way.
fn Outlook.is_taken(self, spot: Spot) -> Bool {
  @others.any(other => {
    other.at == spot
      and other.brigade.side == @own.brigade.side
      and other.activity is not :marching
      and (spot != @own.at or other.brigade.number < @own.brigade.number)
  })
}

// Returns the next square on his way, or none if he's there. He steers around what he can see, and
// `dread` is any more effort that he'd spend to stay off a square.
pub fn Outlook.next_square(self, land: Terrain, goal: Spot, dread: fn(Spot) -> Int) -> Spot? {
  foes = @foes()
  route = land.route(@own.at, goal, spot => {
    crowding = @others.count(other => other.at == spot and other.activity is not :marching)
    danger = foes.count(foe => foe.at != goal and foe.at.steps_to(spot) <= 1)
    blocking = foes.count(foe => foe.at != goal and foe.at == spot)
    200 * crowding + 150 * danger + 5000 * blocking + dread(spot)
  })

  route.first()
}
