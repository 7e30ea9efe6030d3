// A brigade's men, as they really are: where they stand, how they march and how they bear losses.
import /src/command/chart { Activity, Condition }
import /src/command/units { Arm, BrigadeId, Men }
import /src/land/spots { Spot }
import /src/land/terrain { Terrain }

pub type Morale = Int where 0 <= it <= full_morale

// A move that's under way, toward `goal` by way of the neighboring square `next`.
pub data Stride { goal: Spot, next: Spot, effort_spent: Int }

pub data Troops {
  id: BrigadeId,
  arm: Arm,
  at: Spot,
  mustered: Men,
  men: Men,
  morale: Morale = full_morale,
  condition: Condition = :firm,
  activity: Activity = :halted,
  stride: Stride? = none,
  minutes_in_place: Int = 0,
  // For how long they've been told to march and haven't been able to.
  minutes_held_up: Int = 0,
} where 0 < men <= mustered

const full_morale = 1000
const shaken_below = 550
const rout_below = 250
const rally_at = 500
const recovery_per_minute = 4

// Losing one man in a hundred costs this much morale, and some of that never comes back.
const shock_per_percent = 28
const scar_per_percent = 15

// What it costs each minute to be fought by more than one brigade.
const shock_of_flanking = 5

pub fn Troops.percent_lost(self) -> Int { 100 * (@mustered - @men) / @mustered }

pub fn Troops.is_next_to(self, other: Troops) -> Bool { @at.steps_to(other.at) <= 1 }

// Whether these troops would bar the way of the others, or fight them.
pub fn Troops.opposes(self, other: Troops) -> Bool {
  @id.side != other.id.side and @condition.can_fight
}

pub fn Troops.halt(edit self) {
  @activity = :halted
  @stride = none
  @minutes_in_place += 1
  @minutes_held_up = 0
}

fn Troops.hold_up(edit self) {
  minutes = @minutes_held_up + 1
  @halt()
  @minutes_held_up = minutes
}

// Marches for a minute. `next_square` is asked for the way at each new square or new goal, and
// `is_barred` says whether an enemy stands on a square.
pub fn Troops.march(
  edit self,
  land: Terrain,
  goal: Spot,
  next_square: fn() -> Spot?,
  is_barred: fn(Spot) -> Bool,
) {
  // Each minute in which they get nowhere is counted.
  claim @activity is :marching or @minutes_held_up == old @minutes_held_up + 1

  if @stride?.goal != goal or @stride?.next == @at {
    next = next_square() else return @hold_up()
    is_same_move = @stride?.next == next or @stride?.next == @at
    effort_spent = if is_same_move and @stride is some(last) { last.effort_spent } else { 0 }
    @stride = Stride { goal, next, effort_spent }
  }

  edit stride = @stride else panic("a stride was just chosen")
  if is_barred(stride.next) { return @hold_up() }

  // Men run faster than they march.
  stride.effort_spent += if @condition.can_fight { @arm.pace } else { @arm.pace * 3 / 2 }
  needed = land.effort(@at, stride.next)
  if stride.effort_spent >= needed {
    stride.effort_spent -= needed
    @at = stride.next
  }

  @activity = :marching
  @minutes_in_place = 0
  @minutes_held_up = 0
}

// Ends a minute in which this many enemy brigades fired on them.
pub fn Troops.endure(edit self, losses: Men, attackers: Size) {
  // Men are never gained, and a shattered brigade never fights again.
  claim @men == max(old @men - losses, 1)
  claim if old @condition is :shattered { @condition is :shattered }

  // Somebody always gets away.
  fallen = min(losses, @men - 1)
  @men -= fallen
  ceiling = max(full_morale - scar_per_percent * @percent_lost(), 0)
  if attackers == 0 {
    recovery = if @activity is :fighting { 0 } else { recovery_per_minute }
    @morale = min(@morale + recovery, ceiling)
  } else {
    flanking = if attackers > 1 { shock_of_flanking } else { 0 }
    @morale = max(@morale - 100 * shock_per_percent * fallen / @mustered - flanking, 0)
  }

  is_running = @morale < if @condition.can_fight { rout_below } else { rally_at }
  @condition = if @condition is :shattered or (is_running and ceiling < rally_at) {
    :shattered
  } else if is_running {
    :routed
  } else if @morale < shaken_below {
    :shaken
  } else {
    :firm
  }
}
