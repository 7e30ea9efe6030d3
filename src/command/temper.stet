// How different officers read the same words.
pub module

import ./orders { Trigger }
import ./units { Men }

// `nerve` is the largest enemy that he'll attack when he's told to, and `overmatch` the largest
// that he won't call being outnumbered, each as a percentage of his own side. `heavy` is the
// percentage of his men that he calls heavy losses. `near` and `wariness` are in squares: he calls
// an enemy near within the first, and won't march on toward one within the second.
pub table Temper | nerve: Int? | overmatch: Int | heavy: Int | near: Int | wariness: Int {
  bold           | none        | 200            | 18         | 1         | 1
  steady         | 150         | 130            | 12         | 2         | 1
  cautious       | 100         | 100            | 6          | 4         | 3
}

// The most minutes after a step's hour that he'll still begin it, if there's any limit.
pub table leeway(temper: Temper) -> Int? {
  :bold     => none
  :steady   => 45
  :cautious => 15
}

// The men that an officer can count on each side of a fight.
pub data Odds { friends: Men = 0, foes: Men = 0 }

pub fn Odds.are_worse_than(self, percent: Int) -> Bool { @foes * 100 > @friends * percent }

pub fn Temper.dares_attack(self, odds: Odds) -> Bool {
  not (@nerve is some(percent) and odds.are_worse_than(percent))
}

// Whether he'd attack without being told to.
pub fn Temper.seizes_chance(self, odds: Odds) -> Bool {
  self is :bold and not odds.are_worse_than(110)
}

// What an officer weighs against his fallback. `nearest_foe` is a distance in squares, and
// `percent_lost` counts from when the order reached him.
pub data Peril { nearest_foe: Int?, odds: Odds, percent_lost: Int }

pub fn Temper.is_triggered(self, trigger: Trigger, peril: Peril) -> Bool {
  match trigger {
    :enemy_near => peril.nearest_foe is some(distance) and distance <= @near
    :outnumbered => peril.odds.are_worse_than(@overmatch)
    :heavy_losses => peril.percent_lost >= @heavy
  }
}

// Whether he'd retreat without a fallback that lets him.
pub fn Temper.loses_heart(self, odds: Odds) -> Bool {
  self is :cautious and odds.are_worse_than(200)
}

pub fn Temper.goes_on(self, minutes_late: Int) -> Bool {
  claim result == (self is :bold or minutes_late <= if self is :steady { 45 } else { 15 })

  not (leeway(self) is some(most) and minutes_late > most)
}

pub proof fn bolder_attacks_sooner(odds: Odds) {
  claim if Temper.cautious.dares_attack(odds) { Temper.steady.dares_attack(odds) }
  claim Temper.bold.dares_attack(odds)
}

pub proof fn bolder_falls_back_later(trigger: Trigger, peril: Peril) {
  claim if Temper.bold.is_triggered(trigger, peril) { Temper.steady.is_triggered(trigger, peril) }
  claim if Temper.steady.is_triggered(trigger, peril) {
    Temper.cautious.is_triggered(trigger, peril)
  }
}

// Nobody runs from an empty field with all of his men.
pub proof fn nobody_falls_back_from_nothing(temper: Temper, trigger: Trigger, friends: Men) {
  claim not temper.is_triggered(trigger, Peril {
    nearest_foe: none,
    odds: Odds { friends, foes: 0 },
    percent_lost: 0,
  })
}

test "three to two against is too much for a cautious officer alone" {
  odds = Odds { friends: 2000, foes: 3000 }
  expect Temper.all.filter(temper => temper.dares_attack(odds)) == [:bold, :steady]
}

test "each trigger is read three ways" {
  trigger = each(Trigger.all)
  perils = [
    Peril { nearest_foe: 4, odds: Odds { friends: 2000, foes: 2500 }, percent_lost: 6 },
    Peril { nearest_foe: 2, odds: Odds { friends: 2000, foes: 4000 }, percent_lost: 12 },
    Peril { nearest_foe: 1, odds: Odds { friends: 2000, foes: 4500 }, percent_lost: 18 },
  ]
  for level, peril in perils {
    expect Temper.all.count(temper => temper.is_triggered(trigger, peril)) == level + 1
  }
}
