// A save is loaded by fighting its battle again, so a battle keeps the rules that it began under.
// For any change that makes battles go differently, add an edition, and a rule that starts with it.
pub module

// A save's hash covers its edition's name, so don't rename these.
pub type Edition = first | second | third | fourth

// New battles are fought under this.
pub const latest: Edition = :fourth

// Each rule that a battle can lack, and the first edition that has it.
pub table Rule                | since: Edition {
  // Without this, a rider who turns aside keeps the effort that he has spent on the square ahead.
  turning_aside_costs_time    | :second
  // Without this, an officer can pace between two squares for hours.
  officers_keep_tracks        | :third
  // Without this, a shattered brigade is chased and fired on.
  shattered_are_spared        | :fourth
  // Without this, an officer can want orders for an hour before he writes so.
  calls_for_orders_are_prompt | :fourth
  // Without this, troops whose way is barred fight on while their officer says that they're moving.
  held_up_stand_to_fight      | :fourth
}

pub fn Edition.has(self, rule: Rule) -> Bool { Int(self) >= Int(rule.since) }

// So whatever is claimed under a rule holds in new battles, and in saves from the fourth edition.
claim every rule: Rule { latest.has(rule) and Edition.fourth.has(rule) }
