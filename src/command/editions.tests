// Saves depend on these, so an edition that has been played never gains or loses a rule.
test "each edition adds these rules to those of the one before" {
  added: List<List<Rule>> = [
    [],
    [:turning_aside_costs_time],
    [:officers_keep_tracks],
    [:shattered_are_spared, :calls_for_orders_are_prompt, :held_up_stand_to_fight],
  ]
  for index, edition in Edition.all {
    expect Rule.all.filter(rule => edition.has(rule)) == added[..index + 1].join([])
  }
}
