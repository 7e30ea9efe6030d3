// What an officer does this minute about a march, an attack or a post, given what he sees.
// Only his tracks change here. The claims are the facts that `decide` is proved from.
part of officer

// A bold officer leaves his road or his post for an enemy this close to it, and an order to attack
// a square covers the enemies this close to that.
const reach = 3

// How far a bold officer chases a beaten enemy from the square that he was told to attack.
const pursuit_reach = 5

// Only an enemy ahead of him matters, so an order to march away breaks off a fight.
fn Officer.march(edit self, land: Terrain, outlook: Outlook, goal: Spot) -> Decision {
  claim is_explained(result)
  claim names_only_the_seen(result.reason, outlook)
  claim if @edition.has(:shattered_are_spared) { goes_for_no_shattered(result, outlook) }
  claim result.reason == :marching(goal)
    or result.reason is :seizing_chance(_) | :halted_by(_) | :defending(_) | :baffled_by(_)

  here = outlook.own.at
  if outlook.foes().first_where(foe => foe.at.tenths_to(goal) < here.tenths_to(goal)) is some(foe) {
    met = contact(outlook, foe)
    if here.is_within(reach, foe.at) and @temper.seizes_chance(met.odds) {
      return @close_with(outlook, foe, :seizing_chance(met))
    }

    if here.is_within(@temper.wariness, foe.at) { return @rest(outlook, :halted_by(met)) }
  }

  @make_for(land, outlook, goal, :marching(goal))
}

fn Officer.attack(edit self, land: Terrain, outlook: Outlook, goal: Spot) -> Decision {
  claim is_explained(result)
  claim names_only_the_seen(result.reason, outlook)
  claim if @edition.has(:shattered_are_spared) { goes_for_no_shattered(result, outlook) }
  claim result.reason == :advancing(goal)
    or result.reason is :assaulting(_) | :pursuing(_) | :balking(_) | :defending(_) | :baffled_by(_)

  foe = @quarry(outlook, goal) else return @make_for(land, outlook, goal, :advancing(goal))
  if not foe.condition.can_fight { return @close_with(outlook, foe, :pursuing(foe.brigade)) }
  met = contact(outlook, foe)
  if @temper.dares_attack(met.odds) { return @close_with(outlook, foe, :assaulting(met)) }
  @rest(outlook, :balking(met))
}

// Returns the enemy that an order to attack `goal` means, as he reads it.
fn Officer.quarry(self, outlook: Outlook, goal: Spot) -> Sighting? {
  claim if result is some(foe) { outlook.others.has(foe) }

  foes = outlook.foes()
  if foes.first_where(foe => goal.is_within(reach, foe.at) or outlook.is_next_to(foe))
      is some(foe) {
    return foe
  }

  if @temper is not :bold { return none }
  outlook.enemies().first_where(enemy => {
    is_spared = enemy.condition is :shattered and @edition.has(:shattered_are_spared)
    not enemy.condition.can_fight and not is_spared and goal.is_within(pursuit_reach, enemy.at)
  })
}

fn Officer.guard(edit self, land: Terrain, outlook: Outlook, post: Spot) -> Decision {
  claim is_explained(result)
  claim names_only_the_seen(result.reason, outlook)
  claim if @edition.has(:shattered_are_spared) { goes_for_no_shattered(result, outlook) }
  claim @delay() == result.reason
    or (result.reason is :awaiting_orders and @order is none)
    or result.reason is :holding(_) | :returning(_)
    or result.reason is :seizing_chance(_) | :defending(_) | :baffled_by(_)

  is_at_post = outlook.own.at == @berth(land, outlook, post)
  if outlook.adjacent_foe() is some(foe) and (is_at_post or not @is_tempted(outlook, post, foe)) {
    return @rest(outlook, :defending(contact(outlook, foe)))
  }

  if outlook.foes().first() is some(foe) and @is_tempted(outlook, post, foe) {
    return @close_with(outlook, foe, :seizing_chance(contact(outlook, foe)))
  }

  if not is_at_post { return @make_for(land, outlook, post, :returning(post)) }
  if @order is none { return @rest(outlook, :awaiting_orders) }
  @rest(outlook, @delay() else :holding(post))
}

fn Officer.is_tempted(self, outlook: Outlook, post: Spot, foe: Sighting) -> Bool {
  post.is_within(reach, foe.at) and @temper.seizes_chance(outlook.odds_against(foe))
}

// He moves to his berth at `goal`, unless he's held up, and then he stands to fight.
fn Officer.make_for(
  edit self,
  land: Terrain,
  outlook: Outlook,
  goal: Spot,
  reason: Reason,
) -> Decision {
  berth = @berth(land, outlook, goal)
  if @held_up_by(land, outlook, berth) is some(foe) {
    return @rest(outlook, :defending(contact(outlook, foe)))
  }

  Decision { action: :move(berth), reason }
}

// Returns whom to fight, if his men are at a stand next to an enemy and can't get nearer to `goal`.
fn Officer.held_up_by(self, land: Terrain, outlook: Outlook, goal: Spot) -> Sighting? {
  if not @edition.has(:held_up_stand_to_fight) or outlook.own.activity is :marching { return none }
  nearest = try outlook.adjacent_foe()
  next = @next_square(land, outlook, goal) else return nearest
  if outlook.foes().any(foe => foe.at == next) { nearest } else { none }
}

// He goes for an enemy, unless that means leaving a square that he keeps coming back to. To stand
// there is no rest, which would wipe out his tracks and so set him off again.
fn Officer.close_with(self, outlook: Outlook, foe: Sighting, reason: Reason) -> Decision {
  if not outlook.is_next_to(foe) and @tracks.is_baffled_at(outlook.own.at) {
    return stand(outlook, :baffled_by(foe.brigade))
  }

  Decision { action: :close_with(foe.brigade, foe.at), reason }
}

// He stands, and forgets the way that he came.
fn Officer.rest(edit self, outlook: Outlook, reason: Reason) -> Decision {
  @tracks.rest_at(outlook.own.at)
  stand(outlook, reason)
}

// A brigade that stands next to an enemy has to fight him, whatever it stopped for.
fn stand(outlook: Outlook, reason: Reason) -> Decision {
  claim if names_only_the_seen(reason, outlook) { names_only_the_seen(result.reason, outlook) }

  foe = outlook.adjacent_foe() else return Decision { action: :stand, reason }
  Decision { action: :stand, reason: :defending(contact(outlook, foe)) }
}

fn contact(outlook: Outlook, foe: Sighting) -> Contact {
  Contact { foe: foe.brigade, odds: outlook.odds_against(foe) }
}
