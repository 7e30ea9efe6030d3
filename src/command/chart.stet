// What one person knows of where the brigades are. Generals, officers and riders each carry a
// chart.
pub module

import /src/land/spots { Spot }
import ./units { Arm, BrigadeId, Men, Minute, Side }

// A shattered brigade has run, and will never rally.
pub table Condition | can_fight: Bool {
  firm              | true
  shaken            | true
  routed            | false
  shattered         | false
}

pub type Activity = halted | marching | fighting

// All that can be told of a brigade by looking at it. `men` is an estimate.
pub data Sighting {
  brigade: BrigadeId,
  arm: Arm,
  at: Spot,
  men: Men,
  condition: Condition,
  activity: Activity,
  seen: Minute,
}

pub type Chart { pub readonly latest: Map<BrigadeId, Sighting> = Map() }
  // News of one brigade is never filed under another.
  claim every id, sighting in @latest { sighting.brigade == id }
  // Whatever is done to a chart, it forgets no brigade and goes back to no older news.
  claim every method { is_as_fresh(self, old self) }

// Whether `chart` has news of every brigade that `other` has, and none of it is older.
pub spec fn is_as_fresh(chart: Chart, other: Chart) -> Bool {
  every id, known in other.latest { chart.latest.get(id) is some(now) and now.seen >= known.seen }
}

pub fn Chart.new() -> Chart { Chart {} }

pub fn Chart.of(self, brigade: BrigadeId) -> Sighting? { @latest.get(brigade) }

// Keeps the sighting only if it's newer than what the chart has.
pub fn Chart.note(edit self, sighting: Sighting) {
  claim @latest.get(sighting.brigade) == match (old @latest).get(sighting.brigade) {
    some(known) if known.seen >= sighting.seen => known
    else => sighting
  }

  claim every other: BrigadeId {
    other == sighting.brigade or @latest.get(other) == (old @latest).get(other)
  }

  if @latest.get(sighting.brigade) is some(known) and known.seen >= sighting.seen { return }
  @latest[sighting.brigade] = sighting
}

// Copies in whatever is newer on another chart.
pub fn Chart.merge(edit self, news: Chart) {
  // No news is missed.
  claim is_as_fresh(self, news)

  // Nothing is made up, and an entry changes only for a newer one.
  claim every id, entry in @latest {
    (old @latest).get(id) == entry or (news.latest.get(id) == entry and is_news(entry, old self))
  }

  for _, sighting in news.latest { @note(sighting) }
}

spec fn is_news(sighting: Sighting, chart: Chart) -> Bool {
  if chart.latest.get(sighting.brigade) is some(known) { known.seen < sighting.seen } else { true }
}

// Returns the sightings of brigades that could still fight, and were seen at `since` or later.
pub fn Chart.fighting_force(self, side: Side, since: Minute) -> List<Sighting> {
  @latest.values().filter(each => {
    each.brigade.side == side and each.condition.can_fight and each.seen >= since
  })
}
