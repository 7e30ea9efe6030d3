// The ground: what can be seen across it, and how long it takes to cross. Everyone has this map.
pub module

import graph
import ./spots { Spot }

// `effort` is the time to cross a square, as a percentage of open ground. `exposure` is the
// percentage of an enemy's fire that troops there suffer. Every square can be crossed in the end.
pub table Ground | title: Str    | effort: Int | exposure: Int | blocks_view: Bool {
  open           | "open ground" | 100         | 100           | false
  road           | "road"        | 65          | 100           | false
  bridge         | "bridge"      | 65          | 115           | false
  wood           | "wood"        | 200         | 75            | true
  hill           | "hill"        | 160         | 75            | true
  marsh          | "marsh"       | 280         | 120           | false
  river          | "river"       | 400         | 140           | false
  village        | "village"     | 80          | 70            | true
}

pub data Village { name: Text, at: Spot }

pub data Terrain { squares: [Ground; spots.width * spots.height], villages: List<Village> }

// Someone who's looking. From high ground he sees over woods and roofs, but not over other hills.
pub data Eye { at: Spot, range: u8 }

// Troops in a wood can't be seen from farther away than this.
const range_into_woods = 2

pub fn Terrain.flat() -> Terrain {
  Terrain { squares: [Ground.open; spots.width * spots.height], villages: [] }
}

pub fn Terrain.ground(self, at: Spot) -> Ground { @squares[at.index()] }

pub fn Terrain.set_ground(edit self, at: Spot, ground: Ground) { @squares[at.index()] = ground }

pub fn Terrain.can_see(self, eye: Eye, target: Spot) -> Bool {
  // Nobody sees beyond his range, and nobody misses what's next to him.
  claim if result { eye.at.is_within(eye.range, target) }
  claim if eye.range >= 1 and eye.at.steps_to(target) <= 1 { result }

  if not eye.at.is_within(eye.range, target) { return false }
  if eye.at.steps_to(target) <= 1 { return true }
  if @ground(target) is :wood and not eye.at.is_within(range_into_woods, target) { return false }
  @is_view_clear(eye.at, target)
}

fn Terrain.is_view_clear(self, from: Spot, to: Spot) -> Bool {
  is_high = @ground(from) is :hill
  steps = from.steps_to(to)
  for step in 1..steps {
    ground = @ground(Spot {
      x: from.x + (2 * (to.x - from.x) * step + steps).floor_div(2 * steps),
      y: from.y + (2 * (to.y - from.y) * step + steps).floor_div(2 * steps),
    })

    // The first two squares of hill are the slopes of the one that he stands on.
    is_blocked = if is_high { ground is :hill and step > 2 } else { ground.blocks_view }
    if is_blocked { return false }
  }

  true
}

// The effort of one move between neighbors, where a straight move over open ground is 100.
pub fn Terrain.effort(self, from: Spot, to: Spot) -> Int {
  @ground(to).effort * from.tenths_to(to) / 10
}

// Returns the quickest way, without `from` and with `to`. `dread` is the extra effort that the
// traveler would spend to stay off a square.
pub fn Terrain.route(self, from: Spot, to: Spot, dread: fn(Spot) -> Int) -> List<Spot> {
  var search = graph.Search.new(spots.width * spots.height)
  search.start([graph.Step { to: from.index(), cost: 0 }])
  while search.next() is some((index, _)) and index != to.index() {
    here = spots.from_index(index)
    for next in here.neighbors() {
      _ = search.relax(graph.Step {
        to: next.index(),
        cost: u32(@effort(here, next) + dread(next)),
        heuristic: u32(next.tenths_to(to) * Ground.road.effort / 10),
      })
    }
  }

  path = search.paths.path(to.index()) else panic("every square can be reached")
  path.nodes[1..].map(index => spots.from_index(index))
}

// The effort of the quickest way, with nobody in it.
pub fn Terrain.least_effort(self, from: Spot, to: Spot) -> Int {
  var effort = 0, here = from
  for next in @route(from, to, _ => 0) {
    effort += @effort(here, next)
    here = next
  }

  effort
}

// Names a square by the nearest village, as in "3 NW of Ashby".
pub fn Terrain.place_name(self, at: Spot) -> Text {
  village = @villages.min_by(each => each.at.tenths_to(at)) else return "({at.x}, {at.y})"
  if village.at == at { return village.name }
  "{village.at.steps_to(at)} {village.at.bearing_to(at)} of {village.name}"
}
