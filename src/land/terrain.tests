fn at(x: Int, y: Int) -> Spot { Spot { x, y } }

fn flat_but(spot: Spot, ground: Ground) -> Terrain {
  var terrain = Terrain.flat()
  terrain.set_ground(spot, ground)
  terrain
}

const eye = Eye { at: Spot { x: 5, y: 5 }, range: 6 }

test "open ground is seen as far as the eye's range" {
  expect Terrain.flat().can_see(eye, at(11, 5)) and not Terrain.flat().can_see(eye, at(12, 5))
}

test "woods, hills and villages hide what's behind them" {
  terrain = flat_but(at(8, 5), each(Ground.wood, Ground.hill, Ground.village))
  expect not terrain.can_see(eye, at(10, 5)) and terrain.can_see(eye, at(9, 8))
}

test "from a hill you see over a wood, but not over another hill" {
  var terrain = flat_but(eye.at, :hill)
  terrain.set_ground(at(8, 5), :wood)
  expect terrain.can_see(eye, at(10, 5))
  terrain.set_ground(at(8, 5), :hill)
  expect not terrain.can_see(eye, at(10, 5)) and terrain.can_see(eye, at(8, 5))
}

test "troops in a wood are seen only from close by" {
  expect flat_but(at(7, 5), :wood).can_see(eye, at(7, 5))
  expect not flat_but(at(8, 5), :wood).can_see(eye, at(8, 5))
}

test "a route is a chain of neighbors that ends at its goal" (from: Spot, to: Spot) {
  var here = from
  for next in Terrain.flat().route(from, to, _ => 0) {
    expect here.steps_to(next) == 1
    here = next
  }

  expect here == to
}

test "a route goes round by a bridge that's near, and wades if it's far" {
  var terrain = Terrain.flat()
  for y in 0..spots.height { terrain.set_ground(at(10, y), :river) }
  terrain.set_ground(at(10, 2), :bridge)
  expect terrain.route(at(7, 4), at(13, 4), _ => 0).has(at(10, 2))
  expect terrain.route(at(7, 14), at(13, 14), _ => 0).has(at(10, 14))
}

test "a route avoids what the traveler dreads" {
  route = Terrain.flat().route(at(2, 5), at(8, 5), spot => if spot == at(5, 5) { 500 } else { 0 })
  expect not route.has(at(5, 5)) and route.size == 6
}

test "a square is named by the nearest village" {
  villages: List<Village> = [
    Village { name: "Ashby", at: at(10, 5) },
    Village { name: "Thorn", at: at(20, 5) },
  ]
  terrain = Terrain { ..Terrain.flat(), villages }
  expect terrain.place_name(at(20, 5)) == "Thorn"
  expect terrain.place_name(at(7, 3)) == "3 NW of Ashby"
}
