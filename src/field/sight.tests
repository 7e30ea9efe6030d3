import /src/command/samples { at, blue, red }
import ./muster { foot_at }

test "an officer counts his own men exactly, a friend's closely and an enemy's roughly" {
  armies = [foot_at(blue(1), 5, 5, 2345), foot_at(blue(2), 5, 6, 2345), foot_at(red(1), 9, 5, 2345)]
  outlook = outlook_of(Terrain.flat(), armies[0], armies, 7)
  expect outlook.own.men == 2345 and outlook.others.map(other => other.men) == [2300, 2500]
}

test "he sees farther from a hill" {
  armies = [foot_at(blue(1), 5, 5), foot_at(red(1), 11, 5)]
  var land = Terrain.flat()
  expect outlook_of(land, armies[0], armies, 0).others.is_empty()
  land.set_ground(at(5, 5), :hill)
  expect outlook_of(land, armies[0], armies, 0).others.size == 1
}
