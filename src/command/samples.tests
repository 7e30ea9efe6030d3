// Short ways to write values in tests.
import /src/land/spots { Spot }
import ./chart { Chart, Sighting }
import ./headquarters { Commander, Headquarters }
import ./letters { Report }
import ./units { BrigadeId, Minute, Side }

pub fn at(x: Int, y: Int) -> Spot { Spot { x, y } }

pub fn blue(number: Int) -> BrigadeId { BrigadeId { side: :blue, number } }

pub fn red(number: Int) -> BrigadeId { BrigadeId { side: :red, number } }

// A firm brigade of foot, standing still.
pub fn foot(brigade: BrigadeId, spot: Spot, men: Int = 2000, seen: Minute = 0) -> Sighting {
  Sighting { brigade, arm: :foot, at: spot, men, condition: :firm, activity: :halted, seen }
}

// A report from the player's first brigade, on the march at `spot`.
pub fn report(written: Minute, spot: Spot = at(10, 8)) -> Report {
  own = foot(blue(1), spot, seen: written)
  Report { own, reason: :marching(at(20, 8)), obeying: none, in_sight: [] }
}

// A general whose six brigades stand in a line, four squares in front of his hill.
pub fn general(side: Side) -> Headquarters {
  hill = at(if side is :blue { 3 } else { 35 }, 8)
  commanders = ["Abel", "Bell", "Cole", "Dunn", "Egan", "Ford"].map(name => {
    Commander { name, temper: :steady }
  })

  roll_call =
    units.brigades_of(side).map(id => { foot(id, at(hill.x - 4 * side.rearward(), 7 + id.number)) })
  Headquarters.new(side, hill, commanders, roll_call)
}

// A rider arrives with a report, and a chart that has its writer and these others.
pub fn hear(edit hq: Headquarters, news: Report, others: [Sighting] = []) {
  var carried = Chart.new()
  carried.note(news.own)
  for other in others { carried.note(other) }
  hq.receive(:report(news), carried)
}
