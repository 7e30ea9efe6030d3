// Short ways to write values in tests.
import /src/land/spots { Spot }
import ./chart { Sighting }
import ./units { BrigadeId, Minute }

pub fn at(x: Int, y: Int) -> Spot { Spot { x, y } }

pub fn blue(number: Int) -> BrigadeId { BrigadeId { side: :blue, number } }

pub fn red(number: Int) -> BrigadeId { BrigadeId { side: :red, number } }

// A steady brigade of foot, standing still.
pub fn foot(brigade: BrigadeId, spot: Spot, men: Int = 2000, seen: Minute = 0) -> Sighting {
  Sighting { brigade, arm: :foot, at: spot, men, condition: :steady, activity: :halted, seen }
}
