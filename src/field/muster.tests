// A short way to write troops in tests.
import /src/command/units { BrigadeId }
import /src/land/spots { Spot }
import ./troops { Troops }

pub fn foot_at(id: BrigadeId, x: Int, y: Int, men: Int = 2000) -> Troops {
  Troops { id, arm: :foot, at: Spot { x, y }, mustered: men, men }
}
