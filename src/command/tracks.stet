// The squares that an officer has come to since he last stood, had an order or began a step. What
// he sees changes with each, so without these he could go to and fro for ever.
import /src/land/spots { Spot }

// `returns` is how often he has come back to the square.
data Track { at: Spot, returns: Size }

// Each square is here once, and the last is the one that he came to last.
pub type Tracks { squares: List<Track> = [] }

// The effort that he'll spend to stay off a square, for each time that he has come back to it.
const dread_of_pacing = 400

// Once he has come back to a square this often, he won't set out from it after an enemy.
const most_returns = 3

pub fn Tracks.new() -> Tracks { Tracks {} }

// Notes where he is. To stay on a square isn't to come back to it.
pub fn Tracks.note(edit self, here: Spot) {
  if @squares.last()?.at == here { return }
  returns = match @squares.find_where(track => track.at == here) {
    some(index) => @squares.remove(index).returns + 1
    none => 0
  }

  @squares.push(Track { at: here, returns })
}

// At rest, he keeps in mind only whether he came back to this square.
pub fn Tracks.rest_at(edit self, here: Spot) {
  had_come_back = @has_come_back_to(here)
  @squares.clear()
  if had_come_back { @squares.push(Track { at: here, returns: 1 }) }
}

pub fn Tracks.has_come_back_to(self, spot: Spot) -> Bool { @returns_to(spot) > 0 }

pub fn Tracks.is_baffled_at(self, spot: Spot) -> Bool { @returns_to(spot) >= most_returns }

pub fn Tracks.dread_of(self, spot: Spot) -> Int { dread_of_pacing * @returns_to(spot) }

fn Tracks.returns_to(self, spot: Spot) -> Size {
  @squares.first_where(track => track.at == spot)?.returns else 0
}
