// A save is loaded by fighting its battle again, so a battle keeps the rules that it began under.
// Add an edition for any change that makes battles go differently.

// In the first, a rider who turned aside kept the effort that he had spent on the square ahead.
// In the first two, an officer kept no tracks, and so could pace between two squares for hours.
// In the first three, a shattered brigade was chased and fired on. An officer could want orders for
// an hour before he wrote so, and one whose way was barred fought on while he said he was moving.
pub type Edition = first | second | third | fourth

// New battles are fought under this.
pub const latest: Edition = :fourth

pub fn Edition.is_before(self, other: Edition) -> Bool { Int(self) < Int(other) }
