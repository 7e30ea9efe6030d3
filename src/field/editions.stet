// A save is loaded by fighting its battle again, so a battle keeps the rules that it began under.
// Add an edition for any change that makes battles go differently.

// In the first, a rider who turned aside kept the effort that he had spent on the square ahead.
pub type Edition = first | second

// New battles are fought under this.
pub const latest: Edition = :second
