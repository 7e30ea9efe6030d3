// The names and measures that both armies use.
pub module

// Minutes since the battle began, at nine in the morning.
pub type Minute = Int

// Night falls at six.
pub const nightfall = 540

pub const midnight = 900

pub fn clock_time(minute: Minute) -> Text {
  "{(9 + minute / 60).zero_pad(2)}:{(minute % 60).zero_pad(2)}"
}

// The player commands the blue army, in the west.
pub type Side = blue | red

pub fn Side.enemy(self) -> Side {
  if self is :blue { :red } else { :blue }
}

// The change in column of a step away from the enemy.
pub fn Side.rearward(self) -> Int {
  if self is :blue { -1 } else { 1 }
}

// `sight` is in squares, and `pace` in effort for each minute, where an open square takes 100.
pub table Arm | sight: Int | pace: Int {
  foot        | 4          | 12
  horse       | 5          | 20
}

// More than both armies have between them.
pub type Men = Int where 0 <= it <= 100_000

pub const brigades_per_side = 6

pub type Number = Int where 1 <= it <= brigades_per_side

pub data BrigadeId { side: Side, number: Number }

// The player's brigades are 1 to 6, and the enemy's are A to F.
pub fn BrigadeId.label(self) -> Text {
  if @side is :blue { "{@number}" } else { "{Char(u8('A' + @number - 1))}" }
}

pub fn brigades_of(side: Side) -> List<BrigadeId> {
  List.filled_by(brigades_per_side, index => BrigadeId { side, number: index + 1 })
}

pub fn all_brigades() -> List<BrigadeId> { brigades_of(:blue) + brigades_of(:red) }

// Returns the player's brigade that has this label, if any.
pub fn blue_brigade(label: Char) -> BrigadeId? {
  BrigadeId { side: :blue, number: try Number.of(try label.to_digit(10)) }
}

expect clock_time(0) == "09:00" and clock_time(nightfall) == "18:00" and clock_time(65) == "10:05"
expect brigades_of(:red).map(id => id.label()).join("") == "ABCDEF"
expect brigades_of(:blue).map(id => id.label()).join("") == "123456"
