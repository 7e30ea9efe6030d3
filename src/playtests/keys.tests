// Keys as a terminal sends them, and the orders that tests type most.
pub const right = "\x1b[C"
pub const left = "\x1b[D"
pub const up = "\x1b[A"
pub const down = "\x1b[B"
pub const shift_up = "\x1b[1;2A"
pub const page_up = "\x1b[5~"
pub const page_down = "\x1b[6~"
pub const home = "\x1b[H"
pub const end = "\x1b[F"
pub const escape = "\x1b"

// Sends two brigades against each village, from north to south.
pub const three_attacks = "1a\t\r\r2a\t\r\r3a\t\t\r\r4a\t\t\r\r5a\t\t\t\r\r6a\t\t\t\r\r"

// The same, with these keys for a fallback on each order.
pub fn three_attacks_with(fallback: Str) -> Text {
  three_attacks.replace("\r\r", "\r{fallback}\r\r")
}

// Sends all four brigades of foot against the middle village, and one of horse against each other.
pub const foot_to_the_middle = "1a\t\r\r2a\t\t\r\r3a\t\t\r\r4a\t\t\r\r5a\t\t\r\r6a\t\t\t\r\r"

// In battle 42, Abbot is to march to Ketter, and fall back to 4 W of it if the enemy nears.
pub const abbot_to_ketter = "1m\t\tfe\r\r"
