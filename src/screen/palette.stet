// The colors. Nothing is told by color alone, so the game can be played without it.
pub module

import extra/tui { Color, Style }
import /src/command/units { Side }

pub data Rgb { red: u8, green: u8, blue: u8 }

pub fn rgb(hex: u32) -> Rgb {
  Rgb { red: u8.wrap(hex >> 16), green: u8.wrap(hex >> 8), blue: u8.wrap(hex) }
}

pub fn Rgb.color(self) -> Color { :rgb(@red, @green, @blue) }

// Returns the color that's this percentage of the way to `other`.
pub fn Rgb.toward(self, other: Rgb, percent: Int) -> Rgb {
  require 0 <= percent <= 100

  Rgb {
    red: mix(@red, other.red, percent),
    green: mix(@green, other.green, percent),
    blue: mix(@blue, other.blue, percent),
  }
}

fn mix(from: Int, to: Int, percent: Int) -> u8 { u8(from + (to - from) * percent / 100) }

pub fn ink_on(ink: Rgb, paper: Rgb) -> Style {
  Style { color: ink.color(), background: paper.color() }
}

pub const black: Rgb = rgb(0x000000)
pub const white: Rgb = rgb(0xffffff)
pub const parchment: Rgb = rgb(0xf0e4c0)
pub const gold: Rgb = rgb(0xffd75f)
pub const gray: Rgb = rgb(0x989488)
pub const alarm: Rgb = rgb(0xff8c6c)
pub const panel: Rgb = rgb(0x181510)
pub const bar: Rgb = rgb(0x342c20)

pub table banner(side: Side) -> Rgb {
  :blue => rgb(0x2060f0)
  :red  => rgb(0xe02820)
}

// By this age, news has faded as far as it will.
const minutes_to_fade = 120

// News from this many minutes ago is bold, and from the second it's dim and has a question mark.
const minutes_fresh = 15
pub const minutes_doubtful = 90

pub fn percent_faded(age: Int) -> Int {
  claim 0 <= result <= 100

  100 * age.clamp(0, minutes_to_fade) / minutes_to_fade
}

pub proof fn older_news_is_never_brighter(newer: Int, older: Int) {
  require newer <= older

  claim percent_faded(newer) <= percent_faded(older)
}

// The style of a brigade whose news is `age` minutes old. It fades, but never out of sight.
pub fn counter(side: Side, age: Int, is_selected: Bool) -> Style {
  faded = percent_faded(age)
  ink = white.toward(rgb(0xb0b0b0), faded)
  paper = banner(side).toward(rgb(0x383838), faded * 85 / 100)
  Style {
    ..ink_on(ink, paper),
    bold: age <= minutes_fresh,
    dim: age >= minutes_doubtful,
    reverse: is_selected,
  }
}

expect black.toward(white, 0) == black and black.toward(white, 100) == white
expect rgb(0x204060).toward(black, 50) == rgb(0x102030)
