// The colors. Nothing is told by color alone, so the game can be played without it.
pub module

import extra/tui { Color, Style }

pub data Rgb { red: u8, green: u8, blue: u8 }

pub fn rgb(hex: u32) -> Rgb {
  Rgb { red: u8.wrap(hex >> 16), green: u8.wrap(hex >> 8), blue: u8.wrap(hex) }
}

pub fn Rgb.color(self) -> Color { :rgb(@red, @green, @blue) }

// Returns the color that's this percentage of the way to `other`.
pub fn Rgb.toward(self, other: Rgb, percent: Int) -> Rgb {
  require 0 <= percent <= 100

  Rgb {
    red: mix(@red, other.red, percent),
    green: mix(@green, other.green, percent),
    blue: mix(@blue, other.blue, percent),
  }
}

fn mix(from: Int, to: Int, percent: Int) -> u8 { u8(from + (to - from) * percent / 100) }

pub fn ink_on(ink: Rgb, paper: Rgb) -> Style {
  Style { color: ink.color(), background: paper.color() }
}

pub const black: Rgb = rgb(0x000000)
pub const white: Rgb = rgb(0xffffff)
pub const parchment: Rgb = rgb(0xf0e4c0)

expect black.toward(white, 0) == black and black.toward(white, 100) == white
expect rgb(0x204060).toward(black, 50) == rgb(0x102030)
