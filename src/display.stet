// The colors and number formats that all of the screens share.
import extra/tui { Color, Style }
import ./dots { Ink }
import ./mission { Verdict }
import ./rocket { Rocket }

pub const plain = Style {}
pub const muted = Style { dim: true }
pub const strong = Style { bold: true }
pub const good = Style { color: :green, bold: true }
pub const warning = Style { color: :yellow }
pub const bad = Style { color: :red, bold: true }

table color_of(rocket: Rocket) -> Color {
  :light        => :cyan
  :normal       => :yellow
  :underpowered => :magenta
}

pub const air_ink = Ink { layer: :backdrop, style: Style { color: :blue } }

pub fn path_ink(rocket: Rocket) -> Ink {
  Ink { layer: :path, style: Style { color: color_of(rocket) } }
}

// The style of a rocket's name, and of the marks that stand for it.
pub fn badge(rocket: Rocket) -> Style { Style { color: color_of(rocket), bold: true } }

pub fn verdict(fate: Verdict) -> (Text, Style) {
  if fate is :in_orbit { ("✓ {fate.title}", good) } else { ("✗ {fate.title}", bad) }
}

pub fn clock(seconds: Int) -> Text { "{seconds / 60}:{(seconds % 60).zero_pad(2)}" }

// A figure that's judged against a limit is rounded toward failing it. Then a figure that looks
// acceptable always is.
pub type Rounding = down | up

// Returns meters as kilometers, or pascals as kilopascals, with a tenth if there's room for one.
pub fn thousands(amount: Int, rounding: Rounding) -> Text {
  step = if amount.abs() < 999_900 { 100 } else { 1000 }
  steps = match rounding {
    :down => amount.floor_div(step)
    :up => amount.ceil_div(step)
  }

  if step == 1000 { "{steps}" } else { (F64(steps) / 10.0).to_fixed(1) }
}

// A crash ends a little below the ground, which isn't worth showing.
pub fn height_km(height: F64) -> Text { thousands(height.to_int_clamped(low: 0), :down) }

expect clock(5) == "0:05" and clock(754) == "12:34"
expect thousands(69_999, :down) == "69.9" and thousands(70_000, :down) == "70.0"
expect thousands(40_001, :up) == "40.1" and thousands(40_000, :up) == "40.0"
expect thousands(-1, :down) == "-0.1" and thousands(1_234_567, :up) == "1235"
