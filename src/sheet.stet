// Draws the table, with each rocket's flight beside the rows and its fate below them.
import extra/tui { Frame, Style }
import ./display { bad, muted, plain, strong, thousands }
import ./flight { Flight, Leg }
import ./game { Game }
import ./mission { Fleet, Mission }
import ./planet
import ./rocket { Rocket, State, max_stress }
import ./timetable { Field }

const cell_width = 4
const settings_width = 23
const rocket_width = 19
pub const width = settings_width + 3 * rocket_width

const heading_height = 2
const fate_height = 4

pub fn height(row_count: Size) -> Size { heading_height + row_count + fate_height }

// Returns the column just past the cell, and the unit.
table cell_layout(field: Field) -> (Int, Str) {
  :seconds  => (13, "s")
  :tilt     => (18, "°")
  :throttle => (23, "%")
}

pub fn draw(edit frame: Frame, game: Game, fleet: Fleet) {
  draw_settings(edit frame, game)
  for rocket in Rocket.all {
    left = settings_width + Int(rocket) * rocket_width
    draw_flight(edit frame, left, game.mission, fleet.of(rocket))
  }
}

fn put_right(edit frame: Frame, end: Int, line: Int, text: Str, style: Style) {
  frame.put(end - text.char_count(), line, text, style)
}

fn draw_settings(edit frame: Frame, game: Game) {
  rows = game.rows()
  frame.put(0, 0, "{rows.size} of {game.mission.max_rows} rows", strong)
  frame.put(0, 1, "#   from time tilt thr.", muted)
  for at, row in rows {
    line = heading_height + at
    frame.put(0, line, "{at + 1}", if at == game.row { strong } else { muted })
    put_right(edit frame, 8, line, display.clock(timetable.start_time(rows, at)), muted)
    for field in Field.all {
      (end, unit) = cell_layout(field)
      is_selected = at == game.row and field == game.field
      text = if is_selected and not game.typed.is_empty() {
        "{game.typed}_".first_bytes(cell_width)
      } else {
        "{row.get(field)}{unit}"
      }

      put_right(edit frame, end, line, text.pad_start(cell_width), Style { reverse: is_selected })
    }
  }

  top = heading_height + rows.size
  frame.put(0, top, "─".repeat(settings_width), muted)
  frame.put(0, top + 1, "lowest, highest km", muted)
  frame.put(0, top + 2, "fuel left", muted)
}

fn draw_flight(edit frame: Frame, left: Int, mission: Mission, flight: Flight) {
  top = heading_height + flight.legs.size
  for line in 0..top + fate_height { frame.put(left, line, "│", muted) }
  frame.put(left, top, "┼" + "─".repeat(rocket_width - 1), muted)

  frame.put(left + 2, 0, flight.rocket.title, display.badge(flight.rocket))
  frame.put(left + 1, 1, "    km   m/s  kPa", muted)
  for at, leg in flight.legs {
    if not flight.before(at).is_lost() { draw_leg(edit frame, left, heading_height + at, leg) }
  }

  draw_fate(edit frame, left, top + 1, mission, flight.end())
}

// Shows the height and speed as the row ends, and the worst air stress during it.
fn draw_leg(edit frame: Frame, left: Int, line: Int, leg: Leg) {
  motion = leg.end.motion
  put_right(edit frame, left + 7, line, display.height_km(motion.height), plain)
  frame.put(left + 7, line, trend(leg.end), if leg.end.is_lost() { bad } else { muted })
  put_right(edit frame, left + 13, line, motion.speed().to_fixed(0), plain)

  stress_style = if leg.peak_stress > max_stress {
    bad
  } else if leg.peak_stress > max_stress * 9 / 10 {
    display.warning
  } else {
    plain
  }

  // From 100 kPa up, the figure needs the margin on its right.
  stress = thousands(leg.peak_stress, :up)
  frame.put(left + 14, line, stress.pad_start(4), stress_style)
}

// A rocket that's climbing or falling slower than this many meters a second is shown as level.
const level_speed = 50.0

fn trend(state: State) -> Str {
  match state.phase {
    :on_pad => " "
    :broke_up | :crashed => "✗"
    :flying if state.motion.up_speed > level_speed => "↗"
    :flying if state.motion.up_speed < -level_speed => "↘"
    :flying => "→"
  }
}

fn draw_fate(edit frame: Frame, left: Int, top: Int, mission: Mission, end: State) {
  if end.phase is :flying {
    orbit = end.motion.orbit()
    is_high_enough = orbit.lowest >= mission.floor
    is_low_enough = orbit.highest is some(highest) and highest <= mission.ceiling
    put_right(edit frame, left + 8, top, thousands(orbit.lowest, :down), judged(is_high_enough))
    put_right(edit frame, left + 18, top, highest_km(orbit), judged(is_low_enough))
  }

  if not end.is_lost() {
    put_right(edit frame, left + 18, top + 1, "{end.fuel()} kg", plain)
  }

  (text, style) = display.verdict(mission.verdict(end))
  frame.put(left + 2, top + 2, text, style)
}

fn judged(is_acceptable: Bool) -> Style {
  if is_acceptable { Style { color: :green } } else { bad }
}

fn highest_km(orbit: planet.Orbit) -> Text {
  highest = orbit.highest else return "∞"
  if highest > 999_999_000 { ">999999" } else { thousands(highest, :up) }
}
