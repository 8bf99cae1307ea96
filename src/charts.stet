// Draws two charts of height against time: the climb, and the coast that follows the table.
import extra/tui { Frame, Style }
import ./display { muted }
import ./dots { Dots, Ink }
import ./flight { Flight }
import ./game { Game }
import ./mission { Fleet, Mission }
import ./planet { atmosphere_top }
import ./rocket { Rocket, State }
import ./timetable

const axis_width = 5

// The climb's scales double when it outgrows them, so most edits leave the rest of it in place.
const least_seconds = 300
const least_height = 160_000

const limit = Ink { layer: :backdrop, style: Style { color: :green } }

// A plotting area, with room on its left for heights and a line below it for a caption.
type Chart { left: Int, dots: Dots, seconds: Int, top_height: Int }

pub fn draw(edit frame: Frame, game: Game, fleet: Fleet) {
  if frame.rows < 3 { return }
  climb_width = frame.columns * 3 / 5
  draw_climb(edit frame, climb_width - 1, game, fleet)
  draw_coast(edit frame, climb_width, game.mission, fleet)
}

fn draw_climb(edit frame: Frame, columns: Int, game: Game, fleet: Fleet) {
  rows = game.rows()
  tracks = Rocket.all.map(rocket => fleet.of(rocket).track())
  peak = tracks.flat_map(track => track.map(state => state.motion.height)).max() else 0.0
  var chart = Chart {
    left: 0,
    dots: Dots(columns - axis_width, frame.rows - 1),
    seconds: doubled_until(least_seconds, F64(timetable.start_time(rows, rows.size))),
    top_height: doubled_until(least_height, peak),
  }

  chart.label(edit frame, chart.top_height, muted)
  chart.rule(edit frame, atmosphere_top, display.air_ink)
  for rocket in Rocket.all { chart.plot(rocket, tracks[Int(rocket)]) }
  chart.dots.draw(edit frame, axis_width, 0)
  for rocket in Rocket.all { chart.mark_loss(edit frame, rocket, tracks[Int(rocket)]) }

  // The time axis shows where each row flies. The selected one goes last, so that it's never
  // hidden.
  frame.put(0, frame.rows - 1, " row", muted)
  for at in 0..rows.size { chart.mark_row(edit frame, rows, at, "─", muted) }
  chart.mark_row(edit frame, rows, game.row, "━", display.strong)
}

fn draw_coast(edit frame: Frame, left: Int, mission: Mission, fleet: Fleet) {
  var chart = Chart {
    left,
    dots: Dots(frame.columns - left - axis_width, frame.rows - 1),
    seconds: flight.coast_seconds,
    top_height: mission.ceiling * 11 / 10,
  }

  chart.rule(edit frame, mission.ceiling, limit)
  chart.rule(edit frame, mission.floor, limit)
  tracks = Rocket.all.map(rocket => fleet.of(rocket).coast())
  for rocket in Rocket.all { chart.plot(rocket, tracks[Int(rocket)]) }
  chart.dots.draw(edit frame, left + axis_width, 0)
  for rocket in Rocket.all { chart.mark_loss(edit frame, rocket, tracks[Int(rocket)]) }
  frame.put(left + axis_width, frame.rows - 1, "then coasting for {chart.seconds / 60} min", muted)
}

fn doubled_until(least: Int, needed: F64) -> Int {
  var scale = least
  while F64(scale) < needed { scale *= 2 }
  scale
}

fn Chart.x(self, second: Int) -> F64 { F64(second) / F64(@seconds) * (@dots.width() - 1.0) }

fn Chart.y(self, height: F64) -> F64 {
  (1.0 - max(height, 0.0) / F64(@top_height)) * (@dots.height() - 0.5)
}

fn Chart.column(self, second: Int) -> Int {
  @left + axis_width + (@x(second) / 2.0).to_int_clamped()
}

fn Chart.line(self, height: F64) -> Int { (@y(height) / 4.0).floor().to_int_clamped() }

fn Chart.label(self, edit frame: Frame, height: Int, style: Style) {
  frame.put(@left, @line(F64(height)), "{height / 1000}".pad_start(axis_width - 1), style)
}

// Draws a dotted line across the chart, with its height in kilometers.
fn Chart.rule(edit self, edit frame: Frame, height: Int, ink: Ink) {
  @label(edit frame, height, ink.style)
  for x in 0..@dots.width().to_int_clamped() by 2 { @dots.plot(F64(x), @y(F64(height)), ink) }
}

fn Chart.plot(edit self, rocket: Rocket, track: [State]) {
  ink = display.path_ink(rocket)
  for at, state in track { @dots.plot(@x(at + 1), @y(state.motion.height), ink) }
}

fn Chart.mark_loss(self, edit frame: Frame, rocket: Rocket, track: [State]) {
  if track.last() is some(end) and end.is_lost() {
    frame.put(@column(track.size), @line(end.motion.height), "✗", display.badge(rocket))
  }
}

fn Chart.mark_row(
  self,
  edit frame: Frame,
  rows: [timetable.Row],
  at: Size,
  bar: Str,
  style: Style,
) {
  first = @column(timetable.start_time(rows, at))
  end = @column(timetable.start_time(rows, at + 1))
  frame.put(first, frame.rows - 1, "{at + 1}" + bar.repeat(max(end - first - 1, 0)), style)
}
