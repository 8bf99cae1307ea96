// Plays the three flights as a film, with a camera that pulls back from the pad to the whole orbit.
import random
import extra/tui { Frame, Style }
import ./display { muted, strong }
import ./dots { Dots, Ink }
import ./flight
import ./mission { Fleet, Mission, fly_all }
import ./planet { Motion }
import ./rocket { Rocket, State }
import ./timetable { Row }

pub const frame_time = 50ms

// A longer table is played faster, so that it takes no more frames than this.
const max_climb_frames = 300
const coast_seconds_per_frame = 20

// The picture is never closer than this many meters across.
const least_span = 10_000.0

const caption_height = 4

const ground = Ink { layer: :ground, style: Style { color: :green, dim: true } }
const star = Ink { layer: :backdrop, style: muted }

// A track has a rocket's state at each second from ignition, until it's lost or the film ends.
type Film { mission: Mission, rows: List<Row>, fleet: Fleet, tracks: List<List<State>> }
  claim identical(@fleet, fly_all(@rows))

pub type Replay { film: Frozen<Film>, second: Size = 0 }

pub spec fn Replay.is_of(self, mission: Mission, rows: [Row]) -> Bool {
  @film.mission == mission and @film.rows == rows
}

pub fn Replay.new(mission: Mission, rows: [Row]) -> Replay {
  // Nothing but my table steers a rocket, even after it has ended.
  claim before flight.fly_row(_, _, row) { flight.is_unsteered(row, rows) }

  fleet = fly_all(rows)
  tracks = Rocket.all.map(rocket => {
    [rocket.on_pad()] + fleet.of(rocket).track() + fleet.of(rocket).coast()
  })

  Replay { film: Frozen.of(Film { mission, rows, fleet, tracks }) }
}

fn Film.cutoff(self) -> Int { timetable.start_time(@rows, @rows.size) }

fn Film.last_second(self) -> Int {
  longest = @tracks.map(track => track.size).max() else panic("there are three tracks")
  longest - 1
}

pub fn Replay.is_over(self) -> Bool { @second == @film.last_second() }

pub fn Replay.advance(edit self) {
  cutoff = @film.cutoff()
  step = if @second < cutoff { cutoff.ceil_div(max_climb_frames) } else { coast_seconds_per_frame }
  @second = min(@second + step, @film.last_second())
}

fn Replay.track_so_far(self, rocket: Rocket) -> [State] {
  @film.tracks[Int(rocket)].first_items(@second + 1)
}

fn Replay.now(self, rocket: Rocket) -> State {
  @track_so_far(rocket).last() else panic("a track starts on the pad")
}

pub fn Replay.draw(self, edit frame: Frame) {
  claim before Mission.verdict(mission, _) { mission == @film.mission }

  lines = frame.rows - caption_height
  if lines < 1 { return }

  @draw_picture(edit frame, lines)
  frame.put(0, lines, "T+{display.clock(@second)}  {@instruction()}", strong)
  for rocket in Rocket.all { @draw_readings(edit frame, lines + 1 + Int(rocket), rocket) }
}

fn Replay.instruction(self) -> Text {
  for at, row in @film.rows {
    if @second < timetable.start_time(@film.rows, at + 1) {
      return "Row {at + 1}: tilt {row.tilt}°, throttle {row.throttle}%"
    }
  }

  "The table has ended, and the engines are off."
}

fn Replay.draw_readings(self, edit frame: Frame, line: Int, rocket: Rocket) {
  state = @now(rocket)
  frame.put(0, line, rocket.title, display.badge(rocket))
  readings = [
    "{display.height_km(state.motion.height)} km",
    "{state.motion.speed().to_fixed(0)} m/s",
    "{display.thousands(state.stress, :up)} kPa",
    "{state.fuel()} kg",
  ]
  frame.put(12, line, readings.map(reading => reading.pad_start(11)).join(""), display.plain)

  if state.is_lost() or @second >= @film.cutoff() {
    (text, style) = display.verdict(@film.mission.verdict(@film.fleet.of(rocket).end()))
    frame.put(59, line, text, style)
  }
}

// Meters from the planet's center, with the pad straight up.
data Point { x: F64, y: F64 }

fn position(motion: Motion) -> Point {
  distance = planet.radius + motion.height
  Point { x: distance * motion.angle.sin(), y: distance * motion.angle.cos() }
}

// `corner` is at the picture's top left.
type Camera { corner: Point, meters_per_dot: F64 }

// Frames all of the points with a margin, and gives any spare height to the sky.
fn Camera.new(points: [Point], dots: Dots) -> Camera {
  var low = position(Motion {}), high = low
  for point in points {
    low = Point { x: min(low.x, point.x), y: min(low.y, point.y) }
    high = Point { x: max(high.x, point.x), y: max(high.y, point.y) }
  }

  across = (high.x - low.x + least_span) / dots.width()
  down = (high.y - low.y + least_span) / dots.height()
  meters_per_dot = max(across, down) * 1.2
  corner = Point {
    x: (low.x + high.x - dots.width() * meters_per_dot) / 2.0,
    y: low.y + dots.height() * meters_per_dot * 0.9,
  }

  Camera { corner, meters_per_dot }
}

fn Camera.dot_at(self, point: Point) -> (F64, F64) {
  ((point.x - @corner.x) / @meters_per_dot, (@corner.y - point.y) / @meters_per_dot)
}

fn Camera.height_at(self, x: F64, y: F64) -> F64 {
  (@corner.x + x * @meters_per_dot).hypot(@corner.y - y * @meters_per_dot) - planet.radius
}

fn Replay.draw_picture(self, edit frame: Frame, lines: Size) {
  var picture = Dots(frame.columns, lines)
  paths = Rocket.all.map(rocket => @track_so_far(rocket).map(state => position(state.motion)))
  camera = Camera(paths.flat_map(path => path), picture)
  draw_planet(edit picture, camera)
  for rocket in Rocket.all {
    for point in paths[Int(rocket)] {
      (x, y) = camera.dot_at(point)
      picture.plot(x, y, display.path_ink(rocket))
    }
  }

  picture.draw(edit frame, 0, 0)
  for rocket in Rocket.all {
    (x, y) = camera.dot_at(position(@now(rocket).motion))
    mark = if @now(rocket).is_lost() { "✗" } else { "●" }
    frame.put((x / 2.0).to_int_clamped(), (y / 4.0).to_int_clamped(), mark, display.badge(rocket))
  }
}

// The ground is solid, the top of the air is a dotted line, and there are stars above that.
fn draw_planet(edit picture: Dots, camera: Camera) {
  for y in 0..picture.height().to_int_clamped() {
    for x in 0..picture.width().to_int_clamped() {
      height = camera.height_at(F64(x) + 0.5, F64(y) + 0.5)
      above_air = height - F64(planet.atmosphere_top)
      if height < 0.0 {
        picture.plot(F64(x), F64(y), ground)
      } else if above_air < 0.0 {
        if above_air >= -camera.meters_per_dot and (x + y) % 2 == 0 {
          picture.plot(F64(x), F64(y), display.air_ink)
        }
      } else if has_star(x, y) {
        picture.plot(F64(x), F64(y), star)
      }
    }
  }
}

// The answer depends only on the place, so that the stars keep still.
fn has_star(x: Int, y: Int) -> Bool {
  var rng = random.new(u64((y << 20) + x))
  rng.below(500) == 0
}
