// The three rockets, and how one of them moves for a single tick.
import ./planet { Motion }
import ./timetable { Throttle, Tilt }

// Masses are in kilograms, and thrust is in newtons. The burn rate is in grams a second, at full
// throttle.
pub table Rocket | title: Str     | empty_mass: Int | full_tank: Size | thrust: Int | burn_rate: Size {
  light          | "Light"        | 1970            | 7960            | 180_000     | 60_000
  normal         | "Normal"       | 2000            | 8000            | 180_000     | 60_000
  underpowered   | "Underpowered" | 2000            | 8000            | 177_000     | 59_600
}

pub const ticks_per_second = 4
const tick_seconds = 1.0 / F64(ticks_per_second)

// A rocket breaks up under more air stress than this many pascals.
pub const max_stress = 40_000

// The drag coefficient times the cross-section, in square meters.
const drag_area = 0.6

// How much more it hurts when the air meets the rocket's side than its nose.
const side_stress_factor = 2.0

pub type Phase = on_pad | flying | broke_up | crashed

pub data State {
  phase: Phase = :on_pad,
  motion: Motion = Motion {},
  fuel_grams: Size,
  stress: Int = 0,  // in pascals
}

pub fn Rocket.on_pad(self) -> State { State { fuel_grams: @full_tank * 1000 } }

pub fn State.is_lost(self) -> Bool { @phase is :broke_up | :crashed }

// In whole kilograms.
pub fn State.fuel(self) -> Size { @fuel_grams / 1000 }

// A direction or a force, in the frame of the ground below the rocket.
pub data Vector { up: F64, side: F64 }

pub fn nose_direction(tilt: Tilt) -> Vector {
  angle = F64(tilt).to_radians()
  Vector { up: angle.cos(), side: angle.sin() }
}

// Returns the state one tick later.
pub fn Rocket.tick(self, state: State, nose: Vector, throttle: Throttle) -> State {
  require not state.is_lost()

  // It burns exactly the throttle's share of a quarter second's fuel, while there's any left.
  claim result.fuel_grams * 400 == max(state.fuel_grams * 400 - @burn_rate * throttle, 0)
  claim (result.phase is :broke_up) == (result.stress > 40_000)

  full_burn = @burn_rate / ticks_per_second
  burned = min(full_burn * throttle / 100, state.fuel_grams)
  fuel_grams = state.fuel_grams - burned
  mass = F64(@empty_mass) + (F64(fuel_grams) + F64(burned) / 2.0) / 1000.0
  force = F64(@thrust) * F64(burned) / F64(full_burn)
  thrust = Vector { up: force * nose.up, side: force * nose.side }

  // The clamps hold the rocket until the engine can lift it.
  if state.phase is :on_pad and thrust.up <= mass * planet.surface_gravity {
    return State { fuel_grams }
  }

  motion = next_motion(state.motion, thrust, mass)
  stress = air_stress(motion, nose)
  phase: Phase = if stress > max_stress {
    :broke_up
  } else if motion.height < 0.0 {
    :crashed
  } else {
    :flying
  }

  State { phase, motion, fuel_grams, stress }
}

// Integrates one tick by the midpoint method.
fn next_motion(start: Motion, thrust: Vector, mass: F64) -> Motion {
  middle = advanced(start, rate_of_change(start, thrust, mass), tick_seconds / 2.0)
  advanced(start, rate_of_change(middle, thrust, mass), tick_seconds)
}

// Returns how fast each field of the motion is changing.
fn rate_of_change(motion: Motion, thrust: Vector, mass: F64) -> Motion {
  Motion { height, up_speed, side_speed, .. } = motion
  turn_rate = side_speed / (planet.radius + height)
  drag = planet.air_density(height) * motion.speed() * drag_area / 2.0
  Motion {
    height: up_speed,
    angle: turn_rate,
    up_speed: (thrust.up - drag * up_speed) / mass
      + side_speed * turn_rate
      - planet.gravity(height),
    side_speed: (thrust.side - drag * side_speed) / mass - up_speed * turn_rate,
  }
}

fn advanced(start: Motion, rate: Motion, seconds: F64) -> Motion {
  Motion {
    height: start.height + rate.height * seconds,
    angle: start.angle + rate.angle * seconds,
    up_speed: start.up_speed + rate.up_speed * seconds,
    side_speed: start.side_speed + rate.side_speed * seconds,
  }
}

// Returns the dynamic pressure, which is up to tripled if the nose points across the airflow.
fn air_stress(motion: Motion, nose: Vector) -> Int {
  speed = motion.speed()
  crosswind = (motion.up_speed * nose.side - motion.side_speed * nose.up).abs()
  stress =
    planet.air_density(motion.height) * speed * (speed + side_stress_factor * crosswind) / 2.0
  stress.ceil().to_int() else panic("a motion is always finite")
}
