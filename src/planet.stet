// The planet, its air, and the orbits around it. It's small and doesn't spin, so that one stage can
// reach orbit in a few minutes. Lengths are in meters, and times are in seconds.

pub const radius = 700_000.0
pub const surface_gravity = 9.8

// There's no air at all from this height up.
pub const atmosphere_top = 70_000

const gravity_parameter = surface_gravity * radius * radius
const surface_density = 1.2
const scale_height = 6000.0

// Where something is and how fast it's going, in the plane of the launch.
pub data Motion {
  height: F64 = 0.0,
  angle: F64 = 0.0,  // around the planet from the pad, in radians
  up_speed: F64 = 0.0,
  side_speed: F64 = 0.0,
}

pub fn Motion.speed(self) -> F64 { (@up_speed * @up_speed + @side_speed * @side_speed).sqrt() }

pub fn gravity(height: F64) -> F64 { gravity_parameter / (radius + height).powi(2) }

// In kilograms per cubic meter.
pub fn air_density(height: F64) -> F64 {
  if height >= F64(atmosphere_top) { 0.0 } else { surface_density * (-height / scale_height).exp() }
}

// The extreme heights of an orbit. They're rounded outward, so rounding never flatters a flight.
pub data Orbit {
  lowest: Int,    // negative if the path meets the ground
  highest: Int?,  // none if it never comes back
}

// Returns the orbit that gravity alone would give from here on.
pub fn Motion.orbit(self) -> Orbit {
  distance = radius + @height
  momentum = distance * @side_speed
  semi_latus_rectum = momentum * momentum / gravity_parameter
  eccentricity =
    (semi_latus_rectum / distance - 1.0).hypot(momentum * @up_speed / gravity_parameter)
  nearest = semi_latus_rectum / (1.0 + eccentricity)

  // The far side comes from the energy, since a vertical climb has an eccentricity of 1 at any
  // speed.
  energy = @speed().powi(2) / 2.0 - gravity_parameter / distance
  farthest = -gravity_parameter / energy - nearest
  Orbit {
    lowest: (nearest - radius).floor().to_int() else panic("a motion is always finite"),
    highest: if energy < 0.0 { (farthest - radius).ceil().to_int() } else { none },
  }
}
