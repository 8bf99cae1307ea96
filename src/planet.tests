fn is_about(orbit: Orbit, lowest: Int, highest: Int) -> Bool {
  (orbit.lowest - lowest).abs() <= 1 and orbit.highest is some(top) and (top - highest).abs() <= 1
}

test "the air thins with height, and ends at the top of the atmosphere" {
  expect air_density(0.0) == 1.2
  expect air_density(6000.0).is_near(0.4415, 0.0001)
  expect air_density(69_999.0) > 0.0 and air_density(70_000.0) == 0.0
}

test "circular speed gives a circular orbit" {
  expect is_about(Motion { height: 100_000.0, side_speed: 2450.0 }.orbit(), 100_000, 100_000)
}

test "an ellipse is the same from its lowest point, its highest point and in between" {
  // By the vis-viva equation, for an orbit 800 km by 1,200 km from the planet's center.
  distance = each(800e3, 900e3, 1100e3, 1200e3)
  speed_squared = 4.802e12 * (2.0 / distance - 1.0 / 1000e3)
  side_speed = (4.802e12 * 960e3).sqrt() / distance
  up_speed = each(1.0, -1.0) * (speed_squared - side_speed * side_speed).abs().sqrt()
  motion = Motion { height: distance - 700e3, up_speed, side_speed }
  expect is_about(motion.orbit(), 100_000, 500_000)
}

test "a vertical climb is no orbit, however high it goes" {
  expect is_about(Motion { height: 100_000.0, up_speed: 2450.0 }.orbit(), -700_000, 900_000)
  expect is_about(Motion {}.orbit(), -700_000, 0)
}

test "above escape speed there's no highest point" {
  expect Motion { height: 100_000.0, side_speed: 3464.0 }.orbit().highest is not none
  expect Motion { height: 100_000.0, side_speed: 3465.0 }.orbit().highest is none
}
