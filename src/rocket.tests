// Returns the state after this many seconds, or as soon as the rocket is lost.
fn after(rocket: Rocket, start: State, seconds: Int, tilt: Tilt, throttle: Throttle) -> State {
  var state = start
  for _ in 0..seconds * ticks_per_second {
    if state.is_lost() { break }
    state = rocket.tick(state, nose_direction(tilt), throttle)
  }

  state
}

fn in_flight(motion: Motion, fuel_grams: Size = 0) -> State {
  State { phase: :flying, motion, fuel_grams }
}

test "the light rocket climbs fastest, and the underpowered one slowest" {
  heights = Rocket.all.map(rocket => after(rocket, rocket.on_pad(), 20, 0, 100).motion.height)
  expect heights[0] > heights[1] > heights[2] > 1500.0
}

test "a rocket that can't lift itself burns fuel on the pad" {
  expect after(:normal, Rocket.normal.on_pad(), 10, 0, 50) == State { fuel_grams: 7_700_000 }
  expect after(:normal, Rocket.normal.on_pad(), 10, 90, 100) == State { fuel_grams: 7_400_000 }
}

test "every percent of throttle burns its exact share" {
  (rocket, throttle) = (each(Rocket.all), each(0..=100))
  start = rocket.on_pad()
  burned = start.fuel_grams - after(rocket, start, 1, 0, throttle).fuel_grams
  expect burned * 100 == rocket.burn_rate * throttle
}

test "in empty space, a burn follows the rocket equation and stops with the fuel" {
  start = in_flight(Motion { height: 1e12 }, fuel_grams: 8_000_000)
  end = after(:normal, start, 200, 90, 100)
  expect end.fuel_grams == 0 and end.motion.side_speed.is_near(3000.0 * 5.0.ln(), 0.05)
}

test "coasting keeps the orbit that was predicted, for a whole lap" {
  start = in_flight(Motion { height: 100_000.0, side_speed: 2650.0 })
  end = after(:normal, start, each(700, 1400, 2800), 0, 0)
  expect (end.motion.orbit().lowest - 100_000).abs() <= 2
  expect end.motion.orbit().highest is some(top) and (top - 427_547).abs() <= 2
}

test "the same speed that's safe nose first breaks a rocket that's turned sideways" {
  motion = Motion { up_speed: 200.0 }
  expect air_stress(motion, nose_direction(0)) == 24_000
  expect air_stress(motion, nose_direction(90)) == 72_000
  expect after(:normal, in_flight(motion), 1, 0, 0).phase is :flying
  expect after(:normal, in_flight(motion), 1, 90, 0).phase is :broke_up
}

test "a rocket that comes down again crashes" {
  expect after(:normal, in_flight(Motion { height: 100.0 }), 4, 0, 0).phase is :flying
  expect after(:normal, in_flight(Motion { height: 100.0 }), 5, 0, 0).phase is :crashed
}

test "every rocket is pushed along every tilt, by its own thrust" {
  rocket = each(Rocket.all)
  start = in_flight(Motion { height: 1e12 }, fuel_grams: 1_000_000)
  mass = F64(rocket.empty_mass + 1000)
  burned = F64(rocket.burn_rate) / 1000.0
  gain = F64(rocket.thrust) / burned * (mass / (mass - burned)).ln()
  for tilt in 0..=180 {
    motion = after(rocket, start, 1, tilt, 100).motion
    expect motion.up_speed.is_near(gain * F64(tilt).to_radians().cos(), 0.001)
    expect motion.side_speed.is_near(gain * F64(tilt).to_radians().sin(), 0.001)
  }
}

test "air stress is rounded up, so a fraction over the limit is over it" {
  // These speeds give 39,999.99 and 40,000.02 Pa.
  expect air_stress(Motion { up_speed: 258.19885 }, nose_direction(0)) == 40_000
  expect air_stress(Motion { up_speed: 258.19895 }, nose_direction(0)) == 40_001
}
