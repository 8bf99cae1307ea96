import ./helpers { row, solution }
import ./planet { Motion }

// Returns a rocket at the lowest point of an orbit between these heights, in kilometers.
fn orbiting(lowest: F64, highest: F64) -> State {
  (near, far) = (700e3 + lowest * 1000.0, 700e3 + highest * 1000.0)
  side_speed = (2.0 * 4.802e12 * far / (near * (near + far))).sqrt()
  State { phase: :flying, motion: Motion { height: lowest * 1000.0, side_speed }, fuel_grams: 0 }
}

fn verdicts(mission: Mission, rows: [Row]) -> List<Verdict> {
  fleet = fly_all(rows)
  Rocket.all.map(rocket => mission.verdict(fleet.of(rocket).end()))
}

test "an orbit is judged to the meter" {
  expect Mission.first_light.verdict(orbiting(70.0005, 599.9995)) is :in_orbit
  expect Mission.first_light.verdict(orbiting(69.9995, 300.0)) is :falls_back
  expect Mission.first_light.verdict(orbiting(100.0, 600.0005)) is :too_high
  expect Mission.cloud_atlas.verdict(orbiting(119.9995, 300.0)) is :too_low
}

test "each way to fail has its own verdict" {
  expect verdicts(:first_light, [row(10, 0, 20)]).all(verdict => verdict is :never_left)
  expect verdicts(:first_light, [row(60, 45, 100)]).all(verdict => verdict is :broke_up)
  expect verdicts(:first_light, [row(3, 0, 100), row(60, 0, 0)]).all(verdict => verdict is :crashed)
  expect verdicts(:first_light, [row(100, 0, 100)]).all(verdict => verdict is :falls_back)
  expect verdicts(:first_light, [row(200, 0, 100)]).all(verdict => verdict is :escapes)
  expect verdicts(:first_light, solution(:first_light)[..6] + [row(99, 90, 100)])[1] is :escapes
}

test "a dive at escape speed isn't an escape" {
  motion = Motion { height: 100e3, up_speed: -2000.0, side_speed: 3000.0 }
  expect Mission.first_light.verdict(State { phase: :flying, motion, fuel_grams: 0 }) is :falls_back
}

test "an escape that ends in the air is judged by gravity alone" {
  // Escape speed at this height is 3,652 m/s, and the air would soon take more than the margin.
  motion = Motion { height: 20e3, up_speed: 100.0, side_speed: 3655.0 }
  expect Mission.first_light.verdict(State { phase: :flying, motion, fuel_grams: 0 }) is :escapes
}

test "every mission can be won above par, within its rows" {
  mission = each(Mission.all)
  rows = solution(mission)
  expect rows.size <= mission.max_rows
  expect mission.score(fly_all(rows)) is some(fuel) and fuel > mission.par
}

test "the score is the fuel left in the rocket that has least" {
  // These rows burn 126.4 s at full throttle, which is 7,584 of the light rocket's 7,960 kg.
  fleet = fly_all(solution(:the_eye))
  expect Rocket.all.map(rocket => fleet.of(rocket).end().fuel()) == [376, 416, 466]
  expect Mission.the_eye.score(fleet) == 376
}

test "a setting that saves one rocket can ruin another" {
  start: List<Row> = [row(50, 10, 90), row(60, 40, 80), row(110, 90, 0)]
  weak = start + [row(50, 90, 58)]
  strong = start + [row(50, 90, 63)]
  expect verdicts(:first_light, weak) == [:in_orbit, :in_orbit, :falls_back]
  expect verdicts(:first_light, strong) == [:too_high, :in_orbit, :in_orbit]
  expect Mission.first_light.score(fly_all(each(weak, strong))) is none
}

test "a rocket that's called in orbit stays between the limits when it's flown on for a lap" {
  (mission, rocket) = (each(Mission.all), each(Rocket.all))
  rows = solution(mission)
  laps = fly(rocket, rows + List.filled(3, row(999, 0, 0))).legs[rows.size..]
  for leg in laps {
    expect leg.peak_stress == 0
    expect leg.track.all(state => F64(mission.floor) <= state.motion.height <= F64(mission.ceiling))
  }
}
