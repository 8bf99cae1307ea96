import ./helpers { row }
import ./timetable { Timetable }

const ascent = [row(50, 10, 90), row(60, 40, 80), row(110, 90, 0), row(50, 90, 60)]

test "a whole ascent agrees with a plain simulation in x and y, with much shorter steps" {
  vehicle = each(Rocket.all)
  var x = 0.0, y = 700e3, vx = 0.0, vy = 0.0, mass = F64(vehicle.empty_mass + vehicle.full_tank)
  flight = fly(vehicle, ascent)
  for at, instruction in ascent {
    share = F64(instruction.throttle) / 100.0
    for _ in 0..instruction.seconds * 500 {
      distance = x.hypot(y)
      heading = x.atan2(y) + F64(instruction.tilt).to_radians()
      density = if distance < 770e3 { 1.2 * ((700e3 - distance) / 6000.0).exp() } else { 0.0 }
      drag = 0.3 * density * vx.hypot(vy) / mass
      push = F64(vehicle.thrust) * share / mass
      pull = 4.802e12 / distance.powi(3)
      vx += (push * heading.sin() - drag * vx - pull * x) / 500.0
      vy += (push * heading.cos() - drag * vy - pull * y) / 500.0
      x += vx / 500.0
      y += vy / 500.0
      mass -= F64(vehicle.burn_rate) * share / 1000.0 / 500.0
    }

    end = flight.legs[at].end
    expect end.motion.height.is_near(x.hypot(y) - 700e3, 20.0)
    expect end.motion.angle.is_near(x.atan2(y), 0.0001)
    expect end.motion.speed().is_near(vx.hypot(vy), 0.2)
    expect F64(end.fuel()).is_near(mass - F64(vehicle.empty_mass), 1.01)
  }
}

test "a leg reports its worst stress, and not its last" {
  leg = fly(:normal, ascent).legs[1]
  expect leg.track.size == 60 and leg.track.all(state => state.stress <= leg.peak_stress)
  expect leg.peak_stress > 35_000 and leg.end.stress < 5000
}

test "a rocket that breaks up flies no further" {
  flight = fly(:normal, [row(30, 0, 100), row(30, 90, 100), row(30, 0, 100)])
  expect flight.legs.map(leg => leg.track.size) == [30, 1, 0]
  expect flight.end().phase is :broke_up
}

test "editing a row leaves every earlier second alone" (vehicle: Rocket, edited: Row) {
  at = each(0..4)
  var rows: List<Row> = ascent
  rows[at] = edited
  before = timetable.start_time(rows, at)
  expect fly(vehicle, rows).track()[..before] == fly(vehicle, ascent).track()[..before]
}

test "splitting a row changes no flight" {
  (vehicle, at) = (each(Rocket.all), each(0..4))
  var plan = Timetable(ascent, 5)
  plan.split(at)
  expect fly(vehicle, plan.rows).track() == fly(vehicle, ascent).track()
}

test "no table makes a flight's numbers blow up" (vehicle: Rocket, ending: [Row; 3]) {
  flight = fly(vehicle, ascent[..each(0..=4)] + ending)
  expect flight.track().all(state => state.motion.speed() < 6000.0)
  expect F64(flight.end().motion.orbit().lowest) <= flight.end().motion.height + 0.001
}

test "after the table, a rocket coasts on or falls back" {
  expect fly(:normal, ascent).coast().size == coast_seconds
  expect fly(:normal, ascent[..3]).coast().last() is some(end) and end.is_lost()
  expect fly(:normal, [row(1, 0, 0)]).coast().is_empty()
}
