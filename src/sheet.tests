import ./planet { Motion }

// Returns an amount with each number of digits, up to this one.
fn up_to(most: Int) -> List<Int> { List.filled_by("{most}".size, power => most / 10.pow(power)) }

// No rocket goes faster than 6,000 m/s, and no table lasts 7,000 s.
test "a row's figures stay whole and apart, however many digits each has" {
  (height, speed, stress) = (each(up_to(42_000_000)), each(up_to(6000)), each(up_to(200_000)))
  motion = Motion { height: F64(height), side_speed: F64(speed) }
  end = State { phase: :flying, motion, fuel_grams: 0 }
  var frame = Frame.new((rocket_width, 1))
  draw_leg(edit frame, 0, 0, Leg { tilt: 90, end, peak_stress: stress, track: [] })
  expect frame.text().words().list().join(" ")
    == "{thousands(height, :down)}→ {speed} {thousands(stress, :up)}"
}
