import ./helpers { row, solution }

fn text_of(replay: Replay) -> Text {
  var frame = Frame.new((80, 23))
  replay.draw(edit frame)
  frame.text()
}

// Returns the number of frames that it took.
fn play_out(edit replay: Replay) -> Int {
  var frames = 0
  while not replay.is_over() {
    replay.advance()
    frames += 1
  }

  frames
}

test "the film shows the table's own figures as a row ends" {
  var replay = Replay(:first_light, [row(50, 10, 90), row(60, 40, 80)])
  for _ in 0..50 { replay.advance() }
  text = text_of(replay)
  expect text.contains("T+0:50  Row 2: tilt 40°, throttle 80%") and not text.contains("✗")
  expect text.contains("Normal           9.1 km    422 m/s")
}

test "the film shows each rocket's own flight, as every row ends" {
  rows = [row(50, 10, 90), row(60, 40, 80), row(110, 90, 0), row(50, 90, 60)]
  var replay = Replay(:first_light, rows)
  for at, instruction in rows {
    expect text_of(replay)
      .contains("Row {at + 1}: tilt {instruction.tilt}°, throttle {instruction.throttle}%")
    for _ in 0..instruction.seconds { replay.advance() }
    text = text_of(replay)
    for rocket in Rocket.all {
      end = flight.fly(rocket, rows).legs[at].end
      line =
        text.lines().first_where(each => each.starts_with(rocket.title)) else panic("it has a line")
      expect replay.now(rocket) == end
      expect line.contains(" {display.thousands(end.stress, :up)} kPa ")
      expect line.contains(" {end.motion.speed().to_fixed(0)} m/s ")
        and line.contains(" {end.fuel()} kg")
    }
  }
}

test "a win ends with three rockets apart in orbit" {
  var replay = Replay(:the_eye, solution(:the_eye))
  _ = play_out(edit replay)
  expect text_of(replay).count("●") == 3 and text_of(replay).count("✓ in orbit") == 3
}

test "the film stops when the last rocket is lost" {
  var replay = Replay(:first_light, [row(30, 0, 100), row(30, 90, 100)])
  expect play_out(edit replay) == 31
  expect text_of(replay).count("✗ breaks up") == 3
}

test "any table plays to its end within 25 seconds" (rows: [Row; 2]) {
  var replay = Replay(:first_light, solution(:the_eye)[..each(0, 3)] + rows)
  expect frame_time * play_out(edit replay) <= 25s
  expect text_of(replay).contains("T+")
}

test "when a table ends in thick air, the rockets climb on unharmed" {
  var replay = Replay(:first_light, [row(50, 10, 90)])
  for _ in 0..51 { replay.advance() }
  expect text_of(replay).contains("T+1:10  The table has ended")
  for rocket in Rocket.all {
    expect replay.now(rocket).phase is :flying and replay.now(rocket).motion.height > 13_000.0
  }
}
