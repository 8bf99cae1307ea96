import ./timetable { Row, Seconds, Throttle, Tilt }

pub fn row(seconds: Seconds, tilt: Tilt, throttle: Throttle) -> Row {
  Row { seconds, tilt, throttle }
}
