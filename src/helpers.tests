import ./mission { Mission }
import ./timetable { Row, Seconds, Throttle, Tilt }

pub fn row(seconds: Seconds, tilt: Tilt, throttle: Throttle) -> Row {
  Row { seconds, tilt, throttle }
}

// Returns a table that beats the mission's par.
pub fn solution(mission: Mission) -> List<Row> {
  match mission {
    :first_light => [
      row(28, 13, 100),
      row(34, 37, 87),
      row(27, 64, 91),
      row(35, 69, 39),
      row(47, 82, 20),
      row(85, 91, 6),
      row(7, 96, 96),
    ]
    :cloud_atlas => [
      row(28, 15, 100),
      row(32, 34, 83),
      row(54, 66, 80),
      row(11, 77, 97),
      row(126, 111, 0),
      row(136, 93, 7),
    ]
    :storm_watch => [
      row(60, 15, 83),
      row(29, 54, 97),
      row(66, 75, 54),
      row(237, 68, 0),
      row(53, 91, 13),
    ]
    :jet_stream => [row(67, 14, 86), row(69, 69, 81), row(182, 177, 0), row(213, 92, 4)]
    :the_eye => [row(74, 12, 91), row(56, 69, 81), row(274, 120, 5)]
  }
}
