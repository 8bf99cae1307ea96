import ./mission { Mission }
import ./timetable { Row, Seconds, Throttle, Tilt }

pub fn row(seconds: Seconds, tilt: Tilt, throttle: Throttle) -> Row {
  Row { seconds, tilt, throttle }
}

pub const opening: List<Row> = [row(50, 10, 92), row(60, 40, 80), row(120, 90, 0), row(50, 90, 55)]

// Returns a table that beats the mission's par.
pub fn solution(mission: Mission) -> List<Row> {
  match mission {
    :first_light => [
      row(28, 13, 100),
      row(34, 37, 87),
      row(27, 64, 91),
      row(35, 69, 39),
      row(47, 82, 20),
      row(85, 91, 6),
      row(7, 96, 96),
    ]
    :cloud_atlas => [
      row(32, 11, 100),
      row(26, 31, 71),
      row(56, 70, 99),
      row(43, 87, 17),
      row(282, 90, 0),
      row(6, 87, 94),
    ]
    :storm_watch => [
      row(32, 11, 93),
      row(41, 41, 87),
      row(58, 65, 76),
      row(213, 90, 0),
      row(65, 92, 16),
    ]
    :jet_stream => [row(67, 14, 86), row(69, 69, 81), row(182, 177, 0), row(213, 92, 4)]
    :the_eye => [row(74, 12, 91), row(56, 69, 81), row(274, 120, 5)]
  }
}
