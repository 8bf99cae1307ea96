// What's printed when the game ends.
import ./attempt { Attempt }
import ./timetable { Row }

// Lists each best table, and any other that the player was working on.
pub fn summarize(attempts: [Attempt]) -> List<Text> {
  var lines = List<Text>()
  for attempt in attempts {
    mission = attempt.mission
    name = "Mission {Int(mission) + 1}, {mission.title}"
    if attempt.best is some(best) {
      lines.push("{name}: {best.fuel} kg left (par {mission.par})")
      lines.push(on_one_line(best.plan.rows))
    }

    if attempt.is_edited() and attempt.best?.plan != attempt.plan {
      lines.push("{name}: in progress")
      lines.push(on_one_line(attempt.plan.rows))
    }
  }

  lines
}

pub fn on_one_line(rows: [Row]) -> Text {
  "  " + rows.map(row => "{row.seconds}s {row.tilt}° {row.throttle}%").join(" | ")
}
