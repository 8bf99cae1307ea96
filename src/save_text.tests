import ./game { Action, Game }
import ./helpers { row, solution }

// This has every part of the form.
const sample = """
  One Table to Orbit
  Playing mission 2

  Mission 1
  Table
    50s 10° 90% | 60s 40° 80% | 120s 90° 0% | 50s 90° 60%
  Best
    50s 10° 90% | 60s 40° 80% | 120s 90° 0% | 50s 90° 59%
  Undo
    2s 0° 0%
    1s 0° 0%

  Mission 2
  Table
    999s 180° 100%
  Older steps were lost

  Mission 3
  Table
    3s 3° 3%

  Mission 4
  Table
    4s 4° 4%

  Mission 5
  Table
    5s 5° 5% | 6s 6° 6% | 7s 7° 7%

  End

  """

fn progress_in(text: Str) -> Progress { parse(text) else panic("it isn't empty") }

test "every part of the form is read, and written back the same" {
  progress = progress_in(sample)
  expect progress.mission is :cloud_atlas and write(progress) == sample
  first = progress.works[0]
  expect first.plan.rows[3] == row(50, 90, 60) and first.best?.rows[3] == row(50, 90, 59)
  expect first.past.map(plan => plan.rows) == [[row(1, 0, 0)], [row(2, 0, 0)]]
  expect progress.works.map(work => work.has_lost_steps) == [false, true, false, false, false]
}

test "an empty file has no progress" { expect parse("") is none }

test "any game is read back as it was written" (actions: [Action; 20]) {
  var progress = Game().progress()
  progress.works[0].plan = Timetable(solution(:storm_watch), 7)
  var game = Game.resume(progress)
  for action in actions { game.apply(action) }
  expect Game.resume(progress_in(write(game.progress()))).attempts == game.attempts
  expect parse(write(game.progress())) == game.progress()
}

test "any row is read back as it was written" (any_row: Row, mission: Mission) {
  var progress = Game().progress()
  progress.works[Int(mission)].plan = Timetable([any_row, any_row], mission.max_rows)
  expect parse(write(progress)) == progress
}

test "an editor's spaces, blank lines and line endings make no difference" {
  edited = each(
    sample.replace("\n", "\r\n"),
    sample.replace("\n", " \n\n\t"),
    sample.replace(" | ", "|"),
    "{sample.trim()}",
  )
  expect parse(edited) == parse(sample)
}

test "each kind of damage is refused, with its line" {
  (was, now, line_number, reason) = each(
    ("One Table", "Two Tables", 1, "expected \"One Table to Orbit\""),
    ("mission 2", "mission 6", 2, "expected \"Playing mission\" and a number from 1 to 5"),
    ("Mission 4", "Mission 3", 22, "expected \"Mission 4\""),
    ("Best", "Best 900 kg", 7, "expected \"Mission 2\""),
    ("59%", "58%", 8, "this best table doesn't win its mission"),
    ("59%", "101%", 8, "throttle goes from 0 to 100"),
    ("999s", "1000s", 15, "time goes from 1 to 999"),
    ("3s", "0s", 20, "time goes from 1 to 999"),
    ("180°", "181°", 15, "tilt goes from 0 to 180"),
    ("3°", "-3°", 20, bad_row),
    ("3°", "3", 20, bad_row),
    ("3%", "3% 3%", 20, bad_row),
    ("3%", "3% |", 20, bad_row),
    ("3%", "99999999999999999999999%", 20, bad_row),
    ("7%", "7% | 8s 8° 8%", 28, "this mission allows only 3 rows"),
    (
      "7%",
      "7%\nUndo\n" + "1s 1° 1% | ".repeat(3) + "1s 1° 1%",
      30,
      "this mission allows only 3 rows",
    ),
    ("1s 0°", "2s 0°", 11, "this undo step would change nothing"),
    ("4%", "4%\nUndo\n4s 4° 4%", 26, "this undo step would change nothing"),
    ("End", "", 28, "the file is cut short after this line"),
    ("End", "End\nEnd", 31, "expected nothing after \"End\""),
  )
  expect (parse(sample.replace(was, now)).map(_ => Damage { line_number: 0, reason: "" }) catch e {
    e
  }) == Damage { line_number, reason }
}

test "a best table has to win its own mission" {
  best = "Best\n50s 10° 90% | 60s 40° 80% | 120s 90° 0% | 50s 90° 59%"
  expect parse(sample.replace("4%", "4%\n{best}")) fails Damage { line_number: 26, .. }
}

test "a file that's cut short anywhere is damaged" {
  for size in 1..sample.trim().size { expect parse(sample.bytes[..size]) fails Damage { .. } }
}

test "bytes that aren't UTF-8 are damage" {
  latin1 = sample.bytes.replace("°", [0xb0])
  expect parse(latin1) fails Damage { line_number: 6, .. }
}

test "a file with any byte changed is refused, or gives just the tables that it has" (
  position: u16,
  byte: u8,
) {
  var contents = copy sample.bytes
  contents[position % contents.size] = byte
  progress = (parse(contents) catch _ { none }) else return
  for at, attempt in Game.resume(progress).attempts {
    expect attempt.work() == Work { ..progress.works[at], best: attempt.best?.plan }
  }
}
