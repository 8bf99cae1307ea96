// Writes a game's progress as text that the player can edit, and reads it back. README.md gives the
// form.
import ./attempt { Work, score_of }
import ./game { Progress }
import ./mission { Mission }
import ./summary { on_one_line }
import ./timetable { Field, Row, Timetable }

const first_line = "One Table to Orbit"
const lost_steps_line = "Older steps were lost"

// A file that's cut short is told by not having this.
const last_line = "End"

fn playing_line(mission: Mission) -> Text { "Playing mission {Int(mission) + 1}" }

fn mission_line(mission: Mission) -> Text { "Mission {Int(mission) + 1}" }

pub fn write(progress: Progress) -> Text {
  var lines: List<Text> = [first_line, playing_line(progress.mission), ""]
  for mission in Mission.all {
    work = progress.works[Int(mission)]
    lines.append([mission_line(mission), "Table", on_one_line(work.plan.rows)])
    if work.best is some(best) { lines.append(["Best", on_one_line(best.rows)]) }
    if not work.past.is_empty() { lines.push("Undo") }
    for _, earlier in reverse work.past { lines.push(on_one_line(earlier.rows)) }
    if work.has_lost_steps { lines.push(lost_steps_line) }
    lines.push("")
  }

  lines.join("\n") + "\n{last_line}\n"
}

pub data Damage { line_number: Int, reason: Text }

// Returns none for an empty file.
pub fn parse(contents: [u8]) -> Progress? {
  if contents.is_empty() { return none }

  var reader = Reader(contents)
  reader.expect_line(first_line)
  playing = reader.next()
  mission = Mission.all.first_where(each => playing_line(each) == playing)
    else fail reader.damage("expected \"Playing mission\" and a number from 1 to 5")
  var works = List<Work>()
  for each in Mission.all { works.push(reader.work(each)) }
  reader.expect_line(last_line)
  if reader.peek() is not none {
    _ = reader.next()
    fail reader.damage("expected nothing after \"{last_line}\"")
  }

  Progress { mission, works }
}

data Line { number: Int, text: Text }

// Blank lines, and the spaces around a line, don't count.
type Reader { unread: Deque<Line>, line_number: Int = 1 }

fn Reader.new(contents: [u8]) -> Reader {
  // Bytes that aren't UTF-8 become a character that no line may have.
  text = contents.utf8_lossy()
  var unread = Deque<Line>()
  for at, line in text.lines() {
    if not line.is_blank() { unread.push_back(Line { number: at + 1, text: line.trim() }) }
  }

  Reader { unread }
}

// Blames the line that was read last.
fn Reader.damage(self, reason: Str) -> Damage { Damage { line_number: @line_number, reason } }

fn Reader.peek(self) -> Str? { @unread.first()?.text }

fn Reader.next(edit self) -> Text {
  line = @unread.pop_front() else fail @damage("the file is cut short after this line")
  @line_number = line.number
  line.text
}

fn Reader.expect_line(edit self, text: Str) {
  if @next() != text { fail @damage("expected \"{text}\"") }
}

// Reads the next line only if it's this one.
fn Reader.accept_line(edit self, text: Str) -> Bool { @peek() == text and @next() == text }

fn Reader.work(edit self, mission: Mission) -> Work {
  claim if succeeds { result.is_sound(mission) }
  claim if succeeds and result.best is some(best) { score_of(mission, best.rows) is not none }

  @expect_line(mission_line(mission))
  @expect_line("Table")
  plan = @plan(mission)
  best: Timetable? = if @accept_line("Best") { @winning_plan(mission) } else { none }
  past: List<Timetable> = if @accept_line("Undo") { @steps(mission, plan) } else { [] }
  Work { plan, best, past, has_lost_steps: @accept_line(lost_steps_line) }
}

fn Reader.winning_plan(edit self, mission: Mission) -> Timetable {
  claim if succeeds {
    result.max_rows == mission.max_rows and score_of(mission, result.rows) is not none
  }

  plan = @plan(mission)
  if score_of(mission, plan.rows) is none {
    fail @damage("this best table doesn't win its mission")
  }

  plan
}

// The file has the latest step first, and this returns the oldest first.
fn Reader.steps(edit self, mission: Mission, current: Timetable) -> List<Timetable> {
  claim if succeeds {
    every step in result { step.max_rows == mission.max_rows }
  }

  claim if succeeds { result.last() != current }
  claim if succeeds {
    every at in 1..result.size { result[at - 1] != result[at] }
  }

  var steps = List<Timetable>()
  while @peek()?.get(0) is some('0'..='9') {
    step = @plan(mission)
    if step == (steps.last() else current) { fail @damage("this undo step would change nothing") }
    steps.push(step)
  }

  steps.reverse()
  steps
}

fn Reader.plan(edit self, mission: Mission) -> Timetable {
  claim if succeeds { result.max_rows == mission.max_rows }

  line = @next()
  var rows = List<Row>()
  for text in line.split('|') { rows.push(@row(text)) }
  if rows.size > mission.max_rows {
    fail @damage("this mission allows only {mission.max_rows} rows")
  }

  Timetable(rows, mission.max_rows)
}

const bad_row = "expected a table, such as 50s 10° 92% | 60s 40° 80%"

fn Reader.row(self, text: Str) -> Row {
  [seconds, tilt, throttle] = text.words().list() else fail @damage(bad_row)
  Row {
    seconds: @cell(seconds, :seconds, "s"),
    tilt: @cell(tilt, :tilt, "°"),
    throttle: @cell(throttle, :throttle, "%"),
  }
}

fn Reader.cell(self, text: Str, field: Field, unit: Str) -> Int {
  claim if succeeds { field.low <= result <= field.high }

  number = text.strip_suffix(unit)?.parse_digits(10) else fail @damage(bad_row)
  if not (field.low <= number <= field.high) {
    fail @damage("{field.title.lower_ascii()} goes from {field.low} to {field.high}")
  }

  Int(number)
}
