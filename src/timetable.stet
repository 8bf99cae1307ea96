// The table of timed instructions that the player edits.

pub type Seconds = Int where 1 <= it <= 999

// Degrees from straight up. 90 is level with the ground below, and more than that points down.
pub type Tilt = Int where 0 <= it <= 180

// Percent of full thrust.
pub type Throttle = Int where 0 <= it <= 100

// One stretch of the climb. It has a length and not a start time, so that nothing in a row can
// reach back into the one before it.
pub data Row { seconds: Seconds, tilt: Tilt, throttle: Throttle }

pub table Field | title: Str | low: Int | high: Int {
  seconds       | "Time"     | 1        | 999
  tilt          | "Tilt"     | 0        | 180
  throttle      | "Throttle" | 0        | 100
}

pub fn Row.get(self, field: Field) -> Int {
  match field {
    :seconds => @seconds
    :tilt => @tilt
    :throttle => @throttle
  }
}

// Returns none if the value is out of the field's range.
pub fn Row.changed(self, field: Field, value: Int) -> Row? {
  claim (result is not none) == (field.low <= value <= field.high)
  claim if result is some(row) {
    every other: Field {
      row.get(other) == if other == field { value } else { @get(other) }
    }
  }

  match field {
    :seconds => Row { ..self, seconds: try Seconds.of(value) }
    :tilt => Row { ..self, tilt: try Tilt.of(value) }
    :throttle => Row { ..self, throttle: try Throttle.of(value) }
  }
}

pub type RowLimit = Size where it >= 1

pub type Timetable { pub readonly rows: List<Row>, pub readonly max_rows: RowLimit }
  claim 1 <= @rows.size <= @max_rows
  claim every method { @max_rows == old @max_rows }

// Keeps as many of the first rows as fit.
pub fn Timetable.new(rows: [Row], max_rows: RowLimit) -> Timetable {
  require not rows.is_empty()

  claim result.max_rows == max_rows and result.rows == rows[..min(rows.size, max_rows)]

  Timetable { rows: rows.first_items(max_rows), max_rows }
}

pub type Refusal = out_of_range(Field) | full | too_short | last_row

pub fn Timetable.set(edit self, at: Size, field: Field, value: Int) {
  require at < @rows.size

  claim succeeds == (field.low <= value <= field.high)
  claim if succeeds { @rows[at].get(field) == value } else { @rows == old @rows }

  // No other cell changes, in this row or any other.
  claim @rows[..at] == (old @rows)[..at] and @rows[at + 1..] == (old @rows)[at + 1..]
  claim every other: Field {
    if other != field { @rows[at].get(other) == (old @rows)[at].get(other) }
  }

  @rows[at] = @rows[at].changed(field, value) else fail Refusal.out_of_range(field)
}

// Two halves have the whole row's settings and share its time evenly.
pub spec fn are_halves(first: Row, second: Row, whole: Row) -> Bool {
  first.tilt == second.tilt == whole.tilt
    and first.throttle == second.throttle == whole.throttle
    and first.seconds + second.seconds == whole.seconds
    and 0 <= first.seconds - second.seconds <= 1
}

// Adds a row below this one by cutting its time in two, so the flights stay as they were until the
// player edits one of the halves.
pub fn Timetable.split(edit self, at: Size) {
  require at < @rows.size

  claim succeeds == (old @rows.size < @max_rows and (old @rows)[at].seconds > 1)
  claim if succeeds { @rows.size == old @rows.size + 1 } else { @rows == old @rows }
  claim @rows[..at] == (old @rows)[..at]
  claim if succeeds {
    are_halves(@rows[at], @rows[at + 1], (old @rows)[at])
      and @rows[at + 2..] == (old @rows)[at + 1..]
  }

  // The table lasts as long as it did.
  claim @rows.sum(row => row.seconds) == (old @rows).sum(row => row.seconds)

  if @rows.size == @max_rows { fail Refusal.full }
  row = @rows[at]
  if row.seconds == 1 { fail Refusal.too_short }
  @rows[at].seconds = row.seconds.ceil_div(2)
  @rows.insert(at + 1, Row { ..row, seconds: row.seconds / 2 })
}

pub fn Timetable.delete(edit self, at: Size) {
  require at < @rows.size

  claim succeeds == (old @rows.size > 1)
  claim @rows == if succeeds { (old @rows)[..at] + (old @rows)[at + 1..] } else { old @rows }

  if @rows.size == 1 { fail Refusal.last_row }
  _ = @rows.remove(at)
}

// Returns the seconds from ignition to the start of this row.
pub fn start_time(rows: [Row], at: Size) -> Int { rows[..at].sum(row => row.seconds) }
