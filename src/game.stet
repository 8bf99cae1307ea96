// The whole game's state, and what each action does to it. This knows nothing about the screen.
import ./attempt { Attempt }
import ./mission { Mission }
import ./timetable { Field, Refusal, Row, Timetable }

const max_digits = 3

pub type Digit = Int where 0 <= it <= 9

pub type Action =
  | move(rows: i8, fields: i8)
  | nudge(i8)
  | digit(Digit)
  | backspace
  | enter
  | cancel
  | split
  | delete
  | undo
  | restore_best
  | next_mission
  | previous_mission

pub type Game {
  // One for each mission, in order.
  pub readonly attempts: List<Attempt>,
  pub readonly mission: Mission = :first_light,
  // The selected cell.
  pub readonly row: Size = 0,
  pub readonly field: Field = :seconds,
  // A number that's being typed into that cell, and isn't in the table yet.
  pub readonly typed: Text = "",
  // Why the last action did nothing, if the player may wonder.
  pub readonly notice: Text = "",
  // A run of nudges to one cell is undone all at once.
  is_nudging: Bool = false,
}

pub fn Game.new() -> Game { Game { attempts: Mission.all.map(each => Attempt(each)) } }

pub fn Game.attempt(self) -> read Attempt { @attempts[Int(@mission)] }

pub fn Game.rows(self) -> [Row] { @attempt().plan.rows }

pub fn Game.apply(edit self, action: Action) {
  @notice.clear()
  if action is not :nudge(_) { @is_nudging = false }

  // Going on to anything else enters the number that was typed.
  if action is not :digit(_) | :backspace | :cancel { @enter_typed() }

  match action {
    :move(rows, fields) => @move(rows, fields)
    :nudge(amount) => @nudge(amount)
    :digit(digit) => if @typed.size < max_digits { @typed.add_int(digit) }
    :backspace => _ = @typed.pop()
    :enter => {}
    :cancel => @typed.clear()
    :split => if @change_table((edit plan, at) => plan.split(at)) { @row += 1 }
    :delete => _ = @change_table((edit plan, at) => plan.delete(at))
    :undo => if not @attempts[Int(@mission)].undo() { @notice = "There's nothing to undo." }
    :restore_best => @restore_best()
    :next_mission => @go_to_next_mission()
    :previous_mission => @mission = Mission.all[max(Int(@mission) - 1, 0)]
  }

  @row = min(@row, @rows().size - 1)
}

// The selection stops at the table's edges.
fn Game.move(edit self, rows: Int, fields: Int) {
  @row = (@row + rows).clamp(0, @rows().size - 1)
  @field = Field.all[(Int(@field) + fields).clamp(0, Field.all.size - 1)]
}

// A nudge stops at the end of the field's range.
fn Game.nudge(edit self, amount: Int) {
  field = @field
  value = (@rows()[@row].get(field) + amount).clamp(field.low, field.high)
  if @change_table((edit plan, at) => plan.set(at, field, value)) { @is_nudging = true }
}

fn Game.enter_typed(edit self) {
  value = replace(edit @typed, "").to_int() else return
  field = @field
  _ = @change_table((edit plan, at) => plan.set(at, field, value))
}

fn Game.restore_best(edit self) {
  best = @attempt().best else {
    @notice = "No table has won this mission yet."
    return
  }

  _ = @change_table((edit plan, _) => plan = best.plan)
}

// Makes a change, which is given the selected row, and returns whether the table is now different.
fn Game.change_table(edit self, change: fn(edit Timetable, Size) fails Refusal) -> Bool {
  var plan = copy @attempt().plan
  change(edit plan, @row) catch refusal {
    @notice = explain(refusal, plan)
    return false
  }

  edit current = @attempts[Int(@mission)]
  if plan == current.plan { return false }
  if not @is_nudging { current.checkpoint() }
  current.set_rows(plan.rows)
  true
}

fn explain(refusal: Refusal, plan: Timetable) -> Text {
  match refusal {
    :out_of_range(field) => "{field.title} goes from {field.low} to {field.high}."
    :full => "This mission allows only {plan.max_rows} rows."
    :last_row => "The table needs at least one row."
  }
}

// A mission that the player hasn't worked on starts from the table of the one before it.
fn Game.go_to_next_mission(edit self) {
  next = Mission.all.get(Int(@mission) + 1) else return
  rows = copy @rows()
  @mission = next
  edit current = @attempts[Int(next)]
  if current.is_edited() { return }

  current.set_rows(rows)
  if rows.size > next.max_rows {
    @notice = "Your table was cut to its first {next.max_rows} rows."
  }
}
