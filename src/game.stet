// The whole game's state, and what each action does to it. This knows nothing about the screen.
import parallel
import ./attempt { Attempt, Work }
import ./flight { fly, later_rows_change_nothing_earlier }
import ./mission { Mission }
import ./rocket { Rocket }
import ./timetable { Field, Refusal, Row, Timetable }

// This is one more than any cell takes, so a number that's cut short here is still refused.
const max_digits = 4

const question = "Press r again to start this mission over."

pub type Digit = Int where 0 <= it <= 9

pub type Action =
  | move(rows: i8, fields: i8)
  | nudge(i8)
  | digit(Digit)
  | backspace
  | enter
  | cancel
  | split
  | delete
  | undo
  | restore_best
  | next_mission
  | previous_mission
  | start_over

pub type Game {
  // One for each mission, in order.
  pub readonly attempts: List<Attempt>,
  pub readonly mission: Mission = :first_light,
  // The selected cell.
  pub readonly row: Size = 0,
  pub readonly field: Field = :seconds,
  // A number that's being typed into that cell, and isn't in the table yet.
  pub readonly typed: Text = "",
  // What the player should know about the last action, such as why it did nothing.
  pub readonly notice: Text = "",
  // The last action asked whether to start this mission over.
  pub readonly is_asking: Bool = false,
  // The last edit is a run of nudges to the selected cell, and another nudge would be part of it.
  is_nudging: Bool = false,
}
  // Each attempt is judged by its own mission's limits.
  claim @attempts.size == 5 and every each: Mission { @attempts[Int(each)].mission == each }
  // The selected row is in the table.
  claim @row < @attempts[Int(@mission)].plan.rows.size
  // All that can be undone is a real change.
  claim every attempt in @attempts { attempt.has_no_idle_undo() }
  // Typing withdraws the question, and ends a run of nudges.
  claim if @is_asking or @is_nudging { @typed.is_empty() }
  claim every method { keeps_best_scores(old @attempts, @attempts) }

// No mission's best score is lost or goes down.
pub spec fn keeps_best_scores(before: [Attempt], after: [Attempt]) -> Bool {
  after.size == before.size and every at in 0..before.size {
    if before[at].best is some(was) { after[at].best is some(now) and now.fuel >= was.fuel }
  }
}

pub fn Game.new() -> Game { Game { attempts: Mission.all.map(each => Attempt(each)) } }

// What's saved of a game: the mission being played, and the work on each mission, in order.
pub data Progress { mission: Mission, works: List<Work> } where works.size == 5

pub fn Game.progress(self) -> Progress {
  Progress { mission: @mission, works: @attempts.map(attempt => attempt.work()) }
}

pub fn Game.resume(progress: Progress) -> Game {
  claim result.mission == progress.mission
  claim result.row == 0 and result.field is :seconds
  claim result.typed.is_empty() and not result.is_nudging and not result.is_asking
  claim every each: Mission {
    result.attempts[Int(each)] == Attempt.resume(each, progress.works[Int(each)])
  }

  // There may be a thousand tables to fly.
  attempts = parallel.map(Mission.all, each => Attempt.resume(each, progress.works[Int(each)]))
  Game { attempts, mission: progress.mission }
}

pub proof fn a_restart_gives_back_my_game(left: Game, each: Mission) {
  claim if Game.resume(left.progress()) returns resumed {
    resumed.mission == left.mission
      and resumed.attempts[Int(each)].picks_up(left.attempts[Int(each)])
  }

  attempt.resuming_loses_nothing(left.attempts[Int(each)])
}

pub fn Game.attempt(self) -> read Attempt { @attempts[Int(@mission)] }

pub fn Game.rows(self) -> [Row] {
  claim result == @attempts[Int(@mission)].plan.rows
  claim result.size <= @mission.max_rows

  @attempt().plan.rows
}

// The table as I see it, with the number that I've typed in its cell if it's in range there.
pub spec fn rows_as_typed(game: Game) -> [Row] {
  rows = game.attempts[Int(game.mission)].plan.rows
  value = game.typed.to_int() else return rows
  changed = rows[game.row].changed(game.field, value) else return rows
  rows[..game.row] + [changed] + rows[game.row + 1..]
}

// The number that I've typed is out of its cell's range.
pub spec fn has_bad_number(game: Game) -> Bool {
  game.typed.to_int() is some(value) and not (game.field.low <= value <= game.field.high)
}

// Returns false if a number has been typed that its cell would refuse.
pub fn Game.can_enter(self) -> Bool {
  claim result == not has_bad_number(self)

  value = @typed.to_int() else return true
  @rows()[@row].changed(@field, value) is not none
}

// It's the same mission, and no other mission's attempt has changed.
spec fn stays_in_mission(before: Game, after: Game) -> Bool {
  after.mission == before.mission and every other: Mission {
    other == before.mission or after.attempts[Int(other)] == before.attempts[Int(other)]
  }
}

pub spec fn replaces_table(action: Action) -> Bool {
  action is :undo | :restore_best | :next_mission | :previous_mission
}

// A nudge changes just one cell, and stops at the end of its range.
pub spec fn is_nudged(was: [Row], now: [Row], at: Size, field: Field, amount: Int) -> Bool {
  value = (was[at].get(field) + amount).clamp(field.low, field.high)
  was[at].changed(field, value) is some(row) and now == was[..at] + [row] + was[at + 1..]
}

// A split halves just one row, unless the table is full or the row lasts only a second.
pub spec fn is_split(was: [Row], now: [Row], at: Size, max_rows: Size) -> Bool {
  if was.size == max_rows or was[at].seconds == 1 { return now == was }
  now.size == was.size + 1
    and now[..at] == was[..at]
    and now[at + 2..] == was[at + 1..]
    and timetable.are_halves(now[at], now[at + 1], was[at])
}

// A deletion removes just one row, unless it's the only one.
pub spec fn is_deleted(was: [Row], now: [Row], at: Size) -> Bool {
  now == if was.size == 1 { was } else { was[..at] + was[at + 1..] }
}

pub fn Game.apply(edit self, action: Action) {
  // An edit changes no row above the selected one, and no rocket's flight through those rows.
  spec was = old @rows()
  spec above = old @row
  spec starts_over = action is :start_over and old @is_asking
  spec is_replaced = replaces_table(action) or starts_over
  claim is_replaced or @mission == old @mission and @rows()[..above] == was[..above]
  claim every rocket: Rocket {
    if not is_replaced and fly(rocket, was) returns before {
      if fly(rocket, @rows()) returns after {
        every at in 0..above { identical(after.legs[at], before.legs[at]) }
      }
    }
  } by {
    later_rows_change_nothing_earlier(rocket, was, @rows(), above)
  }

  // Typing changes no table, and any other action leaves no number half typed.
  claim if action is :digit(_) | :backspace | :cancel {
    @attempts == old @attempts
  } else {
    @typed.is_empty()
  }

  // A refused number costs me no table, undo or best score, and leaves me in the same mission and
  // cell, unless I chose another cell.
  spec is_refused = has_bad_number(old self)
  claim if is_refused { @attempts == old @attempts and @mission == old @mission }
  claim if is_refused and action is not :move(_, _) { @row == old @row and @field == old @field }

  // Each edit is made to the table as I typed it, and changing missions leaves that table behind.
  spec seen = rows_as_typed(old self)
  claim if action is :enter | :move(_, _) { @rows() == seen }
  claim if not is_refused and action is :nudge(amount) {
    is_nudged(seen, @rows(), old @row, old @field, amount)
  }

  claim if not is_refused and action is :split {
    is_split(seen, @rows(), old @row, @mission.max_rows)
  }

  claim if not is_refused and action is :delete { is_deleted(seen, @rows(), old @row) }
  claim if action is :next_mission | :previous_mission {
    @attempts[Int(old @mission)].plan.rows == seen
  }

  claim if not is_refused and action is :restore_best and @attempt().best is some(best) {
    @rows() == best.plan.rows
  }

  // Adding a row never changes how any rocket's flight ends.
  claim every rocket: Rocket {
    if action is :split and fly(rocket, seen) returns before {
      if fly(rocket, @rows()) returns after { identical(after.end(), before.end()) }
    }
  } by {
    if action is :split and @rows() != seen {
      flight.splitting_changes_no_flight(rocket, seen, @rows(), above, seen.size - 1)
    }
  }

  // An undo changes the table exactly when there's an edit to undo, counting the typed number.
  claim if not is_refused and action is :undo {
    (@rows() != seen) == (seen != was or old @attempt().can_undo())
  }

  // The first request to start over only enters my number and asks, and anything else withdraws it.
  claim @is_asking == (action is :start_over and not old @is_asking and not is_refused)
  claim if @is_asking { @rows() == seen and @notice == question }

  // The second leaves this mission as in a new game, and changes no other.
  claim if starts_over { @attempt().is_fresh() and @row == 0 and @field is :seconds }
  claim if action is :start_over { stays_in_mission(old self, self) }

  // Nothing else costs any mission more than its last undo step, or forgets that it lost some.
  claim every each: Mission {
    starts_over or @attempts[Int(each)].keeps_history((old @attempts)[Int(each)])
  }

  // My work on other missions is left alone. Only one with no edits takes the table along.
  claim every other: Mission {
    kept = (old @attempts)[Int(other)]
    other == old @mission
      or @attempts[Int(other)] == kept
      or action is :next_mission and other == @mission and not kept.is_edited()
  }

  // The notice and the question last for one action, and a run of nudges until any other.
  @notice.clear()
  was_asking = replace(edit @is_asking, false)
  if action is not :nudge(_) { @is_nudging = false }

  // Going on to anything else enters the number that was typed. If that's refused, only a move goes
  // ahead, so that the next number lands in the cell that it's meant for.
  if action is not :digit(_) | :backspace | :cancel {
    goes_ahead = @can_enter() or action is :move(_, _)
    @enter_typed()
    if not goes_ahead { return }
  }

  match action {
    :move(rows, fields) => @move(rows, fields)
    :nudge(amount) => @nudge(amount)
    :digit(digit) => {
      if @typed == "0" { @typed.clear() }
      if @typed.size < max_digits { @typed.add_int(digit) }
    }
    :backspace => _ = @typed.pop()
    :enter => {}
    :cancel => @typed.clear()
    :split => @split()
    :delete => @delete()
    :undo => @undo()
    :restore_best => @restore_best()
    :next_mission => @go_to_next_mission()
    :previous_mission => @go_to(Mission.all[max(Int(@mission) - 1, 0)])
    :start_over => if was_asking { @start_over() } else { @ask_to_start_over() }
  }
}

// The selection stops at the table's edges.
fn Game.move(edit self, rows: Int, fields: Int) {
  @row = (@row + rows).clamp(0, @rows().size - 1)
  @field = Field.all[(Int(@field) + fields).clamp(0, Field.all.size - 1)]
}

fn Game.nudge(edit self, amount: Int) {
  proved require @typed.is_empty()

  claim stays_in_mission(old self, self) and @typed == old @typed
  claim is_nudged(old @rows(), @rows(), old @row, old @field, amount)

  var plan = copy @attempt().plan
  value = (plan.rows[@row].get(@field) + amount).clamp(@field.low, @field.high)
  plan.set(@row, @field, value) catch _ { panic("the value is within its cell's range") }

  // A run of nudges is one edit to the table that it began with, so each takes back the run so far.
  // If that leaves no edit, the run is over, since the next would take back an earlier one.
  edit current = @attempts[Int(@mission)]
  if @is_nudging { _ = current.undo() }
  @is_nudging = current.change_to(plan.rows)
}

fn Game.enter_typed(edit self) {
  claim stays_in_mission(old self, self) and @row == old @row and @field == old @field
  claim @typed.is_empty() and @rows() == rows_as_typed(old self)
  claim if has_bad_number(old self) { @attempts == old @attempts }

  value = replace(edit @typed, "").to_int() else return
  field = @field
  _ = @change_table((edit plan, at) => plan.set(at, field, value))
}

// The second half is selected.
fn Game.split(edit self) {
  claim stays_in_mission(old self, self) and @typed == old @typed
  claim is_split(old @rows(), @rows(), old @row, @mission.max_rows)

  if @change_table((edit plan, row) => plan.split(row)) { @move(1, 0) }
}

fn Game.delete(edit self) {
  claim stays_in_mission(old self, self) and @typed == old @typed
  claim is_deleted(old @rows(), @rows(), old @row)

  _ = @change_table((edit plan, at) => plan.delete(at))
}

fn Game.undo(edit self) {
  claim stays_in_mission(old self, self) and @typed == old @typed
  claim (@rows() != old @rows()) == old @attempt().can_undo()

  edit current = @attempts[Int(@mission)]
  if not current.undo() { @notice = "There's nothing to undo." }
  @row = nearest_row(@row, current)
}

fn Game.restore_best(edit self) {
  claim stays_in_mission(old self, self) and @typed == old @typed
  claim if @attempt().best is some(best) { @rows() == best.plan.rows }

  best = @attempt().best else {
    @notice = "No table has won this mission yet."
    return
  }

  _ = @change_table((edit plan, _) => plan = best.plan)
}

fn Game.ask_to_start_over(edit self) {
  proved require @typed.is_empty()

  @is_asking = true
  @notice = question
}

fn Game.start_over(edit self) {
  claim stays_in_mission(old self, self) and @typed == old @typed
  claim @attempt().is_fresh() and @row == 0 and @field is :seconds

  (@row, @field) = (0, :seconds)
  @attempts[Int(@mission)].start_over()
  @notice = "This mission was started over."
}

// Makes a change, which is given the selected row, as an edit of its own. Returns false if it's
// refused, and the notice then says why.
fn Game.change_table(edit self, change: fn(edit Timetable, Size) fails Refusal) -> Bool {
  var plan = copy @attempt().plan
  change(edit plan, @row) catch refusal {
    @notice = explain(refusal, plan)
    return false
  }

  edit current = @attempts[Int(@mission)]
  _ = current.change_to(plan.rows)
  @row = nearest_row(@row, current)
  true
}

// When a table gets shorter, the selection moves up with its end.
fn nearest_row(row: Size, attempt: Attempt) -> Size { min(row, attempt.plan.rows.size - 1) }

fn explain(refusal: Refusal, plan: Timetable) -> Text {
  match refusal {
    :out_of_range(field) => "{field.title} goes from {field.low} to {field.high}."
    :full => "This mission allows only {plan.max_rows} rows."
    :too_short => "A row of 1 s can't be split."
    :last_row => "The table needs at least one row."
  }
}

// A mission that the player hasn't worked on starts from the table of the one before it.
fn Game.go_to_next_mission(edit self) {
  claim every other: Mission {
    kept = (old @attempts)[Int(other)]
    @attempts[Int(other)] == kept
      or other == @mission and other != old @mission and not kept.is_edited()
  }

  claim every each: Mission {
    @attempts[Int(each)].keeps_history((old @attempts)[Int(each)])
  }

  next = Mission.all.get(Int(@mission) + 1) else return
  rows = copy @rows()
  edit coming = @attempts[Int(next)]
  if not coming.is_edited() {
    coming.set_rows(rows)
    if rows.size > next.max_rows {
      @notice = "Your table was cut to its first {next.max_rows} rows."
    }
  }

  @go_to(next)
}

fn Game.go_to(edit self, mission: Mission) {
  @mission = mission
  @row = nearest_row(@row, @attempts[Int(mission)])
}
