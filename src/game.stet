// The whole game's state, and what each action does to it. This knows nothing about the screen.
part game_rules

import parallel
import ./attempt { Attempt, Work }
import ./flight { fly, later_rows_change_nothing_earlier }
import ./mission { Mission }
import ./rocket { Rocket }
import ./timetable { Field, Refusal, Row, Timetable }

// This is one more than any cell takes, so a number that's cut short here is still refused.
const max_digits = 4

const question = "Press r again to start this mission over."

pub type Digit = Int where 0 <= it <= 9

pub type Action =
  | move(rows: i8, fields: i8)
  | nudge(i8)
  | digit(Digit)
  | backspace
  | enter
  | cancel
  | split
  | delete
  | undo
  | restore_best
  | next_mission
  | previous_mission
  | start_over

pub type Game {
  // One for each mission, in order.
  pub readonly attempts: List<Attempt>,
  pub readonly mission: Mission = :first_light,
  // The selected cell.
  pub readonly row: Size = 0,
  pub readonly field: Field = :seconds,
  // A number that's being typed into that cell, and isn't in the table yet.
  pub readonly typed: Text = "",
  // What the player should know about the last action, such as why it did nothing.
  pub readonly notice: Text = "",
  // The last action asked whether to start this mission over.
  pub readonly is_asking: Bool = false,
  // The last edit is a run of nudges to the selected cell, and another nudge would be part of it.
  is_nudging: Bool = false,
}
  // Each attempt is judged by its own mission's limits.
  claim @attempts.size == 5 and every each: Mission { @attempts[Int(each)].mission == each }
  // The selected row is in the table.
  claim @row < @attempts[Int(@mission)].plan.rows.size
  // All that can be undone is a real change.
  claim every attempt in @attempts { attempt.has_no_idle_undo() }
  // Typing withdraws the question, and ends a run of nudges.
  claim if @is_asking or @is_nudging { @typed.is_empty() }
  claim every method { keeps_best_scores(old @attempts, @attempts) }

pub fn Game.new() -> Game { Game { attempts: Mission.all.map(each => Attempt(each)) } }

// What's saved of a game: the mission being played, and the work on each mission, in order.
pub data Progress { mission: Mission, works: List<Work> } where works.size == 5

pub fn Game.progress(self) -> Progress {
  Progress { mission: @mission, works: @attempts.map(attempt => attempt.work()) }
}

pub fn Game.resume(progress: Progress) -> Game {
  claim result.mission == progress.mission
  claim result.row == 0 and result.field is :seconds
  claim result.typed.is_empty() and not result.is_nudging and not result.is_asking
  claim every each: Mission {
    result.attempts[Int(each)] == Attempt.resume(each, progress.works[Int(each)])
  }

  // There may be a thousand tables to fly.
  attempts = parallel.map(Mission.all, each => Attempt.resume(each, progress.works[Int(each)]))
  Game { attempts, mission: progress.mission }
}

pub proof fn a_restart_gives_back_my_game(left: Game, each: Mission) {
  claim if Game.resume(left.progress()) returns resumed {
    resumed.mission == left.mission
      and resumed.attempts[Int(each)].picks_up(left.attempts[Int(each)])
  }

  attempt.resuming_loses_nothing(left.attempts[Int(each)])
}

pub fn Game.attempt(self) -> read Attempt { @attempts[Int(@mission)] }

pub fn Game.rows(self) -> [Row] {
  claim result == @attempts[Int(@mission)].plan.rows
  claim result.size <= @mission.max_rows

  @attempt().plan.rows
}

// Returns false if a number has been typed that its cell would refuse.
pub fn Game.can_enter(self) -> Bool {
  claim result == not has_bad_number(self)

  value = @typed.to_int() else return true
  @rows()[@row].changed(@field, value) is not none
}

pub fn Game.apply(edit self, action: Action) {
  // Typing. game_rules.stet spells out each rule, under the same headings.
  claim types_apart_from_the_table(old self, action, self)
  claim enters_my_number(old self, action, self)
  claim loses_nothing_to_a_refused_number(old self, action, self)

  // Edits
  claim makes_just_that_edit(old self, action, self)
  claim keeps_rows_above(old self, action, self)

  // Flights
  claim every rocket: Rocket { keeps_flight_above(old self, action, self, rocket) } by {
    later_rows_change_nothing_earlier(rocket, old @rows(), @rows(), old @row)
  }

  claim every rocket: Rocket {
    splits_without_changing_the_end(old self, action, self, rocket)
  } by {
    spec seen = rows_as_typed(old self)
    if action is :split and @rows() != seen {
      flight.splitting_changes_no_flight(rocket, seen, @rows(), old @row, seen.size - 1)
    }
  }

  // Undo
  claim undoes_if_there_is_an_edit(old self, action, self)
  claim keeps_undo_steps(old self, action, self)

  // Starting over
  claim asks_before_starting_over(old self, action, self)
  claim starts_just_this_mission_over(old self, action, self)

  // Missions
  claim leaves_other_missions_alone(old self, action, self)

  // The notice and the question last for one action, and a run of nudges until any other.
  @notice.clear()
  was_asking = replace(edit @is_asking, false)
  if action is not :nudge(_) { @is_nudging = false }

  // Going on to anything else enters the number that was typed. If that's refused, only a move goes
  // ahead, so that the next number lands in the cell that it's meant for.
  if action is not :digit(_) | :backspace | :cancel {
    goes_ahead = @can_enter() or action is :move(_, _)
    @enter_typed()
    if not goes_ahead { return }
  }

  match action {
    :move(rows, fields) => @move(rows, fields)
    :nudge(amount) => @nudge(amount)
    :digit(digit) => {
      if @typed == "0" { @typed.clear() }
      if @typed.size < max_digits { @typed.add_int(digit) }
    }
    :backspace => _ = @typed.pop()
    :enter => {}
    :cancel => @typed.clear()
    :split => @split()
    :delete => @delete()
    :undo => @undo()
    :restore_best => @restore_best()
    :next_mission => @go_to_next_mission()
    :previous_mission => @go_to(Mission.all[max(Int(@mission) - 1, 0)])
    :start_over => if was_asking { @start_over() } else { @ask_to_start_over() }
  }
}

// The selection stops at the table's edges.
fn Game.move(edit self, rows: Int, fields: Int) {
  @row = (@row + rows).clamp(0, @rows().size - 1)
  @field = Field.all[(Int(@field) + fields).clamp(0, Field.all.size - 1)]
}

fn Game.nudge(edit self, amount: Int) {
  proved require @typed.is_empty()

  claim stays_in_mission(old self, self) and @typed == old @typed
  claim is_nudged(old @rows(), @rows(), old @row, old @field, amount)
  claim @attempt().keeps_history(old @attempt())

  var plan = copy @attempt().plan
  value = (plan.rows[@row].get(@field) + amount).clamp(@field.low, @field.high)
  plan.set(@row, @field, value) catch _ { panic("the value is within its cell's range") }

  // A run of nudges is one edit to the table that it began with, so each takes back the run so far.
  // If that leaves no edit, the run is over, since the next would take back an earlier one.
  edit current = @attempts[Int(@mission)]
  if @is_nudging { _ = current.undo() }
  @is_nudging = current.change_to(plan.rows)
}

fn Game.enter_typed(edit self) {
  claim stays_in_mission(old self, self) and @row == old @row and @field == old @field
  claim @typed.is_empty() and @rows() == rows_as_typed(old self)
  claim if has_bad_number(old self) { @attempts == old @attempts }

  value = replace(edit @typed, "").to_int() else return
  field = @field
  _ = @change_table((edit plan, at) => plan.set(at, field, value))
}

// The second half is selected.
fn Game.split(edit self) {
  claim stays_in_mission(old self, self) and @typed == old @typed
  claim is_split(old @rows(), @rows(), old @row, @mission.max_rows)

  if @change_table((edit plan, row) => plan.split(row)) { @move(1, 0) }
}

fn Game.delete(edit self) {
  claim stays_in_mission(old self, self) and @typed == old @typed
  claim is_deleted(old @rows(), @rows(), old @row)

  _ = @change_table((edit plan, at) => plan.delete(at))
}

fn Game.undo(edit self) {
  claim stays_in_mission(old self, self) and @typed == old @typed
  claim (@rows() != old @rows()) == old @attempt().can_undo()

  edit current = @attempts[Int(@mission)]
  if not current.undo() { @notice = "There's nothing to undo." }
  @row = nearest_row(@row, current)
}

fn Game.restore_best(edit self) {
  claim stays_in_mission(old self, self) and @typed == old @typed
  claim if @attempt().best is some(best) { @rows() == best.plan.rows }

  best = @attempt().best else {
    @notice = "No table has won this mission yet."
    return
  }

  _ = @change_table((edit plan, _) => plan = best.plan)
}

fn Game.ask_to_start_over(edit self) {
  proved require @typed.is_empty()

  @is_asking = true
  @notice = question
}

fn Game.start_over(edit self) {
  claim stays_in_mission(old self, self) and @typed == old @typed
  claim @attempt().is_fresh() and @row == 0 and @field is :seconds

  (@row, @field) = (0, :seconds)
  @attempts[Int(@mission)].start_over()
  @notice = "This mission was started over."
}

// Makes a change, which is given the selected row, as an edit of its own. Returns false if it's
// refused, and the notice then says why.
fn Game.change_table(edit self, change: fn(edit Timetable, Size) fails Refusal) -> Bool {
  var plan = copy @attempt().plan
  change(edit plan, @row) catch refusal {
    @notice = explain(refusal, plan)
    return false
  }

  edit current = @attempts[Int(@mission)]
  _ = current.change_to(plan.rows)
  @row = nearest_row(@row, current)
  true
}

// When a table gets shorter, the selection moves up with its end.
fn nearest_row(row: Size, attempt: Attempt) -> Size { min(row, attempt.plan.rows.size - 1) }

fn explain(refusal: Refusal, plan: Timetable) -> Text {
  match refusal {
    :out_of_range(field) => "{field.title} goes from {field.low} to {field.high}."
    :full => "This mission allows only {plan.max_rows} rows."
    :too_short => "A row of 1 s can't be split."
    :last_row => "The table needs at least one row."
  }
}

// A mission that the player hasn't worked on starts from the table of the one before it.
fn Game.go_to_next_mission(edit self) {
  claim every other: Mission {
    kept = (old @attempts)[Int(other)]
    @attempts[Int(other)] == kept
      or other == @mission and other != old @mission and not kept.is_edited()
  }

  claim every each: Mission {
    @attempts[Int(each)].keeps_history((old @attempts)[Int(each)])
  }

  next = Mission.all.get(Int(@mission) + 1) else return
  rows = copy @rows()
  edit coming = @attempts[Int(next)]
  if not coming.is_edited() {
    coming.set_rows(rows)
    if rows.size > next.max_rows {
      @notice = "Your table was cut to its first {next.max_rows} rows."
    }
  }

  @go_to(next)
}

fn Game.go_to(edit self, mission: Mission) {
  @mission = mission
  @row = nearest_row(@row, @attempts[Int(mission)])
}
