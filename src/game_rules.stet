// The rules that game.stet's claims name, by subject. Only the prover reads these. Most compare the
// game before an action with the game after it.
part of game

// ## Typing

// The table as I see it, with the number that I've typed in its cell if it's in range there.
spec fn rows_as_typed(game: Game) -> [Row] {
  rows = game.attempts[Int(game.mission)].plan.rows
  value = game.typed.to_int() else return rows
  changed = rows[game.row].changed(game.field, value) else return rows
  rows[..game.row] + [changed] + rows[game.row + 1..]
}

// The number that I've typed is out of its cell's range.
pub spec fn has_bad_number(game: Game) -> Bool {
  game.typed.to_int() is some(value) and not (game.field.low <= value <= game.field.high)
}

// Typing changes no table, and any other action leaves no number half typed.
spec fn types_apart_from_the_table(before: Game, action: Action, after: Game) -> Bool {
  if action is :digit(_) | :backspace | :cancel {
    after.attempts == before.attempts
  } else {
    after.typed.is_empty()
  }
}

// Enter and choosing another cell give the table as I typed it, and changing missions leaves that
// table behind.
spec fn enters_my_number(before: Game, action: Action, after: Game) -> Bool {
  match action {
    :enter | :move(_, _) => after.rows() == rows_as_typed(before)
    :next_mission | :previous_mission =>
      after.attempts[Int(before.mission)].plan.rows == rows_as_typed(before)
    else => true
  }
}

// A refused number costs me no table, undo or best score, and leaves me in the same mission and
// cell, unless I chose another cell.
spec fn loses_nothing_to_a_refused_number(before: Game, action: Action, after: Game) -> Bool {
  if not has_bad_number(before) { return true }
  after.attempts == before.attempts
    and after.mission == before.mission
    and (action is :move(_, _) or after.row == before.row and after.field == before.field)
}

// ## Edits

// Each edit is made to the table as I typed it, and bringing back the best gives exactly its rows.
spec fn makes_just_that_edit(before: Game, action: Action, after: Game) -> Bool {
  if has_bad_number(before) { return true }
  seen = rows_as_typed(before)
  match action {
    :nudge(amount) => is_nudged(seen, after.rows(), before.row, before.field, amount)
    :split => is_split(seen, after.rows(), before.row, after.mission.max_rows)
    :delete => is_deleted(seen, after.rows(), before.row)
    :restore_best if after.attempt().best is some(best) => after.rows() == best.plan.rows
    else => true
  }
}

// A nudge changes just one cell, and stops at the end of its range.
spec fn is_nudged(was: [Row], now: [Row], at: Size, field: Field, amount: Int) -> Bool {
  value = (was[at].get(field) + amount).clamp(field.low, field.high)
  was[at].changed(field, value) is some(row) and now == was[..at] + [row] + was[at + 1..]
}

// A split halves just one row, unless the table is full or the row lasts only a second.
spec fn is_split(was: [Row], now: [Row], at: Size, max_rows: Size) -> Bool {
  if was.size == max_rows or was[at].seconds == 1 { return now == was }
  now.size == was.size + 1
    and now[..at] == was[..at]
    and now[at + 2..] == was[at + 1..]
    and timetable.are_halves(now[at], now[at + 1], was[at])
}

// A deletion removes just one row, unless it's the only one.
spec fn is_deleted(was: [Row], now: [Row], at: Size) -> Bool {
  now == if was.size == 1 { was } else { was[..at] + was[at + 1..] }
}

// These actions may put a whole other table in this one's place.
spec fn replaces_table(before: Game, action: Action) -> Bool {
  action is :undo | :restore_best | :next_mission | :previous_mission or starts_over(before, action)
}

// No other action changes a row above the selected one.
spec fn keeps_rows_above(before: Game, action: Action, after: Game) -> Bool {
  replaces_table(before, action)
    or after.mission == before.mission and after.rows()[..before.row] == before.rows()[..before.row]
}

// ## Flights

// An edit changes no rocket's flight through the rows above the selected one.
spec fn keeps_flight_above(before: Game, action: Action, after: Game, rocket: Rocket) -> Bool {
  if replaces_table(before, action) { return true }
  if fly(rocket, before.rows()) returns was {
    if fly(rocket, after.rows()) returns now {
      every at in 0..before.row { identical(now.legs[at], was.legs[at]) }
    }
  }
}

// Adding a row never changes how any rocket's flight ends.
spec fn splits_without_changing_the_end(
  before: Game,
  action: Action,
  after: Game,
  rocket: Rocket,
) -> Bool {
  if action is not :split { return true }
  if fly(rocket, rows_as_typed(before)) returns was {
    if fly(rocket, after.rows()) returns now { identical(now.end(), was.end()) }
  }
}

// ## Undo

// An undo changes the table exactly when there's an edit to undo, counting the typed number.
spec fn undoes_if_there_is_an_edit(before: Game, action: Action, after: Game) -> Bool {
  if action is not :undo or has_bad_number(before) { return true }
  seen = rows_as_typed(before)
  (after.rows() != seen) == (seen != before.rows() or before.attempt().can_undo())
}

// Only starting over costs a mission more than its last undo step, or forgets that it lost some.
spec fn keeps_undo_steps(before: Game, action: Action, after: Game) -> Bool {
  starts_over(before, action) or every each: Mission {
    after.attempts[Int(each)].keeps_history(before.attempts[Int(each)])
  }
}

// ## Starting over

// This is the second request in a row.
spec fn starts_over(before: Game, action: Action) -> Bool {
  action is :start_over and before.is_asking
}

// The first request only enters my number and asks, and anything else withdraws the question.
spec fn asks_before_starting_over(before: Game, action: Action, after: Game) -> Bool {
  asks = action is :start_over and not before.is_asking and not has_bad_number(before)
  after.is_asking == asks
    and (not asks or after.rows() == rows_as_typed(before) and after.notice == question)
}

// The second leaves this mission as in a new game, and neither of the two changes another.
spec fn starts_just_this_mission_over(before: Game, action: Action, after: Game) -> Bool {
  if action is not :start_over { return true }
  is_fresh = after.attempt().is_fresh() and after.row == 0 and after.field is :seconds
  stays_in_mission(before, after) and (is_fresh or not starts_over(before, action))
}

// ## Missions

// It's the same mission, and no other mission's attempt has changed.
spec fn stays_in_mission(before: Game, after: Game) -> Bool {
  after.mission == before.mission and every other: Mission {
    other == before.mission or after.attempts[Int(other)] == before.attempts[Int(other)]
  }
}

// My work on other missions is left alone. Only one with no edits takes the table along.
spec fn leaves_other_missions_alone(before: Game, action: Action, after: Game) -> Bool {
  every other: Mission {
    kept = before.attempts[Int(other)]
    other == before.mission
      or after.attempts[Int(other)] == kept
      or action is :next_mission and other == after.mission and not kept.is_edited()
  }
}

// No mission's best score is lost or goes down.
pub spec fn keeps_best_scores(before: [Attempt], after: [Attempt]) -> Bool {
  after.size == before.size and every at in 0..before.size {
    if before[at].best is some(was) { after[at].best is some(now) and now.fuel >= was.fuel }
  }
}
