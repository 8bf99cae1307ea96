// Proofs that compare the flights of two tables, and the lemmas that they use.
part of flight

// Tables that begin alike fly alike, to the last bit, whatever comes after.
pub proof fn later_rows_change_nothing_earlier(rocket: Rocket, a: [Row], b: [Row], shared: Size) {
  require shared <= a.size, shared <= b.size, a[..shared] == b[..shared]

  claim if fly(rocket, a) returns first {
    if fly(rocket, b) returns second {
      every at in 0..shared { identical(first.legs[at], second.legs[at]) }
    }
  }

  if shared > 0 { later_rows_change_nothing_earlier(rocket, a, b, shared - 1) }
}

// Making a row longer or shorter changes none of the seconds that both versions fly.
pub proof fn time_changes_nothing_earlier(
  rocket: Rocket,
  start: State,
  row: Row,
  seconds: Seconds,
) {
  claim if fly_row(rocket, start, row) returns first {
    if fly_row(rocket, start, Row { ..row, seconds }) returns second {
      every at in 0..min(first.track.size, second.track.size) {
        identical(first.track[at], second.track[at])
      }
    }
  }
}

// After a split, each row from the second half on ends exactly where it did before.
pub proof fn splitting_changes_no_flight(
  rocket: Rocket,
  before: [Row],
  after: [Row],
  at: Size,
  later: Size,
) {
  require at <= later < before.size, after.size == before.size + 1
  require after[..at] == before[..at], after[at + 2..] == before[at + 1..]
  require timetable.are_halves(after[at], after[at + 1], before[at])

  claim if fly(rocket, before) returns was {
    if fly(rocket, after) returns now { identical(now.legs[later + 1].end, was.legs[later].end) }
  }

  if later > at {
    splitting_changes_no_flight(rocket, before, after, at, later - 1)
  } else if fly(rocket, before) returns was {
    later_rows_change_nothing_earlier(rocket, before, after, at)
    (first, second) = (after[at], after[at + 1])
    holding_adds_up(
      rocket,
      was.before(at),
      first,
      second,
      before[at],
      first.seconds * 4,
      second.seconds * 4,
    )
  }
}

proof fn holding_adds_up(
  rocket: Rocket,
  start: State,
  first: Row,
  second: Row,
  whole: Row,
  ticks: Int,
  more: Int,
) {
  require timetable.are_halves(first, second, whole), ticks >= 0, more >= 0
  decreases ticks + more

  claim identical(held(rocket, start, first, ticks), held(rocket, start, whole, ticks))
  claim if held(rocket, start, first, ticks) is some(middle) {
    identical(held(rocket, middle, second, more), held(rocket, start, whole, ticks + more))
  }

  if more > 0 {
    holding_adds_up(rocket, start, first, second, whole, ticks, more - 1)
  } else if ticks > 0 {
    holding_adds_up(rocket, start, first, second, whole, ticks - 1, 0)
  }
}

proof fn a_lost_rocket_stays_put(rocket: Rocket, start: State, row: Row, ticks: Int, later: Int) {
  claim if 0 <= ticks <= later
      and held(rocket, start, row, ticks) is some(state)
      and state.is_lost() {
    identical(held(rocket, start, row, later), some(state))
  }

  if 0 <= ticks < later {
    a_lost_rocket_stays_put(rocket, start, row, ticks, later - 1)
  }
}
