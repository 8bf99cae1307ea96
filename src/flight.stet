// Flies one rocket through a table. A flight depends on nothing but the rocket and the rows.
part flight_lemmas

import ./rocket { Rocket, State, nose_direction, ticks_per_second }
import ./timetable { Row, Seconds, Throttle, Tilt }

// What happened during one row.
pub data Leg {
  tilt: Tilt,
  end: State,
  peak_stress: Int,
  // The state after each second. It stops early if the rocket is lost.
  track: List<State>,
}

// What it means to obey a row: the state after holding its tilt and throttle for this many ticks.
// It's none if a tick panics.
pub spec fn held(rocket: Rocket, start: State, row: Row, ticks: Int) -> State? {
  if ticks <= 0 { return start }
  one_tick_later(rocket, try held(rocket, start, row, ticks - 1), row.tilt, row.throttle)
}

// This is only for `held`. It's ordinary code, so that a tick that panics gives none.
pub fn one_tick_later(rocket: Rocket, state: State, tilt: Tilt, throttle: Throttle) -> State? {
  if state.phase is :broke_up | :crashed { return state }
  rocket.tick(state, nose_direction(tilt), throttle)
}

// There's no steering: a rocket flies a row of the table, or drifts as the last row left it.
pub spec fn is_unsteered(flown: Row, rows: [Row]) -> Bool {
  rows.has(flown) or flown.throttle == 0 and flown.tilt == rows.last()?.tilt
}

pub fn fly_row(rocket: Rocket, start: State, row: Row) -> Leg {
  // Every rocket holds the row's tilt and throttle for the row's whole time, with no steering.
  claim identical(held(rocket, start, row, row.seconds * 4), some(result.end))

  // The track is that same flight, second by second.
  claim result.track.size == row.seconds or result.end.is_lost()
  claim every second, state in result.track {
    identical(held(rocket, start, row, (second + 1) * 4), some(state))
  }

  // No tick is more stressful than the row reports.
  claim every ticks in 1..=row.seconds * 4 {
    start.is_lost()
      or held(rocket, start, row, ticks) is some(state) and state.stress <= result.peak_stress
  }

  claim result.end.fuel_grams <= start.fuel_grams

  // A rocket that's overstressed is lost, and nothing brings it back.
  claim if result.peak_stress > 40_000 { result.end.phase is :broke_up }
  claim if start.is_lost() { identical(result.end, start) }

  nose = nose_direction(row.tilt)
  var state = start, peak_stress = 0, track = List<State>()
  for tick in 1..row.seconds * ticks_per_second + 1 {
    invariant identical(held(rocket, start, row, tick - 1), some(state))
    invariant state.is_lost() or track.size == (tick - 1) / 4
    invariant every second, then in track {
      identical(held(rocket, start, row, (second + 1) * 4), some(then))
    }

    invariant every ticks in 1..tick {
      held(rocket, start, row, ticks) is some(then) and then.stress <= peak_stress
    }

    invariant start.is_lost() or tick == 1 or state.stress <= peak_stress

    prove every later in tick..=row.seconds * 4 {
      if state.is_lost() { identical(held(rocket, start, row, later), some(state)) }
    } by {
      a_lost_rocket_stays_put(rocket, start, row, tick - 1, later)
    }

    if state.is_lost() { break }
    state = rocket.tick(state, nose, row.throttle)
    proof a_lost_rocket_stays_put(rocket, start, row, tick, (track.size + 1) * 4)
    peak_stress = max(peak_stress, state.stress)
    if tick % ticks_per_second == 0 or state.is_lost() { track.push(state) }
  }

  Leg { tilt: row.tilt, end: state, peak_stress, track }
}

pub data Flight { rocket: Rocket, legs: List<Leg> }

// Returns the state as this row begins.
pub fn Flight.before(self, row: Size) -> State {
  require row <= @legs.size

  if row == 0 { @rocket.on_pad() } else { @legs[row - 1].end }
}

// Returns the state as the table ends, which is when the engine stops for good.
pub fn Flight.end(self) -> State {
  claim if @legs.last() is some(leg) { identical(result, leg.end) }

  @before(@legs.size)
}

// Returns the state after each second of the table, for as long as the rocket lasts.
pub fn Flight.track(self) -> List<State> { @legs.flat_map(leg => leg.track) }

// This is longer than a lap of any orbit that a mission accepts.
pub const coast_seconds = 3600

// Returns the state after each second that follows the table, with the engine off and the last
// row's tilt. It's only for pictures, since a flight is judged as the table ends.
pub fn Flight.coast(self) -> List<State> {
  if @end().phase is not :flying { return [] }

  last = @legs.last() else panic("a rocket that's flying has flown a row")
  drift = Row { seconds: 600, tilt: last.tilt, throttle: 0 }
  var state = @end(), track = List<State>()
  for _ in 0..coast_seconds / drift.seconds {
    leg = fly_row(@rocket, state, drift)
    state = leg.end
    track.extend(leg.track)
  }

  track
}

pub fn fly(rocket: Rocket, rows: [Row]) -> Flight {
  // Each row is obeyed in turn, from where the one before left off.
  claim result.rocket == rocket and result.legs.size == rows.size
  claim every at in 0..rows.size { result.legs[at].tilt == rows[at].tilt }
  claim every at in 0..rows.size {
    start = if at == 0 { rocket.on_pad() } else { result.legs[at - 1].end }
    identical(result.legs[at], fly_row(rocket, start, rows[at]))
      and identical(held(rocket, start, rows[at], rows[at].seconds * 4), some(result.legs[at].end))
  }

  // Overstress in any row shows at the end.
  claim every leg in result.legs {
    if leg.peak_stress > 40_000 { result.end().phase is :broke_up }
  }

  var flight = Flight { rocket, legs: [] }
  for row in rows { flight.legs.push(fly_row(rocket, flight.end(), row)) }
  flight
}
