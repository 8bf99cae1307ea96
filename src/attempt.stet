// The player's work on one mission: the table, its earlier versions, and the best one so far.
import ./mission { Mission, fly_all }
import ./timetable { Row, Timetable }

// This table teaches the game. The light rocket breaks up, the normal one reaches orbit, and the
// underpowered one falls back.
const opening_rows = [
  Row { seconds: 50, tilt: 10, throttle: 92 },
  Row { seconds: 60, tilt: 40, throttle: 80 },
  Row { seconds: 120, tilt: 90, throttle: 0 },
  Row { seconds: 50, tilt: 90, throttle: 55 },
]

pub data Best { fuel: Size, plan: Timetable }

pub type Attempt {
  pub readonly mission: Mission,
  pub readonly plan: Timetable,
  pub readonly best: Best? = none,
  past: List<Timetable> = [],
}
  // No table has more rows than the mission allows, even after an undo.
  claim @plan.max_rows == @mission.max_rows
  claim every earlier in @past { earlier.max_rows == @mission.max_rows }
  claim every method { @mission == old @mission }
  // The best score was earned by the table that's kept with it.
  claim if @best is some(best) {
    best.plan.max_rows == @mission.max_rows and score_of(@mission, best.plan.rows) == best.fuel
  }
  // A table that wins has scored, even if an undo brought it back.
  claim has_scored(@mission, @plan.rows, @best)
  claim every earlier in @past { has_scored(@mission, earlier.rows, @best) }
  // The best score never goes down.
  claim every method {
    if old @best is some(before) { @best is some(after) and after.fuel >= before.fuel }
  }

pub fn score_of(mission: Mission, rows: [Row]) -> Size? {
  // The code and the claims both call this, so a change to it would otherwise go unnoticed.
  claim result == mission.score(fly_all(rows))

  mission.score(fly_all(rows))
}

pub spec fn has_scored(mission: Mission, rows: [Row], best: Best?) -> Bool {
  if score_of(mission, rows) is some(fuel) {
    best is some(kept) and kept.fuel >= fuel
  } else {
    true
  }
}

pub fn Attempt.new(mission: Mission) -> Attempt {
  claim result.mission == mission

  plan = Timetable(opening_rows, mission.max_rows)
  Attempt { mission, plan, best: score_of(mission, plan.rows).map(fuel => Best { fuel, plan }) }
}

pub fn Attempt.is_edited(self) -> Bool { not @past.is_empty() }

// Each undo, however far back, gives a different table from the one that it replaces.
pub spec fn Attempt.has_no_idle_undo(self) -> Bool {
  @past.last() != @plan and every at in 1..@past.size { @past[at - 1] != @past[at] }
}

// Replaces the table with as many of these rows as fit. This can't be undone by itself, so call
// `checkpoint` first.
pub fn Attempt.set_rows(edit self, rows: [Row]) {
  require not rows.is_empty()

  claim @plan.rows == rows[..min(rows.size, @mission.max_rows)]
  claim if score_of(@mission, @plan.rows) is some(fuel) {
    @best is some(best) and best.fuel >= fuel
  }

  claim @best == old @best or @best?.plan == @plan
  claim @past == old @past

  @plan = Timetable(rows, @mission.max_rows)
  fuel = score_of(@mission, @plan.rows) else return
  if @best is some(best) and best.fuel >= fuel { return }
  @best = Best { fuel, plan: @plan }
}

// Makes the current table the one that the next undo returns to.
pub fn Attempt.checkpoint(edit self) {
  claim self == Attempt { ..old self, past: old @past + [@plan] }

  @past.push(@plan)
}

// Replaces the table as an edit that can be undone, unless it's the same. Returns whether it did.
pub fn Attempt.change_to(edit self, rows: [Row]) -> Bool {
  require not rows.is_empty()

  claim @plan.rows == rows[..min(rows.size, @mission.max_rows)] and result == (@plan != old @plan)
  claim if result { @past == old @past + [old @plan] } else { self == old self }
  claim @best == old @best or @best?.plan == @plan

  if Timetable(rows, @mission.max_rows) == @plan { return false }
  @checkpoint()
  @set_rows(rows)
  true
}

// Returns false if there's nothing to undo.
pub fn Attempt.undo(edit self) -> Bool {
  claim result == not (old @past).is_empty() and result == old @is_edited()
  claim if result { @past + [@plan] == old @past } else { self == old self }
  claim @best == old @best

  @plan = @past.pop() else return false
  true
}
