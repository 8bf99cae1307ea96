// The player's work on one mission: the table, its earlier versions, and the best one so far.
import ./mission { Mission, fly_all }
import ./timetable { Row, Timetable }

// This table teaches the game. The light rocket breaks up, the normal one reaches orbit, and the
// underpowered one falls back.
const opening_rows = [
  Row { seconds: 50, tilt: 10, throttle: 92 },
  Row { seconds: 60, tilt: 40, throttle: 80 },
  Row { seconds: 120, tilt: 90, throttle: 0 },
  Row { seconds: 50, tilt: 90, throttle: 55 },
]

// How many of the latest undo steps outlast a restart.
const saved_steps = 200

pub data Best { fuel: Size, plan: Timetable }

pub type Attempt {
  pub readonly mission: Mission,
  pub readonly plan: Timetable,
  pub readonly best: Best? = none,
  past: List<Timetable> = [],
  // There were undo steps before these, which a restart didn't keep.
  has_lost_steps: Bool = false,
}
  // No table has more rows than the mission allows, even after an undo.
  claim @plan.max_rows == @mission.max_rows
  claim every earlier in @past { earlier.max_rows == @mission.max_rows }
  claim every method { @mission == old @mission }
  // A mission that has lost undo steps counts as edited until it's started over.
  claim every method except [start_over] {
    if old @has_lost_steps { @has_lost_steps }
  }
  // The best score was earned by the table that's kept with it.
  claim if @best is some(best) {
    best.plan.max_rows == @mission.max_rows and score_of(@mission, best.plan.rows) == best.fuel
  }
  // A table that wins has scored, even if an undo brought it back.
  claim has_scored(@mission, @plan.rows, @best)
  claim every earlier in @past { has_scored(@mission, earlier.rows, @best) }
  // The best score never goes down.
  claim every method {
    if old @best is some(before) { @best is some(after) and after.fuel >= before.fuel }
  }

pub fn score_of(mission: Mission, rows: [Row]) -> Size? {
  // The code and the claims both call this, so a change to it would otherwise go unnoticed.
  claim result == mission.score(fly_all(rows))

  mission.score(fly_all(rows))
}

pub spec fn has_scored(mission: Mission, rows: [Row], best: Best?) -> Bool {
  if score_of(mission, rows) is some(fuel) {
    best is some(kept) and kept.fuel >= fuel
  } else {
    true
  }
}

pub fn Attempt.new(mission: Mission, rows: [Row] = opening_rows) -> Attempt {
  require not rows.is_empty()

  claim result.mission == mission
  claim if rows == opening_rows { result.is_fresh() }

  plan = Timetable(rows, mission.max_rows)
  Attempt { mission, plan, best: score_of(mission, plan.rows).map(fuel => Best { fuel, plan }) }
}

// What's saved of an attempt. It has no score, since those only come from flying the tables.
pub data Work {
  plan: Timetable,
  best: Timetable?,
  // The undo steps, from the oldest.
  past: List<Timetable>,
  has_lost_steps: Bool,
}

pub fn Attempt.work(self) -> Work {
  Work {
    plan: @plan,
    best: @best?.plan,
    past: @past.last_items(saved_steps),
    has_lost_steps: @has_lost_steps or @past.size > saved_steps,
  }
}

// Each table is one for this mission, and differs from the one before it.
pub spec fn Work.is_sound(self, mission: Mission) -> Bool {
  @plan.max_rows == mission.max_rows
    and (every earlier in @past { earlier.max_rows == mission.max_rows })
    and (if @best is some(best) { best.max_rows == mission.max_rows } else { true })
    and @past.last() != @plan
    and every at in 1..@past.size { @past[at - 1] != @past[at] }
}

// This is the work's best table with the score that it earns, and none of its others beats that.
spec fn Work.has_best(self, mission: Mission, best: Best?) -> Bool {
  best?.plan == @best
    and (if best is some(kept) { score_of(mission, kept.plan.rows) == kept.fuel } else { true })
    and has_scored(mission, @plan.rows, best)
    and every earlier in @past { has_scored(mission, earlier.rows, best) }
}

// Enters the best table and then each of the others, as if the player had typed them again.
pub fn Attempt.resume(mission: Mission, work: Work) -> Attempt {
  claim result.mission == mission and result.has_no_idle_undo()
  claim result.has_lost_steps == work.has_lost_steps
  claim if work.is_sound(mission) { result.plan == work.plan and result.past == work.past }
  claim every best: Best? {
    if work.is_sound(mission) and work.has_best(mission, best) { result.best == best }
  }

  tables = work.past + [work.plan]
  var attempt = Attempt(mission, (work.best else tables[0]).rows)
  attempt.has_lost_steps = work.has_lost_steps
  attempt.set_rows(tables[0].rows)
  for at in 1..tables.size {
    // The tables entered so far are the attempt's undo steps and its table.
    invariant if work.is_sound(mission) {
      attempt.plan == tables[at - 1] and attempt.past == tables[..at - 1]
    }

    invariant every best: Best? {
      if work.is_sound(mission) and work.has_best(mission, best) { attempt.best == best }
    }

    prove tables[at] == if at < work.past.size { work.past[at] } else { work.plan }
    _ = attempt.change_to(tables[at].rows)
    prove if work.is_sound(mission) { attempt.plan == tables[at] }
  }

  attempt
}

// It has the same table, best score and last 200 undo steps, and remembers if there were more.
pub spec fn Attempt.picks_up(self, left: Attempt) -> Bool {
  @mission == left.mission
    and @plan == left.plan
    and @best == left.best
    and @past == left.past[max(left.past.size - 200, 0)..]
    and @has_lost_steps == (left.has_lost_steps or left.past.size > 200)
}

pub proof fn resuming_loses_nothing(left: Attempt) {
  require left.has_no_idle_undo()

  claim if Attempt.resume(left.mission, left.work()) returns resumed { resumed.picks_up(left) }
}

pub fn Attempt.can_undo(self) -> Bool { not @past.is_empty() }

pub fn Attempt.is_edited(self) -> Bool {
  // The code and the claims both call this, so a change to it would otherwise go unnoticed.
  claim result == (@past.size > 0 or @has_lost_steps)

  @can_undo() or @has_lost_steps
}

// Each undo, however far back, gives a different table from the one that it replaces.
pub spec fn Attempt.has_no_idle_undo(self) -> Bool {
  @past.last() != @plan and every at in 1..@past.size { @past[at - 1] != @past[at] }
}

// Replaces the table with as many of these rows as fit. It adds no undo step, so it's for the table
// that a mission begins with. An edit goes through `change_to`.
pub fn Attempt.set_rows(edit self, rows: [Row]) {
  require not rows.is_empty()

  claim @plan.rows == rows[..min(rows.size, @mission.max_rows)]
  claim @best == old @best or @best?.plan == @plan
  claim if has_scored(@mission, @plan.rows, old @best) { @best == old @best }
  claim @past == old @past

  @plan = Timetable(rows, @mission.max_rows)
  fuel = score_of(@mission, @plan.rows) else return
  if @best is some(best) and best.fuel >= fuel { return }
  @best = Best { fuel, plan: @plan }
}

// Replaces the table as an edit that can be undone, unless it's the same. Returns whether it did.
pub fn Attempt.change_to(edit self, rows: [Row]) -> Bool {
  require not rows.is_empty()

  claim @plan.rows == rows[..min(rows.size, @mission.max_rows)] and result == (@plan != old @plan)
  claim if result { @past == old @past + [old @plan] } else { self == old self }
  claim @best == old @best or @best?.plan == @plan
  claim if has_scored(@mission, @plan.rows, old @best) { @best == old @best }

  if Timetable(rows, @mission.max_rows) == @plan { return false }
  @past.push(@plan)
  @set_rows(rows)
  true
}

// Returns false if there's nothing to undo.
pub fn Attempt.undo(edit self) -> Bool {
  claim result == not (old @past).is_empty() and result == old @can_undo()
  claim if result { @past + [@plan] == old @past } else { self == old self }
  claim @best == old @best

  @plan = @past.pop() else return false
  true
}

// It has the table that a new game gives this mission, and no undo steps, kept or lost.
pub spec fn Attempt.is_fresh(self) -> Bool {
  @plan.rows == opening_rows[..min(opening_rows.size, @mission.max_rows)]
    and @past.is_empty()
    and not @has_lost_steps
}

// It has all of the earlier one's undo steps but perhaps the last, and remembers any lost ones.
pub spec fn Attempt.keeps_history(self, earlier: Attempt) -> Bool {
  kept = max(earlier.past.size - 1, 0)
  @past.size >= kept
    and @past[..kept] == earlier.past[..kept]
    and @has_lost_steps == earlier.has_lost_steps
}

// Goes back to the table of a new game, with no edits. The best score and its table stay.
pub fn Attempt.start_over(edit self) {
  claim @is_fresh()
  claim if has_scored(@mission, @plan.rows, old @best) { @best == old @best }

  (@past, @has_lost_steps) = ([], false)
  @set_rows(opening_rows)
}
