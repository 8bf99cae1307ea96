import ./helpers { opening, row, solution }
import ./rocket { Rocket }

test "the opening table gives each rocket a different fate" {
  fleet = fly_all(Attempt(:first_light).plan.rows)
  verdicts = Rocket.all.map(rocket => Mission.first_light.verdict(fleet.of(rocket).end()))
  expect verdicts == [:broke_up, :in_orbit, :falls_back]
}

test "no mission starts out won" {
  attempt = Attempt(each(Mission.all))
  expect score_of(attempt.mission, attempt.plan.rows) is none
}

test "the best table is kept through worse ones, and replaced by a better one" {
  var attempt = Attempt(:first_light)
  attempt.set_rows(solution(:jet_stream))
  attempt.set_rows(solution(:the_eye))
  attempt.set_rows([row(1, 0, 0)])
  expect attempt.best?.fuel == 638 and attempt.best?.plan.rows == solution(:jet_stream)

  attempt.set_rows(solution(:first_light))
  expect attempt.best?.fuel == 938
}

test "a table that's too long is cut before it's scored" {
  var attempt = Attempt(:the_eye)
  attempt.set_rows(solution(:the_eye) + [row(100, 180, 100)])
  expect attempt.plan.rows == solution(:the_eye) and attempt.best?.fuel == 376
}

test "undo returns to the table before each edit, and keeps the best score" {
  var attempt = Attempt(:first_light)
  expect attempt.change_to([row(1, 0, 0)])
  expect attempt.change_to(solution(:first_light))

  expect attempt.undo() and attempt.plan.rows == [row(1, 0, 0)]
  expect attempt.undo() and attempt.plan.rows == opening
  expect not attempt.undo() and attempt.best?.fuel == 938
}

fn plan_of(rows: [Row]) -> Timetable { Timetable(rows, 7) }

test "any saved table that beats the best becomes the best" {
  (poor, good) = (plan_of(solution(:the_eye)), plan_of(solution(:first_light)))
  work = each(
    Work { plan: good, best: poor, past: [], has_lost_steps: false },
    Work { plan: good, best: none, past: [poor], has_lost_steps: false },
    Work { plan: poor, best: poor, past: [poor, good], has_lost_steps: false },
    Work { plan: poor, best: good, past: [], has_lost_steps: false },
  )
  attempt = Attempt.resume(:first_light, work)
  expect attempt.best == Best { fuel: 938, plan: good }
  expect attempt.plan == work.plan and attempt.past == work.past
}

test "a saved table that only ties with the best doesn't replace it" {
  best = plan_of(solution(:the_eye))
  var split = copy best
  split.split(0)
  work = Work { plan: split, best, past: [], has_lost_steps: false }
  expect Attempt.resume(:first_light, work).best?.plan == best
}
