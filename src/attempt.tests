import ./helpers { row, solution }
import ./rocket { Rocket }

test "the opening table gives each rocket a different fate" {
  fleet = fly_all(Attempt(:first_light).plan.rows)
  verdicts = Rocket.all.map(rocket => Mission.first_light.verdict(fleet.of(rocket).end()))
  expect verdicts == [:broke_up, :in_orbit, :falls_back]
}

test "no mission starts out won" {
  attempt = Attempt(each(Mission.all))
  expect score_of(attempt.mission, attempt.plan.rows) is none
}

test "the best table is kept through worse ones, and replaced by a better one" {
  var attempt = Attempt(:first_light)
  attempt.set_rows(solution(:jet_stream))
  attempt.set_rows(solution(:the_eye))
  attempt.set_rows([row(1, 0, 0)])
  expect attempt.best?.fuel == 638 and attempt.best?.plan.rows == solution(:jet_stream)

  attempt.set_rows(solution(:first_light))
  expect attempt.best?.fuel == 938
}

test "a table that's too long is cut before it's scored" {
  var attempt = Attempt(:the_eye)
  attempt.set_rows(solution(:the_eye) + [row(100, 180, 100)])
  expect attempt.plan.rows == solution(:the_eye) and attempt.best?.fuel == 376
}

test "undo returns to each checkpoint, and keeps the best score" {
  var attempt = Attempt(:first_light)
  attempt.checkpoint()
  attempt.set_rows([row(1, 0, 0)])
  attempt.checkpoint()
  attempt.set_rows(solution(:first_light))

  expect attempt.undo() and attempt.plan.rows == [row(1, 0, 0)]
  expect attempt.undo() and attempt.plan.rows == opening_rows
  expect not attempt.undo() and attempt.best?.fuel == 938
}
