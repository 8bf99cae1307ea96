import ./helpers { row, solution }
import ./mission { Mission }

test "a mission that wasn't played isn't mentioned" {
  expect summarize([Attempt(:first_light)]).is_empty()
}

test "the best table is listed, and then the current one if it's different" {
  var attempt = Attempt(:the_eye)
  expect attempt.change_to(solution(:the_eye))
  best: List<Text> = [
    "Mission 5, Eye of the Storm: 376 kg left (par 300)",
    "  74s 12° 91% | 56s 69° 81% | 274s 120° 5%",
  ]
  expect summarize([attempt]) == best

  attempt.set_rows([row(1, 2, 3)])
  expect summarize([attempt]) == best + ["Mission 5, Eye of the Storm: in progress", "  1s 2° 3%"]
}

test "every mission that was won is listed, in order" {
  var attempts = Mission.all.map(mission => Attempt(mission))
  for edit attempt in attempts { attempt.set_rows(solution(:the_eye)) }
  lines = summarize(attempts)
  expect lines.size == 10
  for at in 0..5 {
    expect lines[2 * at].starts_with("Mission {at + 1}, ") and lines[2 * at].contains("376 kg")
  }
}
