import ./helpers { row, solution }
import ./mission { fly_all }
import ./timetable { Row }

const climb: List<Row> = [row(50, 10, 90), row(60, 40, 80)]

fn advice_for(rows: [Row], mission: Mission = :first_light) -> Text {
  line = advise(mission, fly_all(rows))
  expect line.char_count() <= 80
  line
}

test "a lost rocket's row is named" {
  expect advice_for([row(30, 0, 100), row(30, 90, 100)]).starts_with("Light breaks up in row 2.")
  expect advice_for([row(3, 0, 100), row(60, 0, 0)]).starts_with("Light crashes in row 2.")
  expect advice_for(climb + [row(999, 0, 0)]).starts_with("Light falls into thick air in row 3.")
}

test "a miss is put down to height, sideways speed or climb" {
  expect advice_for([row(5, 0, 10)]).starts_with("Light can't lift off.")
  expect advice_for(climb).starts_with("Light ends below 70 km.")
  expect advice_for([row(400, 0, 100)]).starts_with("Light ends above 600 km.")
  expect advice_for([row(105, 0, 100), row(330, 0, 0), row(60, 90, 100)])
    .starts_with("Light runs dry")
  expect advice_for(climb + [row(120, 90, 0), row(50, 90, 58)]).starts_with("Underpowered needs")
  expect advice_for(climb + [row(120, 90, 0), row(50, 90, 66)]).starts_with("Light ends too fast.")
  expect advice_for(climb + [row(30, 90, 0), row(50, 90, 55)]).contains("still climbing")
  expect advice_for(climb + [row(175, 90, 0), row(50, 90, 60)]).contains("ends falling")
}

test "it doesn't chase one rocket at the cost of another" {
  rows = climb + [row(120, 90, 0), row(50, 90, 62)]
  expect advice_for(rows, :cloud_atlas).starts_with("One is too high, one too low.")
}

test "a win gives the score, and points to the next mission if there is one" {
  expect advice_for(solution(:the_eye))
    == "All in orbit, with 376 kg left at worst. Par is 800. Press n to go on."
  expect advice_for(solution(:the_eye), :the_eye)
    == "All in orbit, with 376 kg left at worst. That makes par!"
}

test "there's a line that fits for any table" (mission: Mission, ending: [Row; 2]) {
  expect not advice_for(climb[..each(0..=2)] + ending, mission).is_empty()
}

test "a rocket that ends too low or too high is measured by the mission being played" {
  low = climb + [row(40, 90, 0)]
  high: List<Row> = [row(108, 0, 100), row(330, 0, 0)]
  expect advice_for(low, :the_eye).starts_with("Light ends below 170 km.")
  expect advice_for(high, :the_eye).starts_with("Light ends above 400 km.")
  expect not advice_for(each(low, high)).contains(" km.")
}

test "a score of exactly par makes par" {
  expect praise(:the_eye, 300).ends_with("That makes par!")
  expect praise(:the_eye, 299).ends_with("Par is 300.")
}
