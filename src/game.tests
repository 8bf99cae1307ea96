import ./helpers { row, solution }
import ./mission { fly_all }

const down = Action.move(1, 0)
const right = Action.move(0, 1)

fn after(actions: [Action]) -> Game {
  var game = Game()
  for action in actions { game.apply(action) }
  game
}

test "the selection stops at the edges" {
  game = after([:move(100, 100)])
  expect game.row == 3 and game.field is :throttle
  expect after([down, :move(-5, -5)]).row == 0
}

test "a nudge changes the selected cell, as far as its range allows" {
  expect after([down, right, :nudge(10), :nudge(-1)]).rows()[1] == row(60, 49, 80)
  expect after([right, right, :nudge(10)]).rows()[0] == row(50, 10, 100)
  expect after([:nudge(-100)]).rows()[0] == row(1, 10, 92)
}

test "a typed number goes in at Enter, or on moving away" {
  expect after([:digit(4), :digit(2)]).rows()[0].seconds == 50
  expect after([:digit(4), :digit(2), each(Action.enter, down)]).rows()[0].seconds == 42
  expect after([:digit(4), :digit(2), :backspace, :enter]).rows()[0].seconds == 4
  expect after([:digit(4), :cancel, :enter]).rows()[0].seconds == 50
  expect after([:digit(1), :digit(2), :digit(3), :digit(4)]).typed == "123"
}

test "what's refused is explained, and changes nothing" {
  game = after([right, :digit(2), :digit(0), :digit(0), :enter])
  expect game.notice == "Tilt goes from 0 to 180." and game.rows() == Game().rows()
  expect after([:split, :split, :split, :split]).notice == "This mission allows only 7 rows."
  expect after([:delete, :delete, :delete, :delete]).notice == "The table needs at least one row."
  expect after([:undo]).notice == "There's nothing to undo."
  expect after([:restore_best]).notice == "No table has won this mission yet."
}

test "a split selects the new row, and deleting the last row selects the one above" {
  expect after([:split]).row == 1
  expect after([:move(3, 0), :delete]).row == 2
}

test "a run of nudges is undone at once" {
  game = after([:nudge(1), right, :nudge(1), :nudge(1), :undo])
  expect game.rows()[0] == row(51, 10, 92)
}

test "the best table can be brought back, and that can be undone" {
  won_then_spoiled: List<Action> = [
    right,
    right,
    :nudge(-2),
    :move(3, 0),
    :nudge(4),
    :enter,
    :delete,
  ]
  expect after(won_then_spoiled + [:restore_best]).rows().last() == row(50, 90, 59)
  expect after(won_then_spoiled + [:restore_best, :undo]).rows().size == 3
}

test "a table is carried into the next mission, but never over the player's own work" {
  expect after([:nudge(1), :next_mission]).rows()[0].seconds == 51
  game = after([:next_mission, :nudge(5), :previous_mission, :nudge(1), :next_mission])
  expect game.rows()[0].seconds == 55

  last = after(List.filled(4, Action.next_mission))
  expect last.rows().size == 3 and last.notice == "Your table was cut to its first 3 rows."
}

test "there's nothing before the first mission or after the last" {
  expect after([:previous_mission]).mission is :first_light
  expect after(List.filled(9, Action.next_mission)).mission is :the_eye
}

// Returns a game at this mission, whose table is these rows.
fn playing(mission: Mission, rows: [Row]) -> Game {
  var attempts = Game().attempts
  attempts[Int(mission)].set_rows(rows)
  Game { attempts, mission }
}

fn expect_nothing_earlier_changes(edit game: Game, action: Action) {
  before = copy game
  game.apply(action)
  expect game.row < game.rows().size <= game.mission.max_rows
  if action is :undo | :restore_best | :next_mission | :previous_mission { return }

  (was, now) = (fly_all(before.rows()), fly_all(game.rows()))
  for rocket in Rocket.all {
    expect now.of(rocket).legs[..before.row] == was.of(rocket).legs[..before.row]
  }
}

// In a winning table, all three rockets are still flying in every row.
test "no edit changes a flight above the selected row" (mission: Mission, actions: [Action; 12]) {
  var game = each(Game(), playing(mission, solution(mission)))
  for action in actions { expect_nothing_earlier_changes(edit game, action) }
}

test "in every row of a winning table, an edit changes all three flights from there on only" {
  (at, field) = (each(0..5), each(0..3))
  var game = playing(:first_light, solution(:storm_watch))
  game.apply(:move(i8(at), i8(field)))
  was = fly_all(game.rows())
  for action in each<List<Action>>([:nudge(1)], [:digit(7), :enter], [:split], [:delete]) {
    expect_nothing_earlier_changes(edit game, action)
  }

  now = fly_all(game.rows())
  expect Rocket.all.all(rocket => now.of(rocket).legs[at..] != was.of(rocket).legs[at..])
}
