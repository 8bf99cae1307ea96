import random
import ./helpers { opening, row, solution }
import ./mission { fly_all }
import /test/expected

const down = Action.move(1, 0)
const right = Action.move(0, 1)

fn after(actions: [Action]) -> Game {
  var game = Game()
  for action in actions { game.apply(action) }
  game
}

test "the selection stops at the edges" {
  game = after([:move(100, 100)])
  expect game.row == 3 and game.field is :throttle
  expect after([down, :move(-5, -5)]).row == 0
}

test "a nudge changes the selected cell, as far as its range allows" {
  expect after([down, right, :nudge(10), :nudge(-1)]).rows()[1] == row(60, 49, 80)
  expect after([right, right, :nudge(10)]).rows()[0] == row(50, 10, 100)
  expect after([:nudge(-100)]).rows()[0] == row(1, 10, 92)
}

test "a typed number goes in at Enter, or on moving away" {
  expect after([:digit(4), :digit(2)]).rows()[0].seconds == 50
  expect after([:digit(4), :digit(2), each(Action.enter, down)]).rows()[0].seconds == 42
  expect after([:digit(4), :digit(2), :backspace, :enter]).rows()[0].seconds == 4
  expect after([:digit(4), :cancel, :enter]).rows()[0].seconds == 50
  expect after([:digit(1), :digit(2), :digit(3), :digit(4), :digit(5)]).typed == "1234"
}

test "what's refused is explained, and changes nothing" {
  game = after([right, :digit(2), :digit(0), :digit(0), :enter])
  expect game.notice == "Tilt goes from 0 to 180." and game.rows() == Game().rows()
  expect after([:split, :split, :split, :split]).notice == "This mission allows only 7 rows."
  expect after([:delete, :delete, :delete, :delete]).notice == "The table needs at least one row."
  expect after([:undo]).notice == "There's nothing to undo."
  expect after([:restore_best]).notice == "No table has won this mission yet."
}

test "a time of 1200 is refused, and isn't taken for 120" {
  game = after([:digit(1), :digit(2), :digit(0), :digit(0), :enter])
  expect game.rows()[0].seconds == 50 and game.notice == "Time goes from 1 to 999."
}

test "a cell gets the whole number that I type, or I'm told why not" (digits: [Digit; 6]) {
  field = each(Field.all)
  var game = after([:move(0, i8(Int(field)))]), number = 0
  was = game.rows()[0].get(field)
  for _ in 0..each(0, 1, 4) { game.apply(:digit(0)) }
  for digit in digits[..each(1..=6)] {
    game.apply(:digit(digit))
    number = number * 10 + digit
  }

  game.apply(:enter)
  fits = field.low <= number <= field.high
  expect game.rows()[0].get(field) == if fits { number } else { was }
  expect game.notice.is_empty() == fits
}

test "a split selects the new row, and deleting the last row selects the one above" {
  expect after([:split]).row == 1
  expect after([:move(3, 0), :delete]).row == 2
}

test "a run of nudges is undone at once" {
  game = after([:nudge(1), right, :nudge(1), :nudge(1), :undo])
  expect game.rows()[0] == row(51, 10, 92)
}

test "every short run of nudges is one edit, or none if it ends where it began" {
  // The throttle is at 99% after an earlier edit, so that some runs meet the end of its range.
  start = after([right, right, :digit(9), :digit(9), :enter])
  var game = copy start
  for _ in 0..each(1..=4) { game.apply(:nudge(each(-1, 1, 10))) }
  if game.rows() != start.rows() { game.apply(:undo) }
  expect game.attempts == start.attempts
}

test "the best table can be brought back, and that can be undone" {
  won_then_spoiled: List<Action> = [
    right,
    right,
    :nudge(-2),
    :move(3, 0),
    :nudge(4),
    :enter,
    :delete,
  ]
  expect after(won_then_spoiled + [:restore_best]).rows().last() == row(50, 90, 59)
  expect after(won_then_spoiled + [:restore_best, :undo]).rows().size == 3
}

test "a table is carried into the next mission, but never over the player's own work" {
  expect after([:nudge(1), :next_mission]).rows()[0].seconds == 51
  game = after([:next_mission, :nudge(5), :previous_mission, :nudge(1), :next_mission])
  expect game.rows()[0].seconds == 55

  last = after(List.filled(4, Action.next_mission))
  expect last.rows().size == 3 and last.notice == "Your table was cut to its first 3 rows."
}

test "there's nothing before the first mission or after the last" {
  expect after([:previous_mission]).mission is :first_light
  expect after(List.filled(9, Action.next_mission)).mission is :the_eye
}

// Returns a game at this mission, whose table is these rows.
fn playing(mission: Mission, rows: [Row]) -> Game {
  var attempts = Game().attempts
  attempts[Int(mission)].set_rows(rows)
  Game { attempts, mission }
}

fn expect_nothing_earlier_changes(edit game: Game, action: Action) {
  before = copy game
  game.apply(action)
  expect game.row < game.rows().size <= game.mission.max_rows
  if action is :undo | :restore_best | :next_mission | :previous_mission { return }
  if action is :start_over and before.is_asking { return }

  (was, now) = (fly_all(before.rows()), fly_all(game.rows()))
  for rocket in Rocket.all {
    expect now.of(rocket).legs[..before.row] == was.of(rocket).legs[..before.row]
  }
}

// In a winning table, all three rockets are still flying in every row.
test "no edit changes a flight above the selected row" (mission: Mission, actions: [Action; 12]) {
  var game = each(Game(), playing(mission, solution(mission)))
  for action in actions { expect_nothing_earlier_changes(edit game, action) }
}

test "in every row of a winning table, an edit changes all three flights from there on only" {
  (at, field) = (each(0..5), each(0..3))
  var game = playing(:first_light, solution(:storm_watch))
  game.apply(:move(i8(at), i8(field)))
  was = fly_all(game.rows())
  for action in each<List<Action>>([:nudge(1)], [:digit(7), :enter], [:split], [:delete]) {
    expect_nothing_earlier_changes(edit game, action)
  }

  now = fly_all(game.rows())
  expect Rocket.all.all(rocket => now.of(rocket).legs[at..] != was.of(rocket).legs[at..])
}

test "adding a row changes no second of any flight, however short the row is" {
  (at, seconds) = (each(0..5), each(1, 2, 3, 8))
  var game = playing(:first_light, solution(:storm_watch))
  for action in [Action.move(i8(at), 0), :digit(seconds), :enter] { game.apply(action) }
  was = fly_all(game.rows())
  game.apply(:split)
  now = fly_all(game.rows())
  expect Rocket.all.all(rocket => now.of(rocket).track() == was.of(rocket).track())
}

fn restarted(game: Game) -> Game { Game.resume(game.progress()) }

test "a restart gives back my work, at row 1's time and with nothing typed" (
  actions: [Action; 12],
) {
  var game = playing(:first_light, solution(:storm_watch))
  for action in actions { game.apply(action) }
  expect restarted(game) == Game { attempts: game.attempts, mission: game.mission }
}

// Returns a game whose second mission has had this many edits, which leave row 1 at 101 s and up.
fn after_edits(count: Size) -> Game {
  var game = after([:next_mission])
  for seconds in 101..101 + count {
    for digit in "{seconds}".bytes { game.apply(:digit(digit - '0')) }
    game.apply(:enter)
  }

  game
}

test "a restart keeps 200 undo steps, and a mission that had more stays edited" {
  (count, oldest) = each((199, 50), (200, 50), (201, 101), (250, 150))
  var game = restarted(after_edits(count))
  for _ in 0..min(count, 200) { game.apply(:undo) }
  expect game.rows()[0].seconds == oldest and game.notice.is_empty()
  game.apply(:undo)
  expect game.notice == "There's nothing to undo."

  game = restarted(game)
  for action in [Action.previous_mission, :nudge(1), :next_mission] { game.apply(action) }
  expect game.rows()[0].seconds == if count > 200 { oldest } else { 51 }
}

test "undo has no limit while I play, and steps that I've undone aren't lost ones" {
  var game = after_edits(250)
  for _ in 0..250 { game.apply(:undo) }
  expect restarted(game).attempts == Game().attempts
}

const twice: List<Action> = [:start_over, :start_over]

test "starting over asks first, and a third time only asks again" {
  edits: List<Action> = [down, right, :nudge(1)]
  asked = after(edits + [:start_over])
  expect asked.notice == expected.question and asked.attempts == after(edits).attempts
  expect after(edits + twice) == Game { ..Game(), notice: expected.started_over }
  expect after(edits + twice + [:start_over]) == after([:start_over])
}

test "starting over gives a new game's table, keeps my best, and changes no other mission" (
  mission: Mission,
  actions: [Action; 12],
) {
  var game = playing(mission, solution(mission))
  for action in actions { game.apply(action) }
  game.apply(:enter)
  before = copy game
  for action in twice { game.apply(action) }
  expect (game.mission, game.row, game.field) == (before.mission, 0, :seconds)
  expect game.rows() == Game().attempts[Int(game.mission)].plan.rows
  expect not game.attempt().is_edited() and game.attempt().best == before.attempt().best
  for at, attempt in game.attempts {
    expect at == Int(game.mission) or attempt == before.attempts[at]
  }

  expect restarted(game).attempts == game.attempts
}

test "any other action withdraws the question, and does its usual job" (action: Action) {
  if action is :start_over { return }
  edits: List<Action> = [:next_mission, down, :nudge(1), right]
  expect after(edits + [:start_over, action]) == after(edits + [action])
  expect after(edits + [:start_over, action, :start_over]).attempts
    == after(edits + [action, :enter]).attempts
}

test "a refused number stops the question, so it takes two more to start over" {
  mistyped: List<Action> = [:nudge(1), :digit(0)]
  expect after(mistyped + [:start_over]).notice == "Time goes from 1 to 999."
  game = after(mistyped + twice)
  expect game.notice == expected.question and game.rows()[0].seconds == 51
}

test "a mission that had lost undo steps takes a table again once it's started over" {
  var game = after_edits(201)
  if each(false, true) { game = restarted(game) }
  for action in twice + [:previous_mission, :nudge(1), :next_mission] { game.apply(action) }
  expect game.rows()[0].seconds == 51 and not restarted(game).attempt().is_edited()
}

// A plain model of the rules in README.md and NOTES.md. It shares only the scoring with the game.
type Cells = List<List<Int>>

data ModelWork {
  cells: Cells,
  past: List<Cells> = [],
  best_fuel: Int? = none,
  best_cells: Cells = [],
  has_lost_steps: Bool = false,
}

data Model {
  works: List<ModelWork>,
  mission: Int = 0,
  row: Int = 0,
  column: Int = 0,
  digits: List<Int> = [],
  // The table that a run of nudges began with. The run only joins the past once it has ended.
  before_nudges: Cells? = none,
  // How many times in a row I've asked to start over.
  requests: Int = 0,
}

const ranges = [(1, 999), (0, 180), (0, 100)]

fn cells_of(rows: [Row]) -> Cells { rows.map(line => [line.seconds, line.tilt, line.throttle]) }

fn opening_cells(mission: Int) -> Cells { cells_of(opening.first_items(7 - mission)) }

fn Model.cells(self) -> Cells { @works[@mission].cells }

fn Model.show(edit self, cells: Cells) {
  edit work = @works[@mission]
  work.cells = cells
  rows = cells.map(line => row(line[0], line[1], line[2]))
  fuel = Mission.all[@mission].score(fly_all(rows)) else return
  if fuel > (work.best_fuel else -1) { (work.best_fuel, work.best_cells) = (fuel, cells) }
}

fn Model.edit_to(edit self, cells: Cells) {
  if cells == @cells() { return }
  @works[@mission].past.push(@cells())
  @show(cells)
}

fn Model.with_cell(self, value: Int) -> Cells {
  var cells = @cells()
  cells[@row][@column] = value
  cells
}

fn Model.end_nudges(edit self) {
  if @before_nudges.take() is some(before) and before != @cells() {
    @works[@mission].past.push(before)
  }
}

fn Model.restart(edit self) {
  @end_nudges()
  (@row, @column, @digits, @requests) = (0, 0, [], 0)
  for edit work in @works {
    while work.past.size > 200 {
      _ = work.past.remove(0)
      work.has_lost_steps = true
    }
  }
}

fn Model.apply(edit self, action: Action) {
  (low, high) = ranges[@column]
  if action is not :nudge(_) { @end_nudges() }
  if action is not :start_over { @requests = 0 }
  if action is not :digit(_) | :backspace | :cancel and not @digits.is_empty() {
    var number = 0
    for digit in replace(edit @digits, []) { number = number * 10 + digit }
    if low <= number <= high {
      @edit_to(@with_cell(number))
    } else if action is not :move(_, _) {
      return
    }
  }

  cells = @cells()
  (above, line, below) = (cells[..@row], cells[@row], cells[@row + 1..])
  match action {
    :move(rows, fields) => (@row, @column) = (max(@row + rows, 0), (@column + fields).clamp(0, 2))
    :nudge(amount) => {
      if @before_nudges is none { @before_nudges = cells }
      @show(@with_cell((line[@column] + amount).clamp(low, high)))
    }
    :digit(digit) => if @digits == [0] {
      @digits = [digit]
    } else if @digits.size < 4 {
      @digits.push(digit)
    }
    :backspace => _ = @digits.pop()
    :enter => {}
    :cancel => @digits = []
    :split => if cells.size < 7 - @mission and line[0] > 1 {
      halves: Cells = [[(line[0] + 1) / 2, line[1], line[2]], [line[0] / 2, line[1], line[2]]]
      @edit_to(above + halves + below)
      @row += 1
    }
    :delete => if cells.size > 1 { @edit_to(above + below) }
    :undo => if @works[@mission].past.pop() is some(earlier) { @show(earlier) }
    :restore_best => if @works[@mission].best_fuel is not none {
      @edit_to(copy @works[@mission].best_cells)
    }
    :next_mission => if @mission < 4 {
      @mission += 1
      if @works[@mission].past.is_empty() and not @works[@mission].has_lost_steps {
        @show(cells.first_items(7 - @mission))
      }
    }
    :previous_mission => @mission = max(@mission - 1, 0)
    :start_over => {
      @requests += 1
      if @requests % 2 == 0 {
        (@works[@mission].past, @works[@mission].has_lost_steps) = ([], false)
        (@row, @column) = (0, 0)
        @show(opening_cells(@mission))
      }
    }
  }

  @row = min(@row, @cells().size - 1)
}

// Small moves and nudges, so that steps often meet in one cell, and tables often go on winning.
const model_actions: List<Action> = [
  :move(1, 0),
  :move(-1, 0),
  :move(9, 0),
  :move(0, 1),
  :move(0, -1),
  :nudge(1),
  :nudge(-1),
  :nudge(10),
  :digit(0),
  :digit(1),
  :digit(9),
  :backspace,
  :enter,
  :cancel,
  :split,
  :delete,
  :undo,
  :undo,
  :restore_best,
  :next_mission,
  :next_mission,
  :previous_mission,
  :start_over,
  :start_over,
  :start_over,
]

test "the game agrees with a plain model, in every mission's table and best score" (seed: u64) {
  start = each(copy Game().rows(), solution(:storm_watch), solution(:the_eye))
  var game = playing(:first_light, start), rng = random.new(seed)
  var model = Model { works: List.filled_by(5, at => ModelWork { cells: opening_cells(at) }) }
  model.show(cells_of(start))
  for _ in 0..60 {
    action = model_actions[rng.below(model_actions.size)]
    game.apply(action)
    model.apply(action)
    if rng.below(20) == 0 {
      game = restarted(game)
      model.restart()
    }

    expect (Int(game.mission), game.row, Int(game.field))
      == (model.mission, model.row, model.column)
    expect (game.notice == expected.question) == (model.requests % 2 == 1)
    expect game.typed == model.digits.map(digit => "{digit}").join("")
    for at, attempt in game.attempts {
      expect cells_of(attempt.plan.rows) == model.works[at].cells
      expect attempt.best?.fuel == model.works[at].best_fuel
      expect (attempt.best.map(best => cells_of(best.plan.rows)) else [])
        == model.works[at].best_cells
    }
  }
}
