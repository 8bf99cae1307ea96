// What the screen shows, and what each key does.
import extra/term_ui as ui
import extra/tui { Key, Run }
import ./advice
import ./autosave { Saving }
import ./charts
import ./display { muted, strong }
import ./flight
import ./game { Action, Game, has_bad_number, keeps_best_scores }
import ./help
import ./mission { Fleet, Mission, fly_all }
import ./replay { Replay }
import ./rocket { max_stress }
import ./sheet

const min_lines = 20

const bindings: List<(Key, Action)> = [
  (:up, :move(-1, 0)),
  (:char('k'), :move(-1, 0)),
  (:down, :move(1, 0)),
  (:char('j'), :move(1, 0)),
  (:left, :move(0, -1)),
  (:char('h'), :move(0, -1)),
  (:right, :move(0, 1)),
  (:char('l'), :move(0, 1)),
  (:char('+'), :nudge(1)),
  (:char('='), :nudge(1)),
  (:char('-'), :nudge(-1)),
  (:char(']'), :nudge(10)),
  (:page_up, :nudge(10)),
  (:char('['), :nudge(-10)),
  (:page_down, :nudge(-10)),
  (:backspace, :backspace),
  (:enter, :enter),
  (:escape, :cancel),
  (:char('a'), :split),
  (:char('x'), :delete),
  (:char('u'), :undo),
  (:char('b'), :restore_best),
  (:char('n'), :next_mission),
  (:char('p'), :previous_mission),
  (:char('r'), :start_over),
]

type Screen = editor | help | launch(Replay)

pub type App { pub readonly game: Game, screen: Screen = :editor }
  // A launch flies the table that I see, with nothing left half typed, under my mission's limits.
  claim if @screen is :launch(film) {
    @game.typed.is_empty() and film.is_of(@game.mission, @game.rows())
  }

pub fn App.new(take game: Game = Game()) -> App { App { game } }

// This runs again after every key or timer, so change the state only inside a handler, such as
// `if ui.is_pressed(…)` or `if ui.every(…)`.
pub fn show(edit app: App, saving: Saving = :off) {
  // No key lowers a best score.
  claim keeps_best_scores(old app.game.attempts, app.game.attempts)

  // Quitting leaves no number half typed, on any screen.
  claim if ui.quit called { app.game.typed.is_empty() }

  if app.game.is_asking { withdraw_at_other_keys(edit app.game) }
  ui.with_size((columns, lines) => {
    if columns < sheet.width or lines < min_lines {
      ui.text(
        "The game needs a terminal of at least {sheet.width} by {min_lines}. Press q to quit."
      )

      // A refused number can't be typed again on this screen, so it doesn't stop q.
      if ui.is_pressed(:char('q')) {
        app.game.apply(:enter)
        ui.quit()
      }
    } else {
      screen(edit app, saving)
    }
  })
}

// Some keys give no action, such as Ctrl-Z, but they too come between two presses of r. Watching
// for them costs a pass for each key, so it's only done while the question shows. Unlike
// `intercept_keys`, `on_event` also sees keys that the library has no name for.
fn withdraw_at_other_keys(edit game: Game) {
  ui.on_event(event => {
    if event is not :key(:char('r'), :plain) { game.apply(:cancel) }
    false
  })
}

fn screen(edit app: App, saving: Saving) {
  claim keeps_best_scores(old app.game.attempts, app.game.attempts)

  match edit app.screen {
    :editor => {
      take_edits(edit app.game)
      editor(app.game, saving)
      offer_ways_out(edit app)
    }
    :help => {
      help.show(saving)
      offer_way_back(edit app)
    }
    :launch(film) => {
      launch(edit film)
      offer_way_back(edit app)
    }
  }
}

// Leaving the table enters the number that was typed, as any other command does.
fn offer_ways_out(edit app: App) {
  require app.screen is :editor

  claim keeps_best_scores(old app.game.attempts, app.game.attempts)

  // A refused number keeps me at the table, with all of my work as it was.
  claim if has_bad_number(old app.game) {
    app.screen is :editor
      and ui.quit never called
      and app.game.attempts == old app.game.attempts
      and app.game.mission == old app.game.mission
  }

  if ui.is_pressed(:char('?')) {
    if enter(edit app.game) { app.screen = :help }
  } else if ui.is_pressed(:char(' ')) {
    if enter(edit app.game) {
      app.screen = :launch(Replay(app.game.mission, app.game.rows()))
    }
  } else if ui.is_pressed(:char('q')) {
    if enter(edit app.game) { ui.quit() }
  }
}

// Enters any number that was typed, and returns false if it's refused.
fn enter(edit game: Game) -> Bool {
  is_accepted = game.can_enter()
  game.apply(:enter)
  is_accepted
}

// Here q goes back too, so that leaving a page never ends the game by accident.
fn offer_way_back(edit app: App) {
  key_line([("space", "back to the table")])
  for key in [Key.char(' '), Key.escape, Key.enter, Key.char('q')] {
    if ui.is_pressed(key) { app.screen = :editor }
  }

  if is_line_feed_pressed() { app.screen = :editor }
}

// A line feed arrives as Ctrl-J, and does what Enter does.
fn is_line_feed_pressed() -> Bool { ui.is_pressed(:char('j'), mods: :ctrl) }

fn launch(edit film: Replay) {
  if not film.is_over() and ui.every("frame", replay.frame_time) { film.advance() }
  ui.canvas((edit frame) => film.draw(edit frame))
}

fn take_edits(edit game: Game) {
  for (key, action) in bindings {
    if ui.is_pressed(key) { game.apply(action) }
  }

  // Some terminals send Backspace as Ctrl-H.
  if ui.is_pressed(:char('h'), mods: :ctrl) { game.apply(:backspace) }
  if is_line_feed_pressed() { game.apply(:enter) }

  for digit in 0..=9 {
    if ui.is_pressed(:char(Char(u8('0' + digit)))) { game.apply(:digit(digit)) }
  }
}

fn editor(game: Game, saving: Saving) {
  // Only the table that I see is flown, and only the mission that I'm playing judges it.
  claim before flight.fly(_, rows) { rows == game.rows() }
  claim before flight.fly_row(_, _, row) { flight.is_unsteered(row, game.rows()) }
  claim before Mission.verdict(mission, _) { mission == game.mission }
  claim before Mission.score(mission, _) { mission == game.mission }

  // Flying is quick enough to do for every frame, so what's shown can't be out of date.
  fleet = fly_all(game.rows())
  heading(game, saving)
  ui.canvas((edit frame) => charts.draw(edit frame, game, fleet))
  ui.canvas(height: :fixed(sheet.height(game.rows().size)), (edit frame) => {
    sheet.draw(edit frame, game, fleet)
  })

  status_line(game, fleet)
  key_line([
    ("arrows", "move"),
    ("+-[]", "edit"),
    ("a", "add"),
    ("x", "delete"),
    ("u", "undo"),
    ("space", "launch"),
    ("?", "help"),
    ("q", "quit"),
  ])
}

fn heading(game: Game, saving: Saving) {
  mission = game.mission
  ui.row(() => {
    ui.label("Mission {Int(mission) + 1} of {Mission.all.size}: {mission.title}", style: strong)
    if saving is :failing { ui.label("  not saved", style: display.bad) }
    ui.spacer()
    ui.label(if game.attempt().best is some(best) { "best {best.fuel} kg, " } else { "" })
    ui.label("par {mission.par} kg", style: muted)
  })

  limits = "between {mission.floor / 1000} and {mission.ceiling / 1000} km"
  ui.label("Put all three in orbit {limits}. Air stress over {max_stress / 1000} kPa is fatal.")
}

fn status_line(game: Game, fleet: Fleet) {
  if not game.notice.is_empty() { return ui.label(game.notice, style: display.warning) }
  style = if game.mission.score(fleet) is none { display.plain } else { display.good }
  ui.label(advice.advise(game.mission, fleet), style: style)
}

fn key_line(keys: [(Str, Str)]) {
  var runs = List<Run>()
  for (key, meaning) in keys {
    runs.push(Run { text: key, style: strong })
    runs.push(Run { text: " {meaning}  ", style: muted })
  }

  tui.trim_row_end(edit runs)
  ui.styled_text(runs, wraps: false)
}
