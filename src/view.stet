// Which screen is showing, which keys it takes, and what it draws.
import extra/term_ui as ui
import extra/tui { Run }
import ./advice
import ./autosave { Saving }
import ./charts
import ./display { muted, strong }
import ./flight
import ./game { Game, has_bad_number, keeps_best_scores }
import ./help
import ./keys
import ./mission { Fleet, Mission, fly_all }
import ./replay { Replay }
import ./rocket { max_stress }
import ./sheet

const min_lines = 20

type Screen = editor | help | launch(Replay)

pub type App { pub readonly game: Game, screen: Screen = :editor }
  // A launch flies the table that I see, with nothing left half typed, under my mission's limits.
  claim if @screen is :launch(film) {
    @game.typed.is_empty() and film.is_of(@game.mission, @game.rows())
  }

pub fn App.new(take game: Game = Game()) -> App { App { game } }

// This runs again after every key or timer, so change the state only inside a handler, such as
// `if ui.is_pressed(…)` or `if ui.every(…)`.
pub fn show(edit app: App, saving: Saving = :off) {
  // No key lowers a best score.
  claim keeps_best_scores(old app.game.attempts, app.game.attempts)

  // Quitting leaves no number half typed, on any screen.
  claim if ui.quit called { app.game.typed.is_empty() }

  keys.withdraw_question_at_other_keys(edit app.game)
  ui.with_size((columns, lines) => {
    if columns < sheet.width or lines < min_lines {
      ui.text(
        "The game needs a terminal of at least {sheet.width} by {min_lines}. Press q to quit."
      )

      // A refused number can't be typed again on this screen, so it doesn't stop q.
      if keys.is_pressed(keys.quit) {
        app.game.apply(:enter)
        ui.quit()
      }
    } else {
      screen(edit app, saving)
    }
  })
}

fn screen(edit app: App, saving: Saving) {
  claim keeps_best_scores(old app.game.attempts, app.game.attempts)

  match edit app.screen {
    :editor => {
      keys.take_actions(edit app.game)
      editor(app.game, saving)
      offer_ways_out(edit app)
    }
    :help => {
      help.show(saving)
      offer_way_back(edit app)
    }
    :launch(film) => {
      launch(edit film)
      offer_way_back(edit app)
    }
  }
}

// ## Going from screen to screen

// Leaving the table enters the number that was typed, as any other command does.
fn offer_ways_out(edit app: App) {
  require app.screen is :editor

  claim keeps_best_scores(old app.game.attempts, app.game.attempts)

  // A refused number keeps me at the table, with all of my work as it was.
  claim if has_bad_number(old app.game) {
    app.screen is :editor
      and ui.quit never called
      and app.game.attempts == old app.game.attempts
      and app.game.mission == old app.game.mission
  }

  if keys.is_pressed(keys.help) {
    if enter(edit app.game) { app.screen = :help }
  } else if keys.is_pressed(keys.launch) {
    if enter(edit app.game) {
      app.screen = :launch(Replay(app.game.mission, app.game.rows()))
    }
  } else if keys.is_pressed(keys.quit) {
    if enter(edit app.game) { ui.quit() }
  }
}

// Enters any number that was typed, and returns false if it's refused.
fn enter(edit game: Game) -> Bool {
  is_accepted = game.can_enter()
  game.apply(:enter)
  is_accepted
}

fn offer_way_back(edit app: App) {
  key_line([("space", "back to the table")])
  if keys.is_back_pressed() { app.screen = :editor }
}

// ## Drawing

fn launch(edit film: Replay) {
  if not film.is_over() and ui.every("frame", replay.frame_time) { film.advance() }
  ui.canvas((edit frame) => film.draw(edit frame))
}

fn editor(game: Game, saving: Saving) {
  // Only the table that I see is flown, and only the mission that I'm playing judges it.
  claim before flight.fly(_, rows) { rows == game.rows() }
  claim before flight.fly_row(_, _, row) { flight.is_unsteered(row, game.rows()) }
  claim before Mission.verdict(mission, _) { mission == game.mission }
  claim before Mission.score(mission, _) { mission == game.mission }

  // Flying is quick enough to do for every frame, so what's shown can't be out of date.
  fleet = fly_all(game.rows())
  heading(game, saving)
  ui.canvas((edit frame) => charts.draw(edit frame, game, fleet))
  ui.canvas(height: :fixed(sheet.height(game.rows().size)), (edit frame) => {
    sheet.draw(edit frame, game, fleet)
  })

  status_line(game, fleet)
  key_line([
    ("arrows", "move"),
    ("+-[]", "edit"),
    ("a", "add"),
    ("x", "delete"),
    ("u", "undo"),
    ("space", "launch"),
    ("?", "help"),
    ("q", "quit"),
  ])
}

fn heading(game: Game, saving: Saving) {
  mission = game.mission
  ui.row(() => {
    ui.label("Mission {Int(mission) + 1} of {Mission.all.size}: {mission.title}", style: strong)
    if saving is :failing { ui.label("  not saved", style: display.bad) }
    ui.spacer()
    ui.label(if game.attempt().best is some(best) { "best {best.fuel} kg, " } else { "" })
    ui.label("par {mission.par} kg", style: muted)
  })

  limits = "between {mission.floor / 1000} and {mission.ceiling / 1000} km"
  ui.label("Put all three in orbit {limits}. Air stress over {max_stress / 1000} kPa is fatal.")
}

fn status_line(game: Game, fleet: Fleet) {
  if not game.notice.is_empty() { return ui.label(game.notice, style: display.warning) }
  style = if game.mission.score(fleet) is none { display.plain } else { display.good }
  ui.label(advice.advise(game.mission, fleet), style: style)
}

fn key_line(hints: [(Str, Str)]) {
  var runs = List<Run>()
  for (key, meaning) in hints {
    runs.push(Run { text: key, style: strong })
    runs.push(Run { text: " {meaning}  ", style: muted })
  }

  tui.trim_row_end(edit runs)
  ui.styled_text(runs, wraps: false)
}
