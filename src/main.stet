// orbit
//
// Runs the game on the terminal until the player quits, and keeps their progress.
import cli
import io
import screen_io { ScreenIo }
import settings
import system
import tasks
import terminal
import extra/term_ui as ui
import ./autosave { Autosave, Outbox }
import ./game { Game }
import ./save_file { SaveName }
import ./save_problem { Problem }
import ./summary
import ./view { App }

// One Table to Orbit: a game in which one table of settings has to launch three rockets.
data Options {
  save: cli.File?,  // keep progress in this file
  no_save: Bool,    // play without reading or saving any progress
  scores: Bool,     // print the saved game's scores and tables, without playing
}
  where not no_save or save is none and not scores,
    "--no-save can't be given with --save or --scores"

Options is cli.Cli { save as "--save FILE" }

// How long the program has to finish after a signal such as SIGTERM.
const time_to_stop = 5s

const view_options = ui.Options { uses_mouse: false, uses_alt: false }

fn run_view(edit app: App, screen: terminal.Screen) -> ui.Ending {
  with ScreenIo = screen.io() {
    ui.run(edit app, view_options, (edit draft, edit provider) => with ui.View = edit provider {
      view.show(edit draft)
    })
  }
}

// Nothing can be saved while Ctrl-Z has the program suspended.
type SaveBeforeSuspending {}

SaveBeforeSuspending is ScreenIo {
  forward size, palette, is_full_screen, hold, release, draw, write, read, wait_for_resize

  fn suspend(self) -> ScreenIo.suspend {
    autosave.wait_until_idle()
    ScreenIo.suspend()
  }
}

fn run_view_with_autosave(edit app: App, screen: terminal.Screen) -> ui.Ending {
  options = ui.Options { ..view_options, redraw_on: autosave.status_changed }
  with ScreenIo = screen.io(), ScreenIo = SaveBeforeSuspending {} {
    ui.run(edit app, options, (edit draft, edit provider) => with ui.View = edit provider {
      autosave.make_way()
      view.show(edit draft, autosave.status())
      Autosave.offer(draft.game.progress())
    })
  }
}

// Returns none if nothing says where to keep progress.
fn find_save(options: Options) -> SaveName? {
  if options.save is some(file) {
    return SaveName { folder: "{file.setting().parent_folder()}", file: file.path() }
  }

  folder = try (settings.path("XDG_STATE_HOME/orbit") else settings.path("HOME/.local/state/orbit"))
  SaveName { folder, file: "{folder}/progress" }
}

fn report(name: SaveName, problem: Problem, exit_code: u8 = 1) -> u8 {
  io.report(exit_code, "orbit: {system.unquoted_line("{name.file.display()}: {problem.reason}")}")
}

fn print_summary(game: Game) {
  for line in summary.summarize(game.attempts) { Console.print(line) }
}

fn print_scores(name: SaveName) -> u8 {
  claim never uses files except [files.read]

  progress = save_file.load(name.file) catch problem { return report(name, problem) }
  if progress is some(saved) { print_summary(Game.resume(saved)) }
  0
}

// Runs `on_screen` with the terminal taken over, prints the tables, and returns the exit code.
fn play(take game: Game, on_screen: fn(edit App, terminal.Screen) -> ui.Ending) -> u8 {
  var app = App(game)
  (ending, received) = terminal.full_screen(
    time_to_stop,
    screen => on_screen(edit app, screen),
  ) catch e {
    return io.report(1, "orbit: can't use the terminal: {e}")
  }

  // If a signal stopped the program, it exits by that signal once main has returned.
  if received is some(signal) { Signals.exit_with_signal(signal) }
  print_summary(app.game)
  match ending {
    :quit => 0
    :interrupted => 130  // as a shell reports Ctrl-C
  }
}

fn play_and_save(name: SaveName) -> u8 {
  var (file, game) = save_file.open(name) catch problem { return report(name, problem) }
  with Autosave = Outbox(game.progress()) {
    exit_code = play(game, (edit app, screen) => {
      ending = tasks.cancel_when_with(
        edit file,
        () => run_view_with_autosave(edit app, screen),
        (edit lent) => autosave.keep_saving(edit lent),
      )

      // Saving before the terminal is put back keeps a second Ctrl-C from cutting it short.
      autosave.save_on_leaving(edit file, app.game.progress())
      ending
    })

    problem = Autosave.problem() else return exit_code
    report(name, problem, exit_code: if exit_code == 0 { 1 } else { exit_code })
  }
}

fn main() -> u8 {
  // Files are only changed in a game that saves, which neither --no-save nor --scores starts.
  claim never uses files except [print_scores, play_and_save]
  claim before play_and_save(_) {
    any cli.read<Options>(_, _, _, _, _) returned given { not given.no_save and not given.scores }
  }

  claim before print_scores(_) {
    any cli.read<Options>(_, _, _, _, _) returned given { not given.no_save }
  }

  options = cli.read<Options>("orbit") catch e { return cli.report(e) }
  if options.no_save { return play(Game(), run_view) }

  name = find_save(options) else return io.report(
    1,
    "orbit: neither XDG_STATE_HOME nor HOME is set, so give --save FILE or --no-save",
  )
  if options.scores { print_scores(name) } else { play_and_save(name) }
}
