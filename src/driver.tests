// Runs the view with no terminal, for the tests of what it shows and of what each key does.
import extra/term_ui as ui
import extra/tui { Event, Frame }
import ./autosave { Saving }
import ./game { Game }
import ./mission { Mission }
import ./timetable { Row }
import ./view { App }

// Whatever is done to this is handled at once, and `frame` is then what the screen shows.
pub type Driver { pub app: App, pub readonly frame: Frame, session: ui.Session, saving: Saving }

// Starts a game, and presses these keys.
pub fn Driver.new(
  keys: Str = "",
  take from: Game = Game(),
  size: (Int, Int) = (80, 24),
  saving: Saving = :off,
) -> Driver {
  var driver = Driver { app: App(from), frame: Frame(size), session: ui.Session(size), saving }
  driver.press(keys)
  driver
}

pub fn Driver.press(edit self, keys: Str) {
  // As in main.stet, Esc and a key straight after it are two keys, and not Alt with that key.
  @session.send_keys(keys, uses_alt: false)
  @draw()
}

pub fn Driver.send(edit self, event: Event) {
  @session.send_event(event)
  @draw()
}

pub fn Driver.resize(edit self, size: (Int, Int)) {
  @session.resize(size)
  @draw()
}

pub fn Driver.wait(edit self, time: Duration) {
  @session.advance(time)
  @draw()
}

pub fn Driver.draw(edit self) {
  @frame = @session.render((edit provider) => with ui.View = edit provider {
    view.show(edit @app, @saving)
  })
}

pub fn Driver.screen(self) -> Text { @frame.text() }

pub fn Driver.has_quit(self) -> Bool { @session.has_quit() }

// Returns every key that the screen listens for.
pub fn Driver.active_events(self) -> List<Event> { @session.active_events() }

pub fn screen_after(keys: Str) -> Text { Driver(keys).screen() }

pub fn game_after(keys: Str, from: Game = Game()) -> Game { Driver(keys, from).app.game }

// Returns the keys that go to this mission and type in this table, all but the last Enter.
pub fn keys_for(mission: Mission, rows: [Row]) -> Text {
  "n".repeat(Int(mission))
    + "xxxxxxhh999"
    + "a".repeat(rows.size - 1)
    + "kkkkkk"
    + rows.map(line => "hh{line.seconds}l{line.tilt}l{line.throttle}").join("j")
}
