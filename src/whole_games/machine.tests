// The tests in this folder play one game after another, with the real main, on a simulated machine.
// These are the helpers that they share.
import extra/tui
import server/scenarios { HostProcess, read_file, wait }
import /src/main as orbit

pub fn on_machine(scene: fn()) {
  scenarios.run(orbit.main, autostart: false, settings: ["HOME=/home/me"], scene)
}

pub const usual_file = "/home/me/.local/state/orbit/progress"

pub fn start_game(arguments: Str = "") -> HostProcess {
  running = scenarios.start_command(arguments, has_terminal: true)
  wait(100ms)
  running
}

pub fn press(running: HostProcess, keys: Str) {
  running.type_text(keys)
  wait(100ms)
}

pub fn screen(running: HostProcess) -> Text {
  var pane = tui.Pane.new(80, 24, 0)
  _ = pane.push(running.terminal_output().bytes)
  pane.frame(0).text()
}

pub fn top_line(running: HostProcess) -> Text { screen(running).cut('\n').0 }

// Reads the table off the screen, and returns it as quitting would print it.
pub fn shown_table(running: HostProcess) -> Text {
  lines = screen(running).lines().filter(line => line.contains("%│")).map(line => "{line}")
  lines.map(line => line.cut_text("│").0.words().list()[2..].join(" ")).join(" | ")
}

pub fn play_and_quit(keys: Str, arguments: Str = "") {
  running = start_game(arguments)
  press(running, "{keys}q")
  expect running.wait_for_exit(1s) == 0
}

pub fn saved_text() -> Text { read_file(usual_file) else panic("there's a saved game") }

// Returns the keys that type 101 s, 102 s and so on into row 1, as this many edits.
pub fn edits(count: Size) -> Text { List.filled_by(count, at => "{101 + at}\r").join("") }
