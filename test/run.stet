// Types into the built program, PROGRAM, on a terminal of its own, and checks what it draws.
//
// It wins the first mission, and then flies the longest table that the game allows. It then resumes
// that game and kills it, and last resumes the largest game that can be saved, and starts one of
// its missions over.
import exec
import io
import settings
import tasks
import extra/tui
import ./expected { opening_table, question, started_over, win }

const save: Path = "state/orbit/progress"

fn program() -> exec.Command { settings.program("PROGRAM") else panic("PROGRAM isn't set") }

fn start_options() -> exec.Start {
  exec.Start { settings: [exec.EnvVar { name: "XDG_STATE_HOME", value: "state" }] }
}

// `screen` is a terminal emulator, on which the program's output is played.
type Running { child: exec.Child, screen: tui.Pane }

// Starts the game, and waits until it shows this text.
fn start_game(showing: Str) -> Running {
  options = exec.Start {
    ..start_options(),
    input: :terminal,
    output: :terminal,
    rows: 24,
    columns: 80,
    input_permit: exec.any_input(),
  }

  :started(child) = exec.start(program(), options) else panic("it didn't start")
  var game = Running { child, screen: tui.Pane.new(80, 24, 0) }
  game.wait_for(showing)
  game
}

fn Running.press(self, keys: Str) {
  terminal = Exec.stream(@child, :input) else panic("it has no terminal")
  terminal.add(keys.bytes)
}

// Returns none once the program has ended.
fn Running.next_output(self) -> List<u8>? {
  terminal = Exec.stream(@child, :input) else panic("it has no terminal")
  tasks.limit_waits(30s, () => terminal.next())
}

fn Running.wait_for(edit self, text: Str) {
  while not @screen.frame(0).text().contains(text) {
    output = @next_output() catch _ { none }
    _ = @screen.push(output else panic("it didn't show {text}, but {@screen.frame(0).text()}"))
  }
}

fn Running.quit(self) {
  @press("q")

  // Read to the end, since it can't end while the terminal's buffer is full.
  while @next_output() is not none {}
  if not exec.wait_for_end(@child) is :exited(0) { panic("it didn't end cleanly") }
}

fn win_and_fly_longest_table() {
  var game = start_game(showing: "breaks up")
  game.press(win)
  game.wait_for("best 610 kg")

  // A first row of 999 s straight up escapes, so all seven rows are flown to their ends.
  game.press("xxxh0\rh999aaaaaa" + "999\rk".repeat(7))
  game.wait_for("7  99:54 999s")
  game.press(" ")
  game.wait_for("Row 2:")
  game.press("q")
  game.quit()
}

fn resume_and_get_killed() {
  var game = start_game(showing: "7  99:54 999s")
  game.wait_for("best 610 kg")
  second = exec.run(program(), start_options()) catch e { e.result }
  if not second.error.contains("in use by another game") { panic("a second game wasn't refused") }

  game.press("n")
  if tasks.within(10s, wait_for_mission_2) is not :whole(_) { panic("it didn't save") }
  _ = exec.stop(game.child, :kill, 10s)
}

fn wait_for_mission_2() {
  while not io.read_text(save).contains("Playing mission 2") and tasks.sleep(50ms) is :woke {}
}

// Every mission has 200 undo steps, and each table is as long as it can be, to within 200 s.
fn resume_largest_save() {
  var text = "One Table to Orbit\nPlaying mission 1\n"
  for mission in 1..=5 {
    tables =
      List.filled_by(201, at => "999s 0° 92% | ".repeat(7 - mission) + "{999 - at}s 0° 92%\n")
    text.add("Mission {mission}\nTable\n{tables[0]}Undo\n{tables[1..].join("")}")
  }

  io.save(save, "{text}End\n")
  var game = start_game(showing: "7  99:54 999s")
  game.press("u".repeat(200))
  game.wait_for("7  99:54 799s")
  game.quit()
  if io.read_text(save).count("Undo") != 4 { panic("it didn't save the undoing") }
}

// Mission 2 of that game still has its 200 undo steps.
fn start_a_mission_over() {
  others = io.read_text(save).cut_text("Mission 3").1.map(rest => "{rest}")
    else panic("the save has a mission 3")
  var game = start_game(showing: "7  99:54 799s")
  game.press("nr")
  game.wait_for(question)
  game.press("r")
  game.wait_for(started_over)
  game.quit()
  fresh = "Mission 2\nTable\n  {opening_table}\n\nMission 3"
  if io.read_text(save).cut_text(fresh).1 != others { panic("it didn't save just the fresh start") }
}

fn main() {
  win_and_fly_longest_table()
  resume_and_get_killed()
  resume_largest_save()
  start_a_mission_over()
}
