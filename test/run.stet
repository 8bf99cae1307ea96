// Types into the built program, PROGRAM, on a terminal of its own, and checks what it draws.
//
// It wins the first mission, and then flies the longest table that the game allows. It then resumes
// that game and kills it, and last resumes the largest game that can be saved, and starts one of
// its missions over.
import exec
import io
import net
import settings
import tasks
import extra/tui
import ./expected { opening_table, question, started_over, win }

const save: Path = "state/orbit/progress"

// Plays the program's output on `screen`, which is a terminal emulator, until that shows `text`.
fn wait_for(terminal: net.Conn, edit screen: tui.Pane, text: Str) {
  while not screen.frame(0).text().contains(text) {
    output = tasks.limit_waits(30s, () => terminal.next()) catch _ { none }
    _ = screen.push(output else panic("it didn't show {text}, but {screen.frame(0).text()}"))
  }
}

fn program() -> exec.Command { settings.program("PROGRAM") else panic("PROGRAM isn't set") }

fn start_options() -> exec.Start {
  exec.Start { settings: [exec.EnvVar { name: "XDG_STATE_HOME", value: "state" }] }
}

fn start_game() -> exec.Child {
  options = exec.Start {
    ..start_options(),
    input: :terminal,
    output: :terminal,
    rows: 24,
    columns: 80,
    input_permit: exec.any_input(),
  }

  :started(child) = exec.start(program(), options) else panic("it didn't start")
  child
}

fn expect_clean_end(child: exec.Child, terminal: net.Conn) {
  // Read to the end, since it can't end while the terminal's buffer is full.
  while tasks.limit_waits(30s, () => terminal.next()) is not none {}
  if not exec.wait_for_end(child) is :exited(0) { panic("it didn't end cleanly") }
}

fn win_and_fly_longest_table() {
  child = start_game()
  terminal = Exec.stream(child, :input) else panic("it has no terminal")
  var screen = tui.Pane.new(80, 24, 0)
  wait_for(terminal, edit screen, "breaks up")
  terminal.add(win.bytes)
  wait_for(terminal, edit screen, "best 610 kg")

  // A first row of 999 s straight up escapes, so all seven rows are flown to their ends.
  terminal.add(("xxxh0\rh999aaaaaa" + "999\rk".repeat(7)).bytes)
  wait_for(terminal, edit screen, "7  99:54 999s")
  terminal.add(" ".bytes)
  wait_for(terminal, edit screen, "Row 2:")
  terminal.add("qq".bytes)
  expect_clean_end(child, terminal)
}

fn resume_and_get_killed() {
  child = start_game()
  terminal = Exec.stream(child, :input) else panic("it has no terminal")
  var screen = tui.Pane.new(80, 24, 0)
  wait_for(terminal, edit screen, "7  99:54 999s")
  wait_for(terminal, edit screen, "best 610 kg")
  second = exec.run(program(), start_options()) catch e { e.result }
  if not second.error.contains("in use by another game") { panic("a second game wasn't refused") }

  terminal.add("n".bytes)
  if tasks.within(10s, wait_for_mission_2) is not :whole(_) { panic("it didn't save") }
  _ = exec.stop(child, :kill, 10s)
}

fn wait_for_mission_2() {
  while not io.read_text(save).contains("Playing mission 2") and tasks.sleep(50ms) is :woke {}
}

// Every mission has 200 undo steps, and each table is as long as it can be, to within 200 s.
fn resume_largest_save() {
  var text = "One Table to Orbit\nPlaying mission 1\n"
  for mission in 1..=5 {
    tables =
      List.filled_by(201, at => "999s 0° 92% | ".repeat(7 - mission) + "{999 - at}s 0° 92%\n")
    text.add("Mission {mission}\nTable\n{tables[0]}Undo\n{tables[1..].join("")}")
  }

  io.save(save, "{text}End\n")
  child = start_game()
  terminal = Exec.stream(child, :input) else panic("it has no terminal")
  var screen = tui.Pane.new(80, 24, 0)
  wait_for(terminal, edit screen, "7  99:54 999s")
  terminal.add("u".repeat(200).bytes)
  wait_for(terminal, edit screen, "7  99:54 799s")
  terminal.add("q".bytes)
  expect_clean_end(child, terminal)
  if io.read_text(save).count("Undo") != 4 { panic("it didn't save the undoing") }
}

// Mission 2 of that game still has its 200 undo steps.
fn start_a_mission_over() {
  others = io.read_text(save).cut_text("Mission 3").1.map(rest => "{rest}")
    else panic("the save has a mission 3")
  child = start_game()
  terminal = Exec.stream(child, :input) else panic("it has no terminal")
  var screen = tui.Pane.new(80, 24, 0)
  wait_for(terminal, edit screen, "7  99:54 799s")
  terminal.add("nr".bytes)
  wait_for(terminal, edit screen, question)
  terminal.add("r".bytes)
  wait_for(terminal, edit screen, started_over)
  terminal.add("q".bytes)
  expect_clean_end(child, terminal)
  fresh = "Mission 2\nTable\n  {opening_table}\n\nMission 3"
  if io.read_text(save).cut_text(fresh).1 != others { panic("it didn't save just the fresh start") }
}

fn main() {
  win_and_fly_longest_table()
  resume_and_get_killed()
  resume_largest_save()
  start_a_mission_over()
}
