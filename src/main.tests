// These tests run the real main on a fake terminal. Time is simulated, so waiting takes no time.
import sockets { FakeSignals }
import system { FakeDisk, FakeEnv, FakeLog, FakeStdin, FakeStdout }
import unix { FakeTerminal }
import /test/expected { printed_win, win, win_but_for_enter }

with Env = FakeEnv { vars: Map.of_pairs([("HOME", "/home/me")]) },
  Fs, Disk, FileInfo, FileControl = FakeDisk.new(),
  Log = FakeLog.new(),
  Signals = FakeSignals.new(),
  Stdin = FakeStdin { input: [], stays_open: true },
  Stdout, Console = FakeStdout.new(),
  Terminal = FakeTerminal.new()

test "q quits, and the terminal is put back" {
  // If the q were lost, the program would rightly keep running.
  run_as_written()
  Stdin.after(1s, "+")
  Stdin.after(2s, "q")
  expect main() == 0 and Terminal.mode is :normal
  expect Stdout.out.contains("First Light")
}

test "the player's table is printed at the end, even after Ctrl-C" {
  run_as_written()
  Stdin.after(1s, win)
  Stdin.after(2s, each("q", "\x03"))
  _ = main()
  expect Stdout.out.ends_with(printed_win)
}

test "a winning number that's typed just before q is scored and printed" {
  run_as_written()
  Stdin.after(1s, "{win_but_for_enter}q")
  expect main() == 0 and Stdout.out.contains("Mission 1, First Light: 610 kg left")
}

test "Esc cancels a number even if another key follows at once" {
  run_as_written()
  Stdin.after(1s, "7\x1b+")
  Stdin.after(2s, "q")
  expect main() == 0 and Stdout.out.contains("  51s 10° 92% | ")
}

test "Ctrl-C isn't a success" {
  run_as_written()
  Stdin.after(1s, "\x03")
  expect main() == 130
}

test "Ctrl-C drops a half-typed number" {
  run_as_written()
  Stdin.after(1s, "+7\x03")
  expect main() == 130 and Stdout.out.contains("  51s 10° 92% | ")
}

test "the terminal is put back after SIGTERM" {
  run_as_written()  // If the signal were lost, the program would rightly keep running.
  Signals.after(1s, :term)
  _ = main()
  expect Terminal.mode is :normal and Signals.exit_signal == :term
}

test "it says so if there's no terminal" {
  Terminal.attached = false
  expect main() == 1 and Log.lines.any(line => line.contains("can't use the terminal"))
}

test "Ctrl-H takes back a digit" {
  run_as_written()
  Stdin.after(1s, "45\x088\r")
  Stdin.after(2s, "q")
  expect main() == 0 and Stdout.out.contains("  48s 10° 92% | ")
}

test "a line feed enters a number" {
  run_as_written()
  Stdin.after(1s, "45\n8\r")
  Stdin.after(2s, "q")
  expect main() == 0 and Stdout.out.contains("  8s 10° 92% | ")
}

test "with nowhere to save, it says which options there are" {
  Env.vars.clear()
  if each(false, true) { Env.arguments = ["--scores"] }
  expect main() == 1 and Log.lines.size == 1
  expect Log.lines[0].contains("--save") and Log.lines[0].contains("--no-save")
}

test "--no-save needs no home, and touches no file" {
  run_as_written()
  if each(false, true) { Env.vars.clear() }
  Env.arguments = ["--no-save"]
  Stdin.after(1s, "+q")
  expect main() == 0 and Stdout.out.contains("  51s 10° 92% | ") and Fs.changes_tried == 0
}

test "--no-save with another option is a usage error" {
  Env.arguments = ["--no-save", each("--save=mine", "--scores")]
  expect main() == 2 and Fs.changes_tried == 0
}

test "--scores prints nothing for a new game, and makes no file or folder" {
  run_as_written()
  Env.arguments = ["--scores"]
  expect main() == 0 and Stdout.out.is_empty() and Fs.changes_tried == 0
}
