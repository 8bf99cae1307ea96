// These tests play one game after another, with the real main, on a simulated machine.
import file_details
import io
import extra/tui
import server/scenarios {
  CommandResult, HostProcess, read_file, run_command, set_disk_fault, wait, write_file,
}
import ./main as orbit
import /test/expected { opening_table, printed_win, question, started_over, win, winning_table }

with scenarios

fn on_machine(scene: fn()) {
  scenarios.run(orbit.main, autostart: false, settings: ["HOME=/home/me"], scene)
}

const usual_file = "/home/me/.local/state/orbit/progress"

fn start_game(arguments: Str = "") -> HostProcess {
  running = scenarios.start_command(arguments, has_terminal: true)
  wait(100ms)
  running
}

fn press(running: HostProcess, keys: Str) {
  running.type_text(keys)
  wait(100ms)
}

fn screen(running: HostProcess) -> Text {
  var pane = tui.Pane.new(80, 24, 0)
  _ = pane.push(running.terminal_output().bytes)
  pane.frame(0).text()
}

fn top_line(running: HostProcess) -> Text { screen(running).cut('\n').0 }

// Reads the table off the screen, and returns it as quitting would print it.
fn shown_table(running: HostProcess) -> Text {
  lines = screen(running).lines().filter(line => line.contains("%│")).map(line => "{line}")
  lines.map(line => line.cut_text("│").0.words().list()[2..].join(" ")).join(" | ")
}

fn play_and_quit(keys: Str, arguments: Str = "") {
  running = start_game(arguments)
  press(running, "{keys}q")
  expect running.wait_for_exit(1s) == 0
}

fn saved_text() -> Text { read_file(usual_file) else panic("there's a saved game") }

test "a restart gives back my table, my best and my undo steps" {
  on_machine(() => {
    play_and_quit("{win}+")
    again = start_game()
    expect shown_table(again) == winning_table.replace("59%", "60%")
    expect screen(again).contains("580 kg left") and top_line(again).contains("best 610 kg")
    press(again, "u")
    expect shown_table(again) == winning_table
    press(again, "uu")
    expect shown_table(again) == opening_table and not screen(again).contains("nothing to undo")
    press(again, "u")
    expect screen(again).contains("There's nothing to undo.")
    press(again, "b")
    expect shown_table(again) == winning_table
  })
}

test "after Ctrl-C I'm back in the same mission, which keeps its edits" {
  on_machine(() => {
    first = start_game()
    press(first, "nj45\n\x03")
    expect first.wait_for_exit(1s) == 130
    again = start_game()
    edited = opening_table.replace("60s", "45s")
    expect top_line(again).starts_with("Mission 2") and shown_table(again) == edited
    press(again, "+")
    expect shown_table(again).starts_with("51s 10° 92% | 45s")
    press(again, "up{win}n")
    expect top_line(again).starts_with("Mission 2") and shown_table(again) == edited
  })
}

test "a restart ends a run of nudges, and keeps a best score from on the way" {
  on_machine(() => {
    play_and_quit("ll90jjj++++----kkkhh+")
    again = start_game()
    left = "51s 10° 90% | 60s 40° 80% | 120s 90° 0% | 50s 90° 55%"
    expect shown_table(again) == left and top_line(again).contains("best 610 kg")
    press(again, "+u")
    expect shown_table(again) == left
    press(again, "u")
    expect shown_table(again).starts_with("50s 10° 90%")
  })
}

test "a mission that has lost undo steps is never replaced" {
  set_time_limit(120s)
  on_machine(() => {
    play_and_quit("n" + List.filled_by(250, at => "{101 + at}\r").join(""))
    second = start_game()
    press(second, "u".repeat(200))
    expect shown_table(second).starts_with("150s") and not screen(second).contains("nothing to")
    press(second, "u")
    expect screen(second).contains("There's nothing to undo.")
    press(second, "pn")
    expect shown_table(second).starts_with("150s")
    press(second, "q")
    third = start_game()
    press(third, "pn")
    expect top_line(third).starts_with("Mission 2") and shown_table(third).starts_with("150s")
  })
}

test "a signal or a closed terminal saves what I've just done" {
  on_machine(() => {
    first = start_game()
    first.type_text("{win}x7")
    wait(1ms)
    match each(0..3) {
      0 => first.signal(:term)
      1 => first.signal(:hup)
      else => first.close_input()
    }

    expect first.wait_for_exit(1s) is not none
    expect shown_table(start_game()) == "50s 10° 90% | 60s 40° 80% | 120s 90° 0%"
  })
}

test "scores come from flying the file's tables" {
  on_machine(() => {
    play_and_quit(win)
    write_file(usual_file, saved_text().replace("59%", "60%"))
    expect top_line(start_game()).contains("best 580 kg")
  })
}

test "a damaged file is refused, and left as it was" {
  on_machine(() => {
    play_and_quit(win)
    (was, now, reason) = each(
      ("59%", "58%", "line 8: this best table doesn't win its mission"),
      ("59%", "101%", "line 6: throttle goes from 0 to 100"),
      ("End\n", "", "line 27: the file is cut short after this line"),
    )
    damaged = saved_text().replace(was, now)
    write_file(usual_file, damaged)
    expect run_command(each("", "--scores"))
      == CommandResult { exit_code: 1, stderr: "orbit: {usual_file}: {reason}\n" }
    expect saved_text() == damaged
  })
}

test "a second game on the same file is refused, until the first has ended" {
  on_machine(() => {
    first = start_game()
    press(first, win)
    expect run_command(each("", "--save {usual_file}")) == CommandResult {
      exit_code: 1,
      stderr: "orbit: {usual_file}: it's in use by another game\n",
    }

    press(first, "q")
    expect shown_table(start_game()) == winning_table
  })
}

test "--save comes before XDG_STATE_HOME, which comes before HOME" {
  on_machine(() => {
    (arguments, file) = each(
      ("XDG_STATE_HOME=/state --save mine", "mine"),
      ("--save new/folder/mine", "new/folder/mine"),
      ("XDG_STATE_HOME=/state", "/state/orbit/progress"),
      ("XDG_STATE_HOME=", usual_file),
    )
    play_and_quit(win, arguments)
    expect read_file(file)?.contains(winning_table) == true
    expect scenarios.count_files_containing("Mission 1") == 1
  })
}

test "a game that's killed has saved all but a half-typed number, and doesn't block the next" {
  on_machine(() => {
    first = start_game()
    first.type_text("{win}7")
    wait(1s)
    if each(false, true) { first.signal(:kill) } else { scenarios.power_loss() }
    wait(1s)
    again = start_game()
    expect shown_table(again) == winning_table and top_line(again).contains("best 610 kg")

    saved = saved_text()
    other = start_game(each("--no-save", "--save new"))
    expect shown_table(other) == opening_table and not top_line(other).contains("best")
    press(other, "+q")
    expect other.wait_for_exit(1s) == 0 and saved_text() == saved
  })
}

test "each change is saved within a second, however steadily I type and on whatever screen" {
  on_machine(() => {
    running = start_game()
    for _ in 0..40 {
      running.type_text("+")
      wait(50ms)
    }

    expect any seconds in 70..=90 { saved_text().contains("Table\n  {seconds}s") }
    running.type_text("n" + each("", "?", " "))
    wait(1s)
    expect saved_text().contains("Playing mission 2") and saved_text().contains("Table\n  90s")
  })
}

test "keys don't wait for a disk that has hung" {
  on_machine(() => {
    running = start_game()
    set_disk_fault(:stalled("/home/me"))
    for _ in 0..3 { press(running, "+") }
    expect shown_table(running).starts_with("53s")
    set_disk_fault(:ok)
    wait(1s)
    expect saved_text().contains("Table\n  53s")
  })
}

test "a game with no changes leaves my file as I wrote it" {
  on_machine(() => {
    play_and_quit(win)
    mine = saved_text().replace("\n\n", "\n")
    write_file(usual_file, mine)
    play_and_quit("jl7\x7f? ")
    expect saved_text() == mine
  })
}

test "whatever fails while I play, the next game is the one that I'd saved or a later one" {
  on_machine(() => {
    play_and_quit(win)
    exit_code = simulate(() => {
      running = start_game()
      press(running, "+")
      press(running, "l+q")
      running.wait_for_exit(1h)
    })

    next = shown_table(start_game())
    tables = ["50s 10°", "51s 10°", "51s 11°"].map(row => winning_table.replace("50s 10°", row))
    expect if exit_code == 0 { next == tables[2] } else { tables.has(next) }
  })
}

test "of two games that start together, one plays and the other is refused" {
  on_machine(() => simulate(only: [], () => {
    both = [0, 1].map(_ => scenarios.start_command("", has_terminal: true))
    wait(1m)
    expect both.count(running => running.exit_code() == 1) == 1
    for running in both { running.type_text("+q") }
    wait(1m)
    expect saved_text().contains("Table\n  51s")
  }))
}

// Returns a game that has won and restarted, and has then failed to save a row 1 of 51 s.
fn game_on_full_disk() -> HostProcess {
  play_and_quit(win)
  running = start_game()
  set_disk_fault(:full)
  expect not top_line(running).contains("not saved")
  press(running, "+")
  expect shown_table(running).starts_with("51s") and top_line(running).contains("not saved")
  running
}

test "if the last try fails, I get my tables and then the reason, and keep the old save" {
  on_machine(() => {
    (key, exit_code) = each(("q", 1), ("\x03", 130))
    running = game_on_full_disk()
    press(running, key)
    expect running.wait_for_exit(1s) == exit_code
    expect screen(running)
      .trim()
      .ends_with(
        """
            {winning_table.replace("50s 10°", "51s 10°")}
          orbit: {usual_file}: can't write it: the disk is full
          """.trim()
      )
    expect shown_table(start_game()) == winning_table
  })
}

test "a failed save is tried again at the next change" {
  on_machine(() => {
    running = game_on_full_disk()
    set_disk_fault(:ok)
    press(running, "+")
    wait(1s)
    expect not top_line(running).contains("not saved")
    running.signal(:kill)
    expect shown_table(start_game()).starts_with("52s")
  })
}

test "a failed save is tried again on leaving" {
  on_machine(() => {
    running = game_on_full_disk()
    set_disk_fault(:ok)
    press(running, "q")
    expect running.wait_for_exit(1s) == 0 and shown_table(start_game()).starts_with("51s")
  })
}

test "the help says that progress is saved, unless I gave --no-save" {
  on_machine(() => {
    arguments = each("", "--no-save")
    running = start_game(arguments)
    press(running, "?")
    expect screen(running).contains("progress is saved") == arguments.is_empty()
  })
}

test "--scores works while a game is open" {
  on_machine(() => {
    press(start_game(), win)
    wait(1s)
    expect run_command("--scores") == CommandResult { stdout: printed_win }
  })
}

test "--scores prints just what quitting did" {
  on_machine(() => {
    running = start_game("--save mine")
    press(running, "{win}+nnxnq")
    printed = run_command("--scores --save mine").stdout
    expect printed.count("in progress") == 2 and printed.trim() == screen(running).trim()
  })
}

test "a file that can't be read is refused" {
  on_machine(() => {
    write_file("folder/inside", "")
    expect run_command("--save folder " + each("", "--scores"))
      == CommandResult { exit_code: 1, stderr: "orbit: folder: can't read it: it's a folder\n" }
  })
}

test "Ctrl-Z saves before it suspends the game" {
  on_machine(() => {
    running = start_game()
    press(running, "+++\x1a")
    wait(1s)
    expect saved_text().contains("Table\n  53s") and not screen(running).contains("Mission")
  })
}

test "r asks, and a second r leaves the mission as in a new game" {
  on_machine(() => {
    running = start_game()
    press(running, "jxl+r")
    expect screen(running).contains(question)
    expect shown_table(running) == "50s 10° 92% | 120s 91° 0% | 50s 90° 55%"
    press(running, "r")
    expect screen(running).contains(started_over)
    expect shown_table(running) == opening_table
    press(running, "7")
    expect shown_table(running).starts_with("7_ 10° 92%")
    press(running, "\x7fu")
    expect screen(running).contains("There's nothing to undo.")
    press(running, "q")
    expect running.wait_for_exit(1s) == 0 and screen(running).is_blank()
  })
}

test "the question outlasts neither the help page nor a restart" {
  on_machine(() => {
    first = start_game()
    for keys in ["45r", "?rr r"] {
      press(first, keys)
      expect screen(first).contains(question) and shown_table(first).starts_with("45s")
    }

    press(first, each("q", "\x03"))
    expect first.wait_for_exit(1s) is not none
    again = start_game()
    expect not screen(again).contains(question)
    press(again, "r")
    expect screen(again).contains(question) and shown_table(again).starts_with("45s")
  })
}

test "a fresh start is saved, even for a mission that had lost undo steps" {
  set_time_limit(120s)
  on_machine(() => {
    play_and_quit("n" + List.filled_by(250, at => "{101 + at}\r").join(""))
    play_and_quit("rr")
    third = start_game()
    expect top_line(third).starts_with("Mission 2") and shown_table(third) == opening_table
    press(third, "u")
    expect screen(third).contains("There's nothing to undo.")
    press(third, "pq")
    fourth = start_game()
    expect top_line(fourth).starts_with("Mission 1")
    press(fourth, "+n")
    expect top_line(fourth).starts_with("Mission 2") and shown_table(fourth).starts_with("51s")
  })
}

test "a fresh start is saved within a second, with my best score and its table" {
  on_machine(() => {
    play_and_quit(win)
    first = start_game()
    first.type_text("rr")
    wait(1s)
    first.signal(:kill)
    expect run_command("--scores").stdout == printed_win
    again = start_game()
    expect shown_table(again) == opening_table and top_line(again).contains("best 610 kg")
    press(again, "b")
    expect shown_table(again) == winning_table
  })
}

test "Ctrl-Z withdraws the question, and suspends the game as usual" {
  on_machine(() => {
    running = start_game()
    press(running, "+r\x1a")
    expect not screen(running).contains("Mission")
    wait(2s)  // The simulated machine resumes it after a second.
    expect top_line(running).starts_with("Mission 1") and not screen(running).contains(question)
    press(running, "r")
    expect screen(running).contains(question) and shown_table(running).starts_with("51s")
  })
}

// Changes files on the machine, as the player would from a shell.
fn by_hand(change: fn() fails io.Error) {
  scenarios.main_host().run_function(() => change() catch e { panic("{e}") })
}

fn move_and_link_save() {
  by_hand(() => {
    io.make_folders("sync")
    io.rename("save", "sync/save")
    file_details.make_symlink("sync/save", "save")
  })
}

fn has_saved_win(arguments: Str) -> Bool {
  run_command("--scores {arguments}").stdout == printed_win
}

test "I don't save over a game that was played since I moved and linked my save" {
  on_machine(() => {
    first = start_game("--save save")
    move_and_link_save()
    play_and_quit(win, "--save save")
    press(first, "+")
    expect has_saved_win("--save save") and top_line(first).contains("not saved")
    press(first, "q")
    expect first.wait_for_exit(1s) == 1 and has_saved_win("--save save")
    printed = "{opening_table.replace("50s 10°", "51s 10°")}\n"
    expect screen(first).trim().ends_with("{printed}orbit: save: it was changed outside this game")
  })
}

fn is_link(path: Path) -> Bool {
  found = scenarios.main_host().run_function(() => io.stat_no_follow(path) catch e { panic("{e}") })
  found?.kind == :link
}

test "a save that I move and link is taken over, and keeps other games out by either name" {
  on_machine(() => {
    running = start_game("--save save")
    move_and_link_save()
    running.type_text(win)
    wait(1s)
    expect not top_line(running).contains("not saved")
    expect is_link("save") and has_saved_win("--save save")
    for name in ["save", "sync/save"] {
      expect run_command("--save {name}")
        == CommandResult { exit_code: 1, stderr: "orbit: {name}: it's in use by another game\n" }
    }
  })
}

test "if one game saves a moved file just as another starts on it, only one of them has it" {
  on_machine(() => {
    first = start_game("--save save")
    move_and_link_save()
    exit_codes = simulate(only: [], () => {
      second = scenarios.start_command("--save sync/save", has_terminal: true)
      first.type_text("+")
      wait(1m)
      if second.exit_code() is none { second.type_text("{win}q") }
      wait(1m)
      first.type_text("q")
      (first.wait_for_exit(1m), second.wait_for_exit(1m))
    })

    expect exit_codes == (1, 0) and has_saved_win("--save save")
      or exit_codes == (0, 1) and shown_table(start_game("--save save")).starts_with("51s")
  })
}

fn start_game_on_link(target: Path = "real") -> HostProcess {
  by_hand(() => file_details.make_symlink(target, "link"))
  start_game("--save link")
}

test "if I replace or remove the link that I started on, a restart has what I did next" {
  on_machine(() => {
    is_usual = each(false, true)
    arguments = if is_usual { "" } else { "--save link" }
    folder: Path = if is_usual { "/home/me/.local/state/orbit" } else { "/here" }
    link: Path = if is_usual { "{folder}/progress" } else { "link" }
    by_hand(() => {
      io.make_folders(folder)
      file_details.make_symlink("real", link)
    })

    running = start_game(arguments)
    by_hand(() => if each(false, true) {
      io.rename("{folder}/real", link)
    } else {
      io.remove(link)
    })

    press(running, "{win}q")
    expect running.wait_for_exit(1s) == 0
    expect top_line(start_game(arguments)).contains("best 610 kg")
  })
}

test "an edited file that replaces my link is left alone, and I'm told, until I remove it" {
  on_machine(() => {
    running = start_game_on_link()
    edited = read_file("real")?.replace("\nEnd", "\n End") else panic("there's a saved game")
    by_hand(() => io.remove("link"))
    write_file("link", edited)
    press(running, win)
    expect top_line(running).contains("not saved") and read_file("link") == edited
    by_hand(() => io.remove("link"))
    press(running, "q")
    expect running.wait_for_exit(1s) == 0 and has_saved_win("--save link")
  })
}

test "if the folder that my link leads to is removed, the next save makes it again" {
  on_machine(() => {
    by_hand(() => io.make_folders("sub"))
    running = start_game_on_link("sub/real")
    by_hand(() => io.remove_tree("sub"))
    press(running, "{win}q")
    expect running.wait_for_exit(1s) == 0 and is_link("link") and has_saved_win("--save link")
  })
}

test "a link into a missing folder is refused for that reason, until the folder is there" {
  on_machine(() => {
    by_hand(() => file_details.make_symlink("sub/real", "link"))
    expect run_command("--save link") == CommandResult {
      exit_code: 1,
      stderr: "orbit: link: it leads to a folder that's missing\n",
    }

    by_hand(() => {
      expect io.list_names(".") == ["data", "link"]  // The machine starts with a data folder.
      io.make_folders("sub")
    })

    expect shown_table(start_game("--save link")) == opening_table
  })
}

test "a key that the terminal library has no name for withdraws the question too" {
  on_machine(() => {
    running = start_game(each("", "--no-save"))
    keys = ["45\r", "r", each("\x1b[E", "\x1bOE", "\x1b[G", "\x1b[42~"), "r"]
    for burst in if each(false, true) { keys.map(key => "{key}") } else { [keys.join("")] } {
      press(running, burst)
    }

    expect screen(running).contains(question) and shown_table(running).starts_with("45s")
  })
}
