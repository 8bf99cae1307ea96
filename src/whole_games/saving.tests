// Where and when a game is saved, which files are refused, and what happens if a save fails.
import server/scenarios {
  CommandResult, HostProcess, read_file, run_command, set_disk_fault, wait, write_file,
}
import ./machine {
  on_machine, play_and_quit, press, saved_text, screen, shown_table, start_game, top_line,
  usual_file,
}
import /test/expected { opening_table, win, winning_table }

with scenarios

// ## Where it's saved

test "--save comes before XDG_STATE_HOME, which comes before HOME" {
  on_machine(() => {
    (arguments, file) = each(
      ("XDG_STATE_HOME=/state --save mine", "mine"),
      ("--save new/folder/mine", "new/folder/mine"),
      ("XDG_STATE_HOME=/state", "/state/orbit/progress"),
      ("XDG_STATE_HOME=", usual_file),
    )
    play_and_quit(win, arguments)
    expect read_file(file)?.contains(winning_table) == true
    expect scenarios.count_files_containing("Mission 1") == 1
  })
}

test "the help says that progress is saved, unless I gave --no-save" {
  on_machine(() => {
    arguments = each("", "--no-save")
    running = start_game(arguments)
    press(running, "?")
    expect screen(running).contains("progress is saved") == arguments.is_empty()
  })
}

// ## When it's saved

test "each change is saved within a second, however steadily I type and on whatever screen" {
  on_machine(() => {
    running = start_game()
    for _ in 0..40 {
      running.type_text("+")
      wait(50ms)
    }

    expect any seconds in 70..=90 { saved_text().contains("Table\n  {seconds}s") }
    running.type_text("n" + each("", "?", " "))
    wait(1s)
    expect saved_text().contains("Playing mission 2") and saved_text().contains("Table\n  90s")
  })
}

test "keys don't wait for a disk that has hung" {
  on_machine(() => {
    running = start_game()
    set_disk_fault(:stalled("/home/me"))
    for _ in 0..3 { press(running, "+") }
    expect shown_table(running).starts_with("53s")
    set_disk_fault(:ok)
    wait(1s)
    expect saved_text().contains("Table\n  53s")
  })
}

test "a game with no changes leaves my file as I wrote it" {
  on_machine(() => {
    play_and_quit(win)
    mine = saved_text().replace("\n\n", "\n")
    write_file(usual_file, mine)
    play_and_quit("jl7\x7f? ")
    expect saved_text() == mine
  })
}

test "a signal or a closed terminal saves what I've just done" {
  on_machine(() => {
    first = start_game()
    first.type_text("{win}x7")
    wait(1ms)
    match each(0..3) {
      0 => first.signal(:term)
      1 => first.signal(:hup)
      else => first.close_input()
    }

    expect first.wait_for_exit(1s) is not none
    expect shown_table(start_game()) == "50s 10° 90% | 60s 40° 80% | 120s 90° 0%"
  })
}

test "Ctrl-Z saves before it suspends the game" {
  on_machine(() => {
    running = start_game()
    press(running, "+++\x1a")
    wait(1s)
    expect saved_text().contains("Table\n  53s") and not screen(running).contains("Mission")
  })
}

test "a game that's killed has saved all but a half-typed number, and doesn't block the next" {
  on_machine(() => {
    first = start_game()
    first.type_text("{win}7")
    wait(1s)
    if each(false, true) { first.signal(:kill) } else { scenarios.power_loss() }
    wait(1s)
    again = start_game()
    expect shown_table(again) == winning_table and top_line(again).contains("best 610 kg")

    saved = saved_text()
    other = start_game(each("--no-save", "--save new"))
    expect shown_table(other) == opening_table and not top_line(other).contains("best")
    press(other, "+q")
    expect other.wait_for_exit(1s) == 0 and saved_text() == saved
  })
}

// ## Files that are refused

test "a damaged file is refused, and left as it was" {
  on_machine(() => {
    play_and_quit(win)
    (was, now, reason) = each(
      ("59%", "58%", "line 8: this best table doesn't win its mission"),
      ("59%", "101%", "line 6: throttle goes from 0 to 100"),
      ("End\n", "", "line 27: the file is cut short after this line"),
    )
    damaged = saved_text().replace(was, now)
    write_file(usual_file, damaged)
    expect run_command(each("", "--scores"))
      == CommandResult { exit_code: 1, stderr: "orbit: {usual_file}: {reason}\n" }
    expect saved_text() == damaged
  })
}

test "a file that can't be read is refused" {
  on_machine(() => {
    write_file("folder/inside", "")
    expect run_command("--save folder " + each("", "--scores"))
      == CommandResult { exit_code: 1, stderr: "orbit: folder: can't read it: it's a folder\n" }
  })
}

test "a name that can only be a folder's is refused" {
  on_machine(() => {
    name = each("new/.", "new/..")
    expect run_command("--save {name}") == CommandResult {
      exit_code: 1,
      stderr: "orbit: {name}: can't make its folder: no such file or folder\n",
    }
  })
}

test "a second game on the same file is refused, until the first has ended" {
  on_machine(() => {
    first = start_game()
    press(first, win)
    expect run_command(each("", "--save {usual_file}")) == CommandResult {
      exit_code: 1,
      stderr: "orbit: {usual_file}: it's in use by another game\n",
    }

    press(first, "q")
    expect shown_table(start_game()) == winning_table
  })
}

test "of two games that start together, one plays and the other is refused" {
  on_machine(() => simulate(only: [], () => {
    both = [0, 1].map(_ => scenarios.start_command("", has_terminal: true))
    wait(1m)
    expect both.count(running => running.exit_code() == 1) == 1
    for running in both { running.type_text("+q") }
    wait(1m)
    expect saved_text().contains("Table\n  51s")
  }))
}

// ## Saves that fail

// Returns a game that has won and restarted, and has then failed to save a row 1 of 51 s.
fn game_on_full_disk() -> HostProcess {
  play_and_quit(win)
  running = start_game()
  set_disk_fault(:full)
  expect not top_line(running).contains("not saved")
  press(running, "+")
  expect shown_table(running).starts_with("51s") and top_line(running).contains("not saved")
  running
}

test "if the last try fails, I get my tables and then the reason, and keep the old save" {
  on_machine(() => {
    (key, exit_code) = each(("q", 1), ("\x03", 130))
    running = game_on_full_disk()
    press(running, key)
    expect running.wait_for_exit(1s) == exit_code
    expect screen(running)
      .trim()
      .ends_with(
        """
            {winning_table.replace("50s 10°", "51s 10°")}
          orbit: {usual_file}: can't write it: the disk is full
          """.trim()
      )
    expect shown_table(start_game()) == winning_table
  })
}

test "a failed save is tried again at the next change" {
  on_machine(() => {
    running = game_on_full_disk()
    set_disk_fault(:ok)
    press(running, "+")
    wait(1s)
    expect not top_line(running).contains("not saved")
    running.signal(:kill)
    expect shown_table(start_game()).starts_with("52s")
  })
}

test "a failed save is tried again on leaving" {
  on_machine(() => {
    running = game_on_full_disk()
    set_disk_fault(:ok)
    press(running, "q")
    expect running.wait_for_exit(1s) == 0 and shown_table(start_game()).starts_with("51s")
  })
}

test "whatever fails while I play, the next game is the one that I'd saved or a later one" {
  on_machine(() => {
    play_and_quit(win)
    exit_code = simulate(() => {
      running = start_game()
      press(running, "+")
      press(running, "l+q")
      running.wait_for_exit(1h)
    })

    next = shown_table(start_game())
    tables = ["50s 10°", "51s 10°", "51s 11°"].map(row => winning_table.replace("50s 10°", row))
    expect if exit_code == 0 { next == tables[2] } else { tables.has(next) }
  })
}
