// What a restart gives back, and what --scores prints.
import server/scenarios { CommandResult, read_file, run_command, wait, write_file }
import ./machine {
  edits, on_machine, play_and_quit, press, saved_text, screen, shown_table, start_game, top_line,
  usual_file,
}
import /test/expected { opening_table, printed_win, win, winning_table }

with scenarios

// ## Restarts

test "a restart gives back my table, my best and my undo steps" {
  on_machine(() => {
    play_and_quit("{win}+")
    again = start_game()
    expect shown_table(again) == winning_table.replace("59%", "60%")
    expect screen(again).contains("580 kg left") and top_line(again).contains("best 610 kg")
    press(again, "u")
    expect shown_table(again) == winning_table
    press(again, "uu")
    expect shown_table(again) == opening_table and not screen(again).contains("nothing to undo")
    press(again, "u")
    expect screen(again).contains("There's nothing to undo.")
    press(again, "b")
    expect shown_table(again) == winning_table
  })
}

test "after Ctrl-C I'm back in the same mission, which keeps its edits" {
  on_machine(() => {
    first = start_game()
    press(first, "nj45\n\x03")
    expect first.wait_for_exit(1s) == 130
    again = start_game()
    edited = opening_table.replace("60s", "45s")
    expect top_line(again).starts_with("Mission 2") and shown_table(again) == edited
    press(again, "+")
    expect shown_table(again).starts_with("51s 10° 92% | 45s")
    press(again, "up{win}n")
    expect top_line(again).starts_with("Mission 2") and shown_table(again) == edited
  })
}

test "a restart ends a run of nudges, and keeps a best score from on the way" {
  on_machine(() => {
    play_and_quit("ll90jjj++++----kkkhh+")
    again = start_game()
    left = "51s 10° 90% | 60s 40° 80% | 120s 90° 0% | 50s 90° 55%"
    expect shown_table(again) == left and top_line(again).contains("best 610 kg")
    press(again, "+u")
    expect shown_table(again) == left
    press(again, "u")
    expect shown_table(again).starts_with("50s 10° 90%")
  })
}

test "a mission that has lost undo steps is never replaced" {
  set_time_limit(120s)
  on_machine(() => {
    play_and_quit("n" + edits(250))
    second = start_game()
    press(second, "u".repeat(200))
    expect shown_table(second).starts_with("150s") and not screen(second).contains("nothing to")
    press(second, "u")
    expect screen(second).contains("There's nothing to undo.")
    press(second, "pn")
    expect shown_table(second).starts_with("150s")
    press(second, "q")
    third = start_game()
    press(third, "pn")
    expect top_line(third).starts_with("Mission 2") and shown_table(third).starts_with("150s")
  })
}

// ## Files that I wrote by hand

test "scores come from flying the file's tables" {
  on_machine(() => {
    play_and_quit(win)
    write_file(usual_file, saved_text().replace("59%", "60%"))
    expect top_line(start_game()).contains("best 580 kg")
  })
}

// Writes a save whose first mission has this table and these undo steps, the latest first.
fn write_save(table: Str, steps: [Text] = []) {
  var text = "One Table to Orbit\nPlaying mission 1\nMission 1\nTable\n{table}\n"
  if not steps.is_empty() { text.add("Undo\n{steps.join("\n")}\n") }
  for number in 2..=5 { text.add("Mission {number}\nTable\n50s 10° 92%\n") }
  write_file("save", "{text}End\n")
}

test "a table that runs the tanks dry wins with 0 kg" {
  on_machine(() => {
    dry = "50s 10° 90% | 60s 40° 80% | 120s 90° 0% | 50s 90° 59% | 6s 180° 100% | 20s 0° 100%"
    write_save(dry)
    running = start_game("--save save")
    expect screen(running).contains("All in orbit, with 0 kg left at worst.")
    expect top_line(running).contains("best 0 kg")
    expect run_command("--scores --save save")
      == CommandResult { stdout: "Mission 1, First Light: 0 kg left (par 800)\n  {dry}\n" }
  })
}

// Returns tables of one row, each a second shorter than the one before.
fn countdown(from: Int, count: Size) -> List<Text> {
  List.filled_by(count, at => "{from - at}s 0° 0%")
}

test "all of a file's undo steps can be undone, even if there are over 200" {
  set_time_limit(120s)
  on_machine(() => {
    write_save("300s 0° 0%", countdown(from: 299, count: 250))
    running = start_game("--save save")
    press(running, "u".repeat(250))
    expect shown_table(running) == "50s 0° 0%"
  })
}

test "the next save keeps the last 200 of them, and says that older ones were lost" {
  on_machine(() => {
    write_save("300s 0° 0%", countdown(from: 299, count: 250))
    play_and_quit("+", "--save save")
    kept = countdown(from: 300, count: 200).join("\n  ")
    expect read_file("save")?.contains("Undo\n  {kept}\nOlder steps were lost\n") == true
  })
}

// ## --scores

test "--scores works while a game is open" {
  on_machine(() => {
    press(start_game(), win)
    wait(1s)
    expect run_command("--scores") == CommandResult { stdout: printed_win }
  })
}

test "--scores prints just what quitting did" {
  on_machine(() => {
    running = start_game("--save mine")
    press(running, "{win}+nnxnq")
    printed = run_command("--scores --save mine").stdout
    expect printed.count("in progress") == 2 and printed.trim() == screen(running).trim()
  })
}
