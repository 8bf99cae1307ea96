// The question that r asks, and the fresh start that a second r gives.
import server/scenarios { run_command, wait }
import /src/driver { keys_for }
import /src/helpers { row }
import ./machine {
  edits, on_machine, play_and_quit, press, screen, shown_table, start_game, top_line,
}
import /test/expected { opening_table, printed_win, question, started_over, win, winning_table }

with scenarios

test "r asks, and a second r leaves the mission as in a new game" {
  on_machine(() => {
    running = start_game()
    press(running, "jxl+r")
    expect screen(running).contains(question)
    expect shown_table(running) == "50s 10° 92% | 120s 91° 0% | 50s 90° 55%"
    press(running, "r")
    expect screen(running).contains(started_over)
    expect shown_table(running) == opening_table
    press(running, "7")
    expect shown_table(running).starts_with("7_ 10° 92%")
    press(running, "\x7fu")
    expect screen(running).contains("There's nothing to undo.")
    press(running, "q")
    expect running.wait_for_exit(1s) == 0 and screen(running).is_blank()
  })
}

test "the question outlasts neither the help page nor a restart" {
  on_machine(() => {
    first = start_game()
    for keys in ["45r", "?rr r"] {
      press(first, keys)
      expect screen(first).contains(question) and shown_table(first).starts_with("45s")
    }

    press(first, each("q", "\x03"))
    expect first.wait_for_exit(1s) is not none
    again = start_game()
    expect not screen(again).contains(question)
    press(again, "r")
    expect screen(again).contains(question) and shown_table(again).starts_with("45s")
  })
}

test "Ctrl-Z withdraws the question, and suspends the game as usual" {
  on_machine(() => {
    running = start_game()
    press(running, "+r\x1a")
    expect not screen(running).contains("Mission")
    wait(2s)  // The simulated machine resumes it after a second.
    expect top_line(running).starts_with("Mission 1") and not screen(running).contains(question)
    press(running, "r")
    expect screen(running).contains(question) and shown_table(running).starts_with("51s")
  })
}

test "a key that the terminal library has no name for withdraws the question too" {
  on_machine(() => {
    running = start_game(each("", "--no-save"))
    keys = ["45\r", "r", each("\x1b[E", "\x1bOE", "\x1b[G", "\x1b[42~"), "r"]
    for burst in if each(false, true) { keys.map(key => "{key}") } else { [keys.join("")] } {
      press(running, burst)
    }

    expect screen(running).contains(question) and shown_table(running).starts_with("45s")
  })
}

test "Alt with a letter is Esc and then that letter, so Alt-R twice only asks" {
  on_machine(() => {
    running = start_game("--save save")
    press(running, "7")
    press(running, "\x1bx")
    three_rows = "60s 40° 80% | 120s 90° 0% | 50s 90° 55%"
    expect shown_table(running) == three_rows
    for _ in 0..2 { press(running, "\x1br") }
    expect screen(running).contains(question) and shown_table(running) == three_rows

    // The 7 was never entered.
    press(running, "u")
    expect shown_table(running) == opening_table
  })
}

test "a fresh start is saved within a second, with my best score and its table" {
  on_machine(() => {
    play_and_quit(win)
    first = start_game()
    first.type_text("rr")
    wait(1s)
    first.signal(:kill)
    expect run_command("--scores").stdout == printed_win
    again = start_game()
    expect shown_table(again) == opening_table and top_line(again).contains("best 610 kg")
    press(again, "b")
    expect shown_table(again) == winning_table
  })
}

test "a fresh start is saved, even for a mission that had lost undo steps" {
  set_time_limit(120s)
  on_machine(() => {
    play_and_quit("n" + edits(250))
    play_and_quit("rr")
    third = start_game()
    expect top_line(third).starts_with("Mission 2") and shown_table(third) == opening_table
    press(third, "u")
    expect screen(third).contains("There's nothing to undo.")
    press(third, "pq")
    fourth = start_game()
    expect top_line(fourth).starts_with("Mission 1")
    press(fourth, "+n")
    expect top_line(fourth).starts_with("Mission 2") and shown_table(fourth).starts_with("51s")
  })
}

test "if I start every mission over, a restart has each one's best score and table" {
  on_machine(() => {
    keys = keys_for(:first_light, [row(74, 12, 91), row(56, 69, 81), row(274, 120, 5)])
    play_and_quit("{keys}\rnnnn" + "rrp".repeat(5), "--save save")
    again = start_game("--save save")
    for number in 1..=5 {
      expect top_line(again).starts_with("Mission {number} ")
      expect top_line(again).contains("best 376 kg")

      // Undoing the b leaves no winning table for n to bring to the next mission.
      press(again, "b")
      expect shown_table(again) == "74s 12° 91% | 56s 69° 81% | 274s 120° 5%"
      press(again, "un")
    }
  })
}
