// Saves that the player moves, links or removes, before or during play.
import file_details
import io
import server/scenarios { CommandResult, HostProcess, read_file, run_command, wait, write_file }
import ./machine { on_machine, play_and_quit, press, screen, shown_table, start_game, top_line }
import /test/expected { opening_table, printed_win, win }

with scenarios

// Changes files on the machine, as the player would from a shell.
fn by_hand(change: fn() fails io.Error) {
  scenarios.main_host().run_function(() => change() catch e { panic("{e}") })
}

fn move_and_link_save() {
  by_hand(() => {
    io.make_folders("sync")
    io.rename("save", "sync/save")
    file_details.make_symlink("sync/save", "save")
  })
}

fn start_game_on_link(target: Path = "real") -> HostProcess {
  by_hand(() => file_details.make_symlink(target, "link"))
  start_game("--save link")
}

fn is_link(path: Path) -> Bool {
  found = scenarios.main_host().run_function(() => io.stat_no_follow(path) catch e { panic("{e}") })
  found?.kind == :link
}

fn has_saved_win(arguments: Str) -> Bool {
  run_command("--scores {arguments}").stdout == printed_win
}

test "a save that I move and link is taken over, and keeps other games out by either name" {
  on_machine(() => {
    running = start_game("--save save")
    move_and_link_save()
    running.type_text(win)
    wait(1s)
    expect not top_line(running).contains("not saved")
    expect is_link("save") and has_saved_win("--save save")
    for name in ["save", "sync/save"] {
      expect run_command("--save {name}")
        == CommandResult { exit_code: 1, stderr: "orbit: {name}: it's in use by another game\n" }
    }
  })
}

test "I don't save over a game that was played since I moved and linked my save" {
  on_machine(() => {
    first = start_game("--save save")
    move_and_link_save()
    play_and_quit(win, "--save save")
    press(first, "+")
    expect has_saved_win("--save save") and top_line(first).contains("not saved")
    press(first, "q")
    expect first.wait_for_exit(1s) == 1 and has_saved_win("--save save")
    printed = "{opening_table.replace("50s 10°", "51s 10°")}\n"
    expect screen(first).trim().ends_with("{printed}orbit: save: it was changed outside this game")
  })
}

test "if one game saves a moved file just as another starts on it, only one of them has it" {
  on_machine(() => {
    first = start_game("--save save")
    move_and_link_save()
    exit_codes = simulate(only: [], () => {
      second = scenarios.start_command("--save sync/save", has_terminal: true)
      first.type_text("+")
      wait(1m)
      if second.exit_code() is none { second.type_text("{win}q") }
      wait(1m)
      first.type_text("q")
      (first.wait_for_exit(1m), second.wait_for_exit(1m))
    })

    expect exit_codes == (1, 0) and has_saved_win("--save save")
      or exit_codes == (0, 1) and shown_table(start_game("--save save")).starts_with("51s")
  })
}

test "a folder that I move whole and link to is the same place, where an edit is replaced" {
  on_machine(() => {
    running = start_game("--save a/save")
    by_hand(() => {
      io.rename("a", "b")
      file_details.make_symlink("b", "a")
      io.append_lines("b/save", "\n")
    })

    press(running, win)
    wait(1s)
    expect not top_line(running).contains("not saved")
    press(running, "q")
    expect running.wait_for_exit(1s) == 0 and has_saved_win("--save b/save")
  })
}

test "if I remove my save after my last change, quitting neither says so nor makes it again" {
  on_machine(() => {
    running = start_game("--save save")
    press(running, win)
    wait(1s)
    by_hand(() => io.remove("save"))
    press(running, "q")
    expect running.wait_for_exit(1s) == 0 and screen(running).trim() == printed_win.trim()
    expect read_file("save") is none
  })
}

test "if I replace or remove the link that I started on, a restart has what I did next" {
  on_machine(() => {
    is_usual = each(false, true)
    arguments = if is_usual { "" } else { "--save link" }
    folder: Path = if is_usual { "/home/me/.local/state/orbit" } else { "/here" }
    link: Path = if is_usual { "{folder}/progress" } else { "link" }
    by_hand(() => {
      io.make_folders(folder)
      file_details.make_symlink("real", link)
    })

    running = start_game(arguments)
    by_hand(() => if each(false, true) {
      io.rename("{folder}/real", link)
    } else {
      io.remove(link)
    })

    press(running, "{win}q")
    expect running.wait_for_exit(1s) == 0
    expect top_line(start_game(arguments)).contains("best 610 kg")
  })
}

test "an edited file that replaces my link is left alone, and I'm told, until I remove it" {
  on_machine(() => {
    running = start_game_on_link()
    edited = read_file("real")?.replace("\nEnd", "\n End") else panic("there's a saved game")
    by_hand(() => io.remove("link"))
    write_file("link", edited)
    press(running, win)
    expect top_line(running).contains("not saved") and read_file("link") == edited
    by_hand(() => io.remove("link"))
    press(running, "q")
    expect running.wait_for_exit(1s) == 0 and has_saved_win("--save link")
  })
}

test "if the folder that my link leads to is removed, the next save makes it again" {
  on_machine(() => {
    by_hand(() => io.make_folders("sub"))
    running = start_game_on_link("sub/real")
    by_hand(() => io.remove_tree("sub"))
    press(running, "{win}q")
    expect running.wait_for_exit(1s) == 0 and is_link("link") and has_saved_win("--save link")
  })
}

test "a link into a missing folder is refused for that reason, until the folder is there" {
  on_machine(() => {
    by_hand(() => file_details.make_symlink("sub/real", "link"))
    expect run_command("--save link") == CommandResult {
      exit_code: 1,
      stderr: "orbit: link: it leads to a folder that's missing\n",
    }

    by_hand(() => {
      expect io.list_names(".") == ["data", "link"]  // The machine starts with a data folder.
      io.make_folders("sub")
    })

    expect shown_table(start_game("--save link")) == opening_table
  })
}

test "--scores takes a link into a missing folder as a new game, and makes nothing" {
  on_machine(() => {
    by_hand(() => file_details.make_symlink("sub/real", "link"))
    expect run_command("--scores --save link") == CommandResult {}
    by_hand(() => { expect io.list_names(".") == ["data", "link"] })
  })
}
