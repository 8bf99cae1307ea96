// What each key does. view.tests has what each screen shows.
import ./driver { Driver, game_after, keys_for, screen_after }
import ./helpers { opening, row, solution }
import /test/expected { question, started_over, win, win_but_for_enter }

// Returns whether it has quit, and the game and its screen, after this event at the table.
fn outcome(game: Game, event: Event) -> (Bool, Game, Text) {
  var driver = Driver(from: game)
  driver.send(event)
  (driver.has_quit(), driver.app.game, driver.screen())
}

// ## The map of keys

// These are the keys in README.md.
const documented_keys: List<(Text, Action)> = [
  ("\x1b[A", :move(-1, 0)),
  ("k", :move(-1, 0)),
  ("\x1b[B", :move(1, 0)),
  ("j", :move(1, 0)),
  ("\x1b[D", :move(0, -1)),
  ("h", :move(0, -1)),
  ("\x1b[C", :move(0, 1)),
  ("l", :move(0, 1)),
  ("+", :nudge(1)),
  ("=", :nudge(1)),
  ("-", :nudge(-1)),
  ("]", :nudge(10)),
  ("\x1b[5~", :nudge(10)),
  ("[", :nudge(-10)),
  ("\x1b[6~", :nudge(-10)),
  ("\x7f", :backspace),
  ("\x08", :backspace),
  ("\r", :enter),
  ("\n", :enter),
  ("\x1b", :cancel),
  ("a", :split),
  ("x", :delete),
  ("u", :undo),
  ("b", :restore_best),
  ("n", :next_mission),
  ("p", :previous_mission),
  ("r", :start_over),
]

test "every key does its own action" {
  digits = List.filled_by(10, digit => ("{digit}", Action.digit(digit)))

  // In a mission that's won and then spoiled, with a number half typed in a middle cell, no two
  // actions do the same.
  start = game_after(keys_for(:cloud_atlas, solution(:the_eye)) + "\r]kh42")
  for (key, action) in documented_keys + digits {
    var expected = copy start
    expected.apply(action)
    expect game_after(key, from: start) == expected and expected != start
  }
}

test "it makes no difference how my terminal sends a key, whatever I'm doing" {
  // Enter is a carriage return or a line feed, Backspace is byte 127 or Ctrl-H, and an arrow begins
  // with Esc [ or with Esc O.
  (usual, other) = each(
    ("\r", "\n"),
    ("\x7f", "\x08"),
    ("\x1b[A", "\x1bOA"),
    ("\x1b[B", "\x1bOB"),
    ("\x1b[C", "\x1bOC"),
    ("\x1b[D", "\x1bOD"),
  )
  start = "jl" + each("", "4", "45", "1200", "+", "u", "?", " ")
  expect game_after(start + other) == game_after(start + usual)
  expect screen_after(start + other) == screen_after(start + usual)
}

// ## Edits and undo

test "b brings back the best table, and its score stays through a visit to another mission" {
  expect screen_after(win + "x" + each("", "np", "p") + "bj") == screen_after(win)
}

test "a row of 1 s can't be split, and one of 2 s can" {
  game = game_after("1a")
  expect game.rows() == [row(1, 10, 92)] + opening[1..] and game.row == 0
  expect screen_after("1a").contains("A row of 1 s can't be split.")
  expect game_after("1au").attempts == Game().attempts
  expect game_after("1a2a").rows() == [row(1, 10, 92), row(1, 10, 92)] + opening[1..]
}

test "a full table is the reason given, even for a row of 1 s" {
  expect game_after("aaa1a").notice == "This mission allows only 7 rows."
}

test "in every cell of a full table, one u undoes a run of nudges" {
  (down, right) = (each(0..7), each(0..3))
  start = game_after("aaakkk" + "j".repeat(down) + "l".repeat(right))
  expect start.rows().size == 7 and (start.row, Int(start.field)) == (down, right)
  expect game_after("+++", from: start).rows() != start.rows()
  expect game_after("+++u", from: start).rows() == start.rows()
}

test "nudges that pass through their first value are undone at once" {
  expect game_after("+--u").rows() == opening
  expect game_after("+--uu").notice == "There's nothing to undo."
}

test "nudging a cell and back leaves nothing to undo, but keeps a best score from on the way" {
  keys = "ll90jjj++++----u"
  expect game_after(keys).rows() == opening and screen_after(keys).contains("best 610 kg")
  expect game_after(keys + "b").rows().map(line => line.throttle) == [90, 80, 0, 59]
}

test "nudging a cell and back doesn't keep my winning table out of that mission" {
  game = game_after("n+-p{win}n")
  expect game.mission is :cloud_atlas
  expect game.rows() == [row(50, 10, 90), opening[1], opening[2], row(50, 90, 59)]
}

// ## Typed numbers

test "asking for help or quitting enters the number that's being typed" {
  expect game_after(win_but_for_enter + each("?", "q")) == game_after(win)
}

test "quitting enters the number even if the terminal has shrunk since it was typed" {
  var driver = Driver(win_but_for_enter)
  driver.resize(each((79, 24), (80, 19)))
  driver.press("q")
  expect driver.has_quit() and driver.app.game.attempt().best?.fuel == 610
}

// ## Refused numbers

test "a refused number is explained" {
  expect screen_after("ll101\r").contains("Throttle goes from 0 to 100.")
}

test "a refused number stops u from undoing an earlier edit" {
  game = game_after("ll90\rjjj590u")
  expect game.rows().map(line => line.throttle) == [90, 80, 0, 55]
  expect game.notice == "Throttle goes from 0 to 100."
  expect game_after("ll90\rjjj590uu").rows() == opening
}

test "a refused number stops x from deleting the row" {
  game = game_after("j1200x")
  expect game.rows() == opening and game.notice == "Time goes from 1 to 999."
  expect game_after("j1200xx").rows() == [opening[0], opening[2], opening[3]]
}

test "a refused number stops the launch, and a second Space flies the old value" {
  expect screen_after("ll101 ") == screen_after("ll101\r")
  expect screen_after("ll101  ").contains("Row 1: tilt 10°, throttle 92%")
}

test "a refused number keeps me at the table" {
  driver = Driver("ll900" + each("+", "n", " ", "?", "q"))
  screen = driver.screen()
  expect screen.contains("Mission 1 of 5") and screen.contains("Throttle goes from 0 to 100.")
  expect driver.app.game.rows() == opening and not driver.has_quit()
}

test "a second q quits after a refused number" { expect Driver("ll900qq").has_quit() }

test "a refused number doesn't stop me from choosing another cell" {
  expect screen_after("1200l").contains("Time goes from 1 to 999.")
  expect game_after("1200l15\r").rows()[0] == row(50, 15, 92)
}

test "a refused number doesn't stop q in a terminal that has shrunk" {
  var driver = Driver("ll900")
  driver.resize(each((79, 24), (80, 19)))
  driver.press("q")
  expect driver.has_quit() and driver.app.game.rows() == opening
}

// Returns every key that the table listens for, but those that type a number or choose a cell.
fn commands() -> List<Event> {
  Driver().active_events().filter(event => {
    event is not :key(:char('0'..='9' | 'h' | 'j' | 'k' | 'l'), _)
      and event is not :key(:backspace | :escape | :tab | :up | :down | :left | :right, _)
  })
}

test "any command just explains a refused number, and then works as usual" {
  (cell, number, message) = each(
    ("hh", "0", "Time goes from 1 to 999."),
    ("h", "181", "Tilt goes from 0 to 180."),
    ("", "12345", "Throttle goes from 0 to 100."),
  )

  // In a middle mission that's won and then spoiled, every command has something to do.
  start = keys_for(:cloud_atlas, solution(:the_eye)) + "\r]k" + cell
  (before, mistyped) = (game_after(start), game_after(start + number))
  for command in commands() {
    (has_quit, game, screen) = outcome(mistyped, command)
    expect game.attempts == before.attempts and game.mission == before.mission
    expect (game.row, game.field) == (before.row, before.field) and game.typed.is_empty()
    expect screen.contains(message) and not has_quit
    expect outcome(game, command) == outcome(before, command)
  }
}

// ## Starting over

test "n brings a table to a mission that was started over" {
  game = game_after("n45\rrrp70\rn")
  expect game.mission is :cloud_atlas and game.rows() == [row(70, 10, 92)] + opening[1..]
}

test "starting the last mission over cuts the opening table to fit, and leaves the other four" {
  keys = "+nnnnxrr"
  expect game_after(keys).mission is :the_eye and game_after(keys).rows() == opening[..3]
  for back in 1..=4 {
    expect game_after(keys + "p".repeat(back)).rows()[0].seconds == 51
  }

  expect game_after(keys + "ppppu").rows()[0].seconds == 50
}

test "r ends a run of nudges, and a nudge withdraws its question" {
  expect game_after("-r-r").rows()[0].seconds == 48 and screen_after("-r-r").contains(question)
  expect game_after("-r-ru").rows()[0].seconds == 49
  expect game_after("-r-ruu").rows()[0].seconds == 50
}

test "r does nothing on the help page or during a launch, and going there withdraws the question" {
  keys = "45r" + each("?", " ")
  expect screen_after(keys + "rr") == screen_after(keys)
  expect game_after(keys + "rr r") == game_after("45r")
}

test "the question outlasts a resize, but isn't answered in a terminal that's too small" {
  var driver = Driver("+r")
  keys = each("", "r", "x")
  driver.resize((79, 24))
  driver.press(keys)
  driver.resize((80, 24))
  expect driver.screen().contains(question) == (keys != "x")
  expect driver.app.game.rows() == [row(51, 10, 92)] + opening[1..]
}

test "every other key of the game withdraws the question, and does its usual job" {
  start = keys_for(:cloud_atlas, solution(:the_eye)) + "\r]kh"
  (before, asked) = (game_after(start), game_after(start + "r"))
  driver = Driver(from: asked)
  expect driver.screen().contains(question)
  for event in driver.active_events() {
    if event != :key(:char('r'), :plain) { expect outcome(asked, event) == outcome(before, event) }
  }
}

test "whatever key comes between two presses of r, the second only asks again" {
  // Ctrl-L redraws the screen, and the game has no use for the others. The last is a paste.
  between = each("\x0c", "z", "R", "\t", "\x12", "é", "\x1b[H", "\x1b[200~r\x1b[201~")
  expect game_after("+r{between}") == game_after("+\r")
  expect game_after("+r{between}r") == game_after("+r")
}

fn ascii(from: u8, to: u8) -> List<Text> {
  List.filled_by(to - from + 1, at => "{Char(u8(from + at))}")
}

// Returns every single byte and short escape sequence that a key might send, whether or not the
// game or its library knows it. Some are cut short.
fn keys_but_r() -> List<Text> {
  var keys = ascii(0, 127).filter(key => key != "r")
  for start in ["\x1b[", "\x1bO", "\x1b[1;2", "\x1b[["] {
    keys.append(ascii(' ', '~').map(end => start + end))
  }

  keys + List.filled_by(64, number => "\x1b[{number}~") + ["\x1b[57427u", "\u{fffd}"]
}

test "no key but r leaves the question standing, whatever it sends" {
  asked = game_after("45\rr")
  notices = [question, started_over]
  expect keys_but_r().filter(key => {
    game = game_after(key, from: asked)
    game.is_asking or notices.has(game.notice)
  }) == []
}

test "no printable key but r asks the question, so an r after one doesn't start over" {
  edited = game_after("45\r")
  for key in ascii(' ', '~').filter(key => key != "r") {
    expect not screen_after("45\r{key}").contains(question)
    expect game_after("{key}r", from: edited).attempts
      == game_after("{key}\r", from: edited).attempts
  }
}
