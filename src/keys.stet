// Every key that the game listens for. view.stet says which of these each screen takes.
import extra/term_ui as ui
import extra/tui { Event, Key }
import ./game { Action, Game }

// The keys that act on the game, at the table.
const actions: List<(Key, Action)> = [
  (:up, :move(-1, 0)),
  (:char('k'), :move(-1, 0)),
  (:down, :move(1, 0)),
  (:char('j'), :move(1, 0)),
  (:left, :move(0, -1)),
  (:char('h'), :move(0, -1)),
  (:right, :move(0, 1)),
  (:char('l'), :move(0, 1)),
  (:char('+'), :nudge(1)),
  (:char('='), :nudge(1)),
  (:char('-'), :nudge(-1)),
  (:char(']'), :nudge(10)),
  (:page_up, :nudge(10)),
  (:char('['), :nudge(-10)),
  (:page_down, :nudge(-10)),
  (:backspace, :backspace),
  (:enter, :enter),
  (:escape, :cancel),
  (:char('a'), :split),
  (:char('x'), :delete),
  (:char('u'), :undo),
  (:char('b'), :restore_best),
  (:char('n'), :next_mission),
  (:char('p'), :previous_mission),
  (:char('r'), :start_over),
] + List.filled_by(10, digit => (Key.char(Char(u8('0' + digit))), Action.digit(digit)))

// The keys that leave the table.
pub const help = Key.char('?')
pub const launch = Key.char(' ')
pub const quit = Key.char('q')

// The keys that go back to it. Quit is one, so that leaving a page never ends the game by accident.
const back = [launch, Key.escape, Key.enter, quit]

// Some terminals send Backspace as Ctrl-H, and Enter as a line feed, which is Ctrl-J.
table ctrl_letter_for(key: Key) -> Char? {
  :backspace => 'h'
  :enter     => 'j'
  else       => none
}

// Says whether this key was pressed, however the terminal sends it.
pub fn is_pressed(key: Key) -> Bool {
  ui.is_pressed(key) or ctrl_letter_for(key) is some(letter) and ui.is_pressed(:char(letter), :ctrl)
}

pub fn is_back_pressed() -> Bool { back.any(key => is_pressed(key)) }

pub fn take_actions(edit game: Game) {
  for (key, action) in actions {
    if is_pressed(key) { game.apply(action) }
  }
}

// Some keys give no action, such as Ctrl-Z, but they too come between two requests to start over.
// Watching for them costs a pass for each key, so it's only done while the question shows. Unlike
// `intercept_keys`, `on_event` also sees keys that the library has no name for.
pub fn withdraw_question_at_other_keys(edit game: Game) {
  if not game.is_asking { return }
  ui.on_event(event => {
    // Any action withdraws the question. This one does nothing else, since Game claims that no
    // number is half typed while it asks.
    if not asks_to_start_over(event) { game.apply(:cancel) }
    false
  })
}

fn asks_to_start_over(event: Event) -> Bool {
  event is :key(key, :plain) and actions.has((key, :start_over))
}
