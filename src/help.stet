// The page that explains the game.
import extra/term_ui as ui
import ./autosave { Saving }
import ./display { strong }

const rules = """
  Three rockets obey one table, with no steering. Light is 70 kg lighter than
  Normal, 40 kg of it fuel. Underpowered has 1.7% less thrust. Your score is the
  fuel left in the worst case, once all three are in the mission's orbit.

  Each row holds a tilt (0° is straight up, 90° is level) and a throttle for some
  time. Beside it are each rocket's height and speed as the row ends, and its
  worst air stress. That comes from speed in thick air, and grows when the nose
  points away from the way the rocket is going. The air ends at 70 km.

  Climb out of the thick air, lean over, and finish level at about 2,450 m/s.
  """

const keys = [
  ("arrows, h j k l", "choose a cell"),
  ("a", "add a row, by splitting this one"),
  ("+ -", "change it by 1"),
  ("x", "delete this row"),
  ("] [, PgUp PgDn", "change it by 10"),
  ("u b", "undo, or bring back your best table"),
  ("0-9, then Enter", "type a value"),
  ("r", "start this mission over (press twice)"),
  ("space", "watch the launch"),
  ("n p", "next or previous mission"),
]

table saving_note(saving: Saving) -> Str {
  :off     => ""
  :working => "Your progress is saved as you play, so you can quit and pick it up later."
  :failing => "The last save failed. The game tries again at each change, and as you leave."
}

pub fn show(saving: Saving) {
  ui.label("One Table to Orbit", style: strong)
  ui.label("")
  for line in rules.lines() { ui.label(line) }
  if saving is not :off { ui.label(saving_note(saving)) }
  ui.label("")
  for pair in keys.chunks(2) {
    ui.row(() => {
      key(pair[0], key_width: 17, width: 38)
      key(pair[1], key_width: 5, width: 42)
    })
  }

  ui.spacer()
}

fn key(entry: (Str, Str), key_width: Size, width: Size) {
  ui.row(width: :fixed(width), () => {
    ui.label(entry.0, style: strong, width: :fixed(key_width))
    ui.label(entry.1)
  })
}
