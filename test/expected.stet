// What the tests in src/ and test/run.stet type and expect to see. It's all written out here, and
// never taken from the game's code, so that a slip in the game can't change it too.

pub const opening_table = "50s 10° 92% | 60s 40° 80% | 120s 90° 0% | 50s 90° 55%"

// README.md's first win, which eases row 1's throttle to 90% and raises row 4's to 59%.
pub const win_but_for_enter = "ll90jjj59"
pub const win = "{win_but_for_enter}\r"
pub const winning_table = "50s 10° 90% | 60s 40° 80% | 120s 90° 0% | 50s 90° 59%"
pub const printed_win = "Mission 1, First Light: 610 kg left (par 800)\n  {winning_table}\n"

// What the first r says, and the second.
pub const question = "Press r again to start this mission over."
pub const started_over = "This mission was started over."
