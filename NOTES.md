# Notes

## Rules that must always hold
1. All three rockets fly exactly the table that I see.
2. The same table always gives the same flights, however I arrived at it.
3. Editing, adding or deleting a row never changes anything earlier in the climb.
4. An orbit counts only if its lowest point clears the atmosphere, and the mission accepts it.
5. I score only when all three rockets are in orbit, and my score is the least fuel left in any of
   them, whatever the saved file holds. My best score never goes down.
6. My table never has more rows than the mission allows, whatever the saved file holds.
7. Every mission can be won, and each allows a narrower orbit and fewer rows than the one before.
8. A key that tries to enter a refused number changes no table, undo history, best score or mission,
   and launches nothing.
9. Whenever `u` undoes something, the table changes.
10. Adding a row never changes how any rocket's flight ends.
11. A restart with the same save gives back the game I left: the same mission, tables, best scores and
    last 200 undo steps. If I quit and I'm not told that a save failed, it has my last change, however
    I moved or linked the file before that change.
12. No crash, failed save or second game costs me progress that was saved, and a damaged file is
    never written over. The exception is [README.md's limit on backups](README.md#limits-of-saving):
    a file that's put in my save's place while I play is replaced.
13. Nothing but two presses of `r` in a row starts a mission over, and that changes no other mission.

## Other rules
These are the ones that neither SPEC.md nor README.md gives.

### Flights and scores
- The planet has a radius of 700 km and doesn't spin. Its air ends at 70 km, and a lowest point of
  exactly 70 km clears it.
- A rocket stays on the pad, burning fuel, until its engine can lift it. Tilt is measured from the
  local vertical.
- Air stress is the dynamic pressure, up to tripled when the nose points across the airflow. Over
  40 kPa, the rocket breaks up.
- A flight is judged as the table ends, when the engine stops for good. The pictures then show the
  rocket drifting at the last row's tilt. Verdicts go by gravity alone, even for an escape that ends
  in the air.
- Running out of fuel isn't a failure. If all three still reach orbit, the table wins with 0 kg.
- A winning table scores as soon as it's on the screen. Watching the launch is optional.
- Orbits and stresses are shown rounded toward failing, so a figure that looks acceptable is.

### Editing
- A row lasts 1 to 999 s, with a tilt of 0 to 180° and a throttle of 0 to 100%. A nudge stops at
  those limits. A cell shows only the first four digits that are typed, without leading zeros.
- Any command first enters a typed number, and so do the launch, help and `q`. So `u` straight after
  a number enters it and then undoes it. Ctrl-C quits at once, and drops the number.
- A refused number is dropped, with a message about the cell's range. It doesn't stop `q` on the
  "terminal too small" screen.
- A row that can't be split gets a message, which is the one about the mission's rows if the table is
  full, even for a row of 1 s.
- A run of nudges to one cell is undone at once, even if it passes through its first value. One that
  ends on that value is no edit, and leaves nothing to undo, but a best score that was earned on the
  way stays, with its table.
- Undo has no limit while I play, so older steps are only lost at a restart.

### Missions and screens
- Every mission is open from the start. A table that `n` brings along is cut to the rows allowed.
- The first `r` says "Press r again to start this mission over.", and the second "This mission was
  started over." A key that withdraws the question also does its usual job, even Ctrl-Z. A paste
  withdraws it too, and so does a sequence that the game doesn't know.
- On the help page, during a launch and in a terminal that's too small, `r` does nothing.
- On the help page and during a launch, `q` goes back to the table instead of quitting, as Space,
  Esc and Enter do.
- A line feed (Ctrl-J) does just what Enter does, on every screen.
- Quitting prints each mission's best table, and its current one if that's different and has edits.
- Ctrl-C exits with 130, and a signal ends the game by that signal, even if the last save fails.

### Saving
- Changes are also saved before the game is suspended. Choosing a cell or typing digits isn't a
  change, and a game with no changes leaves the file as it was.
- After a failed save, the help page says that the last save failed. With `--no-save`, no screen
  mentions saving.
- A variable that's empty counts as not set.
- A missing file is made as the game starts, with its folders, even for `--save FILE`. A link into a
  missing folder is refused even if it's a folder above the file, but `--scores` takes such a save as
  a new game, and prints nothing.
- During play, a save makes any missing folder that its name leads into, even through a link to a
  folder, or a link that I've just made.
- A game's lock is FILE.lock, which stays there afterward. If FILE is a link, the lock is beside the
  file that it leads to. If the lock or its folder is removed during play, the next save makes it
  again, and treats the file as being in a new place.
- A save that finds its name leading to a new place gives up the old one, even if it then fails. Until
  that save, another game can start on the new place, but not on the old. A folder that I move whole,
  lock and all, and leave a link to, is still the same place.
- The file's tables are scored in the order that I'd have typed them: the best, the undo steps from
  the oldest, and then the current one. A tie keeps the earlier table.
- A file may have over 200 undo steps for a mission. They can all be undone, and the next save keeps
  the last 200.
