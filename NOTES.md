# Notes

## Open questions
1. Should a save that was moved away and back be checked, if the open game didn't save in between? If
   a second game played it meanwhile, that looks just like a backup that I put in by hand, so for now
   the first game's next save replaces it. Rule 12 could only cover this if such backups were refused
   too.
2. If the name goes back to a file that this game used earlier, should the game take it over? For now
   it does only if the file matches the game's latest save, wherever that went. An older one counts
   as changed outside this game.

## Rules that must always hold
1. All three rockets fly exactly the table that I see.
2. The same table always gives the same flights, however I arrived at it.
3. Editing, adding or deleting a row never changes anything earlier in the climb.
4. An orbit counts only if its lowest point clears the atmosphere, and the mission accepts it.
5. I score only when all three rockets are in orbit, and my score is the least fuel left in any of
   them. My best score never goes down.
6. My table never has more rows than the mission allows.
7. Every mission can be won, and each allows a narrower orbit and fewer rows than the one before.
8. A key that tries to enter a refused number changes no table, undo history, best score or mission,
   and launches nothing.
9. Whenever `u` undoes something, the table changes.
10. Adding a row never changes how any rocket's flight ends.
11. A restart gives back the game I left: the same mission, tables, best scores and last 200 undo
    steps.
12. No crash, failed save or second game costs me progress that was saved, and a damaged file is
    never written over.
13. Whatever the file holds, I never get a score that its table didn't earn, or a table that its
    mission doesn't allow.
14. Nothing but two presses of `r` in a row starts a mission over.
15. Starting one mission over changes no other mission.
16. If I quit and I'm not told that a save failed, a restart with the same save has my last change,
    however I moved or linked the file before that change.

## Other rules
- The planet has a radius of 700 km and doesn't spin. Its air ends at 70 km, and a lowest point of
  exactly 70 km clears it.
- A row lasts 1 to 999 s, with a tilt of 0 to 180° from the local vertical and a throttle of 0 to
  100%. A nudge stops at those limits, and a typed number beyond them is refused. A cell shows
  only the first four digits that are typed, without leading zeros.
- A flight is judged as the table ends, when the engine stops for good. The pictures then show the
  rocket drifting at the last row's tilt. Verdicts go by gravity alone, even for an escape that ends
  in the air.
- Air stress is the dynamic pressure, up to tripled when the nose points across the airflow. Over
  40 kPa, the rocket breaks up.
- A rocket stays on the pad, burning fuel, until its engine can lift it.
- Running out of fuel isn't a failure. If all three still reach orbit, the table wins with 0 kg.
- A winning table scores as soon as it's on the screen. Watching the launch is optional.
- Orbits and stresses are shown rounded toward failing, so a figure that looks acceptable is.
- Adding a row splits the selected one's time in two, so the flights stay as they were. A row of 1 s
  can't be split. That's refused with a message, which is the one about the mission's rows if the
  table is also full.
- A typed number is also entered by going on to another cell, command or the launch. Help and `q`
  are commands too, but Ctrl-C quits at once and drops the number.
- A refused number is dropped, with a message about the cell's range, and the key that tried to
  enter it does nothing more. Only choosing another cell, and `q` on the "terminal too small"
  screen, still go ahead.
- Each mission has its own table and undo history. A run of nudges to one cell is undone at once,
  even if it passes through its first value. One that ends on that value is no edit, and leaves
  nothing to undo, but a best score that was earned on the way stays, with its table.
- `u` straight after a typed number enters the number and then undoes it, so the cell goes back to
  its old value.
- Going on to a mission that has no edits brings the current table along, cut to the rows allowed.
  A mission that has lost older undo steps counts as edited until it's started over.
- At the table, `r` is a command that says "Press r again to start this mission over." Any other key
  withdraws the question and does its usual job, even Ctrl-Z. So does a paste, or a sequence that the
  game doesn't know. The question isn't saved. An `r` that a refused number stops doesn't ask, so it
  isn't the first of the two.
- The second `r` gives the mission the table that it has in a new game, with row 1's time selected,
  nothing to undo and no edits. It says "This mission was started over.", and a third `r` only asks
  again. On the help page, during a launch and in a terminal that's too small, `r` does nothing.
- On the help page and during a launch, `q` goes back to the table instead of quitting.
- A line feed (Ctrl-J) does just what Enter does, on every screen.
- Every mission is open from the start.
- Quitting prints each mission's best table, and its current one if that's different and has edits.
- Every change is saved within a second, and before the game ends or is suspended, unless a signal's
  5 s run out first. Choosing a cell or typing digits isn't a change, and a game with no changes
  leaves the file as it was.
- Undo has no limit while I play, so older steps are only lost at a restart. A restart selects row
  1's time, ends any run of nudges, and has no half-typed number.
- A missing file is made as the game starts, with its folders, even for `--save FILE`. A variable
  that's empty counts as not set. A folder that a link leads into isn't made then, even if the link
  is a folder above the file. `--scores` takes such a save as a new game, and prints nothing.
- A game holds a lock on FILE.lock, which stays there afterward. If FILE is a link, the lock is beside
  the file that it leads to. If the lock or its folder is removed during play, the next save makes it
  again, and treats the file as being in a new place.
- During play, a save makes any missing folder that its name leads into, even through a link to a
  folder, or a link that I've just made.
- A save that finds its name leading to a new place gives up the old one, even if it then fails. Until
  that save, another game can start on the new place, but not on the old. A folder that I move whole,
  lock and all, and leave a link to, is still the same place.
- The file's tables are scored in the order that I'd have typed them: the best, the undo steps from
  the oldest, and then the current one. A tie keeps the earlier table.
- A file may have over 200 undo steps for a mission. They can all be undone, and the next save keeps
  the last 200.
- After a failed save, the screen's top line at the table says "not saved", and the help page says
  that the last save failed. With `--no-save`, neither mentions saving.
- If the last try fails, Ctrl-C and signals still end the game with their usual exit codes.
