# Reviews
Bugs 1 to 5 below have since been fixed, and the owner has settled the questions. README.md gives the
limits that remain.

## 2027-01-09, of 723441c
The review found three bugs, all in rare cases, and none in the flights, scores or editing.

### What was tried
All of it was in the built program, on a terminal.
- 24,000 random keys over 240 restarts, against a separate model of the rules and the physics. Every
  saved file and best score matched.
- 150 odd tables at the table and in a launch, from 80 by 20 to 250 by 70. Nothing panicked.
- `r`, then each of some 30 keys, a paste or Ctrl-Z, and `r` again, both slowly and in one burst. Also
  `rr` on the help page, in a launch, in pasted text, after a refused number and just after `q`.
- A save cut short at every byte, doubled, with CRLF or a byte order mark, and with odd numbers.
- A save with an odd name, reached through links, or removed, damaged or replaced during play. A
  second game, a removed lock, a failing write, four signals, a closed terminal and 60 kills.
- The largest save that the game writes, which opens in 0.7 s and takes 11 ms a key.

### Bugs, worst first
**1. A second game gets in, and its saved score is lost, if the file is moved and linked during play.**
That's how one puts a file in a synced folder.
- Input: with no saved game, start game A. In its state folder, run
  `mv progress OTHER/progress; ln -s OTHER/progress progress`, where OTHER is another folder's full
  path. Start game B, and type `ll90jjj59`, Enter, `q`. `--scores` now prints 610 kg. In A, type `+q`.
- Right: B is refused, since the file is in use, or else A's save fails and says so, as it does when
  the lock is removed. NOTES.md's rule 12 says that no second game costs me progress that was saved.
- Seen: B starts, and A then saves over it. A never says "not saved", and both exit with 0. `--scores`
  prints only "Mission 1, First Light: in progress" and A's table. The 610 kg and its table are gone.

**2. The keypad's middle key doesn't withdraw the question, so `r`, that key, `r` starts a mission over.**
It's the 5 among the keypad's arrows, with Num Lock off.
- Input: `45`, Enter, `r`, the bytes `ESC [ E`, `r`. The same goes for that key's other forms,
  `ESC O E` and the Linux console's `ESC [ G`, and for a function key that sends `ESC [ 42 ~`.
- Right: the second `r` only asks again, and row 1 still lasts 45 s, as it does with `z` or F5 between
  them. README.md and NOTES.md say that any other key withdraws the question, and rule 14 that nothing
  but two presses in a row starts a mission over.
- Seen: the mission is started over and saved. The 45 s and the undo step are gone.

**3. A link into a missing folder is refused for a wrong reason.**
- Input: in an empty folder that I may write, `ln -s sub/real link`, and then `--save link`. The same
  goes for a `progress` that's such a link, as when its drive isn't mounted.
- Right: the game makes `sub/real`, since NOTES.md says that a missing file is made with its folders,
  or else it says that the folder is missing.
- Seen: "orbit: link: can't follow its link: access is denied", and exit code 1. Nothing is lost, but
  permissions aren't at fault: a link to a missing file in a folder that exists works.

### For the owner to decide
1. Should holding `r` down start a mission over? A keyboard's repeat looks like a second press, and the
   fresh start is saved at once and can't be undone. `45`, Enter, `r`, and more `r`s from half a second
   later lost the table.
2. Should leaving check that the file is still there and sound? If it's removed or damaged during play,
   and I quit with no further change, the game exits with 0 and no warning, and the next one is new or
   refused. Only the tables that quitting prints are left.
3. You've settled these two, but each can lose work without a word, so here is what they permit:
   - A backup with a best of 610 kg, copied over the file while a new game is open, is replaced at the
     next `+`, score and all.
   - A table written into the file by hand, in a mission with no undo steps, is replaced as soon as `n`
     reaches that mission, and `u` can't bring it back. It's kept only if it's that mission's best.

## 2027-01-09, a second review, of ae970e2
This one looked where the first didn't. It found two more bugs, both with a save that's a link. The
code hasn't changed, so the three above are still open.

### What was tried
All of it was in the built program. To "win" is to type `ll90jjj59` and Enter, which scores 610 kg.
- The screen's figures and verdicts for 1,500 tables on all five missions, against a separate
  simulation with steps of 0.01 s. With stress read every quarter second, all 4,500 verdicts matched.
  So did the figures, but for highest points over 10,000 km and one rocket that grazed the ground.
- Six launches to their end, and resizing from 0 by 0 to 700 by 200 on each screen.
- About 50 odd values of `--save`, `XDG_STATE_HOME` and `HOME`, and four games started at once, 30 times.
- A link that's replaced or removed during play, and 11 changes of permissions, before and during play.
- Injected disk faults: a full disk, a quota, I/O errors, no locks, and syncs of up to 3 s.
- Ctrl-Z and then `fg`, `bg`, `kill`, a second game or a closed terminal. A terminal that takes no output.
- Some 30 odd keys and terminal replies, arrows that arrive in two parts, and a flood of 4,500 arrows.
- A file with 50,000 undo steps, which opens in 7 s and takes 6 ms a key.

### Bugs, worst first
**4. If the save is a link that's replaced during play, a restart loses all that I did afterward.**
`sed -i` replaces a link with a plain file, and so does moving the save back out of a synced folder.
- Input: in an empty folder, run `ln -s real link`, and start with `--save link`. While it's open, run
  `sed -i 's/^End/ End/' link`, which is a sound edit. Win, `q`, and start again with `--save link`.
- Right: the best is 610 kg, as it is when the save is a plain file, or else the first game says "not
  saved" and exits with 1. Rule 11 says that a restart gives back the game I left, and NOTES.md that the
  next save replaces an edit made during play.
- Seen: the first game gives no warning, and exits with 0. The next has no best score, and `--scores`
  prints nothing. The 610 kg is only in `real`, which the game no longer reads. The same goes for
  `mv real link` or `rm link` in place of the `sed`, and for a `progress` that's a link.

**5. If the save is a link, a folder that's removed during play isn't made again, so every save fails.**
- Input: `mkdir sub; ln -s sub/real link`, and start with `--save link`. Run `rm -r sub`, win, and `q`.
- Right: the win is saved, as it is with `--save sub/real`. NOTES.md says that the lock is beside the
  file that a link leads to, and that the next save makes the lock and its folder again.
- Seen: "not saved", then "orbit: link: can't make its lock: no such file or folder", and exit code 1.
  The tables are printed but not saved, and the next start meets bug 3.

### For the owner to decide
4. Should stress also be judged at the instant that a row begins? It's first read a quarter second after
   the nose turns, which misses the peak. `66s 13° 86% | 69s 70° 81% | 182s 177° 0% | 213s 92° 4%` wins
   mission 1 with 689 kg and shows 40.0 kPa, but read every 0.01 s it reaches 40.8. A change would make
   some saved best tables lose, and their files would then count as damaged.
5. Should Alt and a letter act as that letter? Alt-X deletes a row. Alt-B, which Mac terminals send for
   Option-Left, replaces my table with the best one. Neither gives a message, but both can be undone.
6. Should a signal wait more than 5 s for a slow disk? With syncs of 3 s, I changed a cell, won, and sent
   SIGTERM. The win wasn't saved, and the game printed a stack trace in place of my tables. Closing the
   terminal loses it too. `q` and Ctrl-C wait, and lose nothing.
7. If the lock is removed and the file is also edited during play, even by a blank line, saves fail with
   "another game has saved it since", though there was no other game. Should it say "it has changed"?
