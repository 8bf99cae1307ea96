# Notes

## Open questions
- **Should progress be saved?** SPEC.md doesn't ask for it, so the game touches no files. Instead,
  every mission is open from the start, and quitting prints the player's tables, which give the same
  flights when they're typed in again.

## Rules that must always hold
1. All three rockets fly exactly the table that I see.
2. The same table always gives the same flights, however I arrived at it.
3. Editing, adding or deleting a row never changes anything earlier in the climb.
4. An orbit counts only if its lowest point clears the atmosphere, and the mission accepts it.
5. I score only when all three rockets are in orbit, and my score is the least fuel left in any of
   them. My best score never goes down.
6. My table never has more rows than the mission allows.
7. Every mission can be won, and each allows a narrower orbit and fewer rows than the one before.
