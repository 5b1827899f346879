# Notes

## Open questions
None.

## Rules that must always hold
1. A coat that arrives displaces exactly the smallest larger coat in that row, or joins the end if
   there is none. It goes to the eldest first, and what it displaces goes to the next child.
2. Every child's coats hang in size order.
3. No coat is ever lost or made up, and no card is handed out twice.
4. A backward step restores the earlier closet exactly, and so does undo.
5. Any order that reaches the picture wins, and nothing else does.
6. Every puzzle can be solved in both directions, and a hint never misleads me.
7. A badge that was saved is never lost, however the game ends and however many are open.
8. The game never gives me a badge that I didn't win, for that puzzle and that direction.
9. Trouble with saving never stops me from playing.

## Other rules
- A spread is a fixed handful of cards, each handed out once, in any order.
- Backward mode aims at the closet that the puzzle starts with. The first four puzzles start empty,
  so they can't be lost backward.
- The pencil marks record whose row grew on each turn, and are never part of the target.
- A coat of the same size isn't larger, so it stays where it is.
- The family never runs out: a coat that the youngest passes down starts a row for another child.
- Going backward, a child can give a coat back only while they have more than the next child, and
  there are as many steps as the puzzle has cards. A coat that isn't in the spread can come back
  too, and then the round can't be won without an undo.
- Leaving a puzzle or changing direction keeps the round as it stood.
- Only a win earns a badge, and undoing or restarting keeps it.
- The game writes nowhere but its own folder, and q quits without asking.
- If every puzzle has a forward badge, the game opens at puzzle 1.
- Games that are open at once don't show each other's badges until the next start.
- With nothing saved, the game starts with no message. If what's saved can't be read or understood,
  it starts with no badges, says so on the message line, and leaves it untouched, even after a win.
- A badge that can't be saved shows until I quit, and the message line says so at that win.
  Winning that round again tries again, and each try looks at the file as it is by then.
- A load or a save that takes over two seconds has failed, though a late save may still have gone
  through. A file of over 64 KB, or with a puzzle or a field that the game doesn't know, can't be
  understood.
- A card keeps its place on the table, and of two of one size, the left one goes first. Cards that
  are taken back fill the table from the right.
- A row of the picture is ticked while that child's coats match it exactly.
- In a window smaller than 80 by 24, no key works but those that quit.
