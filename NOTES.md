# Notes

## Rules that must always hold
They hold for the deals just as for the twelve puzzles.

1. A coat that arrives displaces exactly the smallest larger coat in that row, or joins the end if
   there is none. It goes to the eldest first, and what it displaces goes to the next child.
2. Every child's coats hang in size order.
3. No coat is ever lost or made up, and no card is handed out twice.
4. A backward step restores the earlier closet exactly, and so does undo.
5. Undoing some steps, and then at once redoing as many, gives back the closet, the table and the
   pencil marks exactly. A step that I undid in one round is never redone in another.
6. Any order that reaches the picture wins, and nothing else does.
7. Every puzzle and deal can be won in both directions, and a hint never misleads me.
8. A deal is as hard as its level says. Its number always gives the same closet, cards and picture,
   on any machine and in any later version.
9. The game never gives me a badge that I didn't win, for that puzzle and that direction.
10. Once a save has worked, every badge that I've won so far in that game has been saved. A saved
    badge is never lost, however the game ends and however many are open.
11. Trouble with saving never stops me from playing.

## Other rules
These are the rules that neither SPEC.md nor README.md gives.

### Playing
- A coat of the same size isn't larger, so it stays where it is.
- The family never runs out: a coat that the youngest passes down starts a row for another child.
- A card keeps its place on the table, and of two of one size, the left one goes first. Cards that
  are taken back fill the table from the right.
- A row of the picture is ticked while that child's coats match it exactly. The pencil marks are
  never part of the target.
- A backward round has as many steps as the puzzle has cards. A coat that isn't in the spread can
  come back too, and then the round can't be won without an undo. The first four puzzles start empty,
  so they can't be lost backward.
- An undone step keeps waiting even if I take the same step by its own key. Once it's redone, it's
  like any other step, so it can win a badge and be undone again.
- When y skips a step, it gives the usual reason and "That step is skipped." With no step waiting, it
  says "There's nothing to redo."
- After a win, the status line offers Enter for the next puzzle or deal. "That's all of them" and
  "That's every puzzle, both ways" count and appear among only the twelve, and each points me to n.
- In a window smaller than 80 by 24, no key works but those that quit.

### Deals
- No deal is won by handing out its cards smallest first or largest first, and each can be lost
  backward. As in the puzzles with coats already hung, none is won by reading its cards off the
  picture from the youngest child's row up.
- A deal has at most two coats of a size. Its picture has at most four rows of five, and it fits 80
  by 24 whatever I play.
- No two deals have the same starting closet and picture, and a deal opens with no wait that I'd
  notice.
- A deal's heading gives its number and level, and the badges of its ten, such as 1411 to 1420. Going
  forward, its story gives the true odds.

### Choosing what to play
- ←, → and Enter go round the twelve or the level, so the first follows the last.
- Where the game looks for the first puzzle or deal that I haven't won, and I've won them all, it
  opens the very first.
- The page that n opens begins with nothing typed, and with the mark on the line that I'm playing.
  The mark stops at either end, and choosing keeps my direction. Only ↑, ↓, the digits, Backspace,
  Enter, Esc, n and the keys that quit do anything there.
- A typed number comes before the mark. A fifth digit is ignored, and leading zeros count as digits.
  A number outside 1 to 3000 is cleared, and the page gives the range until I type another digit.

### Badges
- A badge shows until I quit, even if I undo or restart its round, or it couldn't be saved. Games
  that are open at once don't show each other's badges until the next start.
- With nothing saved, the game starts with no message.
- A file of over 512 KB, or with a puzzle, a deal or a field that the game doesn't know, counts as
  damaged. There's room for every badge of every deal.
- A win has one limit of two seconds to save all of this game's wins that the file lacks by then. So
  a file that's deleted during a game gets that game's wins back at the next.
- There's no warning if the file is found to have the win's own badge already. A save that ran out of
  time may still have gone through.
- While a rename is hung, a signal such as SIGTERM takes five seconds to end the game.
