# Notes

## Open questions
- Should q and Ctrl-C also cut short the two seconds in which a win waits for its save? For now they
  wait their turn like any key, so that quitting just after a win doesn't cost its badge. Once the win
  shows, they put the terminal back at once.

## Rules that must always hold
1. A coat that arrives displaces exactly the smallest larger coat in that row, or joins the end if
   there is none. It goes to the eldest first, and what it displaces goes to the next child.
2. Every child's coats hang in size order.
3. No coat is ever lost or made up, and no card is handed out twice.
4. A backward step restores the earlier closet exactly, and so does undo.
5. Any order that reaches the picture wins, and nothing else does.
6. Every puzzle can be solved in both directions, and a hint never misleads me.
7. A badge that was saved is never lost, however the game ends and however many are open.
8. The game never gives me a badge that I didn't win, for that puzzle and that direction.
9. Trouble with saving never stops me from playing.
10. A deal's number always gives the same closet, cards and picture, on any machine and in any later
    version.
11. Every deal can be won both ways, and is as hard as its level says.
12. Every rule that holds for the twelve puzzles and their badges holds for deals too.
13. Undoing some steps, and then at once redoing as many, gives back the closet, the table and the
    pencil marks exactly.
14. A step that I undid in one round is never redone in another.
15. Once a save has worked, every badge that I've won so far in that game has been saved.

## Other rules
- A spread is a fixed handful of cards, each handed out once, in any order.
- Backward mode aims at the closet that the puzzle starts with. The first four puzzles start empty,
  so they can't be lost backward.
- The pencil marks record whose row grew on each turn, and are never part of the target.
- A coat of the same size isn't larger, so it stays where it is.
- The family never runs out: a coat that the youngest passes down starts a row for another child.
- Going backward, a child can give a coat back only while they have more than the next child, and
  there are as many steps as the puzzle has cards. A coat that isn't in the spread can come back
  too, and then the round can't be won without an undo.
- Leaving a puzzle or changing direction keeps the round as it stood, with its undone steps.
  Restarting a round forgets them, and they aren't saved.
- y takes again the step that I undid most recently: the same card going forward, and the same child
  going backward. It works on the closet as it is by then, and is like any other step, so it can win
  a badge and be undone again. With none waiting, it says "There's nothing to redo."
- Undone steps keep waiting while I take other steps, even the same one by its own key.
- If the rules refuse a redone step, in either direction, the closet and the table stay as they are.
  The message gives the usual reason and "That step is skipped.", and the next y takes the step after
  it.
- Only a win earns a badge, and undoing or restarting keeps it.
- The game writes nowhere but its own folder, and q quits without asking.
- The game never opens at a deal. If all twelve puzzles have a forward badge, it opens at puzzle 1.
- Games that are open at once don't show each other's badges until the next start.
- With nothing saved, the game starts with no message. If what's saved can't be read or understood,
  it starts with no badges, says so on the message line, and leaves it untouched, even after a win.
  If loading runs out of time, it starts with no badges, and says instead that the disk is slow.
- A badge that can't be saved shows until I quit, and the message line says so at that win.
  The warning speaks only of that win's own badge, so there's none if the file is found to have it.
- Every win, even of a badge that's already saved, tries to save all of this game's wins that the file
  lacks by then, within one limit of two seconds. So a file that's deleted during a game gets that
  game's wins back at the next. Quitting doesn't try again.
- A load or a save that takes over two seconds has failed, though a late save may still have gone
  through. A file of over 512 KB, or with a puzzle, a deal or a field that the game doesn't know,
  can't be understood. There's room for every badge of every deal.
- Wherever in a save the disk hangs, the win shows after those two seconds, and keys work again.
  While a rename is hung, a signal such as SIGTERM takes five seconds to end the game.
- A card keeps its place on the table, and of two of one size, the left one goes first. Cards that
  are taken back fill the table from the right.
- A row of the picture is ticked while that child's coats match it exactly.
- In a window smaller than 80 by 24, no key works but those that quit.
- No deal is won by handing out its cards smallest first or largest first, and each can be lost
  backward. As in the puzzles with coats already hung, none is won by reading its cards off the
  picture from the youngest child's row up.
- A deal has at most two coats of a size. Its picture has at most four rows of five, and it fits 80
  by 24 whatever I play.
- No two deals have the same starting closet and picture, and a deal opens with no wait that I'd
  notice.
- A deal's heading gives its number and level, and going forward its story gives the true odds.
- ← and →, and Enter after a win, stay among the twelve or in a deal's level. The first follows the
  last. After a deal is won, the status line offers Enter for the next.
- A deal shows the badges of its ten, such as 1411 to 1420. Deal 2 and puzzle 2 have nothing to do
  with each other.
- "That's all of them" and "That's every puzzle, both ways" count and appear among only the twelve,
  and each points me to n.
- On the page that n opens, the mark starts on the line that I'm playing and stops at either end,
  and nothing is typed. Enter opens that line's first puzzle or deal with no badge in my direction,
  or its first if they all have one. Choosing keeps my direction.
- If I've typed a number there, Enter opens that deal wherever the mark is. A fifth digit is ignored,
  and leading zeros count as digits. A number outside 1 to 3000 is cleared, and the page gives the
  range until I type another digit.
- Only ↑, ↓, the digits, Backspace, Enter, Esc, n and the keys that quit do anything on that page.
