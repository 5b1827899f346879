# Notes

## Open questions
- **What makes a spread "limited"?** Here it's a fixed handful of cards, each handed out once, in any
  order. An empty closet can always be filled by reading the picture from the youngest child up, so
  later puzzles begin with some coats already hung.
- **What is the aim of backward mode?** Here it's the same puzzle from its other end: begin at the
  picture, and get back to the closet that the puzzle starts with.
- **What are the pencil marks?** Here they record which child's row grew on each turn. They're never
  part of the target, since any order that reaches the picture has to be accepted.
- **Should badges and rounds outlast a quit?** Here nothing is saved, and q quits without asking.
  The alternative is a file in the player's home, which the game has no access to now.
- **Should a backward round refuse a coat that isn't in the spread?** Here it comes back, and the
  round can't be won without an undo. Refusing it would give away part of the answer. The first four
  puzzles start empty, so any backward steps win them.
- **Should capital letters work?** Here they don't, so with Caps Lock on no letter does anything,
  not even q. The alternative is to take either case.

## Rules that must always hold
1. A coat that arrives displaces exactly the smallest larger coat in that row, or joins the end if
   there is none. It goes to the eldest first, and what it displaces goes to the next child.
2. Every child's coats hang in size order.
3. No coat is ever lost or made up, and no card is handed out twice.
4. A backward step restores the earlier closet exactly, and so does undo.
5. Any order that reaches the picture wins, and nothing else does.
6. Every puzzle can be solved in both directions, and a hint never misleads me.

## Other rules
- A coat of the same size isn't larger, so it stays where it is.
- The family never runs out: a coat that the youngest passes down starts a row for another child.
- Going backward, a child can give a coat back only while they have more than the next child, and
  there are as many steps as the puzzle has cards. A coat that isn't in the spread can come back
  too, and then the round can't be won without an undo.
- Leaving a puzzle or changing direction keeps the round as it stood.
- Only a win earns a badge, and undoing or restarting keeps it.
- A card keeps its place on the table, and of two of one size, the left one goes first. Cards that
  are taken back fill the table from the right.
- A row of the picture is ticked while that child's coats match it exactly.
- In a window smaller than 80 by 24, no key works but those that quit.
