# Reviews

## 2027-01-08, at e3ffb53 (after redo)
No bug found.

### Tried, in the built game on a terminal
- The keys of the redo ticket's seven cases, and slipping in a card that's waiting, one of two equal
  cards, and another child.
- About 38,000 random steps, undos, redos, restarts and Tabs in about 600 deals, against a model
  written for this review. The closet, table, pencil marks, ticks, odds and 435 saved wins agreed.
- Following the hints through the twelve puzzles and nine deals, both ways. Opening every Hard deal
  in one game, where the slowest took 30 ms.
- A badge file that's empty, cut short, doubled, deeply nested, at and over 512 KB, or has unknown
  fields. One that's a link, a pipe or a folder, or is deleted, damaged or replaced during play.
  Eight games winning at once, a write that fails, and odd or missing HOME and XDG_STATE_HOME.
- Function keys, pasted text, broken escape sequences, windows from 0 by 0 to 500 by 200, Ctrl-Z and
  fg, four signals, a closed terminal, and no terminal.

Not tried: power cuts and a hung disk, which the project's tests simulate.

### For the owner to decide
None of these breaks a written rule.
1. **A badge that wasn't saved is easy to lose.** Start a game, write `{` to badges.json, and press 6
   and 3: "This badge wasn't saved." Delete the file, press Enter, and win puzzle 2 with 5, 8 and 2.
   The badges show ◐◐ with no warning, and q says nothing, but the next start shows ○◐. The warning
   goes with the next move, and a later save that works doesn't include the earlier badge. Should it?
2. **A badges.json that links to a file outside the game's folder isn't read,** as when a dotfile
   manager keeps it. Though that file is sound, the game says "The saved badges couldn't be read.",
   and saves no win. The link and the file are left alone. Linking the whole folder works, and so does
   a link within it. Should the game follow such a link, or README.md say to link the folder?
3. **y forgets a step that it can't take,** which is the open question in NOTES.md. In puzzle 3, press
   7, 4, 9, 1, u three times, 1, and y three times. The last says "There's no 1 on the table. That
   step is skipped." That costs one press, and the closet is unharmed.
