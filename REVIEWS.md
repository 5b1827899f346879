# Reviews

## 2027-01-08, at e3ffb53 (after redo)
No bug found.

### Tried, in the built game on a terminal
- The keys of the redo ticket's seven cases, and slipping in a card that's waiting, one of two equal
  cards, and another child.
- About 38,000 random steps, undos, redos, restarts and Tabs in about 600 deals, against a model
  written for this review. The closet, table, pencil marks, ticks, odds and 435 saved wins agreed.
- Following the hints through the twelve puzzles and nine deals, both ways. Opening every Hard deal
  in one game, where the slowest took 30 ms.
- A badge file that's empty, cut short, doubled, deeply nested, at and over 512 KB, or has unknown
  fields. One that's a link, a pipe or a folder, or is deleted, damaged or replaced during play.
  Eight games winning at once, a write that fails, and odd or missing HOME and XDG_STATE_HOME.
- Function keys, pasted text, broken escape sequences, windows from 0 by 0 to 500 by 200, Ctrl-Z and
  fg, four signals, a closed terminal, and no terminal.

Not tried: power cuts and a hung disk, which the project's tests simulate.

### For the owner to decide
None of these breaks a written rule.
1. **A badge that wasn't saved is easy to lose.** Start a game, write `{` to badges.json, and press 6
   and 3: "This badge wasn't saved." Delete the file, press Enter, and win puzzle 2 with 5, 8 and 2.
   The badges show ◐◐ with no warning, and q says nothing, but the next start shows ○◐. The warning
   goes with the next move, and a later save that works doesn't include the earlier badge. Should it?
2. **A badges.json that links to a file outside the game's folder isn't read,** as when a dotfile
   manager keeps it. Though that file is sound, the game says "The saved badges couldn't be read.",
   and saves no win. The link and the file are left alone. Linking the whole folder works, and so does
   a link within it. Should the game follow such a link, or README.md say to link the folder?
3. **y forgets a step that it can't take,** which is the open question in NOTES.md. In puzzle 3, press
   7, 4, 9, 1, u three times, 1, and y three times. The last says "There's no 1 on the table. That
   step is skipped." That costs one press, and the closet is unharmed.

## 2027-01-08, at 2620ffa (a second look)
One bug found, which is rare and loses no badge. The three points above still stand.

### Bug: the game freezes if the disk hangs at the end of a save
- **Input.** Start with an empty home, on a disk that takes a minute to rename a file, as this does:

      env -u XDG_STATE_HOME HOME="$(mktemp -d)" \
        strace -f -o /dev/null -e inject=renameat:delay_enter=60s tmp/main

  Press 6 and 3, wait three seconds, and press Enter, q or Ctrl-C.
- **The right answer.** The win shows after two seconds with "This badge wasn't saved.", and the next
  key works. NOTES.md says "Trouble with saving never stops me from playing" (rule 9), and that a
  save that takes over two seconds has failed. README.md says that play goes on if the disk has hung.
- **What it did.** For the whole minute, the screen stayed at "So far 6" with the 3 on the table and
  no warning. Enter, q and Ctrl-C did nothing until the minute was up. Then it showed the win and
  "This badge wasn't saved.", though the badge was in the file. A delay of 10 s froze it for 10 s.
  When opening, reading, writing or syncing hung instead, play went on after two seconds.

### Also tried in the built game, with nothing wrong
- Hangs, errors and SIGKILL at chosen calls of a save, followed by a retry or another game's win.
  SIGHUP, SIGTERM and SIGSTOP in the middle of one. No earlier badge was lost, and the next save
  cleared away what was left.
- All 3,000 deals, read from the screen. Their odds, levels and sizes agreed with a count written for
  this review, and no two were the same.
- Winning them all both ways in one game. It ended at under 10 ms a key and about 25 MB, and the next
  start counted all 6,000 badges.
- The largest closets: 679 with seven or eight children, or a row of nine or ten. Every coat showed.
- The game's folder deleted, moved or replaced by a link during play. Links above it, and paths with
  spaces, `..` or bytes that aren't UTF-8.
- tmux, NO_COLOR, LANG=C, five other values of TERM and none. Keys typed before the game opens, keys
  with Ctrl, Shift or Alt, and quitting, undoing or restarting in the same instant as a win.
  Shrinking the window while a coat is moving or a deal's number is half typed.

Not tried: power cuts, and a disk that has really hung. The hangs and errors were made with strace.

### For the owner to decide
4. **A slow disk looks like a damaged file, and README.md then suggests deleting it.** Save the
   forward badges of puzzles 2 to 4, and start while the disk takes three seconds to answer, as when
   it's waking up. The game shows twelve ○ and "The saved badges couldn't be read.", as NOTES.md says
   it should. README.md says that after this message "no badge is saved until you mend or delete it".
   But the file is sound: once the disk answers, 6 and 3 saves a badge, and the next start shows
   ◐◐◐◐. A player who deleted it would lose every badge for nothing. Should README.md say to start
   again first, or a slow disk get its own message?

The bug and points 1 to 4 have since been settled, by the ticket "Don't let a bad disk freeze the game
or cost me badges".
