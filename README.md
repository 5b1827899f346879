# The Hand Me Down Game

A number card puzzle for the terminal. Each new coat goes to Ada, the eldest, and displaces the
smallest larger coat in her row. That one passes to Ben in the same way, and so on down the family.
A coat with no larger one to displace joins the end of the row, and the turn is penciled on the
doorframe. Hand out the cards in any order that makes the closet match the picture.

There are twelve puzzles, and each can also be played backward: start from the picture, and unpick
it until the closet is as it began. A child can give a coat back only while they have more than the
next child. After the twelve there are 3,000 numbered deals, in three levels.

```
 ▄▄▄▄▄▄▄▄▄▄▄▄▄▄▄▄▄▄▄▄▄                                   ╔═ The picture ═══════╗
                    ██━━━┯━━━━━┯━━━━━━━━━━━━━━━━━━━━━━━  ║                     ║
 Ada            1─3─██ ▟█2█▙ ▟█8█▙                      ✓║ ▟2▙ ▟8▙             ║
                    ██ ▘▀▀▀▝ ▌███▐                       ║ ▝▀▘ ▐█▌             ║
                    ██━━━┯━━━━━━━━━━━━━━━━━━━━━━━━━━━━━  ║                     ║
 Ben              2─██ ▟█5█▙                            ✓║ ▟5▙                 ║
                    ██ ▘███▝                             ║ ▐█▌                 ║
```

## Playing
It needs a UTF-8 terminal of at least 80 by 24.

    stet build
    tmp/main

Press 6 and then 3 to win the first puzzle. To win it backward, press Tab, b and a.

| Key | What it does |
|-|-|
| 1 to 9 | Hands out the card of that size |
| Tab | Changes between forward and backward |
| a, b, c, d | Going backward, takes back the last coat of Ada, Ben, Cleo or Dev |
| u or Backspace | Undoes a step |
| y | Redoes the step that you undid most recently |
| r | Restarts the puzzle |
| h | Gives a hint, or says that there's no way from here |
| ← → | Changes puzzle, or deal within its level. Enter also goes on from one that's solved |
| n | Opens the page for choosing a deal, or going back to the twelve puzzles |
| ? | Shows the rules |
| q | Quits without asking |

Capital letters do the same as small ones.

Undone steps wait while you take others, so you can undo a few, slip one in, and press y for each of
the rest. Ada gets the same coat, or going backward, the same child gives back whichever coat is now
their last. If a step can't be taken any more, perhaps because you slipped that very card in, y says
so and skips it, and the next y goes on. Each puzzle keeps its round in each direction as you left
it, undone steps and all, until you restart it or quit.

The badges at the top right show which puzzles you've solved: ◐ forward, ◑ backward and ● both.

## Deals
Press n, and then either mark a line with ↑ and ↓ or type a deal's number. Enter opens that deal, or
the line's first that you haven't won in your direction. Esc or n closes the page, which also counts
your wins.

| Level | Deals | Coats already hung | Cards | Orders that win, at most |
|-|-|-|-|-|
| Easy | 1 to 1000 | 3 | 4 | 1 in 8 |
| Middling | 1001 to 2000 | 4 | 5 | 1 in 20 |
| Hard | 2001 to 3000 | 4 | 7 | 1 in 100 |

Orders that only swap equal cards count as one. A deal plays just as a puzzle does, and earns badges
of its own. Its number gives everyone the same deal, so you can tell a friend to try 1417.

## Your badges
Each badge is saved as you win it, in `~/.local/state/hand-me-down/badges.json`. If XDG_STATE_HOME
is set to a full path, it takes the place of `~/.local/state`. Rounds aren't saved, and the game
opens at the first of the twelve puzzles that you haven't won forward.

If a save fails, or the disk hangs at any point in it, the win shows within about two seconds with
"This badge wasn't saved.", and play goes on. Keys that you press in those seconds, even q and Ctrl-C,
take effect when the win shows. After that, q and Ctrl-C put the terminal back at once, even if the
disk is still hung. But the system may not let the process end until the disk answers, and your
shell's prompt then waits too.

Every win also tries to save the badges that this game couldn't save earlier. So once the trouble has
passed, win any round before you quit, even one that you've won before. Quitting doesn't try again,
and a warning is only ever about that win's own badge.

If the game opens without your badges, try starting it again first. Its message says what went wrong:
- **"The disk is slow. Start the game again to see your saved badges."** Loading took over two
  seconds. That's no sign of damage, so leave the file alone. New wins are added to it once the disk
  answers.
- **"The saved badges couldn't be read."** The disk gave an error, the game may not read the file, or
  the file is damaged. The game leaves the file untouched and saves no badge while that lasts. So if
  it happens again, check the file's permissions and its text, and that it isn't a link (see below).
  A version from before there were deals says this too once a deal has been won.

**Deleting the file loses every badge.** Do it only if the file can't be mended or you want to start
afresh, and quit the game first.

The game stays in its own folder, so badges.json can't be a symbolic link to a file outside it. If it
is, the game says that the badges couldn't be read, saves no win, and leaves the link and the file as
they are. To keep your badges elsewhere, move the whole `hand-me-down` folder and link that instead.

## What's proved
These hold for any closet and any cards, so for the deals as well as the twelve puzzles.
- An arriving coat displaces exactly the smallest larger coat in the row, or joins the end if there
  is none, and what it displaces arrives at the next child.
- Every row stays in size order, and no step in either direction loses a coat or makes one up.
- A backward step from the child whose row grew restores the earlier closet exactly. After any
  backward step, handing out the coat that came back restores the later closet exactly.
- A card can be handed out if, and only if, one of its size is still in the spread.
- Undo after a step in either direction puts the round back as it was, with that step waiting to be
  redone.
- A round is won exactly when its closet is the picture, or going backward the starting closet,
  whatever order led there.
- Every puzzle can be won in both directions, and a win uses each card of the spread exactly once.
- The cards taken back in a won backward round are exactly the spread. Handed out from left to
  right, they win the puzzle forward.
- Going forward, the table holds exactly the cards that can still be handed out.
- A hinted step can be taken, and following the hints from there wins. The hint says that there's no
  way only if no steps win without an undo. Its search always ends.

These hold for the whole game, whatever the player has done. A deal counts as a puzzle here.

Badges:
- A game begins with exactly the badges that were loaded, or with none if loading failed.
- It begins by saying that the disk is slow if loading was cut short, that the badges couldn't be read
  if loading failed in any other way, and otherwise nothing. That loading is cut short after two
  seconds is only tested.
- Winning a round gives the badge for that puzzle and direction. While the game is open, no badge is
  gained in any other way, and none is lost. No round begins won.
- The game never tries to save a badge that the player doesn't have. Whenever it asks for a write,
  it asks for every badge that this game has given and that it didn't find in the file.
- Loading finds exactly the badges that the file's text lists. Adding badges makes text that can be
  read back, with those badges, the earlier ones and no others. Both refuse text that can't be
  understood.

Steps, undo and redo:
- A new step that the rules allow is taken, and any other leaves the round as it was.
- Only a step, an undo, a redo or a restart changes a round, and then only the one that's being
  played. A round that you leave comes back as it stood, undone steps and all.
- Undoing any number of a round's steps, and then at once redoing as many, gives back the same closet
  and the same steps.
- A step is redone only in the round where it was undone. A new or restarted round has none waiting,
  and taking other steps leaves them waiting.
- A redo uses up the most recently undone step, and plays that card or child on the closet as it is
  now. It can win a badge, as any step can. If the rules refuse the step, or none is waiting, the
  closet and the steps so far stay as they are.

Choosing a puzzle:
- A game opens going forward, at the first of the twelve with no forward badge, or at puzzle 1 if
  they all have one.
- Going to the next or the previous puzzle stays among the twelve or in the level, and goes round at
  its ends.
- Opening the twelve or a level finds its first puzzle with no badge in your direction, or its very
  first if they all have one. Choosing keeps your direction.

The proofs leave these out:
- **The disk.** That each win is saved, and is there at the next start, is only tested. So is
  handing the badges to the thread that writes them, and every time limit. A badge that couldn't be
  saved is gone when you quit, unless a later win's save worked.
- **The keys.** It's proved that no key loses a badge. Which key does what is only tested, and so is
  which line or number you've chosen on the page that n opens.
- **The screen.** All that's drawn is only tested, including the table and the pencil marks after a
  redo. So are the words of a hint, and how long it stays up.
- **Some crashes and hangs.** It's proved that the game's own code, drawing included, never stops on
  a bad index, an overflow or a broken precondition. But three checks that it makes as it runs are
  only tested never to fail: two on the page that n opens, and one in counting a deal's orders. That
  the search for a deal ends is tested for every number. Nothing rules out a crash inside a library,
  or a search running out of stack, though each goes only one call deeper for each card.

## What's only tested
- All 3,000 deals, each with every order of its cards: that it has its level's coats and odds, that
  its story is true, that its picture is at most four rows of five, that neither smallest first nor
  largest first wins, and that it can be lost backward. No two are the same, and a hash of them all
  fails the tests if any changes.
- The keys and the screen. After each key, the tests read back the coats, picture, cards, pencil
  marks, ticks, badges, message and status line, or the page that n opens, and compare them with a
  plain model of the game. They do so in generated play of puzzles and deals, and for every closet
  that each of the twelve, and one deal of each level, can reach in either direction.
- That a moving coat begins and ends at the right card and hook, in those same games. Its path in
  between and the rules page are tested by examples.
- That each size of coat has its own color, and a number that stands out from it, on a terminal with
  256 colors. The other colors aren't tested.
- That a hint on the screen names the right key and goes when the position changes, and that the
  twelve puzzles fit the screen, need no keys beyond d and are as their stories say.
- That every letter does the same in either case.
- What y says, that it does nothing on either page or in a small window, and that undone steps are
  gone at the next start.
- That a win is saved before it's shown, and is there at the next start however the game ended, with
  two games open at once. Kills, power cuts and disk faults during their saves are simulated.
- That a win on a good disk saves all that the game has won, whatever trouble came before, and that
  the warning is only about the win's own badge.
- That the file has room for every badge, and that one from before there were deals still loads.
- That play goes on, with a message, if the file is damaged or the disk is full or has hung at any
  step of a save. A hung rename is tested on the built game, where strace is installed.
- That a badge file that's linked out of the game's folder is refused, and a linked folder works.
- That the terminal is put back after a quit or SIGTERM.

The tests keep their badges on a simulated disk or in a temporary home, and never touch yours.
