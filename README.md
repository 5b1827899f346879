# The Hand Me Down Game

This is a number card puzzle for one player, in a terminal. A family of children each have a row of
coats in size order, and you have a few cards, each of which is a new coat. You win by handing out
the cards in any order that makes the closet match the picture.

Each new coat goes to Ada, the eldest, and displaces the smallest larger coat in her row. That one
passes to Ben in the same way, and so on down the family. A coat with no larger one to displace joins
the end of the row, and the turn is penciled on the doorframe.

There are twelve puzzles, and each can also be played backward: start from the picture, and unpick
it until the closet is as it began. A child can give a coat back only while they have more than the
next child. After the twelve there are 3,000 numbered deals, in three levels.

## Your first game
You need the Stet toolchain, and a UTF-8 terminal of at least 80 by 24. Build and start the game from
this folder:

    stet build
    tmp/main

The first time, it opens at puzzle 1, whose cards are 3 and 6. Press 6, and you'll see this:

```
 The Hand Me Down Game · 1. First frost                            ○○○○○○○○○○○○
 A new coat goes to Ada, and bumps her next larger one down to Ben.

 Cards to hand out     ╭───╮ ╭╌╌╌╮
 So far 6              │▐3▌│ ╎   ╎
                       ╰───╯ ╰╌╌╌╯
 ▄▄▄▄▄▄▄▄▄▄▄▄▄▄▄▄▄▄▄▄▄                                   ╔═ The picture ═══════╗
                    ██━━━┯━━━━━━━━━━━━━━━━━━━━━━━━━━━━━  ║                     ║
 Ada              1─██ ▟█6█▙                             ║ ▟3▙                 ║
                    ██ ▘███▝                             ║ ▝▀▘                 ║
                    ██━━━━━━━━━━━━━━━━━━━━━━━━━━━━━━━━━  ║                     ║
 Ben                ██                                   ║ ▟6▙                 ║
                    ██                                   ║ ▐█▌                 ║
                    ██━━━━━━━━━━━━━━━━━━━━━━━━━━━━━━━━━  ║                     ║
 Cleo               ██                                   ║                     ║
                    ██                                   ║                     ║
                    ██━━━━━━━━━━━━━━━━━━━━━━━━━━━━━━━━━  ║                     ║
 Dev                ██                                   ║                     ║
                    ██                                   ║                     ║
                    ██                                   ╚═════════════════════╝
 Ada gets 6.
 Press a card's number to give that coat to Ada.
 u undo  y redo  r restart  h hint
 Tab backward  ←→ puzzle  n deals  ? rules  q quit
```

Now press 3. It takes the place of the 6, which passes down to Ben, and the game says "Just like the
picture!" To win the same puzzle backward, press Tab, b and a. Press q to quit.

## The keys
| Key | What it does |
|-|-|
| 1 to 9 | Hands out the card of that size |
| Tab | Changes between forward and backward |
| a, b, c, d | Going backward, takes back the last coat of Ada, Ben, Cleo or Dev |
| u or Backspace | Undoes a step |
| y | Redoes the step that you undid most recently |
| r | Restarts the puzzle |
| h | Gives a hint, or says that there's no way from here |
| ← → | Changes puzzle, or deal within its level. Enter also goes on from one that's solved |
| n | Opens the page for choosing a deal, or going back to the twelve puzzles |
| ? | Shows the rules |
| q | Quits without asking |

Capital letters do the same as small ones.

Undone steps wait while you take others, so you can undo a few, slip one in, and press y for each of
the rest. Ada gets the same coat, or going backward, the same child gives back whichever coat is now
their last. If a step can't be taken any more, perhaps because you slipped that very card in, y says
so and skips it, and the next y goes on. Each puzzle keeps its round in each direction as you left
it, undone steps and all, until you restart it or quit.

The badges at the top right show which puzzles you've solved: ◐ forward, ◑ backward and ● both.

## Deals
Press n, and then either mark a line with ↑ and ↓ or type a deal's number. Enter opens that deal, or
the line's first that you haven't won in your direction. Esc or n closes the page, which also counts
your wins.

| Level | Deals | Coats already hung | Cards | Orders that win, at most |
|-|-|-|-|-|
| Easy | 1 to 1000 | 3 | 4 | 1 in 8 |
| Middling | 1001 to 2000 | 4 | 5 | 1 in 20 |
| Hard | 2001 to 3000 | 4 | 7 | 1 in 100 |

Orders that only swap equal cards count as one. A deal plays just as a puzzle does, and earns badges
of its own. Its number gives everyone the same deal, so you can tell a friend to try 1417.

## Your badges
Each badge is saved as you win it, in `~/.local/state/hand-me-down/badges.json`. If XDG_STATE_HOME
is set to a full path, it takes the place of `~/.local/state`. Rounds aren't saved, and the game
opens at the first of the twelve puzzles that you haven't won forward.

If a save fails, or the disk hangs at any point in it, the win shows within about two seconds with
"This badge wasn't saved.", and play goes on. Keys that you press in those seconds, even q and Ctrl-C,
take effect when the win shows. After that, q and Ctrl-C put the terminal back at once, even if the
disk is still hung. But the system may not let the process end until the disk answers, and your
shell's prompt then waits too.

Every win also tries to save the badges that this game couldn't save earlier. So once the trouble has
passed, win any round before you quit, even one that you've won before. Quitting doesn't try again,
and a warning is only ever about that win's own badge.

If the game opens without your badges, try starting it again first. Its message says what went wrong:
- **"The disk is slow. Start the game again to see your saved badges."** Loading took over two
  seconds. That's no sign of damage, so leave the file alone. New wins are added to it once the disk
  answers.
- **"The saved badges couldn't be read."** The disk gave an error, the game may not read the file, or
  the file is damaged. The game leaves the file untouched and saves no badge while that lasts. So if
  it happens again, check the file's permissions and its text, and that it isn't a link (see below).
  A version from before there were deals says this too once a deal has been won.

**Deleting the file loses every badge.** Do it only if the file can't be mended or you want to start
afresh, and quit the game first.

The game stays in its own folder, so badges.json can't be a symbolic link to a file outside it. If it
is, the game says that the badges couldn't be read, saves no win, and leaves the link and the file as
they are. To keep your badges elsewhere, move the whole `hand-me-down` folder and link that instead.

## What's proved
The compiler proves these for every puzzle and deal, whatever the player does. They're about the
game's state, and not about how it's drawn or which key does what.

- **Coats.** An arriving coat displaces exactly the smallest larger coat in the row, or joins the end
  if there is none. Every row stays in size order, and no coat is lost or made up. A backward step
  from the child whose row grew restores the earlier closet exactly.
- **Winning.** A step is taken just when the rules allow it. A round is won exactly when its closet
  is the picture, or going backward the starting closet. Every puzzle can be won both ways, and a win
  uses each card once.
- **Undo and redo.** Undo takes a step back exactly. Undoing some steps, and then at once redoing as
  many, gives back the same round. A step is redone only in the round where it was undone, and a round
  that you leave comes back as it stood.
- **Hints.** A hinted step can be taken, and following the hints from there wins. A hint says that
  there's no way only if you can't win without an undo.
- **Badges.** A game begins with exactly the badges that were loaded, or with none and the right
  message if loading failed. While it's open, a badge is gained just by winning that round, and none
  is lost.
- **The badge file's text.** Loading finds exactly the badges that the text lists, and adding some
  keeps the earlier ones and makes up none. Both refuse text that can't be understood. A write is
  asked to add just those of this game's wins that weren't found in the file.
- **Choosing.** The game opens at the first puzzle with no forward badge, and a level opens at its
  first deal with no badge in your direction, if there is one. The next and the previous stay among
  the twelve or in the level.
- **Crashes.** The game's own code never stops on a bad index, an overflow or a broken precondition.
  That doesn't cover its libraries, running out of stack, or the three checks that are listed below.

## What's only tested
- **The keys and the screen.** The tests read the screen back after each key and compare it with a
  plain model of the game. They do so in generated play, and for every closet that the twelve puzzles
  and one deal of each level can reach. Examples cover the rest, such as the moving coat, the hints'
  words, the rules page and other sizes of window. Of the colors, only the coats' are tested.
- **The deals.** All 3,000 are played in every order, to check that each has its level's coats and
  odds. No two are the same, and the tests fail if any changes.
- **The disk.** The tests check that a win that shows with no warning is there at the next start.
  They simulate two games at once, kills, power cuts, a damaged file, and a disk that's full, slow or
  hung. Links, and a hung rename where strace is installed, are tried on the built game. The time
  limits are only tested too, and so is putting the terminal back.
- **Three checks that the game makes as it runs.** Two are on the page that n opens, and one is in
  counting a deal's orders. The tests find that they never fail, and that the search for each deal
  ends.

To check all of this, run `stet prove --thorough` and then `stet test --thorough --scripts`. The
tests keep their badges on a simulated disk or in a temporary home, and never touch yours.
