# The Hand Me Down Game

A number card puzzle for the terminal. Each new coat goes to Ada, the eldest, and displaces the
smallest larger coat in her row. That one passes to Ben in the same way, and so on down the family.
A coat with no larger one to displace joins the end of the row, and the turn is penciled on the
doorframe. Hand out the cards in any order that makes the closet match the picture.

There are twelve puzzles, and each can also be played backward: start from the picture, and unpick
it until the closet is as it began.

```
 ▄▄▄▄▄▄▄▄▄▄▄▄▄▄▄▄▄▄▄▄▄                                   ╔═ The picture ═══════╗
                    ██━━━┯━━━━━┯━━━━━━━━━━━━━━━━━━━━━━━  ║                     ║
 Ada            1─3─██ ▟█2█▙ ▟█8█▙                      ✓║ ▟2▙ ▟8▙             ║
                    ██ ▘▀▀▀▝ ▌███▐                       ║ ▝▀▘ ▐█▌             ║
                    ██━━━┯━━━━━━━━━━━━━━━━━━━━━━━━━━━━━  ║                     ║
 Ben              2─██ ▟█5█▙                            ✓║ ▟5▙                 ║
                    ██ ▘███▝                             ║ ▐█▌                 ║
```

## Playing
It needs a UTF-8 terminal of at least 80 by 24. Nothing is saved when you quit.

    stet build
    tmp/main

Press 6 and then 3 to win the first puzzle. To win it backward, press Tab, b and a.

| Key | What it does |
|-|-|
| 1 to 9 | Hands out the card of that size |
| Tab | Changes between forward and backward |
| a, b, c, d | Going backward, takes back the last coat of Ada, Ben, Cleo or Dev |
| u or Backspace | Undoes a step |
| r | Restarts the puzzle |
| h | Gives a hint, or says that there's no way from here |
| ← → | Changes puzzle. Enter also goes on from one that's solved |
| ? | Shows the rules |
| q | Quits |

The badges at the top right show which puzzles you've solved: ◐ forward, ◑ backward and ● both.

## What's proved
These hold for any closet and any cards, and not just for the twelve puzzles.
- An arriving coat displaces exactly the smallest larger coat in the row, or joins the end if there
  is none, and what it displaces arrives at the next child.
- Every row stays in size order, and no step in either direction loses a coat or makes one up.
- A backward step from the child whose row grew restores the earlier closet exactly. After any
  backward step, handing out the coat that came back restores the later closet exactly.
- A card can be handed out if, and only if, one of its size is still in the spread.
- Undo after a step in either direction restores the whole round.
- A round is won exactly when its closet is the picture, or going backward the starting closet,
  whatever order led there.

## What's only tested
- Every puzzle can be won in both directions, and the hint is right. The tests try every position
  that each puzzle can reach.
- The keys, the screen, the pencil marks as they're drawn, the moving coats and the badges.
- That the terminal is put back after a quit or a signal.
