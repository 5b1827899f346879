// Examples of what the screen shows, written out by hand.
import ./helpers/game { screen_after, seen_after }
import ./helpers/keys { right }
import ./helpers/screens { Seen, SeenRow }

test "the whole screen, with one of two cards of a size handed out" {
  expect seen_after("63" + right.repeat(7) + "91") == Seen {
    title: "8. Two for one",
    badges: "◐○○○○○○○○○○○",
    highlighted_badges: [7],
    table_title: "Cards to hand out",
    table_note: "So far 9 1",
    table: [none, 1, 8, none],
    picture_title: "The picture",
    rows: [
      SeenRow { name: "Ada", marks: [1], coats: [1, 6, 9], pictured: [1, 1, 8] },
      SeenRow { name: "Ben", coats: [3], pictured: [3, 6] },
      SeenRow { name: "Cleo", marks: [2], coats: [5], pictured: [5, 9] },
      SeenRow { name: "Dev" },
    ],
    status: "Press a card's number to give that coat to Ada.",
  }
}

test "the hallway of a family of seven" {
  expect seen_after(right.repeat(3) + "9865431").rows == [
    SeenRow { name: "Ada", marks: [1], coats: [1], pictured: [1, 4] },
    SeenRow { name: "Ben", marks: [2], coats: [3], pictured: [3, 6] },
    SeenRow { name: "Cleo", marks: [3], coats: [4], pictured: [5, 9] },
    SeenRow { name: "Dev", marks: [4], coats: [5], pictured: [8] },
    SeenRow { name: "Eli", marks: [5], coats: [6] },
    SeenRow { name: "Fay", marks: [6], coats: [8] },
    SeenRow { name: "Gus", marks: [7], coats: [9] },
  ]
}

test "going backward, the rows that are as they began are ticked" {
  seen = seen_after(right.repeat(4) + "\tcb")
  expect seen.table == [none, 7, 5] and seen.picture_title == "How it began"
  expect seen.rows == [
    SeenRow { name: "Ada", coats: [1, 6, 9], pictured: [1, 6] },
    SeenRow { name: "Ben", marks: [2], coats: [3], is_ticked: true, pictured: [3] },
    SeenRow { name: "Cleo", marks: [3] },
    SeenRow { name: "Dev" },
  ]
}

test "both directions leave the same pencil marks" {
  screen = screen_after(right + each("528", "\taba"))
  expect screen.contains("Ada            1─3─██") and screen.contains("Ben              2─██")
}

test "puzzle 6's story leaves out Dev, who has no coats in its picture" {
  expect screen_after(right.repeat(5)).lines()[1].trim()
    == "Ben and Cleo each want a pair, and Ada wants one more than that."
}

test "the two lines of keys name y and all the others" {
  (keys, other_way) = each(("", "backward"), ("\t", "forward"))
  expect screen_after(keys).lines()[22..] == [
    " u undo  y redo  r restart  h hint",
    " Tab {other_way}  ←→ puzzle  n deals  ? rules  q quit",
  ]
}
