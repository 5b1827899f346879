// Examples of what the screen shows, written out by hand.
import ./helpers/game { screen_after, seen_after }
import ./helpers/keys { right }
import ./helpers/screens { Seen, SeenRow }

test "the whole screen, with one of two cards of a size handed out" {
  expect seen_after("63" + right.repeat(7) + "91") == Seen {
    title: "8. Two for one",
    badges: "◐○○○○○○○○○○○",
    highlighted_badges: [7],
    table_title: "Cards to hand out",
    table_note: "So far 9 1",
    table: [none, 1, 8, none],
    picture_title: "The picture",
    rows: [
      SeenRow { name: "Ada", marks: [1], coats: [1, 6, 9], pictured: [1, 1, 8] },
      SeenRow { name: "Ben", coats: [3], pictured: [3, 6] },
      SeenRow { name: "Cleo", marks: [2], coats: [5], pictured: [5, 9] },
      SeenRow { name: "Dev" },
    ],
    status: "Press a card's number to give that coat to Ada.",
  }
}

test "the hallway of a family of seven" {
  expect seen_after(right.repeat(3) + "9865431").rows == [
    SeenRow { name: "Ada", marks: [1], coats: [1], pictured: [1, 4] },
    SeenRow { name: "Ben", marks: [2], coats: [3], pictured: [3, 6] },
    SeenRow { name: "Cleo", marks: [3], coats: [4], pictured: [5, 9] },
    SeenRow { name: "Dev", marks: [4], coats: [5], pictured: [8] },
    SeenRow { name: "Eli", marks: [5], coats: [6] },
    SeenRow { name: "Fay", marks: [6], coats: [8] },
    SeenRow { name: "Gus", marks: [7], coats: [9] },
  ]
}

test "going backward, the rows that are as they began are ticked" {
  seen = seen_after(right.repeat(4) + "\tcb")
  expect seen.table == [none, 7, 5] and seen.picture_title == "How it began"
  expect seen.rows == [
    SeenRow { name: "Ada", coats: [1, 6, 9], pictured: [1, 6] },
    SeenRow { name: "Ben", marks: [2], coats: [3], is_ticked: true, pictured: [3] },
    SeenRow { name: "Cleo", marks: [3] },
    SeenRow { name: "Dev" },
  ]
}

test "both directions leave the same pencil marks" {
  screen = screen_after(right + each("528", "\taba"))
  expect screen.contains("Ada            1─3─██") and screen.contains("Ben              2─██")
}

fn story_after(keys: Str) -> Text { screen_after(keys).lines()[1].trim() }

test "puzzle 6's story leaves out Dev, who has no coats in its picture" {
  expect story_after(right.repeat(5))
    == "Ben and Cleo each want a pair, and Ada wants one more than that."
}

test "the two lines of keys name y and all the others" {
  (keys, other_way) = each(("", "backward"), ("\t", "forward"))
  expect screen_after(keys).lines()[22..] == [
    " u undo  y redo  r restart  h hint",
    " Tab {other_way}  ←→ puzzle  n deals  ? rules  q quit",
  ]
}

test "going backward, the rule takes the place of a puzzle's story or a deal's odds" {
  backward = "Backward: a child's last coat goes up a row, and bumps the next smaller one."
  expect story_after("\t") == backward
  expect story_after("\t\t") == "A new coat goes to Ada, and bumps her next larger one down to Ben."
  expect story_after("\t\tn1417\r\t") == backward
}

// The top line of each coat that hangs between two columns of the hallway.
fn coats_drawn(keys: Str, from: Size, to: Size) -> List<Text> {
  screen_after(keys).lines()[7..20].flat_map(line => {
    cells = line.pad_end(80).char_list()[from..to].map(cell => "{cell}").join("")
    cells.words().filter(word => word.bytes.any(byte => byte.is_digit())).map(word => "{word}")
  })
}

fn on_rails_after(keys: Str) -> List<Text> { coats_drawn(keys, 22, 56) }

fn in_picture_after(keys: Str) -> List<Text> { coats_drawn(keys, 58, 79) }

test "a row of five coats is large, and a row of six is small" {
  keys = right.repeat(3) + "13456"
  expect on_rails_after(keys) == ["▟█1█▙", "▟█3█▙", "▟█4█▙", "▟█5█▙", "▟█6█▙"]
  expect on_rails_after(keys + "8") == ["▟1▙", "▟3▙", "▟4▙", "▟5▙", "▟6▙", "▟8▙"]
}

test "every coat is a tag for as long as there's a fifth child" {
  keys = right.repeat(3) + "9865"
  large: List<Text> = ["▟█5█▙", "▟█6█▙", "▟█8█▙", "▟█9█▙"]
  expect on_rails_after(keys) == large

  expect screen_after(keys + "4").contains("\n Eli ")
  expect on_rails_after(keys + "4") == ["▐4▌", "▐5▌", "▐6▌", "▐8▌", "▐9▌"]
  expect in_picture_after(keys + "4") == ["▐1▌", "▐4▌", "▐3▌", "▐6▌", "▐5▌", "▐9▌", "▐8▌"]

  expect seen_after(keys + "4u").rows.map(row => row.name) == ["Ada", "Ben", "Cleo", "Dev"]
  expect on_rails_after(keys + "4u") == large
  expect in_picture_after(keys + "4u") == ["▟1▙", "▟4▙", "▟3▙", "▟6▙", "▟5▙", "▟9▙", "▟8▙"]
}
