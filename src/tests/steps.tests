// Taking steps in each direction, and winning or losing by them.
import ../puzzles
import ./helpers/game { screen_after, seen_after }
import ./helpers/keys { right }
import ./helpers/orders { every_order }
import ./helpers/pair { Pair }

test "the first puzzle is won by handing out the larger coat first" {
  expect screen_after("").contains("1. First frost")
  expect not screen_after("6").contains("Just like the picture!")
  expect screen_after("63").contains("Just like the picture!")
  expect screen_after("36").contains("That's every card, but it isn't the picture.")
}

test "exactly the orders that reach the picture are accepted" {
  winners = every_order([1, 4, 6, 7, 9])
    .map(order => order.map(coat => "{coat}").join(""))
    .filter(keys => screen_after(right + right + keys).contains("Just like the picture!"))
  expect winners == ["74196", "74916", "74961", "79416", "79461"]
}

test "a card that isn't on the table is refused" {
  expect screen_after("5").contains("There's no 5 on the table.")
  expect screen_after("66").contains("There's no 6 on the table.")
}

test "Tab unpicks the picture, and Tab again resumes the forward round" {
  expect screen_after("\t").contains("Whose last coat goes back? Press b for Ben.")
  expect screen_after("\tba").contains("Just as it began!")
  expect screen_after("\tba").contains("│▐6▌│ │▐3▌│")
  expect screen_after("6\tb\t") == screen_after("6").replace(" Ada gets 6.", "")
  expect screen_after("63\tba").contains("●○○○○○○○○○○○")
}

test "a backward round can be undone, restarted and lost" {
  // Only the badge that was earned on the way remains, with the account of the last undo.
  undone = screen_after("\tbauu")
  expect undone.replace("◑", "○").replace(" Ada gets 3, Ben 6.", "") == screen_after("\t")
  expect screen_after("\tbr") == screen_after("\t")
  expect screen_after(right.repeat(4) + "\tacb").contains("the closet isn't how it began")
}

test "a backward round that took back the wrong coats doesn't say that it has every card" {
  // This puzzle's cards are 5, 7 and 9.
  keys = right.repeat(4) + "\tacb"
  expect seen_after(keys).table == [6, 5, 7]
  expect not screen_after(keys).contains("every card")
  expect not screen_after(keys + "a").contains("All the cards")
}

test "a step that can't be taken says why" {
  expect screen_after("\ta").contains("Ada can't have fewer coats than Ben.")
  expect screen_after("\tc").contains("Cleo has no coats.")
  expect screen_after("\tbaa").contains("There's no room on the table for another card.")
  expect screen_after("\t6").contains("Going backward, you choose a child.")
  expect screen_after("a").contains("New coats always go to Ada.")
}

test "each child's key says what came of it, in every puzzle" {
  var pair = Pair.at_puzzle(each(0..puzzles.twelve.size))
  pair.press(:tab)
  for child in 0..4 { pair.press(:initial(child)) }
}
