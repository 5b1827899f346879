// Going from one puzzle or deal to another, with the arrows or after a win.
import ../app { App }
import ../puzzles
import ./helpers/game { Game, badges_up_to, screen_after }
import ./helpers/keys { left, right }
import ./helpers/model { Key }
import ./helpers/pair { Pair }
import ./helpers/screens { read_screen }

test "Enter goes on only once the puzzle is solved" {
  expect screen_after("6\r").contains("1. First frost")
  expect screen_after("63\r").contains("2. Room on the rail")
}

test "looking at another puzzle loses nothing" {
  expect screen_after(left).contains("{puzzles.twelve.size}. The long winter")
  expect screen_after("6" + left + right).contains("So far 6")
  expect screen_after("63r").contains("◐○○○○○○○○○○○")
}

test "the arrows and Enter go round a level, and each round is kept as it stood" {
  (first, last) = each((1, 1000), (1001, 2000), (2001, 3000))
  var pair = Pair.at_deal(first)
  if each(false, true) { pair.press(:tab) }
  pair.press(pair.model.legal_keys()[0])
  pair.press(:left)
  expect pair.game.screen().contains("Deal {last},")
  pair.follow_hints()
  expect pair.game.screen().contains("! Press Enter for the next deal.")
  for key in [Key.enter, :right, :left, :left, :right] { pair.press(key) }
  expect pair.game.screen().contains("Deal {first},") and pair.game.app.round.steps.size == 1
}

test "a won deal offers the next, even once the twelve are all won" {
  var pair = Pair.at_deal(2)
  pair.follow_hints()
  var game = Game { app: App.new(Set.of(badges_up_to(puzzles.twelve.size))) }
  _ = game.press("n2\r" + pair.game.app.round.steps.map(step => "{step.coat}").join(""))
  expect read_screen(game.frame()) == pair.model.seen()
}

test "winning the last of the twelve points to n, and deals don't count toward it" {
  all_twelve = badges_up_to(puzzles.twelve.size)
  (badges, next) = each(
    (copy all_twelve[1..12], "That's all of them. Tab for the other way, n for deals."),
    (copy all_twelve[1..], "That's every puzzle, both ways. Everyone is warm. Try n."),
    (badges_up_to(40).filter(badge => badge.index > 1), "Press Enter for the next puzzle."),
  )
  var game = Game { app: App.new(Set.of(badges)) }
  _ = game.press("63")
  expect read_screen(game.frame()).status == "Just like the picture! {next}"
}
