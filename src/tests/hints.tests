// The hints, as they appear on the screen.
import ../puzzles
import ./helpers/game { Game, screen_after }
import ./helpers/pair { Pair }
import ./helpers/screens { read_hinted_key }

test "h names a good step, or says that there's none" {
  expect screen_after("h").contains("Hint: hand out the 6 next.")
  expect screen_after("\th").contains("Hint: take back Ben's last coat.")
  expect screen_after("3h").contains("Hint: there's no way from here.")
  expect screen_after("63h").contains("You don't need a hint.")
}

test "following the hints wins every puzzle in both directions" {
  var game = Game {}
  for _ in 0..2 * puzzles.twelve.size {
    for _ in game.app.round.puzzle.cards {
      _ = game.press("h")
      _ = game.press(read_hinted_key(game.frame()) else panic("there's no hint"))
    }

    is_last = game.app.playing.index == puzzles.twelve.size - 1
    expect game.press("").contains("Press Enter for the next puzzle.") == not is_last
    _ = game.press(if is_last { "\r\t" } else { "\r" })
  }

  expect game.press("").contains("●".repeat(puzzles.twelve.size))
  expect game.press("").contains("That's every puzzle, both ways. Everyone is warm.")
}

test "a hint leaves the screen with the position that it was for" {
  var pair = Pair.at_puzzle(1)
  if each(false, true) { pair.press(:tab) }
  pair.press(pair.model.legal_keys()[1])
  expect pair.ask_for_hint().starts_with("Hint")
  pair.press(each(pair.model.legal_keys()[0], :undo, :redo, :restart, :tab, :left, :right))
  expect not pair.game.screen().contains("Hint")
}
