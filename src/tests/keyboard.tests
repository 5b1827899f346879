// Capital letters, the ways in which terminals send a key, and quitting.
import ./helpers/game { Game, screen_after, seen_after }
import ./helpers/keys { left, right }

test "Backspace undoes a step on a terminal that sends it as Ctrl-H" {
  expect seen_after("6\x08").table == [3, 6]
}

// Backspace, the arrows and Enter depend on the terminal and its modes. The other keys don't.
test "a key does the same, however the terminal sends it" {
  (usual, other) = each(("\x7f", "\x08"), (left, "\x1bOD"), (right, "\x1bOC"), ("\r", "\x1bOM"))
  win = each("63", "\tba")
  expect seen_after(win + usual) != seen_after(win)
  expect screen_after(win + other) == screen_after(win + usual)
}

test "with Caps Lock on, the letters undo, hint, restart and unpick" {
  expect seen_after("6U") == seen_after("")
  expect screen_after("6UH").contains("Hint: hand out the 6 next.")
  expect screen_after("6UH3R") == screen_after("")
  expect screen_after("6UH3R\tBA").contains("Just as it began!")
}

test "every letter does the same in either case, wherever it's pressed" {
  var small = Game {}, capital = Game {}
  (size, before) = each(
    ((80, 24), "6"),
    ((80, 24), "63"),
    ((80, 24), "63u"),
    ((80, 24), left + "\td"),
    ((80, 24), "6?"),
    ((80, 24), "6n4"),
    ((60, 20), ""),
  )
  letter = "{Char(u8('a' + each(0..26)))}"
  small.session.resize(size)
  capital.session.resize(size)
  expect capital.press(before + letter.upper_ascii()) == small.press(before + letter)
  expect capital.app == small.app and capital.session.has_quit() == small.session.has_quit()
}

test "q quits from the game, the rules, the page of deals and a small window" {
  var game = Game {}
  game.session.resize(each((80, 24), (60, 20), (10, 2), (0, 0)))
  _ = game.press(each("q", "?q", "nq", "Q", "?Q", "n1Q"))
  expect game.session.has_quit()
}
