// The page that ? opens.
import ./helpers/game { screen_after }
import ./helpers/keys { left, right }

test "? shows all of the rules, and the game waits until they're closed" {
  expect screen_after("?").contains("How to play") and screen_after("?").contains("began.")
  expect screen_after("?6" + each("\r", "\x1b", "?")) == screen_after("")
}

test "reading the rules changes nothing, whichever key is pressed meanwhile" {
  played = "63\r5\ta"
  stray = each("a", "b", "u", "\x7f", "r", "h", "n", "\t", left, right)
  expect screen_after("{played}?{stray}?") == screen_after(played)
  expect screen_after("{played}?{stray}?\t") == screen_after("{played}\t")
}

test "the line of keys and the rules page tell of n" {
  expect screen_after("").lines()[23].ends_with("  n deals  ? rules  q quit")
  expect screen_after("?").contains("In the game, n offers 3000 numbered deals")
  expect screen_after("?").contains("enter back to the game")
}
