// Windows that aren't 80 by 24.
import ./helpers/game { Game, screen_after }

test "a small window asks for more room, and takes no moves until it has it" {
  var game = Game {}
  game.session.resize(each((79, 24), (80, 23)))
  expect game.press("6").contains("at least 80 by 24")
  game.session.resize((80, 24))
  expect game.press("") == screen_after("")
}

test "a small window takes no keys for the page, which is there when there's room again" {
  var game = Game {}
  _ = game.press("n14")
  game.session.resize((79, 24))
  expect game.press("17\rn").contains("at least 80 by 24")
  game.session.resize((80, 24))
  expect game.press("") == screen_after("n14")
}

test "a small window redoes nothing, and the step is there when there's room again" {
  var game = Game {}
  _ = game.press("6u")
  game.session.resize(each((79, 24), (80, 23)))
  expect game.press("yY").contains("at least 80 by 24")
  game.session.resize((80, 24))
  expect game.press("") == screen_after("6u") and game.press("y") == screen_after("6")
}

test "the game is in the middle of a larger window, with blanks all around it" {
  (size, columns, lines) = each(((100, 30), 10, 3), ((81, 25), 0, 0))
  var game = Game {}
  game.session.resize(size)
  moved = screen_after("6").lines().map(line => {
    if line.is_empty() { "" } else { " ".repeat(columns) + line }
  })

  expect game.press("6").trim_end() == "\n".repeat(lines) + moved.join("\n")
}
