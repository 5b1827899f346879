// Undoing, redoing and restarting.
import ./helpers/game { message_after, screen_after, seen_after }
import ./helpers/keys { left, right }
import ./helpers/pair { Pair }
import ./helpers/screens { read_screen }

fn check_nothing_to_redo(keys: Str) {
  expect message_after(keys + "y") == "There's nothing to redo."
  expect seen_after(keys + "y") == seen_after(keys)
}

test "undo and restart put the screen back" {
  expect screen_after("36r") == screen_after("")
  expect screen_after("36u\x7f63") == screen_after("63")
  expect screen_after("u").contains("There's nothing to undo.")
}

test "y takes an undone step again, once" {
  check_nothing_to_redo("")
  seen = seen_after("y6uY")
  expect seen.rows[0].coats == [6] and seen.table == [3, none]
  expect message_after("y6uY") == "Ada gets 6."
  check_nothing_to_redo("y6uY")
}

test "undone steps come back in the order in which they were played" {
  undone = "{right}{right}7491u\x7fu"
  expect seen_after(undone + "y").table_note == "So far 7 4"
  expect seen_after(undone + "yy").table_note == "So far 7 4 9"
  seen = seen_after(undone + "yyy")
  expect seen.table_note == "So far 7 4 9 1"
  expect seen.rows.map(row => row.coats) == [[1, 9], [4], [7], []]
  expect seen.rows.map(row => row.marks) == [[1, 3], [2], [4], []]
}

test "steps are redone after one that's slipped in, and can be undone and redone again" {
  keys = "n1417\r437uu5y"
  expect seen_after(keys).table_note == "So far 4 5 3"
  seen = seen_after(keys + "uyy")
  expect seen.table_note == "So far 4 5 3 7" and seen.table.filter_map(card => card) == [1]
  expect screen_after(keys + "uyy1").contains("Just like the picture!")
}

test "going backward, the same child gives back whichever coat is their last by then" {
  keys = right.repeat(4) + "\tb"
  expect message_after(keys) == "Ben gives back 6, Ada 5."
  expect message_after(keys + "ucy") == "Ben gives back 9, Ada 7."
  seen = seen_after(keys + "ucy")
  expect seen.rows.map(row => row.coats) == [[1, 6, 9], [3], [], []] and seen.table == [none, 7, 5]
  expect screen_after(keys + "ucya").contains("Just as it began!")
}

test "an undone step waits in its own round, and no page redoes it" {
  check_nothing_to_redo("6u\t")
  check_nothing_to_redo("6u\ty\t{right}")
  check_nothing_to_redo("6un1\r")
  keys = "6u\ty\t{right}y{left}ny\x1b?y\x1b"
  expect seen_after(keys) == seen_after("")
  expect screen_after(keys + "y") == screen_after("6")
}

test "a restart forgets the undone steps of just that round" {
  keys = "6u{right}5ur"
  check_nothing_to_redo(keys)
  expect seen_after(keys + "y") == seen_after(right)
  expect screen_after("{keys}y{left}y") == screen_after("6")
}

test "a card that was moved earlier is skipped, and doesn't hold up the steps behind it" {
  keys = "{right}{right}74196uuuu9yy"
  expect message_after(keys + "y") == "There's no 9 on the table. That step is skipped."
  expect seen_after(keys + "y") == seen_after(keys)
  expect screen_after(keys + "yy") == screen_after("{right}{right}79416")
}

test "a backward step that can't be redone says why, and is skipped" {
  (keys, reason) = each(
    ("\tbub", "Ben has no coats."),
    ("{right}\taua", "Ada can't have fewer coats than Ben."),
    ("\tbaua", "There's no room on the table for another card."),
  )
  expect message_after(keys + "y") == "{reason} That step is skipped."
  expect seen_after(keys + "y") == seen_after(keys)
  check_nothing_to_redo(keys + "y")
}

test "undoing some steps and redoing as many puts the screen back, with an older step waiting" {
  var pair = Pair.at_deal(3000)
  if each(false, true) { pair.press(:tab) }
  pair.press(pair.model.legal_keys()[0])
  pair.press(:undo)
  pair.follow_hints()
  won = read_screen(pair.game.frame())
  for count in 1..=7 {
    for _ in 0..count { pair.press(:undo) }
    for _ in 0..count { pair.press(:redo) }
    expect read_screen(pair.game.frame()) == won
  }
}
