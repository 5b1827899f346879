import ./closet { Coat }
import ./puzzles
import ./tests/helpers/game {
  Game, badges_up_to, message_after, page_after, screen_after, seen_after,
}
import ./tests/helpers/keys { down, left, right, up }
import ./tests/helpers/model { Key }
import ./tests/helpers/orders { every_order }
import ./tests/helpers/pair { Pair }
import ./tests/helpers/screens {
  Seen, SeenPage, SeenRow, read_hinted_key, read_lines_with_coat, read_page, read_screen,
}

test "the first puzzle is won by handing out the larger coat first" {
  expect screen_after("").contains("1. First frost")
  expect not screen_after("6").contains("Just like the picture!")
  expect screen_after("63").contains("Just like the picture!")
  expect screen_after("36").contains("That's every card, but it isn't the picture.")
}

test "exactly the orders that reach the picture are accepted" {
  winners = every_order([1, 4, 6, 7, 9])
    .map(order => order.map(coat => "{coat}").join(""))
    .filter(keys => screen_after(right + right + keys).contains("Just like the picture!"))
  expect winners == ["74196", "74916", "74961", "79416", "79461"]
}

test "a card that isn't on the table is refused" {
  expect screen_after("5").contains("There's no 5 on the table.")
  expect screen_after("66").contains("There's no 6 on the table.")
}

test "undo and restart put the screen back" {
  expect screen_after("36r") == screen_after("")
  expect screen_after("36u\x7f63") == screen_after("63")
  expect screen_after("u").contains("There's nothing to undo.")
}

test "Backspace undoes a step on a terminal that sends it as Ctrl-H" {
  expect seen_after("6\x08").table == [3, 6]
}

// Backspace, the arrows and Enter depend on the terminal and its modes. The other keys don't.
test "a key does the same, however the terminal sends it" {
  (usual, other) = each(("\x7f", "\x08"), (left, "\x1bOD"), (right, "\x1bOC"), ("\r", "\x1bOM"))
  win = each("63", "\tba")
  expect seen_after(win + usual) != seen_after(win)
  expect screen_after(win + other) == screen_after(win + usual)
}

test "with Caps Lock on, the letters undo, hint, restart and unpick" {
  expect seen_after("6U") == seen_after("")
  expect screen_after("6UH").contains("Hint: hand out the 6 next.")
  expect screen_after("6UH3R") == screen_after("")
  expect screen_after("6UH3R\tBA").contains("Just as it began!")
}

test "every letter does the same in either case, wherever it's pressed" {
  var small = Game {}, capital = Game {}
  (size, before) = each(
    ((80, 24), "6"),
    ((80, 24), "63"),
    ((80, 24), "63u"),
    ((80, 24), left + "\td"),
    ((80, 24), "6?"),
    ((80, 24), "6n4"),
    ((60, 20), ""),
  )
  letter = "{Char(u8('a' + each(0..26)))}"
  small.session.resize(size)
  capital.session.resize(size)
  expect capital.press(before + letter.upper_ascii()) == small.press(before + letter)
  expect capital.app == small.app and capital.session.has_quit() == small.session.has_quit()
}

test "Enter goes on only once the puzzle is solved" {
  expect screen_after("6\r").contains("1. First frost")
  expect screen_after("63\r").contains("2. Room on the rail")
}

test "looking at another puzzle loses nothing" {
  expect screen_after(left).contains("{puzzles.all.size}. The long winter")
  expect screen_after("6" + left + right).contains("So far 6")
  expect screen_after("63r").contains("◐○○○○○○○○○○○")
}

test "puzzle 6's story leaves out Dev, who has no coats in its picture" {
  expect screen_after(right.repeat(5)).lines()[1].trim()
    == "Ben and Cleo each want a pair, and Ada wants one more than that."
}

test "a small window asks for more room, and takes no moves until it has it" {
  var game = Game {}
  game.session.resize(each((79, 24), (80, 23)))
  expect game.press("6").contains("at least 80 by 24")
  game.session.resize((80, 24))
  expect game.press("") == screen_after("")
}

test "Tab unpicks the picture, and Tab again resumes the forward round" {
  expect screen_after("\t").contains("Whose last coat goes back? Press b for Ben.")
  expect screen_after("\tba").contains("Just as it began!")
  expect screen_after("\tba").contains("│▐6▌│ │▐3▌│")
  expect screen_after("6\tb\t") == screen_after("6").replace(" Ada gets 6.", "")
  expect screen_after("63\tba").contains("●○○○○○○○○○○○")
}

test "a backward round can be undone, restarted and lost" {
  // Only the badge that was earned on the way remains, with the account of the last undo.
  undone = screen_after("\tbauu")
  expect undone.replace("◑", "○").replace(" Ada gets 3, Ben 6.", "") == screen_after("\t")
  expect screen_after("\tbr") == screen_after("\t")
  expect screen_after(right.repeat(4) + "\tacb").contains("the closet isn't how it began")
}

test "a backward round that took back the wrong coats doesn't say that it has every card" {
  // This puzzle's cards are 5, 7 and 9.
  keys = right.repeat(4) + "\tacb"
  expect seen_after(keys).table == [6, 5, 7]
  expect not screen_after(keys).contains("every card")
  expect not screen_after(keys + "a").contains("All the cards")
}

test "a step that can't be taken says why" {
  expect screen_after("\ta").contains("Ada can't have fewer coats than Ben.")
  expect screen_after("\tc").contains("Cleo has no coats.")
  expect screen_after("\tbaa").contains("There's no room on the table for another card.")
  expect screen_after("\t6").contains("Going backward, you choose a child.")
  expect screen_after("a").contains("New coats always go to Ada.")
}

test "both directions leave the same pencil marks" {
  screen = screen_after(right + each("528", "\taba"))
  expect screen.contains("Ada            1─3─██") and screen.contains("Ben              2─██")
}

test "h names a good step, or says that there's none" {
  expect screen_after("h").contains("Hint: hand out the 6 next.")
  expect screen_after("\th").contains("Hint: take back Ben's last coat.")
  expect screen_after("3h").contains("Hint: there's no way from here.")
  expect screen_after("63h").contains("You don't need a hint.")
}

test "following the hints wins every puzzle in both directions" {
  var game = Game {}
  for _ in 0..2 * puzzles.all.size {
    for _ in game.app.round.puzzle.cards {
      _ = game.press("h")
      _ = game.press(read_hinted_key(game.frame()) else panic("there's no hint"))
    }

    is_last = game.app.puzzle_index == puzzles.all.size - 1
    expect game.press("").contains("Press Enter for the next puzzle.") == not is_last
    _ = game.press(if is_last { "\r\t" } else { "\r" })
  }

  expect game.press("").contains("●".repeat(puzzles.all.size))
  expect game.press("").contains("That's every puzzle, both ways. Everyone is warm.")
}

test "a displaced coat is seen on its way to the next child" {
  var game = Game {}, lines_with_the_six = List<Int>()
  _ = game.press("6")
  game.session.send_keys("3")
  for _ in 0..20 {
    line = game.screen().lines().find_where(line => line.contains("▟█6█▙"))
    if line is some(y) { lines_with_the_six.push_unique(y) }
    game.session.advance(flight_tick)
  }

  expect lines_with_the_six == [8, 9, 10, 11] and game.app.flight is none
}

test "the moving coat is in every frame of a flight, and never turns back" {
  // These cards all differ, and the orders make families of four, five and seven.
  var game = Game {}
  _ = game.press(right.repeat(3))
  keys = each("8593614", "9865134", "9865431") + "uuuuuuu"
  for key in keys.chars {
    game.session.send_keys("{key}")
    var frame = game.frame(), path = List<Int>()
    while game.app.flight is some(flight) {
      lines = read_lines_with_coat(frame, flight.stops[flight.position().0].coat)
      expect lines.size == 1
      path += lines
      game.session.advance(flight_tick)
      frame = game.frame()
    }

    if key == 'u' { path.reverse() }
    expect path.is_sorted() and path.first() != path.last()
  }
}

// A panic in the view fails this too, since a Session doesn't catch it.
test "keys that interrupt a flight do the same as keys that wait for it" (choices: List<u8>) {
  var hurried = Game {}, patient = Game {}
  _ = hurried.screen()
  for choice in choices.first_items(25) {
    events = hurried.session.active_events()
    event = events[choice % events.size]
    if event is :key(:char('q'), _) { continue }
    hurried.session.send_event(event)
    hurried.session.advance(flight_tick)
    _ = hurried.screen()
    patient.session.send_event(event)
    _ = patient.press("")
  }

  expect hurried.press("") == patient.press("")
}

test "? shows all of the rules, and the game waits until they're closed" {
  expect screen_after("?").contains("How to play") and screen_after("?").contains("began.")
  expect screen_after("?6" + each("\r", "\x1b", "?")) == screen_after("")
}

test "reading the rules changes nothing, whichever key is pressed meanwhile" {
  played = "63\r5\ta"
  stray = each("a", "b", "u", "\x7f", "r", "h", "n", "\t", left, right)
  expect screen_after("{played}?{stray}?") == screen_after(played)
  expect screen_after("{played}?{stray}?\t") == screen_after("{played}\t")
}

test "q quits from the game, the rules, the page of deals and a small window" {
  var game = Game {}
  game.session.resize(each((80, 24), (60, 20), (10, 2), (0, 0)))
  _ = game.press(each("q", "?q", "nq", "Q", "?Q", "n1Q"))
  expect game.session.has_quit()
}

test "the whole screen, with one of two cards of a size handed out" {
  expect seen_after("63" + right.repeat(7) + "91") == Seen {
    title: "8. Two for one",
    badges: "◐○○○○○○○○○○○",
    highlighted_badges: [7],
    table_title: "Cards to hand out",
    table_note: "So far 9 1",
    table: [none, 1, 8, none],
    picture_title: "The picture",
    rows: [
      SeenRow { name: "Ada", marks: [1], coats: [1, 6, 9], pictured: [1, 1, 8] },
      SeenRow { name: "Ben", coats: [3], pictured: [3, 6] },
      SeenRow { name: "Cleo", marks: [2], coats: [5], pictured: [5, 9] },
      SeenRow { name: "Dev" },
    ],
    status: "Press a card's number to give that coat to Ada.",
  }
}

test "the hallway of a family of seven" {
  expect seen_after(right.repeat(3) + "9865431").rows == [
    SeenRow { name: "Ada", marks: [1], coats: [1], pictured: [1, 4] },
    SeenRow { name: "Ben", marks: [2], coats: [3], pictured: [3, 6] },
    SeenRow { name: "Cleo", marks: [3], coats: [4], pictured: [5, 9] },
    SeenRow { name: "Dev", marks: [4], coats: [5], pictured: [8] },
    SeenRow { name: "Eli", marks: [5], coats: [6] },
    SeenRow { name: "Fay", marks: [6], coats: [8] },
    SeenRow { name: "Gus", marks: [7], coats: [9] },
  ]
}

test "going backward, the rows that are as they began are ticked" {
  seen = seen_after(right.repeat(4) + "\tcb")
  expect seen.table == [none, 7, 5] and seen.picture_title == "How it began"
  expect seen.rows == [
    SeenRow { name: "Ada", coats: [1, 6, 9], pictured: [1, 6] },
    SeenRow { name: "Ben", marks: [2], coats: [3], is_ticked: true, pictured: [3] },
    SeenRow { name: "Cleo", marks: [3] },
    SeenRow { name: "Dev" },
  ]
}

// Most keys are refused, so some actions choose among those that aren't.
type Action =
  | press(Key)
  | visit_page(PageKeys)
  | step(u8)
  | step_to_the_end(u8)
  | follow_hints
  | slip_in(undos: Presses, choice: u8, redos: Presses)

type Presses = Int where 0 <= it <= 7
type PageKeys = List<Key> where it.size <= 8
type Actions = List<Action> where it.size <= 12
type PuzzleIndex = Int where 0 <= it < puzzles.all.size

test "the whole screen agrees with the model in any play" (first: PuzzleIndex, actions: Actions) {
  check_play(Pair.at_puzzle(first), actions)
}

test "the whole screen agrees with the model in any play of deals" (
  first: deals.Number,
  actions: Actions,
) {
  check_play(Pair.at_deal(first), actions)
}

fn check_play(take pair: Pair, actions: Actions) {
  for action in actions {
    if pair.model.page is not none and action is not :press(_) { pair.press(:escape) }
    match action {
      :press(key) => pair.press(key)
      :visit_page(keys) => for key in [Key.n] + keys + [:enter] { pair.press(key) }
      :step(choice) | :step_to_the_end(choice) => while pair.model.legal_keys() is [_, ..] {
        keys = pair.model.legal_keys()
        pair.press(keys[choice % keys.size])
        if action is :step(_) { break }
      }
      :follow_hints => pair.follow_hints()
      :slip_in(undos, choice, redos) => {
        for _ in 0..undos { pair.press(:undo) }
        keys = pair.model.legal_keys()
        if not keys.is_empty() { pair.press(keys[choice % keys.size]) }
        for _ in 0..redos { pair.press(:redo) }
      }
    }
  }
}

test "a hint leaves the screen with the position that it was for" {
  var pair = Pair.at_puzzle(1)
  if each(false, true) { pair.press(:tab) }
  pair.press(pair.model.legal_keys()[1])
  expect pair.ask_for_hint().starts_with("Hint")
  pair.press(each(pair.model.legal_keys()[0], :undo, :redo, :restart, :tab, :left, :right))
  expect not pair.game.screen().contains("Hint")
}

test "each child's key says what came of it, in every puzzle" {
  var pair = Pair.at_puzzle(each(0..puzzles.all.size))
  pair.press(:tab)
  for child in 0..4 { pair.press(:initial(child)) }
}

// Largest first makes the largest family, and smallest first makes the longest row.
test "the whole screen agrees with the model in each puzzle's extremes, and as they're undone" {
  check_extreme(Pair.at_puzzle(each(0..puzzles.all.size)))
}

// These reach a family of eight, a row of ten, and a picture of four rows that's five wide.
test "the whole screen agrees with the model in the largest deals' extremes" {
  check_extreme(Pair.at_deal(each(2004, 2031, 3000)))
}

fn check_extreme(take pair: Pair) {
  var steps = 0
  if each(false, true) { pair.press(:tab) }
  is_largest_first = each(false, true)
  while pair.model.legal_keys() is [_, ..] {
    keys = pair.model.legal_keys()
    pair.press(keys[if is_largest_first { keys.size - 1 } else { 0 }])
    steps += 1
  }

  expect steps == pair.game.app.round.puzzle.cards.size
  for _ in 0..steps { pair.press(:undo) }
}

test "the whole screen agrees with the model while every badge is earned" {
  var pair = Pair {}
  if each(false, true) { pair.press(:tab) }
  for _ in 0..2 {
    for _ in puzzles.all {
      pair.follow_hints()
      pair.press(:enter)
    }

    pair.press(:tab)
  }

  expect read_screen(pair.game.frame()).badges == "●".repeat(puzzles.all.size)
}

// Takes and undoes every step from here, and goes on from each closet the first time it's met.
fn Pair.explore(edit self, edit met: Set<List<List<Coat>>>) {
  if met.has(@game.app.round.closet.rows) { return }
  met.add(@game.app.round.closet.rows)
  for key in @model.legal_keys() {
    @press(key)
    @explore(edit met)
    @press(:undo)
  }
}

test "the whole screen agrees with the model for every closet that each puzzle can reach" {
  set_time_limit(120s)
  var pair = Pair.at_puzzle(each(0..puzzles.all.size)), met = Set<List<List<Coat>>>()
  if each(false, true) { pair.press(:tab) }
  pair.explore(edit met)
  expect met.has(pair.game.app.round.goal().rows)
}

test "the whole screen agrees with the model for every closet that a deal of each level can reach" {
  set_time_limit(120s)
  var pair = Pair.at_deal(each(1, 1417, 3000)), met = Set<List<List<Coat>>>()
  if each(false, true) { pair.press(:tab) }
  pair.explore(edit met)
  expect met.has(pair.game.app.round.goal().rows)
}

test "the arrows and Enter go round a level, and each round is kept as it stood" {
  (first, last) = each((1, 1000), (1001, 2000), (2001, 3000))
  var pair = Pair.at_deal(first)
  if each(false, true) { pair.press(:tab) }
  pair.press(pair.model.legal_keys()[0])
  pair.press(:left)
  expect pair.game.screen().contains("Deal {last},")
  pair.follow_hints()
  expect pair.game.screen().contains("! Press Enter for the next deal.")
  for key in [Key.enter, :right, :left, :left, :right] { pair.press(key) }
  expect pair.game.screen().contains("Deal {first},") and pair.game.app.round.steps.size == 1
}

test "a won deal offers the next, even once the twelve are all won" {
  var pair = Pair.at_deal(2)
  pair.follow_hints()
  var game = Game { app: App.new(Set.of(badges_up_to(puzzles.all.size))) }
  _ = game.press("n2\r" + pair.game.app.round.steps.map(step => "{step.coat}").join(""))
  expect read_screen(game.frame()) == pair.model.seen()
}

fn coats_hung(seen: Seen) -> Int { seen.rows.sum(row => row.coats.size) }

test "n opens a page, from which Easy begins at deal 1" {
  expect page_after("n") == SeenPage {
    lines: [("The twelve puzzles", 0, 0), ("Easy", 0, 0), ("Middling", 0, 0), ("Hard", 0, 0)],
    marked_lines: [0],
    typed: "",
    notice: "",
  }

  keys = "n{up}{down}\r"
  seen = seen_after(keys)
  expect seen.title == "Deal 1, Easy" and seen.table_title == "Cards to hand out"
  expect coats_hung(seen) == 3 and seen.table.size == 4 and seen.badges == "○".repeat(10)
  expect seen_after(keys + left).title == "Deal 1000, Easy"
  expect screen_after(keys + left + right) == screen_after(keys)
}

test "deal 1417's story gives the odds that trying every order finds" {
  var game = Game {}
  story = game.press("n1417\r").lines()[1].trim()
  seen = read_screen(game.frame())
  expect seen.title == "Deal 1417, Middling" and coats_hung(seen) == 4 and seen.table.size == 5

  orders = every_order(seen.table.filter_map(card => card))
  var wins = 0
  for order in orders {
    screen = game.press("r" + order.map(coat => "{coat}").join(""))
    if screen.contains("Just like the picture!") { wins += 1 }
  }

  expect story == "Orders that make the picture: {wins} of {orders.size}."
  expect 0 < wins * 20 <= orders.size
}

test "the page leaves the round alone, and so does playing something else" {
  var game = Game {}
  expect game.press("6n3\x7fur\t{right}\x1b") == screen_after("6")
  _ = game.press("N3000\r")
  _ = game.press("{game.app.round.puzzle.cards[0]}")
  with_one_card = read_screen(game.frame())
  expect with_one_card.title == "Deal 3000, Hard"
    and with_one_card.table.count(card => card is none) == 1

  _ = game.press("n")
  expect read_page(game.frame())?.marked_lines == [3]
  _ = game.press(up.repeat(3) + "\r")
  expect read_screen(game.frame()) == seen_after("6")
  _ = game.press("n3000\r")
  expect read_screen(game.frame()) == with_one_card
}

test "a number that isn't a deal's is cleared, and a fifth digit is ignored" {
  for keys in ["n0\r", "n0\r3001\r"] {
    page = page_after(keys) else panic("the page closed")
    expect page.typed == "" and page.notice == "Deals are numbered from 1 to 3000."
  }

  expect page_after("n0\r00175")?.typed == "0017"
  seen = seen_after("n0\r3001\r00175\r")
  expect seen.title == "Deal 17, Easy"
    and seen.badges.char_count() == 10
    and seen.highlighted_badges == [6]
}

test "Backspace erases a digit, and the page opens with nothing typed" {
  expect page_after("n141" + each("\x7f", "\x08"))?.typed == "14"
  expect page_after("n\x7f1\x7f\x7f") == page_after("n")
  expect page_after("n0\r{down}12{each("n", "\x1b")}n") == page_after("n")
}

test "the mark stops at either end, and a typed number comes before it" {
  expect page_after("n" + down.repeat(4))?.marked_lines == [3]
  expect page_after("n" + down.repeat(4) + up)?.marked_lines == [2]
  expect seen_after("n5{down}{down}\r").title == "Deal 5, Easy"
}

test "no other key does anything on the page" {
  before = each("6", "63", "\tb")
  page_down = "\x1b[6~"
  stray = each("a", "u", "r", "h", "?", " ", "-", "\t", "\x1b[Z", left, right, page_down)
  expect screen_after("{before}n4{stray}") == screen_after("{before}n4")
  expect screen_after("{before}n4{stray}n") == screen_after(before)
}

test "the Enter that opens a won round doesn't also go on from it" {
  var pair = Pair.at_deal(2)
  pair.follow_hints()
  for key in [Key.n, :number(2), :enter] { pair.press(key) }
  expect read_screen(pair.game.frame()).title == "Deal 2, Easy"
}

test "a line opens at its first with no badge in my direction, or else at its first" {
  // The twelve and Easy are all won, and Middling is up to 1002. Deal 1003 is won only backward.
  badges = badges_up_to(puzzles.all.size + 1002) + [(catalog.index_of_deal(1003), :backward)]
  var game = Game { app: App.new(Set.of(badges)) }
  (keys, title) = each(
    ("{right}n", "1. First frost"),
    ("n{down}", "Deal 1, Easy"),
    ("n{down}{down}", "Deal 1003, Middling"),
    ("\tn{down}{down}", "Deal 1004, Middling"),
  )
  _ = game.press(keys + "\r")
  seen = read_screen(game.frame())
  expect seen.title == title and (seen.table_title == "Cards taken back") == keys.starts_with("\t")
}

test "a small window takes no keys for the page, which is there when there's room again" {
  var game = Game {}
  _ = game.press("n14")
  game.session.resize((79, 24))
  expect game.press("17\rn").contains("at least 80 by 24")
  game.session.resize((80, 24))
  expect game.press("") == screen_after("n14")
}

test "a key that's pressed just after Esc closes the page isn't lost" {
  key = each("6", "\t", "n", left, right)
  expect screen_after("n\x1b{key}") == screen_after(key)
}

test "the line of keys and the rules page tell of n" {
  expect screen_after("").lines()[23].ends_with("  n deals  ? rules  q quit")
  expect screen_after("?").contains("In the game, n offers 3000 numbered deals")
  expect screen_after("?").contains("enter back to the game")
}

test "winning the last of the twelve points to n, and deals don't count toward it" {
  all_twelve = badges_up_to(puzzles.all.size)
  (badges, next) = each(
    (copy all_twelve[1..12], "That's all of them. Tab for the other way, n for deals."),
    (copy all_twelve[1..], "That's every puzzle, both ways. Everyone is warm. Try n."),
    (badges_up_to(40).filter(badge => badge.0 > 1), "Press Enter for the next puzzle."),
  )
  var game = Game { app: App.new(Set.of(badges)) }
  _ = game.press("63")
  expect read_screen(game.frame()).status == "Just like the picture! {next}"
}

fn check_nothing_to_redo(keys: Str) {
  expect message_after(keys + "y") == "There's nothing to redo."
  expect seen_after(keys + "y") == seen_after(keys)
}

test "y takes an undone step again, once" {
  check_nothing_to_redo("")
  seen = seen_after("y6uY")
  expect seen.rows[0].coats == [6] and seen.table == [3, none]
  expect message_after("y6uY") == "Ada gets 6."
  check_nothing_to_redo("y6uY")
}

test "undone steps come back in the order in which they were played" {
  undone = "{right}{right}7491u\x7fu"
  expect seen_after(undone + "y").table_note == "So far 7 4"
  expect seen_after(undone + "yy").table_note == "So far 7 4 9"
  seen = seen_after(undone + "yyy")
  expect seen.table_note == "So far 7 4 9 1"
  expect seen.rows.map(row => row.coats) == [[1, 9], [4], [7], []]
  expect seen.rows.map(row => row.marks) == [[1, 3], [2], [4], []]
}

test "steps are redone after one that's slipped in, and can be undone and redone again" {
  keys = "n1417\r437uu5y"
  expect seen_after(keys).table_note == "So far 4 5 3"
  seen = seen_after(keys + "uyy")
  expect seen.table_note == "So far 4 5 3 7" and seen.table.filter_map(card => card) == [1]
  expect screen_after(keys + "uyy1").contains("Just like the picture!")
}

test "going backward, the same child gives back whichever coat is their last by then" {
  keys = right.repeat(4) + "\tb"
  expect message_after(keys) == "Ben gives back 6, Ada 5."
  expect message_after(keys + "ucy") == "Ben gives back 9, Ada 7."
  seen = seen_after(keys + "ucy")
  expect seen.rows.map(row => row.coats) == [[1, 6, 9], [3], [], []] and seen.table == [none, 7, 5]
  expect screen_after(keys + "ucya").contains("Just as it began!")
}

test "an undone step waits in its own round, and no page redoes it" {
  check_nothing_to_redo("6u\t")
  check_nothing_to_redo("6u\ty\t{right}")
  check_nothing_to_redo("6un1\r")
  keys = "6u\ty\t{right}y{left}ny\x1b?y\x1b"
  expect seen_after(keys) == seen_after("")
  expect screen_after(keys + "y") == screen_after("6")
}

test "a restart forgets the undone steps of just that round" {
  keys = "6u{right}5ur"
  check_nothing_to_redo(keys)
  expect seen_after(keys + "y") == seen_after(right)
  expect screen_after("{keys}y{left}y") == screen_after("6")
}

test "a small window redoes nothing, and the step is there when there's room again" {
  var game = Game {}
  _ = game.press("6u")
  game.session.resize(each((79, 24), (80, 23)))
  expect game.press("yY").contains("at least 80 by 24")
  game.session.resize((80, 24))
  expect game.press("") == screen_after("6u") and game.press("y") == screen_after("6")
}

test "a card that was moved earlier is skipped, and doesn't hold up the steps behind it" {
  keys = "{right}{right}74196uuuu9yy"
  expect message_after(keys + "y") == "There's no 9 on the table. That step is skipped."
  expect seen_after(keys + "y") == seen_after(keys)
  expect screen_after(keys + "yy") == screen_after("{right}{right}79416")
}

test "a backward step that can't be redone says why, and is skipped" {
  (keys, reason) = each(
    ("\tbub", "Ben has no coats."),
    ("{right}\taua", "Ada can't have fewer coats than Ben."),
    ("\tbaua", "There's no room on the table for another card."),
  )
  expect message_after(keys + "y") == "{reason} That step is skipped."
  expect seen_after(keys + "y") == seen_after(keys)
  check_nothing_to_redo(keys + "y")
}

test "undoing some steps and redoing as many puts the screen back, with an older step waiting" {
  var pair = Pair.at_deal(3000)
  if each(false, true) { pair.press(:tab) }
  pair.press(pair.model.legal_keys()[0])
  pair.press(:undo)
  pair.follow_hints()
  won = read_screen(pair.game.frame())
  for count in 1..=7 {
    for _ in 0..count { pair.press(:undo) }
    for _ in 0..count { pair.press(:redo) }
    expect read_screen(pair.game.frame()) == won
  }
}

test "the two lines of keys name y and all the others" {
  (keys, other_way) = each(("", "backward"), ("\t", "forward"))
  expect screen_after(keys).lines()[22..] == [
    " u undo  y redo  r restart  h hint",
    " Tab {other_way}  ←→ puzzle  n deals  ? rules  q quit",
  ]
}
