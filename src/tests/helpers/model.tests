// A slow, plain version of the game, for tests to compare the screen with. It's written from the
// spec and the notes, and takes nothing from the real game but the puzzles and the deals.
import ../../closet { Coat }
import ../../deals
import ../../puzzles { Puzzle }
import ./screens { Seen, SeenPage, SeenRow }

const puzzle_count = puzzles.twelve.size
const names: List<Text> = ["Ada", "Ben", "Cleo", "Dev", "Eli", "Fay", "Gus", "Hal", "Ivy"]

pub type Key =
  | number(Coat)
  | initial(Initial)
  | undo
  | redo
  | restart
  | tab
  | left
  | right
  | enter
  | n
  | up
  | down
  | escape
  | zero
  | backspace

pub type Initial = Int where 0 <= it <= 3

// The closet after a turn, and the coat that each child got or gave back, with the eldest's first.
data Turn { rows: List<List<Coat>>, passed: List<Coat> }

fn Turn.card(self) -> Coat { @passed[0] }

// Whose row grew or shrank.
fn Turn.child(self) -> Int { @passed.size - 1 }

fn Turn.account(self, is_down: Bool) -> Text {
  parts = List.filled_by(@passed.size, at => {
    child = if is_down { at } else { @child() - at }
    verb = if at > 0 { "" } else if is_down { " gets" } else { " gives back" }
    "{names[child]}{verb} {@passed[child]}"
  })

  parts.join(", ") + "."
}

// The number is the one on the screen.
pub data Place { is_deal: Bool = false, number: Int = 1, is_forward: Bool = true }

// 0 for the twelve, and 1 to 3 for Easy, Middling and Hard.
fn Place.line(self) -> Int {
  if @is_deal { (@number + 999) / 1000 } else { 0 }
}

// The first and the last number of each line.
const ranges = [(1, puzzle_count), (1, 1000), (1001, 2000), (2001, 3000)]

const line_names: List<Text> = ["The twelve puzzles", "Easy", "Middling", "Hard"]

data Page { mark: Int, digits: List<Int> = [], notice: Text = "" }

pub data Model {
  place: Place = Place {},
  puzzle: Puzzle = puzzles.twelve[0],
  turns_by_place: Map<Place, List<Turn>> = Map(),
  // The keys of the steps that were undone, with the next to be redone first.
  undone_by_place: Map<Place, List<Key>> = Map(),
  won: Set<Place> = Set(),
  // What came of the last key.
  message: Text = "",
  page: Page? = none,
}

// A game that starts after these were won.
pub fn Model.after(won: Set<Place>) -> Model {
  var model = Model { won }
  model.open_first_unwon(0)
  model
}

fn Model.open_first_unwon(edit self, line: Int) {
  (first, last) = ranges[line]
  is_deal = line > 0
  for number in first..=last {
    if not @won.has(Place { ..@place, is_deal, number }) { return @open(is_deal, number) }
  }

  @open(is_deal, first)
}

fn Model.open(edit self, is_deal: Bool, number: Int) {
  @place = Place { ..@place, is_deal, number }
  @puzzle = if is_deal { deals.deal(number) } else { puzzles.twelve[number - 1] }
  @message = ""
}

pub fn Model.press(edit self, key: Key) {
  if @page is some(page) { return @press_on_page(page, key) }
  if key == :redo and not @undone().is_empty() { return @redo() }
  if key == :n { @page = Page { mark: @place.line() } }
  @message = @message_after(key)
  var turns = @turns()
  match key {
    :number(coat) => if @place.is_forward and @cards_left().has(coat) {
      turns.push(pass_down(@rows(), coat))
    }
    :initial(child) => if @givers().has(child) { turns.push(pass_up(@rows(), child)) }
    :undo | :backspace => if turns.pop() is some(turn) {
      again: Key = if @place.is_forward { :number(turn.card()) } else { :initial(turn.child()) }
      @undone_by_place[@place] = [again] + @undone()
    }
    :restart => {
      turns.clear()
      @undone_by_place[@place] = []
    }
    :redo | :tab | :left | :right | :enter | :n | :up | :down | :escape | :zero => {}
  }

  @turns_by_place[@place] = turns
  if @is_won() { @won.add(@place) }

  if key == :tab { @place.is_forward = not @place.is_forward }
  (first, last) = ranges[@place.line()]
  number = @place.number
  if key == :left {
    @open(@place.is_deal, if number == first { last } else { number - 1 })
  }

  if key == :right or (key == :enter and @is_won()) {
    @open(@place.is_deal, if number == last { first } else { number + 1 })
  }
}

fn Model.redo(edit self) {
  var undone = @undone()
  key = undone.remove(0)
  @undone_by_place[@place] = undone
  is_legal = @legal_keys().has(key)
  @press(key)
  if not is_legal { @message.add(" That step is skipped.") }
}

fn Model.press_on_page(edit self, page: Page, key: Key) {
  number = page.digits.map(digit => "{digit}").join("").to_int()
  @page = match key {
    :up => Page { ..page, mark: max(page.mark - 1, 0) }
    :down => Page { ..page, mark: min(page.mark + 1, 3) }
    :number(digit) => Page { mark: page.mark, digits: (page.digits + [digit]).first_items(4) }
    :zero => Page { mark: page.mark, digits: (page.digits + [0]).first_items(4) }
    :backspace => Page { ..page, digits: page.digits[..max(page.digits.size - 1, 0)] }
    :enter if number is some(0 | 3001..=9999) => Page {
      mark: page.mark,
      notice: "Deals are numbered from 1 to 3000.",
    }
    :enter | :escape | :n => none
    :initial(_) | :undo | :redo | :restart | :tab | :left | :right => page
  }

  if key != :enter or @page is not none { return }
  if number is some(deal) { @open(is_deal: true, deal) } else { @open_first_unwon(page.mark) }
}

pub fn Model.seen_page(self) -> SeenPage? {
  page = try @page
  SeenPage {
    lines: List.filled_by(
      4,
      line => (line_names[line], @badges_on(line, true), @badges_on(line, false)),
    ),
    marked_lines: [page.mark],
    typed: page.digits.map(digit => "{digit}").join(""),
    notice: page.notice,
  }
}

fn Model.message_after(self, key: Key) -> Text {
  is_forward = @place.is_forward
  match key {
    :number(_) if not is_forward =>
      "Going backward, you choose a child. Press Tab to hand out cards."
    :number(coat) if @cards_left().has(coat) => pass_down(@rows(), coat).account(is_down: true)
    :number(coat) => "There's no {coat} on the table."
    :initial(_) if is_forward => "New coats always go to Ada. Press Tab to unpick the picture."
    :initial(child) if @givers().has(child) => pass_up(@rows(), child).account(is_down: false)
    :initial(_) if not @table().has(none) => "There's no room on the table for another card."
    :initial(child) if child >= @rows().size => "{names[child]} has no coats."
    :initial(child) => "{names[child]} can't have fewer coats than {names[child + 1]}."
    :undo | :backspace =>
      @turns().last()?.account(is_down: not is_forward) else "There's nothing to undo."
    :redo => "There's nothing to redo."
    :enter if not @is_won() => @message
    :n | :up | :down | :escape | :zero => @message
    :restart | :tab | :left | :right | :enter => ""
  }
}

// The keys that would take a step, from the smallest card or the eldest child.
pub fn Model.legal_keys(self) -> List<Key> {
  if @place.is_forward { return @cards_left().map(coat => Key.number(coat)) }
  @givers().map(child => Key.initial(child))
}

pub fn Model.is_won(self) -> Bool { @rows() == @goal() }

fn Model.turns(self) -> List<Turn> { @turns_by_place.get(@place) else [] }

fn Model.undone(self) -> List<Key> { @undone_by_place.get(@place) else [] }

fn Model.rows(self) -> List<List<Coat>> {
  if @turns().last() is some(turn) { return turn.rows }
  if @place.is_forward { @puzzle.start.rows } else { @puzzle.picture.rows }
}

fn Model.goal(self) -> List<List<Coat>> {
  if @place.is_forward { @puzzle.picture.rows } else { @puzzle.start.rows }
}

fn Model.cards_left(self) -> List<Coat> { @table().filter_map(card => card) }

// The children who can give a coat back.
fn Model.givers(self) -> List<Int> {
  var givers = List<Int>()
  if @place.is_forward or @turns().size == @puzzle.cards.size { return givers }
  rows = @rows()
  for child, row in rows {
    if row.size > (rows.get(child + 1)?.size else 0) { givers.push(child) }
  }

  givers
}

fn Model.table(self) -> List<Coat?> {
  var table: List<Coat?> = @puzzle.cards.map(card => if @place.is_forward { card } else { none })
  for at, turn in @turns() {
    if @place.is_forward {
      table[table.find(turn.card()) else panic("the card was on the table")] = none
    } else {
      table[table.size - 1 - at] = turn.card()
    }
  }

  table
}

fn pass_down(before: [List<Coat>], card: Coat) -> Turn {
  var rows = before + [[]], coat = card, child = 0
  var passed: List<Coat> = [card]
  while rows[child].filter(hung => hung > coat).min() is some(displaced) {
    rows[child] = exchange(rows[child], displaced, coat)
    coat = displaced
    passed.push(coat)
    child += 1
  }

  rows[child].push(coat)
  Turn { rows: rows.filter(row => not row.is_empty()), passed }
}

fn pass_up(before: [List<Coat>], child: Int) -> Turn {
  var rows = copy before
  var coat = rows[child].pop() else panic("the child has a coat")
  var passed: List<Coat> = [coat]
  for elder in reverse 0..child {
    displaced = rows[elder].filter(hung => hung < coat).max() else panic("there's a smaller coat")
    rows[elder] = exchange(rows[elder], displaced, coat)
    coat = displaced
    passed.insert(0, coat)
  }

  Turn { rows: rows.filter(row => not row.is_empty()), passed }
}

fn exchange(row: [Coat], leaving: Coat, arriving: Coat) -> List<Coat> {
  var coats = copy row
  coats[coats.find(leaving) else panic("the coat is in the row")] = arriving
  coats.sorted()
}

// What the screen should show once the coats have stopped moving.
pub fn Model.seen(self) -> Seen {
  is_forward = @place.is_forward
  played = @turns().map(turn => " {turn.card()}").join("")
  (first, shown) = if @place.is_deal {
    ((@place.number - 1) / 10 * 10 + 1, 10)
  } else {
    (1, puzzle_count)
  }

  Seen {
    title: if @place.is_deal {
      "Deal {@place.number}, {line_names[@place.line()]}"
    } else {
      "{@place.number}. {@puzzle.title}"
    },
    badges: List.filled_by(shown, at => @badge(first + at)).join(""),
    highlighted_badges: [@place.number - first],
    table_title: if is_forward { "Cards to hand out" } else { "Cards taken back" },
    table_note: if not is_forward {
      "Last one first"
    } else if played == "" {
      ""
    } else {
      "So far{played}"
    },
    table: @table(),
    picture_title: if is_forward { "The picture" } else { "How it began" },
    rows: List.filled_by(max(@rows().size, 4), child => @seen_row(child)),
    status: @status(),
  }
}

fn Model.badges_on(self, line: Int, is_forward: Bool) -> Int {
  @won.count(place => place.line() == line and place.is_forward == is_forward)
}

fn Model.badge(self, number: Int) -> Text {
  forward = @won.has(Place { ..@place, number, is_forward: true })
  backward = @won.has(Place { ..@place, number, is_forward: false })
  ["○", "◐", "◑", "●"][Int(forward) + 2 * Int(backward)]
}

fn Model.seen_row(self, child: Int) -> SeenRow {
  var marks = List<Int>()
  for at, turn in @turns() {
    if turn.child() != child { continue }
    if @place.is_forward { marks.push(at + 1) } else { marks.insert(0, @puzzle.cards.size - at) }
  }

  coats = @rows().get(child) else []
  pictured = @goal().get(child) else []
  SeenRow {
    name: names[child],
    marks,
    coats,
    is_ticked: coats.size > 0 and coats == pictured,
    pictured,
  }
}

fn Model.status(self) -> Text {
  if @is_won() {
    cheer = if @place.is_forward { "Just like the picture!" } else { "Just as it began!" }
    if @place.is_deal { return "{cheer} Press Enter for the next deal." }
    if @badges_on(0, true) + @badges_on(0, false) == 2 * puzzle_count {
      return "{cheer} That's every puzzle, both ways. Everyone is warm. Try n."
    }

    if @badges_on(0, @place.is_forward) == puzzle_count {
      return "{cheer} That's all of them. Tab for the other way, n for deals."
    }

    return "{cheer} Press Enter for the next puzzle."
  }

  if @turns().size == @puzzle.cards.size {
    if @place.is_forward {
      return "That's every card, but it isn't the picture. Undo, or restart."
    }

    return "The table is full, but the closet isn't how it began. Undo, or restart."
  }

  if @place.is_forward { return "Press a card's number to give that coat to Ada." }
  choices = @givers().map(child => "{["a", "b", "c", "d"][child]} for {names[child]}")
  "Whose last coat goes back? Press {choices.join(", ")}."
}

// What a terminal sends for this key.
pub fn Key.typed(self) -> Text {
  match self {
    :number(coat) => "{coat}"
    :initial(child) => ["a", "b", "c", "d"][child]
    :undo => "u"
    :redo => "y"
    :restart => "r"
    :tab => "\t"
    :left => "\x1b[D"
    :right => "\x1b[C"
    :enter => "\r"
    :n => "n"
    :up => "\x1b[A"
    :down => "\x1b[B"
    :escape => "\x1b"
    :zero => "0"
    :backspace => "\x7f"
  }
}
