// Draws the whole game on a frame of a fixed size.
import extra/tui { Frame, Run, Style }
import ./app { App }
import ./catalog { Challenge, Group }
import ./closet { Coat }
import ./coat_art { draw_card, draw_card_space, draw_coat }
import ./family
import ./flight { Flight, ticks_per_leg }
import ./hallway { Layout, PencilMark }
import ./round { Direction, Round }

pub const columns = 80
pub const rows = 24

const cards_x = 23
const cards_y = 3
const card_pitch = 6

// A deal shows the badges of its ten, such as 1411 to 1420.
const deal_badges_shown = 10

const backward_story =
  "Backward: a child's last coat goes up a row, and bumps the next smaller one."

const plain = Style {}
const bold = Style { bold: true }
const dim = Style { dim: true }
const warning = Style { color: :yellow }
const success = Style { color: :green, bold: true }

pub fn draw(app: App) -> Frame {
  var frame = Frame.new((columns, rows))
  round = app.round
  draw_heading(edit frame, app)
  match round.direction {
    :forward => draw_spread(edit frame, round)
    :backward => draw_returned_cards(edit frame, round)
  }

  draw_hallway(edit frame, round, app.flight)
  frame.put(1, 20, app.message, plain)
  frame.put_row(1, 21, [status(app)])
  draw_key_help(edit frame, round.direction)
  frame
}

fn draw_heading(edit frame: Frame, app: App) {
  puzzle = app.round.puzzle
  frame.put(1, 0, "The Hand Me Down Game · ", dim)
  if app.group() == :twelve { frame.append("{app.playing.index + 1}. ", bold) }
  frame.append(puzzle.title, bold)
  frame.put(
    1,
    1,
    if app.round.direction == :forward { puzzle.story } else { backward_story },
    plain,
  )

  draw_badges(edit frame, app)
}

fn draw_badges(edit frame: Frame, app: App) {
  group = app.group()
  shown = if group == :twelve { group.size() } else { deal_badges_shown }
  first = app.playing.index - (app.playing.index - group.first()) % shown
  for place in 0..shown {
    index = first + place
    badge = progress_badge(
      app.has_badge(Challenge { index, direction: :forward }),
      app.has_badge(Challenge { index, direction: :backward }),
    )
    style = Style {
      ..if badge == "○" { dim } else { success },
      reverse: index == app.playing.index,
    }

    frame.put(columns - 1 - shown + place, 0, badge, style)
  }
}

table progress_badge(solved_forward: Bool, solved_backward: Bool) -> Str {
  false | false => "○"
  true  | false => "◐"
  false | true  => "◑"
  true  | true  => "●"
}

fn draw_hallway(edit frame: Frame, round: Round, flight: Flight?) {
  require if flight is some(current) { not current.has_landed() }

  layout = Layout.fitting(flight?.later else round.closet)
  hanging = flight?.hanging() else round.closet.rows
  title = if round.direction == :forward { "The picture" } else { "How it began" }
  hallway.draw_doorframe(edit frame, layout, pencil_marks(round))
  hallway.draw_rails(edit frame, layout, hanging)
  hallway.draw_picture(edit frame, layout, title, round.goal(), hanging)
  if flight is some(current) { draw_coat_in_the_air(edit frame, layout, current) }
}

fn draw_coat_in_the_air(edit frame: Frame, layout: Layout, flight: Flight) {
  require not flight.has_landed()

  card_x = cards_x + flight.card_place * card_pitch
  draw_card_space(edit frame, card_x, cards_y)

  (child, ticks) = flight.position()
  stop = flight.stops[child]
  (from_x, from_y) = if child == 0 {
    (card_x, cards_y + 1)
  } else {
    layout.hook(child - 1, flight.stops[child - 1].column)
  }

  (to_x, to_y) = layout.hook(child, stop.column)
  x = between(from_x, to_x, ticks)
  y = between(from_y, to_y, ticks)
  draw_coat(edit frame, x, y, stop.coat, layout.look)
}

fn between(from: Size, to: Size, ticks: Int) -> Size {
  require 0 <= ticks < ticks_per_leg

  from + (to - from) * ticks / (ticks_per_leg - 1)
}

fn draw_spread(edit frame: Frame, round: Round) {
  require round.direction == :forward

  frame.put(1, cards_y, "Cards to hand out", bold)
  if not round.steps.is_empty() {
    frame.put(1, cards_y + 1, "So far {round.steps.map(step => "{step.coat}").join(" ")}", dim)
  }

  draw_table(edit frame, round.cards_left())
}

fn draw_returned_cards(edit frame: Frame, round: Round) {
  require round.direction == :backward

  frame.put(1, cards_y, "Cards taken back", bold)
  frame.put(1, cards_y + 1, "Last one first", dim)
  draw_table(edit frame, round.cards_taken_back())
}

fn draw_table(edit frame: Frame, places: [Coat?]) {
  for place, card in places {
    x = cards_x + place * card_pitch
    match card {
      some(coat) => draw_card(edit frame, x, cards_y, coat)
      none => draw_card_space(edit frame, x, cards_y)
    }
  }
}

// A backward round works out the same marks as a forward one, starting from the last.
fn pencil_marks(round: Round) -> List<PencilMark> {
  marks = List.filled_by(round.steps.size, at => {
    turn = if round.direction == :forward { at + 1 } else { round.puzzle.cards.size - at }
    PencilMark { child: round.steps[at].child, turn }
  })

  marks.sorted_by(mark => mark.turn)
}

fn status(app: App) -> Run {
  round = app.round
  if round.is_solved() {
    cheer = if round.direction == :forward { "Just like the picture!" } else { "Just as it began!" }
    next = what_is_next(
      app.group(),
      app.has_won_the_twelve(round.direction),
      app.has_won_the_twelve(:forward) and app.has_won_the_twelve(:backward),
    )
    return Run { text: "{cheer} {next}", style: success }
  }

  if round.turns_left() == 0 {
    loss = match round.direction {
      :forward => "That's every card, but it isn't the picture."
      :backward => "The table is full, but the closet isn't how it began."
    }

    return Run { text: "{loss} Undo, or restart.", style: warning }
  }

  if round.direction == :forward {
    return Run { text: "Press a card's number to give that coat to Ada.", style: dim }
  }

  var choices = List<Text>()
  for child in 0..round.closet.rows.size {
    if round.can_unpick(child) {
      choices.push("{family.initial(child)} for {family.name(child)}")
    }
  }

  Run { text: "Whose last coat goes back? Press {choices.join(", ")}.", style: dim }
}

table what_is_next(group: Group, solved_all_this_way: Bool, solved_all_both_ways: Bool) -> Str {
  :level(_) | _     | _    => "Press Enter for the next deal."
  :twelve   | _     | true => "That's every puzzle, both ways. Everyone is warm. Try n."
  :twelve   | true  | _    => "That's all of them. Tab for the other way, n for deals."
  :twelve   | false | _    => "Press Enter for the next puzzle."
}

fn draw_key_help(edit frame: Frame, direction: Direction) {
  draw_keys(edit frame, rows - 2, [("u", "undo"), ("y", "redo"), ("r", "restart"), ("h", "hint")])
  draw_keys(edit frame, rows - 1, [
    ("Tab", if direction == :forward { "backward" } else { "forward" }),
    ("←→", "puzzle"),
    ("n", "deals"),
    ("?", "rules"),
    ("q", "quit"),
  ])
}

fn draw_keys(edit frame: Frame, y: Size, keys: [(Str, Str)]) {
  frame.put(0, y, " ", plain)
  for (key, action) in keys {
    frame.append(key, bold)
    frame.append(" {action}  ", dim)
  }
}
