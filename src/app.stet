// The state of the game, what the player can do to it, and the message that says what came of that.
// view.stet chooses the keys, and two of the messages here rely on Tab turning the puzzle around.
part proofs/app

import ./catalog { Challenge, Group }
import ./chooser { Chooser }
import ./closet {
  Child, Coat, grown_row, handed_down, is_corner, max_children, returned_coat, taken_back,
}
import ./deals
import ./family
import ./flight { Flight, Way }
import ./hints
import ./puzzles
import ./round { Direction, Round, Step, a_win_uses_the_whole_spread, coats_of }

pub type App {
  pub readonly playing: Challenge,
  pub readonly round: Round,
  // The rounds that the player has left, so that looking at another loses nothing.
  set_aside: Map<Challenge, Round> = Map(),
  // Every challenge that has been won, in this game or an earlier one.
  badges: Set<Challenge>,
  // Every win tries to save all of these.
  pub readonly won_this_game: Set<Challenge> = Set(),
  // The badge of a round that has just been won, until it's taken to be saved.
  badge_to_save: Challenge? = none,
  // What came of the last key.
  pub readonly message: Text = "",
  // The last step, until it has been shown.
  pub readonly flight: Flight? = none,
  pub readonly is_showing_rules: Bool = false,
  // The page for choosing what to play, while it's open.
  pub readonly chooser: Chooser? = none,
}
  // Each round is kept under its own challenge.
  claim is_round_of(@round, @playing)
  claim every challenge, round in @set_aside { is_round_of(round, challenge) }
  claim if @flight is some(flight) { not flight.has_landed() }
  // Only a step, an undo, a redo or a restart changes a round, and then only the one being played.
  claim every method { keeps_other_rounds(old self, self) }
  claim every method except [hand_out, unpick, try_move, undo, redo, restart] {
    @round_of(old @playing) == old @round
  }
  claim every method except [go_to_neighbor, choose, open_deal, open_group, turn_around, go_to] {
    @playing == old @playing
  }
  // A won round has its badge. A badge is never lost, and the only one that can be gained is that
  // of the round being played, once it's won.
  claim if @round.is_solved() { @badges.has(@playing) }
  claim every challenge, round in @set_aside { not round.is_solved() or @badges.has(challenge) }
  claim every method {
    every badge: Challenge {
      @has_badge(badge)
        == ((old self).has_badge(badge) or (badge == @playing and @round.is_solved()))
    }
  }
  // Only a badge that has been won is saved, and none that this game has given is ever left out.
  claim every badge in @won_this_game { @badges.has(badge) }
  claim if @badge_to_save is some(badge) { @won_this_game.has(badge) }
  claim every method {
    every badge: Challenge {
      if (old @won_this_game).has(badge) or (@badges.has(badge) and not (old @badges).has(badge)) {
        @won_this_game.has(badge)
      }
    }
  }

// Begins with the badges of earlier games, going forward at the first puzzle that has yet to be won
// that way, or else at the first of all.
pub fn App.new(take badges: Set<Challenge> = Set()) -> App {
  claim every badge: Challenge { result.has_badge(badge) == (old badges).has(badge) }
  claim is_untouched(result.round) and result.set_aside.is_empty()
  claim result.playing.index < puzzles.twelve.size and result.playing.direction == :forward
  claim every index in 0..result.playing.index {
    result.has_badge(Challenge { index, direction: :forward })
  }

  claim if result.has_badge(result.playing) {
    result.playing.index == 0 and result.has_won_the_twelve(:forward)
  }

  playing = first_to_play(badges, :twelve, :forward)
  App { playing, round: new_round(playing), badges }
}

fn first_to_play(badges: Set<Challenge>, group: Group, direction: Direction) -> Challenge {
  for index in group.first()..group.end() {
    challenge = Challenge { index, direction }
    if not badges.has(challenge) { return challenge }
  }

  Challenge { index: group.first(), direction }
}

fn new_round(challenge: Challenge) -> Round {
  // No badge is given just for looking at a puzzle.
  claim not result.is_solved()

  round = Round(catalog.puzzle(challenge.index), challenge.direction)
  proof if round.is_solved() { a_win_uses_the_whole_spread(round) }
  round
}

pub fn App.has_badge(self, challenge: Challenge) -> Bool { @badges.has(challenge) }

pub fn App.has_won_the_twelve(self, direction: Direction) -> Bool {
  claim result
    == every index in 0..puzzles.twelve.size { @badges.has(Challenge { index, direction }) }

  for index in 0..puzzles.twelve.size {
    if not @has_badge(Challenge { index, direction }) { return false }
  }

  true
}

pub fn App.count_badges(self, group: Group, direction: Direction) -> Int {
  claim result == range_list(group.first(), group.end())
    .count(index => @badges.has(Challenge { index, direction }))

  var count = 0
  for index in group.first()..group.end() {
    if @has_badge(Challenge { index, direction }) { count += 1 }
  }

  count
}

// A step that the player asks for, which the rules may refuse.
type Move = hand_out(Coat) | unpick(Child)

pub fn App.hand_out(edit self, coat: Coat) {
  spec before = old @round
  claim @round.undone == before.undone
  claim if before.direction == :forward and has_card(before, coat) {
    coats_of(@round.steps) == coats_of(before.steps) + [coat]
  } else {
    @round == before
  }

  claim if @round != before and @round.is_solved() { @badge_to_save == @playing }

  if not @try_move(:hand_out(coat)) { @message = why_refused(:hand_out(coat), @round) }
}

pub fn App.unpick(edit self, child: Child) {
  require child < max_children

  spec before = old @round
  claim @round.undone == before.undone
  claim if before.direction == :backward and can_give_back(before, child) {
    @round.steps == before.steps + [Step { coat: returned_coat(before.closet.rows, child), child }]
  } else {
    @round == before
  }

  claim if @round != before and @round.is_solved() { @badge_to_save == @playing }

  if not @try_move(:unpick(child)) { @message = why_refused(:unpick(child), @round) }
}

// Every step is taken here, whether it's new or redone. If the rules refuse it, this changes
// nothing and returns false.
fn App.try_move(edit self, move: Move) -> Bool {
  is_taken = match move {
    :hand_out(coat) => @round.direction == :forward and @round.hand_out(coat)
    :unpick(child) => @round.direction == :backward and @round.unpick(child)
  }

  if not is_taken { return false }
  if @round.is_solved() {
    @badges.add(@playing)
    @won_this_game.add(@playing)
    @badge_to_save = @playing
  }

  @show(flight_of_last_step(@round, if @round.direction == :forward { :down } else { :up }))
  true
}

fn why_refused(move: Move, round: Round) -> Text {
  require if move is :unpick(child) { child < max_children and not round.can_unpick(child) }

  match move {
    :hand_out(_) if round.direction == :backward =>
      "Going backward, you choose a child. Press Tab to hand out cards."
    :hand_out(coat) => "There's no {coat} on the table."
    :unpick(_) if round.direction == :forward =>
      "New coats always go to Ada. Press Tab to unpick the picture."
    :unpick(_) if round.turns_left() == 0 => "There's no room on the table for another card."
    :unpick(child) if child >= round.closet.rows.size => "{family.name(child)} has no coats."
    :unpick(child) => "{family.name(child)} can't have fewer coats than {family.name(child + 1)}."
  }
}

pub fn App.take_badge_to_save(edit self) -> Challenge? { @badge_to_save.take() }

// This follows the account of the winning step.
pub fn App.report_unsaved_badge(edit self) { @message.add(" This badge wasn't saved.") }

pub fn App.report_unreadable_badges(edit self) { @message = "The saved badges couldn't be read." }

pub fn App.report_slow_disk(edit self) {
  @message = "The disk is slow. Start the game again to see your saved badges."
}

pub fn App.undo(edit self) {
  claim @round.steps == (old @round.steps)[..max((old @round.steps).size - 1, 0)]
  claim @round.undone == old @round.undone + (old @round.steps).last_items(1)

  if @round.steps.is_empty() {
    @message = "There's nothing to undo."
    return
  }

  @show(flight_of_last_step(@round, if @round.direction == :forward { :up } else { :down }))
  _ = @round.undo()
}

// A step that's refused is forgotten, or it would hold up those behind it.
pub fn App.redo(edit self) {
  spec before = old @round
  spec rows = before.closet.rows
  claim @round.undone == before.undone[..max(before.undone.size - 1, 0)]
  claim match (before.undone.last(), before.direction) {
    (some(Step { coat, .. }), :forward) if has_card(before, coat) => @round.closet.rows
        == handed_down(rows, coat)
      and @round.steps == before.steps + [Step { coat, child: grown_row(rows, coat) }]
    (some(Step { child, .. }), :backward) if can_give_back(before, child) => @round.closet.rows
        == taken_back(rows, child)
      and @round.steps == before.steps + [Step { coat: returned_coat(rows, child), child }]
    else => @round.steps == before.steps and @round.closet == before.closet
  }

  claim if @round.steps != before.steps and @round.is_solved() { @badge_to_save == @playing }

  step = @round.pop_undone() else {
    @message = "There's nothing to redo."
    return
  }

  move: Move = if @round.direction == :forward { :hand_out(step.coat) } else { :unpick(step.child) }
  if not @try_move(move) {
    @message = "{why_refused(move, @round)} That step is skipped."
  }
}

fn App.show(edit self, take flight: Flight) {
  require not flight.has_landed()

  @message = flight.summary()
  @flight = flight
}

pub fn App.advance_flight(edit self) {
  edit flight = @flight else return
  flight.advance()
  if flight.has_landed() { @flight = none }
}

fn flight_of_last_step(round: Round, way: Way) -> Flight {
  require not round.steps.is_empty()

  step = round.steps[round.steps.size - 1]
  if round.direction == :backward {
    return Flight(round.closet, step.coat, round.turns_left(), way)
  }

  var earlier = copy round
  _ = earlier.undo()
  card_place = round.puzzle.cards.count(card => card < step.coat) + earlier.times_used(step.coat)
  Flight(earlier.closet, step.coat, card_place, way)
}

pub fn App.restart(edit self) {
  claim is_untouched(@round)

  @round = new_round(@playing)
  @message = ""
  @flight = none
}

pub fn App.ask_for_hint(edit self) {
  claim if @round.is_solved() {
    @message == "You don't need a hint. It's done!"
  } else if not hints.can_be_won(@round) {
    @message == "Hint: there's no way from here. Undo a step, and ask again."
  } else if @round.direction == :forward {
    any coat: Coat {
      hints.is_good_card(@round, coat) and @message == card_hint(coat)
    }
  } else {
    any child in 0..max_children {
      hints.is_good_child(@round, child) and @message == child_hint(child)
    }
  }

  @message = match hints.next_step(@round) {
    some(step) if @round.direction == :forward => card_hint(step.coat)
    some(step) => child_hint(step.child)
    none if @round.is_solved() => "You don't need a hint. It's done!"
    none => "Hint: there's no way from here. Undo a step, and ask again."
  }
}

fn card_hint(coat: Coat) -> Text { "Hint: hand out the {coat} next." }

fn child_hint(child: Child) -> Text {
  require child < max_children

  "Hint: take back {family.name(child)}'s last coat."
}

pub fn App.open_rules(edit self) { @is_showing_rules = true }

pub fn App.close_rules(edit self) { @is_showing_rules = false }

pub fn App.open_chooser(edit self) { @chooser = Chooser(@group()) }

pub fn App.close_chooser(edit self) { @chooser = none }

pub fn App.edit_chooser(edit self, change: fn(edit Chooser)) {
  if edit @chooser is some(page) { change(edit page) }
}

// Opens what the page has chosen. The page stays open if it refuses the number that was typed.
pub fn App.choose(edit self) {
  claim @playing.direction == old @playing.direction

  edit page = @chooser else return
  choice = page.submit() else return
  @close_chooser()
  match choice {
    :group(group) => @open_group(group)
    :deal(number) => @open_deal(number)
  }
}

pub fn App.group(self) -> Group { catalog.group_of(@playing.index) }

// Goes to the next or the previous puzzle or deal of the group, whose first follows its last.
pub fn App.go_to_neighbor(edit self, offset: Int) {
  require offset == 1 or offset == -1

  spec before = (old self).group()
  claim @group() == before
  claim (@playing.index - old @playing.index - offset).floor_mod(before.size()) == 0
  claim @playing.direction == old @playing.direction

  group = @group()
  place = (@playing.index - group.first() + offset).floor_mod(group.size())
  @go_to(Challenge { ..@playing, index: group.first() + place })
}

pub fn App.open_deal(edit self, number: deals.Number) {
  claim catalog.deal_at(@playing.index) == number and @playing.direction == old @playing.direction

  @go_to(Challenge { ..@playing, index: catalog.index_of_deal(number) })
}

// Opens the group's first that has yet to be won in this direction, or else its first of all.
fn App.open_group(edit self, group: Group) {
  claim @group() == group and @playing.direction == old @playing.direction
  claim every index in group.first()..@playing.index { @has_badge(Challenge { ..@playing, index }) }

  claim if @has_badge(@playing) {
    @playing.index == group.first()
      and every index in group.first()..group.end() { @has_badge(Challenge { ..@playing, index }) }
  }

  @go_to(first_to_play(@badges, group, @playing.direction))
}

pub fn App.turn_around(edit self) {
  claim @playing.index == old @playing.index and @playing.direction != old @playing.direction

  direction: Direction = if @playing.direction == :forward { :backward } else { :forward }
  @go_to(Challenge { ..@playing, direction })
}

fn App.go_to(edit self, challenge: Challenge) {
  claim @playing == challenge

  @set_aside[@playing] = @round
  @round = @set_aside.swap_remove(challenge) else new_round(challenge)
  @playing = challenge
  @message = ""
  @flight = none
}

// The rest of this file defines the words that claims use.

spec fn has_card(round: Round, coat: Coat) -> Bool {
  round.times_used(coat) < round.puzzle.cards.count_of(coat)
}

spec fn can_give_back(round: Round, child: Child) -> Bool {
  round.turns_left() > 0 and is_corner(round.closet.rows, child)
}

spec fn is_untouched(round: Round) -> Bool { round.steps.is_empty() and round.undone.is_empty() }

spec fn is_round_of(round: Round, challenge: Challenge) -> Bool {
  round.puzzle == catalog.puzzle(challenge.index) and round.direction == challenge.direction
}

// The round that's kept for this challenge, or none if the player hasn't been there.
spec fn App.round_of(self, challenge: Challenge) -> Round? {
  if challenge == @playing { return @round }
  @set_aside.get(challenge)
}

spec fn keeps_other_rounds(before: App, after: App) -> Bool {
  every challenge: Challenge {
    challenge == before.playing
      or is_as_it_stood(before.round_of(challenge), after.round_of(challenge))
  }
}

// A round that hadn't been begun can only be at its beginning.
spec fn is_as_it_stood(before: Round?, after: Round?) -> Bool {
  match (before, after) {
    (none, some(round)) => is_untouched(round)
    else => after == before
  }
}
