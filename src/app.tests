test "each puzzle keeps a round of its own for each direction" {
  var app = App.new(), left = List<Round>()
  for _ in 0..2 {
    for _ in puzzles.twelve {
      expect app.round.steps.is_empty()
      app.hand_out(app.round.puzzle.cards[0])
      if app.round.steps.is_empty() { app.unpick(app.round.closet.rows.size - 1) }
      expect app.round.steps.size == 1
      left.push(app.round)
      app.go_to_neighbor(1)
    }

    app.turn_around()
  }

  for at, round in left {
    if at == puzzles.twelve.size { app.turn_around() }
    expect app.round == round
    app.go_to_neighbor(1)
  }
}

test "a lost round earns no badge, and a won one earns only its own, for good" {
  var app = App.new()
  for coat in [3, 6] { app.hand_out(coat) }
  expect app.round.turns_left() == 0 and app.badges.is_empty()

  app.restart()
  for coat in [6, 3] { app.hand_out(coat) }
  app.undo()
  app.restart()
  app.turn_around()
  app.go_to_neighbor(1)
  expect app.badges.keys() == [Challenge { index: 0, direction: :forward }]
}

test "a game opens going forward, at the first puzzle with no forward badge" {
  all_forward: List<Challenge> =
    List.filled_by(12, index => Challenge { index, direction: :forward })
  (badges, first) = each(
    (all_forward[..0] + [Challenge { index: 0, direction: :backward }], 0),
    (all_forward[..2] + all_forward[3..], 2),
    (copy all_forward[..11], 11),
    (copy all_forward[1..], 0),
    (all_forward, 0),
  )
  app = App.new(Set.of(badges))
  expect app.playing.index == first and app.round.direction == :forward
  expect app.round.steps.is_empty() and app.badges == Set.of(badges) and app.message == ""
}
