part of app

// Undoing some steps, and then redoing as many, gives back the whole round, even the steps that
// were already waiting. The table and the pencil marks are worked out from the round.
pub fn redo_reverses_undo(edit app: App, count: Size) {
  require count <= app.round.steps.size
  claim terminates
  claim app.round == old app.round

  if count == 0 { return }
  spec later = app.round
  spec step = later.steps[later.steps.size - 1]
  app.undo()

  // The undone step is allowed, and leads to the closet that it did before.
  spec rows = app.round.closet.rows
  prove if later.direction == :forward {
    has_card(app.round, step.coat)
      and grown_row(rows, step.coat) == step.child
      and handed_down(rows, step.coat) == later.closet.rows
  } else {
    can_give_back(app.round, step.child)
      and returned_coat(rows, step.child) == step.coat
      and taken_back(rows, step.child) == later.closet.rows
  }

  redo_reverses_undo(edit app, count - 1)
  app.redo()
}
