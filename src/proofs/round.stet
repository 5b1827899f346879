part of round

// Undo puts the whole round back as it was, after a step in either direction.
pub fn undo_reverses_a_step(round: Round, coat: Coat, child: Child) -> Bool {
  claim result

  var played = copy round
  moved = if round.direction == :forward { played.hand_out(coat) } else { played.unpick(child) }
  if moved { _ = played.undo() }
  played == round
}

proof fn handing_out_keeps_tidy(start: [[Coat]], steps: [Step]) {
  require is_tidy(start)
  claim is_tidy(after_handing_out(start, steps))

  if steps.last() is some(last) {
    handing_out_keeps_tidy(start, steps[..steps.size - 1])
    handing_down_keeps_tidy(after_handing_out(start, steps[..steps.size - 1]), last.coat)
  }
}
