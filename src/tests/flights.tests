// The coat that moves after a step.
import ../view { flight_tick }
import ./helpers/game { Game }
import ./helpers/keys { right }
import ./helpers/screens { read_lines_with_coat }

test "a displaced coat is seen on its way to the next child" {
  var game = Game {}, lines_with_the_six = List<Int>()
  _ = game.press("6")
  game.session.send_keys("3")
  for _ in 0..20 {
    line = game.screen().lines().find_where(line => line.contains("▟█6█▙"))
    if line is some(y) { lines_with_the_six.push_unique(y) }
    game.session.advance(flight_tick)
  }

  expect lines_with_the_six == [8, 9, 10, 11] and game.app.flight is none
}

test "the moving coat is in every frame of a flight, and never turns back" {
  // These cards all differ, and the orders make families of four, five and seven.
  var game = Game {}
  _ = game.press(right.repeat(3))
  keys = each("8593614", "9865134", "9865431") + "uuuuuuu"
  for key in keys.chars {
    game.session.send_keys("{key}")
    var frame = game.frame(), path = List<Int>()
    while game.app.flight is some(flight) {
      lines = read_lines_with_coat(frame, flight.stops[flight.position().0].coat)
      expect lines.size == 1
      path += lines
      game.session.advance(flight_tick)
      frame = game.frame()
    }

    if key == 'u' { path.reverse() }
    expect path.is_sorted() and path.first() != path.last()
  }
}

// A panic in the view fails this too, since a Session doesn't catch it.
test "keys that interrupt a flight do the same as keys that wait for it" (choices: List<u8>) {
  var hurried = Game {}, patient = Game {}
  _ = hurried.screen()
  for choice in choices.first_items(25) {
    events = hurried.session.active_events()
    event = events[choice % events.size]
    if event is :key(:char('q'), _) { continue }
    hurried.session.send_event(event)
    hurried.session.advance(flight_tick)
    _ = hurried.screen()
    patient.session.send_event(event)
    _ = patient.press("")
  }

  expect hurried.press("") == patient.press("")
}
