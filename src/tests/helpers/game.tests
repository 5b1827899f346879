// A helper for tests that runs the view with no terminal and no disk.
import extra/term_ui as ui
import extra/tui { Frame }
import ../../app { App }
import ../../catalog { Challenge }
import ../../round { Direction }
import ../../view
import ./screens { Seen, SeenPage, read_message, read_page, read_screen }

pub data Game { app: App = App.new(), session: ui.Session = ui.Session.new((80, 24)) }

pub fn Game.frame(edit self) -> Frame {
  edit app = @app
  @session.render((edit provider) => with ui.View = edit provider { view.show(edit app) })
}

pub fn Game.screen(edit self) -> Text { @frame().text() }

// Returns the text on the screen after these keys, once the coats have stopped moving.
pub fn Game.press(edit self, keys: Str) -> Text {
  @session.send_keys(keys, uses_alt: false)
  loop {
    screen = @screen()
    wait = @session.next_timeout() else return screen
    @session.advance(wait)
  }
}

// Ends the flight, and returns its last frame. The others aren't drawn, to save time.
pub fn Game.land(edit self) -> Frame {
  loop {
    var next = copy @app.flight else panic("a coat is in the air")
    next.advance()
    if next.has_landed() { break }
    @app.advance_flight()
  }

  last = @frame()
  @app.advance_flight()
  last
}

// What a new game shows after these keys. The four functions below each read it in their own way.
fn frame_after(keys: Str) -> Frame {
  var game = Game {}
  _ = game.press(keys)
  game.frame()
}

pub fn screen_after(keys: Str) -> Text { frame_after(keys).text() }

pub fn seen_after(keys: Str) -> Seen { read_screen(frame_after(keys)) }

pub fn page_after(keys: Str) -> SeenPage? { read_page(frame_after(keys)) }

pub fn message_after(keys: Str) -> Text { read_message(frame_after(keys)) }

// The badges for both directions, of this many from the start of the catalog.
pub fn badges_up_to(count: Size) -> List<Challenge> {
  Direction.all.flat_map(direction => List.filled_by(count, index => Challenge {
    index,
    direction,
  }))
}
