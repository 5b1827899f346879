// A helper for tests that start the real main on a simulated machine, whose games share a home.
// Time is simulated there, so waiting costs nothing.
import extra/tui { Frame }
import server/scenarios { HostProcess, start_command, wait }
import ../../main
import ./screens { read_hinted_key, read_message, read_page, read_screen }

pub const home = "/home/pat"
pub const file = "/home/pat/.local/state/hand-me-down/badges.json"

// A game on a good disk has loaded its badges by this time.
pub const time_to_open = 1s

// README.md gives a load or a save two seconds. Just after that, the game has given up on it.
pub const disk_limit = 2s
pub const time_to_give_up = disk_limit + 200ms

// A moving coat never stays in one place for this long.
const time_at_rest = 600ms

pub fn at_home(scene: fn()) {
  scenarios.run(main.main, autostart: false, settings: ["HOME={home}"], scene)
}

// A running game, and the terminal that shows it.
pub type Window {
  pub readonly process: HostProcess,
  pane: tui.Pane = tui.Pane.new(80, 24, 0),
  bytes_shown: Size = 0,
}

pub fn Window.open() -> Window { Window { process: start_command("", has_terminal: true) } }

// Types these keys, and doesn't wait.
pub fn Window.send(self, keys: Str) { @process.type_text(keys) }

// Returns the screen as it is at this moment.
pub fn Window.frame(edit self) -> Frame {
  output = @process.terminal_output()
  _ = @pane.push(output.bytes[@bytes_shown..])
  @bytes_shown = output.size
  @pane.frame(0)
}

// Returns the screen after these keys, once the coats have stopped moving. This doesn't outlast a
// slow disk, for which a test has to wait `time_to_give_up` itself.
pub fn Window.press(edit self, keys: Str) -> Frame {
  @send(keys)
  loop {
    bytes_drawn = @process.terminal_output().size
    wait(time_at_rest)
    if @process.terminal_output().size == bytes_drawn { return @frame() }
  }
}

// Does as the hints say until there are no more, and returns the screen from after the last step.
pub fn Window.follow_hints(edit self) -> Frame {
  var frame = @press("")
  while not frame.text().contains("Just ") {
    key = read_hinted_key(@press("h")) else panic("there's no hint")
    frame = @press(key)
  }

  frame
}

pub fn Window.quit(self) {
  @send("q")
  expect @process.wait_for_exit(1s) == 0
}

pub type Ending = quit | ctrl_c | closed_terminal | terminated | killed

pub fn Window.end(self, ending: Ending) {
  match ending {
    :quit => @quit()
    :ctrl_c => @send("\x03")
    :closed_terminal => @process.signal(:hup)
    :terminated => @process.signal(:term)
    :killed => @process.signal(:kill)
  }

  expect @process.wait_for_exit(1s) is not none
}

// Plays a game of its own, and returns the screen from just before it quits.
pub fn play(keys: Str) -> Frame {
  var window = Window.open()
  frame = window.press(keys)
  window.quit()
  frame
}

// The title and the badges.
pub fn heading(frame: Frame) -> (Text, Text) {
  seen = read_screen(frame)
  (seen.title, seen.badges)
}

pub fn warns(frame: Frame) -> Bool { read_message(frame).ends_with("This badge wasn't saved.") }

// How many are won forward and backward, on each line of the page that n opens.
pub fn counts(frame: Frame) -> List<(Int, Int)> {
  page = read_page(frame) else panic("the page isn't open")
  page.lines.map(((_, forward, backward)) => (forward, backward))
}
