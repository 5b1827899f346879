// These tests start the real main many times on a simulated machine, whose games share a home.
import extra/tui { Frame }
import server/scenarios { HostProcess, start_command, wait }
import ./main
import ./screens { read_message, read_screen }

fn at_home(scene: fn()) {
  scenarios.run(main.main, autostart: false, settings: ["HOME=/home/pat"], scene)
}

// A running game, and the terminal that shows it.
type Window {
  process: HostProcess,
  pane: tui.Pane = tui.Pane.new(80, 24, 0),
  bytes_shown: Size = 0,
}

fn Window.open() -> Window { Window { process: start_command("", has_terminal: true) } }

// Returns the screen after these keys, once the coats have stopped moving.
fn Window.press(edit self, keys: Str) -> Frame {
  @process.type_text(keys)
  wait(2s)
  output = @process.terminal_output()
  _ = @pane.push(output.bytes[@bytes_shown..])
  @bytes_shown = output.size
  @pane.frame(0)
}

fn Window.quit(self) {
  @process.type_text("q")
  expect @process.wait_for_exit(1s) == 0
}

// Plays a game of its own, and returns the screen from just before it quits.
fn play(keys: Str) -> Frame {
  var window = Window.open()
  frame = window.press(keys)
  window.quit()
  frame
}

fn heading(frame: Frame) -> (Text, Text) {
  seen = read_screen(frame)
  (seen.title, seen.badges)
}

test "a badge outlasts a quit, and its round doesn't" with scenarios {
  at_home(() => {
    fresh = play("")
    _ = play("63")
    expect heading(play("")) == ("2. Room on the rail", "◐○○○○○○○○○○○")
    expect play("\x1b[D").text() == fresh.text().replace("○".repeat(12), "◐○○○○○○○○○○○")
    expect read_message(fresh) == ""
  })
}
