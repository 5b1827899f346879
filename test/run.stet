// Types into the built program, PROGRAM, on a terminal of its own, and checks what it draws.
import exec
import file_details
import io
import net
import settings
import tasks
import extra/tui
import ./badge_files

const leave_full_screen = "\x1b[?1049l"

// Plays the program's output on `screen`, which is a terminal emulator, until that shows `text`.
fn wait_for(terminal: net.Conn, edit screen: tui.Pane, text: Str) {
  while not screen.frame(0).text().contains(text) {
    output = tasks.limit_waits(10s, () => terminal.next()) catch _ { none }
    _ = screen.push(output else panic("it didn't show {text}, but {screen.frame(0).text()}"))
  }
}

// Gives a game a home of its own, so that it can't reach a real player's badges.
fn on_terminal(home: Path) -> exec.Start {
  exec.Start {
    input: :terminal,
    output: :terminal,
    rows: 24,
    columns: 80,
    input_permit: exec.any_input(),
    settings: [exec.unset("XDG_STATE_HOME")],
    env: [exec.Variable { name: "HOME", value: home.display() }],
    overrides: exec.any_start(),
  }
}

fn start(home: Path) -> exec.Child {
  program = settings.program("PROGRAM") else panic("PROGRAM isn't set")
  :started(child) = exec.start(program, on_terminal(home)) else panic("it didn't start")
  child
}

fn play_and_quit(home: Path) {
  child = start(home)
  terminal = Exec.stream(child, :input) else panic("it has no terminal")
  var screen = tui.Pane.new(80, 24, 0)
  wait_for(terminal, edit screen, "First frost")
  terminal.add("63".bytes)
  wait_for(terminal, edit screen, "Just like the picture!")

  // Left goes round to the largest puzzle, which is then won in each direction.
  terminal.add("\x1b[Dh".bytes)
  wait_for(terminal, edit screen, "Hint: hand out the")
  terminal.add("7968263".bytes)
  wait_for(terminal, edit screen, "Just like the picture!")
  terminal.add("\tdcdbcaa".bytes)
  wait_for(terminal, edit screen, "Just as it began!")
  quit(child, terminal)
}

fn quit(child: exec.Child, terminal: net.Conn) {
  terminal.add("q".bytes)

  // Read to the end, since it can't end while the terminal's buffer is full.
  while tasks.limit_waits(10s, () => terminal.next()) is not none {}
  if not exec.wait_for_end(child) is :exited(0) { panic("it didn't end cleanly") }
}

// Wins the second puzzle backward, and is killed as soon as the badge shows.
fn play_and_kill(home: Path) {
  child = start(home)
  terminal = Exec.stream(child, :input) else panic("it has no terminal")
  var screen = tui.Pane.new(80, 24, 0)
  wait_for(terminal, edit screen, "2. Room on the rail")
  wait_for(terminal, edit screen, "◐○○○○○○○○○○●")
  terminal.add("\tABA".bytes)
  wait_for(terminal, edit screen, "◐◑○○○○○○○○○●")
  _ = take child  // This sends SIGKILL.
}

// Begins with every badge but that of deal 3000 backward, wins it, undoes and redoes every step,
// and then opens every Hard deal.
fn play_the_largest(home: Path) {
  last = badge_files.deal(3000, :backward)
  file: Path = "{home}/.local/state/hand-me-down/badges.json"
  io.save(file, badge_files.file_with_all_but(last))

  child = start(home)
  terminal = Exec.stream(child, :input) else panic("it has no terminal")
  var screen = tui.Pane.new(80, 24, 0)
  wait_for(terminal, edit screen, "●●●●●●●●●●●●")
  terminal.add("\tn3000\raacdcba".bytes)
  wait_for(terminal, edit screen, "Just as it began!")
  if not io.read_text(file).contains(last.json()) { panic("the last badge wasn't saved") }

  terminal.add("uuuuuuu".bytes)
  wait_for(terminal, edit screen, "Whose last coat goes back?")
  terminal.add("yyyyyyy".bytes)
  wait_for(terminal, edit screen, "Just as it began!")

  for number in 2001..=3000 {
    terminal.add("\x1b[C".bytes)
    wait_for(terminal, edit screen, "Deal {number}, Hard")
  }

  _ = take child
}

// Plays a whole game. Each turn has some keys, and a text that the screen then has to show.
fn play(home: Path, turns: [(Str, Str)]) {
  child = start(home)
  terminal = Exec.stream(child, :input) else panic("it has no terminal")
  var screen = tui.Pane.new(80, 24, 0)
  for (keys, text) in turns {
    terminal.add(keys.bytes)
    wait_for(terminal, edit screen, text)
  }

  quit(child, terminal)
}

// Wins the first puzzle, and then moves what's at `path` to `elsewhere` and leaves a link to it.
fn win_and_link(home: Path, path: Path, elsewhere: Path) {
  play(home, [("", "First frost"), ("63", "◐○○○○○○○○○○○")])
  io.rename(path, elsewhere)
  file_details.make_symlink(elsewhere, path)
}

fn play_with_linked_file(home: Path) {
  link: Path = "{home}/.local/state/hand-me-down/badges.json"
  file: Path = "{home}/badges.json"
  win_and_link(home, link, file)
  text = io.read_text(file)
  play(home, [
    ("", "The saved badges couldn't be read."),
    ("", "○○○○○○○○○○○○"),
    ("\tba", "This badge wasn't saved."),
  ])
  if not io.is_same_file(link, file) { panic("the link was replaced") }
  if io.read_text(file) != text { panic("it wrote outside its folder") }
}

fn play_with_linked_folder(home: Path) {
  win_and_link(home, "{home}/.local/state/hand-me-down", "{home}/elsewhere")
  play(home, [("", "2. Room on the rail"), ("582", "◐◐○○○○○○○○○○")])
  play(home, [("", "3. Cleo's turn"), ("", "◐◐○○○○○○○○○○")])
}

// The simulated disk can't hang in a rename, so strace makes each one take a minute here.
fn play_while_renames_hang(home: Path, key_to_end: Str) {
  program = settings.path("PROGRAM") else panic("PROGRAM isn't set")
  command: Command =
    "strace -f -o /dev/null -e inject=/^rename:delay_enter=60s {exec.any_argument(program)}"
  :started(child) = exec.start(command, on_terminal(home)) else panic("it didn't start")
  terminal = Exec.stream(child, :input) else panic("it has no terminal")
  var screen = tui.Pane.new(80, 24, 0)
  wait_for(terminal, edit screen, "First frost")
  terminal.add("63".bytes)
  wait_for(terminal, edit screen, "Ada gets 3, Ben 6. This badge wasn't saved.")
  wait_for(terminal, edit screen, "◐○○○○○○○○○○○")
  terminal.add("\r".bytes)
  wait_for(terminal, edit screen, "2. Room on the rail")
  terminal.add("582".bytes)
  wait_for(terminal, edit screen, "Ada gets 2, Ben 5. This badge wasn't saved.")
  wait_for(terminal, edit screen, "◐◐○○○○○○○○○○")

  terminal.add(key_to_end.bytes)
  var rest = List<u8>()
  while not rest.contains(leave_full_screen) {
    output = tasks.limit_waits(10s, () => terminal.next()) catch _ { none }
    rest.extend(output else panic("it didn't put the terminal back"))
  }

  _ = take child
}

fn main() {
  io.with_temp_folder(home => {
    play_and_quit(home)
    play_and_kill(home)

    child = start(home)
    terminal = Exec.stream(child, :input) else panic("it has no terminal")
    var screen = tui.Pane.new(80, 24, 0)
    wait_for(terminal, edit screen, "◐◑○○○○○○○○○●")
    if not io.exists("{home}/.local/state/hand-me-down/badges.json") { panic("it saved elsewhere") }
    _ = take child

    play_the_largest(home)
  })

  io.with_temp_folder(play_with_linked_file)
  io.with_temp_folder(play_with_linked_folder)

  _ = exec.output("strace -o /dev/null true", timeout: 10s) catch _ {
    skip_file = settings.path("SKIP_FILE") else panic("SKIP_FILE isn't set")
    return io.save(skip_file, "all but the hung rename passed, and that needs strace")
  }

  for key_to_end in ["q", "\x03"] {
    io.with_temp_folder(home => play_while_renames_hang(home, key_to_end))
  }
}
