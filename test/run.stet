// Types into the built program, PROGRAM, on a terminal of its own, and checks what it draws.
import exec
import file_details
import io
import net
import settings
import tasks
import extra/tui
import ./badge_files

// Each scene has an empty home of its own, so none depends on another.
fn main() {
  io.with_temp_folder(badges_outlast_a_quit_and_a_kill)
  io.with_temp_folder(the_largest_file_and_deals_work)
  io.with_temp_folder(a_link_out_of_the_folder_is_refused)
  io.with_temp_folder(a_link_within_the_folder_works)
  io.with_temp_folder(a_linked_folder_works)

  _ = exec.output("strace -o /dev/null true", timeout: 10s) catch _ {
    skip_file = settings.path("SKIP_FILE") else panic("SKIP_FILE isn't set")
    return io.save(skip_file, "all but the hung rename passed, and that needs strace")
  }

  for key_to_end in ["q", "\x03"] {
    io.with_temp_folder(home => play_goes_on_while_renames_hang(home, key_to_end))
  }
}

fn badges_outlast_a_quit_and_a_kill(home: Path) {
  play_and_quit(home, [
    ("", "First frost"),
    ("63", "Just like the picture!"),
    // Left goes round to the largest puzzle, which is then won in each direction.
    ("\x1b[Dh", "Hint: hand out the"),
    ("7968263", "Just like the picture!"),
    ("\tdcdbcaa", "Just as it began!"),
  ])

  // This game is killed as soon as its new badge shows.
  play_and_kill(home, [
    ("", "2. Room on the rail"),
    ("", "◐○○○○○○○○○○●"),
    ("\tABA", "◐◑○○○○○○○○○●"),
  ])
  play_and_kill(home, [("", "◐◑○○○○○○○○○●")])
  if not io.exists(file_in(home)) { panic("it saved elsewhere") }
}

// Wins the only badge that the file lacks, undoes and redoes every step, and opens every Hard deal.
fn the_largest_file_and_deals_work(home: Path) {
  last = badge_files.deal(3000, :backward)
  io.make_folders(folder_in(home))
  io.save(file_in(home), badge_files.file_with_all_but(last))

  var game = Game.start(home)
  game.play([("", "●●●●●●●●●●●●"), ("\tn3000\raacdcba", "Just as it began!")])
  if not io.read_text(file_in(home)).contains(last.json()) { panic("the last badge wasn't saved") }

  game.play([("uuuuuuu", "Whose last coat goes back?"), ("yyyyyyy", "Just as it began!")])
  for number in 2001..=3000 { game.play([("\x1b[C", "Deal {number}, Hard")]) }
  game.kill()
}

fn a_link_out_of_the_folder_is_refused(home: Path) {
  elsewhere: Path = "{home}/badges.json"
  win_and_link(home, file_in(home), elsewhere)
  text = io.read_text(elsewhere)
  play_and_quit(home, [
    ("", "The saved badges couldn't be read."),
    ("", "○○○○○○○○○○○○"),
    ("\tba", "This badge wasn't saved."),
  ])
  if not io.is_same_file(file_in(home), elsewhere) { panic("the link was replaced") }
  if io.read_text(elsewhere) != text { panic("it wrote outside its folder") }
}

fn a_link_within_the_folder_works(home: Path) {
  play_and_quit(home, [("", "First frost"), ("63", "◐○○○○○○○○○○○")])
  io.rename(file_in(home), "{folder_in(home)}/kept.json")
  file_details.make_symlink_below(
    io.Folder.open_to_edit(folder_in(home)),
    "badges.json",
    "kept.json",
  )

  var game = Game.start(home)
  game.play([("", "2. Room on the rail"), ("582", "◐◐○○○○○○○○○○"), ("", "Ada gets 2, Ben 5.")])
  if game.shows("wasn't saved") { panic("it warned") }
  game.quit()

  if file_details.link_target(file_in(home)) != "kept.json" { panic("the link was changed") }
  play_and_quit(home, [("", "3. Cleo's turn"), ("", "◐◐○○○○○○○○○○")])
}

fn a_linked_folder_works(home: Path) {
  win_and_link(home, folder_in(home), "{home}/elsewhere")
  play_and_quit(home, [("", "2. Room on the rail"), ("582", "◐◐○○○○○○○○○○")])
  play_and_quit(home, [("", "3. Cleo's turn"), ("", "◐◐○○○○○○○○○○")])
}

// The simulated disk can't hang in a rename, so strace makes each one take a minute here.
fn play_goes_on_while_renames_hang(home: Path, key_to_end: Str) {
  program = settings.path("PROGRAM") else panic("PROGRAM isn't set")
  command: Command =
    "strace -f -o /dev/null -e inject=/^rename:delay_enter=60s {exec.any_argument(program)}"
  var game = Game.start_by(command, home)
  game.play([
    ("", "First frost"),
    ("63", "Ada gets 3, Ben 6. This badge wasn't saved."),
    ("", "◐○○○○○○○○○○○"),
    ("\r", "2. Room on the rail"),
    ("582", "Ada gets 2, Ben 5. This badge wasn't saved."),
    ("", "◐◐○○○○○○○○○○"),
  ])

  // The process can't end until its rename does.
  game.leave_full_screen(key_to_end)
  game.kill()
}

// The rest of this file is what the scenes share.

fn folder_in(home: Path) -> Path { "{home}/.local/state/hand-me-down" }

fn file_in(home: Path) -> Path { "{folder_in(home)}/badges.json" }

// Wins the first puzzle, and then moves what's at `path` to `elsewhere` and leaves a link to it.
fn win_and_link(home: Path, path: Path, elsewhere: Path) {
  play_and_quit(home, [("", "First frost"), ("63", "◐○○○○○○○○○○○")])
  io.rename(path, elsewhere)
  file_details.make_symlink(elsewhere, path)
}

fn play_and_quit(home: Path, turns: [(Str, Str)]) {
  var game = Game.start(home)
  game.play(turns)
  game.quit()
}

fn play_and_kill(home: Path, turns: [(Str, Str)]) {
  var game = Game.start(home)
  game.play(turns)
  game.kill()
}

// A running game, its terminal, and an emulator that shows what it has drawn there.
type Game { child: exec.Child, terminal: net.ConnId, screen: tui.Pane = tui.Pane.new(80, 24, 0) }

fn Game.start(home: Path) -> Game {
  Game.start_by(settings.program("PROGRAM") else panic("PROGRAM isn't set"), home)
}

// The game gets `home` as its own, so that it can't reach a real player's badges.
fn Game.start_by(command: Command, home: Path) -> Game {
  options = exec.Start {
    input: :terminal,
    output: :terminal,
    rows: 24,
    columns: 80,
    input_permit: exec.any_input(),
    settings: [exec.unset("XDG_STATE_HOME")],
    env: [exec.Variable { name: "HOME", value: home.display() }],
    overrides: exec.any_start(),
  }

  :started(child) = exec.start(command, options) else panic("it didn't start")
  terminal = Exec.stream(child, :input) else panic("it has no terminal")
  Game { child, terminal }
}

// Each turn has some keys, and a text that the screen then has to show.
fn Game.play(edit self, turns: [(Str, Str)]) {
  for (keys, text) in turns {
    @terminal.add(keys.bytes)
    while not @shows(text) {
      output = @next_output() catch _ { none }
      _ = @screen.push(output else panic("it didn't show {text}, but {@screen.frame(0).text()}"))
    }
  }
}

fn Game.shows(self, text: Str) -> Bool { @screen.frame(0).text().contains(text) }

// Returns none once the game has ended, and fails if it's silent for too long.
fn Game.next_output(self) -> List<u8>? { tasks.limit_waits(10s, () => @terminal.next()) }

// Presses a key, and waits until the game has put the terminal back.
fn Game.leave_full_screen(self, key: Str) {
  back_to_normal_screen = "\x1b[?1049l"
  @terminal.add(key.bytes)
  var rest = List<u8>()
  while not rest.contains(back_to_normal_screen) {
    output = @next_output() catch _ { none }
    rest.extend(output else panic("it didn't put the terminal back"))
  }
}

fn Game.quit(take self) {
  @terminal.add("q".bytes)

  // Read to the end, since it can't end while the terminal's buffer is full.
  while @next_output() is not none {}
  if not exec.wait_for_end(@child) is :exited(0) { panic("it didn't end cleanly") }
}

// Dropping the child sends SIGKILL.
fn Game.kill(take self) { _ = take @child }
