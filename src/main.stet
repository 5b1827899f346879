// hand-me-down
//
// Runs the game on the terminal until the player quits.
must only panic explicitly

import cli
import cores
import io
import screen_io { ScreenIo }
import terminal
import extra/term_ui as ui
import server/mailbox
import ./app { App }
import ./catalog { Challenge }
import ./saved_badges
import ./view

// A number card puzzle, in which each new coat bumps an old one down the family.
data Options is cli.Cli {}

// How long the program has to finish after a signal such as SIGTERM.
const time_to_stop = 5s

// Badges come in only at the start, and go out only at a win.
claim never uses App.new except [open_game]
claim never uses saved_badges.add except [save_any_win]
claim never uses saved_badges.Writer except [saved_badges.add, saved_badges.beside_writer]

fn open_game() -> App {
  claim every badge: Challenge {
    result.has_badge(badge) == any saved_badges.load returned saved { saved.has(badge) }
  }

  // A player who's told that the file is at fault may delete it.
  claim result.message
    == if saved_badges.load returned _ {
      ""
    } else if saved_badges.load failed cores.Interrupted(_) {
      "The disk is slow. Start the game again to see your saved badges."
    } else {
      "The saved badges couldn't be read."
    }

  badges = saved_badges.load() catch e {
    var app = App.new()
    if e is cores.Interrupted(_) { app.report_slow_disk() } else { app.report_unreadable_badges() }
    return app
  }

  App.new(badges)
}

// This runs before the win is drawn or another key is read, so a badge that shows without a warning
// is already on the disk.
fn save_any_win(edit app: App) {
  claim before saved_badges.add(_, won) {
    identical(won, (old app).won_this_game) and every badge in won { (old app).has_badge(badge) }
  }

  badge = app.take_badge_to_save() else return
  saved_badges.add(badge, app.won_this_game) catch _ { app.report_unsaved_badge() }
}

// Runs the view until it ends, and returns the exit code.
fn play(opening: App) -> u8 {
  // No key uses Alt, so a move made just after Esc is read as itself.
  options = ui.Options { uses_mouse: false, uses_alt: false }
  var app = copy opening
  ending = ui.run(edit app, options, (edit draft, edit provider) => with ui.View = edit provider {
    view.show(edit draft)
    save_any_win(edit draft)
  })

  match ending {
    :quit => 0
    :interrupted => 130  // as a shell reports Ctrl-C
  }
}

// Takes over the terminal, plays the game, and then puts the terminal back.
fn run_on_screen(app: App) -> u8 {
  (exit_code, received) = terminal.full_screen(time_to_stop, screen => {
    with saved_badges.Writer = mailbox.new() {
      saved_badges.beside_writer(() => with ScreenIo = screen.io() { play(app) })
    }
  })

  // If a signal stopped the program, it exits by that signal once main has returned.
  if received is some(signal) { Signals.exit_with_signal(signal) }
  exit_code
}

fn main() -> u8 {
  _ = cli.read<Options>("hand-me-down") catch e { return cli.report(e) }
  run_on_screen(open_game()) catch e { io.report(1, "hand-me-down: can't use the terminal: {e}") }
}
