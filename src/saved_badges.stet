// The file that keeps the badges from one game to the next. Several games may share it.
import cores
import io
import settings
import tasks
import server/mailbox
import ./badge_format
import ./catalog { Challenge }
import ./writer_core

// The game waits for the disk, but no longer than this, since it may have hung or another game may
// have been suspended in the middle of a save.
const time_limit = 2s

// Every badge together takes about 220 KB, so a file that's larger than this isn't the game's.
const max_bytes = 512 * 1024

pub data NotWritten {}

// Carries a request from `add` to the core that writes the file, which replies whether it did.
pub locked port Writer = mailbox.Mailbox<Request, Bool>

type Request =
  | add_badges(List<Challenge>)
  // A save that failed at its last step has put its badges in the file, but hasn't synced them.
  | sync_folder

// Runs `play`, which may call `add`, and returns its exit code.
pub fn beside_writer(play: concurrent fn() -> u8) -> u8 {
  writer_core.run_beside(Writer, write, play)
}

// Fails with `cores.Interrupted` if time runs out, and in other ways if something is there that
// can't be read or understood.
pub fn load() -> Set<Challenge> {
  folder = state_folder() else return Set()
  in_time(() => cores.without_blocking(() => read_badges(folder)))
}

// Adds a game's wins, of which `latest` is one, to what's saved by now, which includes any that
// other games have added. Fails, and changes nothing, if that can't be read or understood.
// Otherwise it fails only if `latest` isn't saved.
pub fn add(latest: Challenge, won: Set<Challenge>) {
  // It asks for every win that the file lacks, and nothing else.
  claim before mailbox.call<Request, Bool>(_, request) {
    any load returned saved {
      every badge: Challenge {
        adds(request, badge) == (won.has(badge) and not saved.has(badge))
      }
    }
  }

  in_time(() => {
    saved = load()
    missing = won.keys().filter(badge => not saved.has(badge))
    request: Request = if missing.is_empty() { :sync_folder } else { :add_badges(missing) }
    is_written = mailbox.call(Writer, request) catch _ { false }

    // A badge that's won again is still saved, even if the disk has filled up since.
    if not is_written and not saved.has(latest) { fail NotWritten {} }
  })
}

// This runs on the writer's core.
fn write(request: Request) {
  folder = state_folder() else fail settings.invalid("HOME", "it isn't set")
  cores.without_blocking(() => match request {
    :add_badges(badges) => {
      io.make_folders(folder)
      io.update("{folder}/badges.json", max_bytes, bytes => badge_format.with_badges(bytes, badges))
    }
    :sync_folder => io.sync(folder)
  })
}

// A signal doesn't cut this short, so closing the terminal just after a win loses nothing.
fn in_time<R: Owned, E>(use_disk: fn() -> R fails E) -> R { tasks.uncanceled(time_limit, use_disk) }

fn read_badges(folder: Path) -> Set<Challenge> {
  bytes = io.read("{folder}/badges.json", max_bytes) catch e {
    // A home that's a plain file has nothing saved in it.
    if e.reason is :missing or (e.reason is :not_folder and not io.exists(folder)) { return Set() }
    fail e
  }

  badge_format.badges_in(bytes)
}

fn state_folder() -> Path? {
  // XDG says to ignore a relative path, which would follow the folder that the game is started in.
  chosen = settings.path("XDG_STATE_HOME/hand-me-down")
  if chosen is some(folder) and folder.display().starts_with("/") { return chosen }
  settings.path("HOME/.local/state/hand-me-down")
}

// The rest of this file defines the words that claims use.

spec fn adds(request: Request, badge: Challenge) -> Bool {
  request is :add_badges(badges) and badges.has(badge)
}
