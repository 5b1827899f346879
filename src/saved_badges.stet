// The file that keeps the badges from one game to the next. Several games may share it.
import io
import json { Json }
import settings
import ./app { Badge }
import ./puzzles
import ./round { Direction }

// Puzzles are numbered as on the screen.
data Win { puzzle: Int, direction: Direction }
data Contents { wins: List<Win> }

Contents is Json { is_saved = true }

pub data UnknownPuzzle {}

// Fails if something is there that can't be read or understood.
pub fn load() -> Set<Badge> {
  folder = state_folder() else return Set()
  bytes = io.read("{folder}/badges.json") catch e {
    // A home that's a plain file has nothing saved in it.
    if e.reason is :missing or (e.reason is :not_folder and not io.exists(folder)) { return Set() }
    fail e
  }

  badges_in(bytes)
}

// Adds a badge to what's saved by now, which includes any that other games have added. Fails, and
// changes nothing, if that can't be read or understood.
pub fn add(badge: Badge) {
  require badge.0 < puzzles.all.size

  folder = state_folder() else fail settings.invalid("HOME", "it isn't set")
  io.make_folders(folder)
  io.update("{folder}/badges.json", bytes => with_badge(bytes, badge))
}

fn state_folder() -> Path? {
  settings.path("XDG_STATE_HOME/hand-me-down") else settings.path("HOME/.local/state/hand-me-down")
}

fn parse(bytes: [u8]) -> Contents {
  contents = json.decode_saved<Contents>(bytes)
  if not contents.wins.all(win => 1 <= win.puzzle <= puzzles.all.size) { fail UnknownPuzzle {} }
  contents
}

fn badges_in(bytes: [u8]) -> Set<Badge> {
  var badges = Set<Badge>()
  for win in parse(bytes).wins { badges.add((win.puzzle - 1, win.direction)) }
  badges
}

fn with_badge(bytes: [u8]?, badge: Badge) -> List<u8> {
  require badge.0 < puzzles.all.size

  var contents = if bytes is some(saved) { parse(saved) } else { Contents { wins: [] } }
  contents.wins.push_unique(Win { puzzle: badge.0 + 1, direction: badge.1 })
  json.encode(contents).into_bytes()
}
