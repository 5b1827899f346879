import json
import system { FakeDisk, FakeEnv, FakeLog }
import /test/badge_files
import ./badge_format { NotInCatalog }
import ./round { Direction }

const file = "/home/pat/.local/state/hand-me-down/badges.json"

with Env = FakeEnv { vars: Map.of_pairs([("HOME", "/home/pat")]), arguments: [] },
  Fs, Disk, FileInfo, FileControl = FakeDisk.new(),
  Log = FakeLog.new()

fn forward(index: Size) -> Challenge { Challenge { index, direction: :forward } }

fn backward(index: Size) -> Challenge { Challenge { index, direction: :backward } }

fn save(badge: Challenge, earlier: Set<Challenge> = Set()) {
  with Writer = mailbox.new() {
    tasks.cancel_when(
      () => add(badge, Set.of([badge]).union(earlier)),
      () => writer_core.serve(Writer, write),
    )
  }
}

test "badges are kept in one file, by the numbers on the screen" {
  expect load().is_empty() and Fs.files.is_empty()
  save(forward(0))
  save(backward(11))
  save(forward(0))
  expect Fs.files.keys() == [file]
  expect Fs.files[file]
    == `{"wins":[{"puzzle":1,"direction":"forward"},{"puzzle":12,"direction":"backward"}]}`
  expect load().keys() == [forward(0), backward(11)]
}

test "a deal's badge is kept apart from those of the puzzles, which an earlier game saved" {
  Fs.files[file] = copy `{"wins":[{"puzzle":2,"direction":"forward"}]}`.bytes
  second = backward(catalog.index_of_deal(2))
  save(second)
  expect Fs.files[file]
    == `{"wins":[{"puzzle":2,"direction":"forward"}],"deal_wins":[{"deal":2,"direction":"backward"}]}`
  save(forward(0))
  expect load().keys() == [forward(1), forward(0), second]
}

test "there's room for every badge, even if the file has been laid out for reading" {
  text = badge_files.file_with_all_but(badge_files.deal(3000, :backward))
  Fs.files[file] = json.pretty(text).into_bytes()
  save(backward(catalog.index_of_deal(3000)))
  expect load().size == 2 * 3012
}

test "one save can add every badge there is" {
  var won = Set<Challenge>()
  for index in 0..catalog.size {
    for direction in Direction.all { won.add(Challenge { index, direction }) }
  }

  save(forward(0), earlier: won)
  expect load() == won
}

test "XDG_STATE_HOME chooses the folder, unless it's empty or relative" {
  (state_home, path) =
    each(("/state", "/state/hand-me-down/badges.json"), ("", file), ("state", file))
  Env.vars["XDG_STATE_HOME"] = state_home
  save(backward(2))
  expect Fs.files.keys() == [path] and load().keys() == [backward(2)]
}

test "what can't be understood is refused, and left as it is" {
  text = each(
    "moths",
    "",
    "\{}",
    `{"wins":[{"puzzle":1,"direction":"forward"}`,
    `{"wins":[{"puzzle":0,"direction":"forward"}]}`,
    `{"wins":[{"puzzle":13,"direction":"forward"}]}`,
    `{"wins":[{"puzzle":1,"direction":"sideways"}]}`,
    `{"wins":[{"puzzle":1}]}`,
    `{"wins":[],"stars":3}`,
    `{"wins":[],"deal_wins":[{"deal":0,"direction":"forward"}]}`,
    `{"wins":[],"deal_wins":[{"deal":3001,"direction":"forward"}]}`,
    `{"wins":[],"deal_wins":[{"puzzle":1,"direction":"forward"}]}`,
  )
  Fs.files[file] = copy text.bytes
  expect load() fails json.Error { .. } | NotInCatalog {}
  expect save(forward(0)) fails json.Error { .. } | NotInCatalog {}
  expect Fs.files.keys() == [file] and Fs.files[file] == text
}

test "a file that's far too large is refused" {
  Fs.files[file] = List.filled(1 << 20, ' ')
  expect load() fails io.Error { reason: :too_large, .. }
  expect save(forward(0)) fails io.Error { reason: :too_large, .. }
}

test "a file in place of the game's folder isn't taken for an empty one" {
  Fs.files["/home/pat/.local/state/hand-me-down"] = copy "moths".bytes
  expect load() fails io.Error { reason: :not_folder, .. }
  expect save(forward(0)) fails io.Error { .. }
}

test "with no home, or a plain file for one, nothing is saved" {
  if each(false, true) { Env.vars.clear() } else { Fs.files["/home/pat"] = [] }
  expect load().is_empty()
  expect save(forward(0)) fails _
}
