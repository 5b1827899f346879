// Once the trouble has passed, the next win saves what the game couldn't save earlier.
import server/scenarios {
  DiskFault, power_loss, read_file, remove_file, set_disk_fault, wait, write_file,
}
import /test/badge_files { Entry, damaged_file, deal, file_with, puzzle }
import ./helpers/keys { left, right, up }
import ./helpers/screens { read_screen }
import ./helpers/window {
  Window, at_home, disk_limit, file, heading, home, play, time_to_open, warns,
}

test "a badge that wasn't saved is saved by the next win" with scenarios {
  at_home(() => {
    var window = Window.open()
    wait(time_to_open)
    write_file(file, damaged_file)
    expect warns(window.press("63"))
    remove_file(file)
    expect not warns(window.press("\r582"))
    window.end(:killed)
    expect heading(play("")) == ("3. Cleo's turn", "◐◐○○○○○○○○○○")
  })
}

test "a win whose own badge is already saved still saves an earlier one" with scenarios {
  at_home(() => {
    var window = Window.open()
    _ = window.press("63")
    sound = read_file(file) else panic("nothing was saved")
    write_file(file, damaged_file)
    expect warns(window.press("\tba"))
    write_file(file, sound)
    expect not warns(window.press("\tr63"))
    window.quit()
    expect heading(play("")) == ("2. Room on the rail", "●○○○○○○○○○○○")
  })
}

test "saving an earlier badge keeps what another game has saved meanwhile" with scenarios {
  at_home(() => {
    var windows = [Window.open(), Window.open()]
    wait(time_to_open)
    write_file(file, damaged_file)
    expect warns(windows[0].press("63"))
    remove_file(file)
    _ = windows[1].press(right + "582")
    _ = windows[0].press("\tba")
    for window in windows { window.quit() }
    expect heading(play("")) == ("3. Cleo's turn", "●◐○○○○○○○○○○")
  })
}

test "a file that's deleted during a game gets back just that game's wins" with scenarios {
  at_home(() => {
    _ = play("\tba")
    var window = Window.open()
    _ = window.press("63")
    remove_file(file)
    _ = window.press("\r582")
    window.quit()
    expect heading(play("")).1 == "◐◐○○○○○○○○○○"
  })
}

// From anywhere, these keys open puzzle 1, so long as it hasn't been won.
const to_first = "n{up}{up}{up}\r"

// A win, with the keys that make it from puzzle 1, and what the file then lists.
table Feat    | keys: Str           | entry: Entry {
  second      | "{right}r582"       | puzzle(2, :forward)
  second_back | "\t{right}raba"     | puzzle(2, :backward)
  last        | "{left}r7968263"    | puzzle(12, :forward)
  deal        | "\tn3000\rraacdcba" | deal(3000, :backward)
}

type Trouble = no_trouble | damaged | full | syncs_fail | last_sync_fails | sync_hangs | hung
type Attempt = (Feat, Trouble)
type Attempts = List<Attempt> where it.size <= 5

const slow_sync = disk_limit + 3s

// Wins while the trouble lasts, and returns whether the game warned.
fn win_during(edit window: Window, feat: Feat, trouble: Trouble) -> Bool {
  sound = read_file(file) else panic("the file is gone")
  fault: DiskFault = match trouble {
    :no_trouble | :damaged => :ok
    :full => :full
    :syncs_fail => :error
    :last_sync_fails => :error_after(2)  // The third comes after the rename.
    :sync_hangs => :slow(slow_sync)
    :hung => :stalled(home)
  }

  if trouble == :damaged { write_file(file, damaged_file) }
  set_disk_fault(fault, optional: true)
  window.send(to_first + feat.keys)
  wait(slow_sync)  // A late sync mustn't reach into the next attempt.
  won = window.press("")
  expect read_screen(won).status.starts_with("Just ")

  set_disk_fault(:ok)
  if trouble == :damaged { write_file(file, sound) }
  if feat.keys.starts_with("\t") { _ = window.press("\t") }
  warns(won)
}

fn saved_feats() -> Set<Feat> {
  text = read_file(file) else panic("the file is gone")
  Set.of(Feat.all.filter(feat => text.contains(feat.entry.json())))
}

fn check_attempts(attempts: [Attempt]) {
  at_home(() => {
    write_file(file, file_with([]))
    var window = Window.open(), won = Set<Feat>(), safe = Set<Feat>()
    wait(time_to_open)
    for (feat, trouble) in attempts {
      earlier = saved_feats()
      has_warned = win_during(edit window, feat, trouble)
      won.add(feat)
      if trouble == :no_trouble { safe.add_all(won) }
      saved = saved_feats()
      expect saved.has_all(safe) and saved.has_all(earlier) and won.has_all(saved)

      // The warning is only about this win's own badge.
      expect has_warned == match trouble {
        :no_trouble => false
        :damaged | :hung => true
        :full | :syncs_fail | :last_sync_fails | :sync_hangs => not earlier.has(feat)
      }
    }

    power_loss()
    expect saved_feats().has_all(safe)
  })
}

test "a win on a good disk saves all that the game has won" (attempts: Attempts) with scenarios {
  check_attempts(attempts)
}

test "each kind of trouble is made good by the next win after it" with scenarios {
  trouble = each(Trouble.all)
  check_attempts([
    (:second, :no_trouble),
    (:deal, trouble),
    (:second, trouble),
    (each(Feat.all), :no_trouble),
  ])
}

test "a badge that reached the file but wasn't synced is synced by the next win" with scenarios {
  check_attempts([(:second, :last_sync_fails), (:second, :no_trouble)])
}
