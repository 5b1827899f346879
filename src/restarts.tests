// These tests start the real main many times on a simulated machine, whose games share a home.
import extra/tui { Frame }
import server/scenarios { power_loss, read_file, remove_file, set_disk_fault, wait, write_file }
import /test/badge_files { Entry, damaged_file, deal, file_with, file_with_all_but, puzzle }
import ./closet { Coat }
import ./tests/helpers/keys { down, left, right, up }
import ./tests/helpers/model { Key, Model, Place }
import ./tests/helpers/screens { read_message, read_page, read_screen }
import ./tests/helpers/window {
  Ending, Window, at_home, counts, disk_limit, file, heading, home, play, time_to_give_up,
  time_to_open, warns,
}

const slow_disk_message = "The disk is slow. Start the game again to see your saved badges."

test "a badge outlasts a quit, and its round doesn't" with scenarios {
  at_home(() => {
    fresh = play("")
    _ = play("63")
    expect heading(play("")) == ("2. Room on the rail", "◐○○○○○○○○○○○")
    expect play(left).text() == fresh.text().replace("○".repeat(12), "◐○○○○○○○○○○○")
    expect read_message(fresh) == ""
  })
}

test "a badge outlasts a kill, and is joined by the one for the other direction" with scenarios {
  at_home(() => {
    var window = Window.open()
    expect heading(window.press("\tba")).1 == "◑○○○○○○○○○○○"
    window.end(:killed)
    expect heading(play("")) == ("1. First frost", "◑○○○○○○○○○○○")
    _ = play("63r")
    expect heading(play("")) == ("2. Room on the rail", "●○○○○○○○○○○○")
  })
}

test "a badge that a redone step wins outlasts a kill" with scenarios {
  at_home(() => {
    var window = Window.open()
    won = read_screen(window.press("{right}{right}7416uuu9yyy"))
    expect won.table_note == "So far 7 9 4 1 6" and won.status.starts_with("Just like the picture!")
    window.end(:killed)
    expect heading(play("")).1 == "○○◐○○○○○○○○○"
  })
}

test "undone steps aren't saved" with scenarios {
  at_home(() => {
    _ = play("6u\tba")
    expect read_message(play("y")) == "There's nothing to redo."
  })
}

test "a lost round leaves nothing behind" with scenarios {
  at_home(() => {
    fresh = play("")
    _ = play("36")
    expect play("").text() == fresh.text() and read_file(file) is none
  })
}

test "two games that are open at once keep each other's badges" with scenarios {
  at_home(() => {
    var windows = [Window.open(), Window.open()]
    _ = windows[0].press("63")
    _ = windows[1].press(right + "582")
    if each(false, true) { windows.reverse() }
    for window in windows { window.quit() }
    expect heading(play("")) == ("3. Cleo's turn", "◐◐○○○○○○○○○○")
  })
}

test "wins that are typed in one burst with the q are all saved" with scenarios {
  at_home(() => {
    window = Window.open()
    window.send("63\r582\tabaq")
    expect window.process.wait_for_exit(1s) == 0
    expect heading(play("")).1 == "◐●○○○○○○○○○○"
  })
}

test "what can't be understood is reported, and left alone even after a win" with scenarios {
  at_home(() => {
    _ = play("63")
    write_file(file, "moths")
    var window = Window.open()
    opened = window.press("")
    expect heading(opened) == ("1. First frost", "○○○○○○○○○○○○")
    expect read_message(opened) == "The saved badges couldn't be read."
    won = window.press("63")
    expect heading(won).1 == "◐○○○○○○○○○○○"
    expect read_message(won) == "Ada gets 3, Ben 6. This badge wasn't saved."
    window.quit()
    expect read_file(file) == "moths"
  })
}

test "a slow disk at the start isn't called a damaged file, and costs no badge" with scenarios {
  at_home(() => {
    write_file(file, file_with([2, 3, 4].map(number => puzzle(number, :forward))))
    set_disk_fault(:stalled(home))
    var window = Window.open()
    wait(time_to_give_up)
    set_disk_fault(:ok)
    opened = window.press("")
    expect heading(opened) == ("1. First frost", "○○○○○○○○○○○○")
    expect read_message(opened) == slow_disk_message
    expect read_message(window.press("63")) == "Ada gets 3, Ben 6."
    window.quit()

    reopened = play("")
    expect heading(reopened).0.starts_with("5. ") and heading(reopened).1 == "◐◐◐◐○○○○○○○○"
    expect read_message(reopened) == ""
  })
}

test "play goes on when the home is a plain file" with scenarios {
  at_home(() => {
    write_file(home, "")
    var window = Window.open()
    expect read_message(window.press("")) == ""
    won = window.press("63")
    expect won.text().contains("Just like the picture!")
    expect read_message(won) == "Ada gets 3, Ben 6. This badge wasn't saved."
    expect heading(window.press("\r")) == ("2. Room on the rail", "◐○○○○○○○○○○○")
    window.quit()
  })
}

test "a full disk refuses only a new badge, which can be won again" with scenarios {
  at_home(() => {
    var window = Window.open()
    _ = window.press("63")
    set_disk_fault(:full)
    expect read_message(window.press("r63")) == "Ada gets 3, Ben 6."
    won = window.press("\tba")
    expect read_message(won) == "Ada gives back 6. This badge wasn't saved."
    expect heading(won).1 == "●○○○○○○○○○○○" and heading(play("")).1 == "◐○○○○○○○○○○○"

    set_disk_fault(:ok)
    expect not window.press("ua").text().contains("wasn't saved")
    window.quit()
    expect heading(play("")).1 == "●○○○○○○○○○○○"
  })
}

test "play goes on when the disk has hung" with scenarios {
  at_home(() => {
    _ = play("\tba")
    set_disk_fault(:stalled(home))
    var window = Window.open()
    wait(time_to_give_up)
    expect read_message(window.frame()) == slow_disk_message
    window.send("63")
    wait(time_to_give_up)
    expect read_message(window.frame()) == "Ada gets 3, Ben 6. This badge wasn't saved."
    expect heading(window.press("\r")) == ("2. Room on the rail", "◐○○○○○○○○○○○")
    window.quit()
    set_disk_fault(:ok)
    expect heading(play("")).1 == "◑○○○○○○○○○○○"
  })
}

test "however far a save has got when the disk hangs, play goes on" with scenarios {
  at_home(() => {
    write_file("{home}/.profile", "")
    var window = Window.open()
    wait(time_to_open)

    // This spreads the save over most of a second, so that the hang can begin at each of its steps.
    set_disk_fault(:slow(100ms), optional: true)
    window.send("63")
    until_hang = 100ms * each(0..9)
    wait(until_hang)

    // A slow sync blocks its core here, just as a rename does on a real disk.
    set_disk_fault(each(:slow(1m), :stalled(home)), optional: true)
    wait(time_to_give_up - until_hang)
    won = window.frame()
    expect won.text().contains("◐○○○○○○○○○○○")
    expect warns(won) or read_file(file) is not none

    window.send("\r582")
    wait(time_to_give_up)
    won_again = window.frame()
    expect won_again.text().contains("◐◐○○○○○○○○○○")
    expect read_message(won_again) == "Ada gets 2, Ben 5. This badge wasn't saved."

    (key, exit_code) = each(("q", 0), ("\x03", 130))
    window.send(key)
    expect window.process.wait_for_exit(500ms) == exit_code
  })
}

test "play goes on when another game is stopped in the middle of a save" with scenarios {
  at_home(() => {
    _ = play("\tba")
    var stopped = Window.open(), other = Window.open()
    wait(time_to_open)
    set_disk_fault(:slow(100ms))
    stopped.send("63")
    wait(150ms)  // Its save is now under way.
    stopped.process.signal(:stop)
    other.send(right + "582")
    wait(time_to_give_up)
    expect warns(other.frame())
    other.quit()
    stopped.end(:killed)
    expect heading(play("")).1 == "◑○○○○○○○○○○○"
  })
}

test "a save that's under way is finished when the terminal closes" with scenarios {
  at_home(() => {
    window = Window.open()
    wait(time_to_open)
    set_disk_fault(:slow(100ms))
    window.send("63")
    wait(50ms)  // Its save is now under way.
    window.end(each(:closed_terminal, :terminated, :ctrl_c))
    expect heading(play("")).1 == "◐○○○○○○○○○○○"
  })
}

test "a deal's badge outlasts a quit, and isn't the puzzle's of that number" with scenarios {
  at_home(() => {
    var window = Window.open()
    _ = window.press("n2\r")
    expect heading(window.follow_hints()) == ("Deal 2, Easy", "○◐○○○○○○○○")
    expect heading(window.press("\r")).0 == "Deal 3, Easy"
    window.quit()

    window = Window.open()
    expect heading(window.press("")) == ("1. First frost", "○○○○○○○○○○○○")
    expect counts(window.press("n")) == [(0, 0), (1, 0), (0, 0), (0, 0)]
    expect heading(window.press(down + "\r")) == ("Deal 1, Easy", "○◐○○○○○○○○")
    window.quit()
  })
}

test "a deal is the same with other badges, on another day and by another way" with scenarios {
  at_home(() => {
    first = play("n1417\r")
    _ = play("63")
    wait(24h)
    expect heading(first).0 == "Deal 1417, Middling"
    expect play("n1416\r" + right).text() == first.text()
  })
}

test "two games add a puzzle and a deal to what was saved before there were deals" with scenarios {
  at_home(() => {
    write_file(file, file_with([puzzle(1, :forward)]))
    var windows = [Window.open(), Window.open()]
    for edit window in windows {
      opened = window.press("")
      expect heading(opened).0 == "2. Room on the rail" and read_message(opened) == ""
    }

    _ = windows[0].press("582")
    seen = read_screen(windows[1].press("\tn{down.repeat(3)}\r"))
    expect seen.title == "Deal 2001, Hard" and seen.table_title == "Cards taken back"
    _ = windows[1].follow_hints()
    for window in windows { window.end(:killed) }

    expect heading(play("")) == ("3. Cleo's turn", "◐◐○○○○○○○○○○")
    expect counts(play("n")) == [(2, 0), (0, 0), (0, 0), (0, 1)]
  })
}

test "the last badge of all is saved with the others" with scenarios {
  at_home(() => {
    write_file(file, file_with_all_but(deal(3000, :backward)))
    var window = Window.open()
    opened = window.press("")
    expect heading(opened) == ("1. First frost", "●".repeat(12)) and read_message(opened) == ""
    seen = read_screen(window.press("\tn{down.repeat(3)}\r"))
    expect seen.title == "Deal 3000, Hard" and seen.table_title == "Cards taken back"
    expect not window.follow_hints().text().contains("wasn't saved")
    expect heading(window.press("\r")).0 == "Deal 2001, Hard"
    window.quit()
    expect counts(play("n")) == [(12, 12), (1000, 1000), (1000, 1000), (1000, 1000)]
  })
}

test "a deal's badge that can't be saved is reported, and can be won again" with scenarios {
  at_home(() => {
    var window = Window.open()
    _ = window.press("n2\r")
    set_disk_fault(:full)
    won = window.follow_hints()
    expect read_message(won).ends_with(". This badge wasn't saved.")
    expect heading(won).1 == "○◐○○○○○○○○" and counts(play("n"))[1] == (0, 0)

    set_disk_fault(:ok)
    _ = window.press("u")
    expect not window.follow_hints().text().contains("wasn't saved")
    window.quit()
    expect counts(play("n"))[1] == (1, 0)
  })
}

test "a badge that wasn't saved is saved by the next win" with scenarios {
  at_home(() => {
    var window = Window.open()
    wait(time_to_open)
    write_file(file, damaged_file)
    expect warns(window.press("63"))
    remove_file(file)
    expect not warns(window.press("\r582"))
    window.end(:killed)
    expect heading(play("")) == ("3. Cleo's turn", "◐◐○○○○○○○○○○")
  })
}

test "a win whose own badge is already saved still saves an earlier one" with scenarios {
  at_home(() => {
    var window = Window.open()
    _ = window.press("63")
    sound = read_file(file) else panic("nothing was saved")
    write_file(file, damaged_file)
    expect warns(window.press("\tba"))
    write_file(file, sound)
    expect not warns(window.press("\tr63"))
    window.quit()
    expect heading(play("")) == ("2. Room on the rail", "●○○○○○○○○○○○")
  })
}

test "saving an earlier badge keeps what another game has saved meanwhile" with scenarios {
  at_home(() => {
    var windows = [Window.open(), Window.open()]
    wait(time_to_open)
    write_file(file, damaged_file)
    expect warns(windows[0].press("63"))
    remove_file(file)
    _ = windows[1].press(right + "582")
    _ = windows[0].press("\tba")
    for window in windows { window.quit() }
    expect heading(play("")) == ("3. Cleo's turn", "●◐○○○○○○○○○○")
  })
}

test "a file that's deleted during a game gets back just that game's wins" with scenarios {
  at_home(() => {
    _ = play("\tba")
    var window = Window.open()
    _ = window.press("63")
    remove_file(file)
    _ = window.press("\r582")
    window.quit()
    expect heading(play("")).1 == "◐◐○○○○○○○○○○"
  })
}

test "every win warns while the file is damaged, and quitting doesn't try again" with scenarios {
  at_home(() => {
    write_file(file, damaged_file)
    var window = Window.open()
    expect read_message(window.press("")) == "The saved badges couldn't be read."
    expect read_message(window.press("63")) == "Ada gets 3, Ben 6. This badge wasn't saved."
    expect read_message(window.press("\r582")) == "Ada gets 2, Ben 5. This badge wasn't saved."
    is_deleted = each(false, true)
    if is_deleted { remove_file(file) }
    window.quit()
    if is_deleted { expect read_file(file) is none } else { expect read_file(file) == damaged_file }
  })
}

// A game that shows a win with no warning has promised that the badge is saved.
fn has_promised(frame: Frame) -> Bool {
  screen = frame.text()
  screen.contains("Just like the picture!") and not screen.contains("wasn't saved")
}

test "whatever fails while two games save, no badge is lost or made up" with scenarios {
  at_home(() => {
    earlier = if each(false, true) { heading(play("\tba")).1 } else { "○".repeat(12) }
    var first = Window.open(), second = Window.open()
    wait(time_to_open)
    promised = simulate(() => {
      first.send(right + "582")
      second.send(right + right + "74916")
      wait(time_to_give_up)
      first_frame = first.frame()

      // The second game is seen later, so that a late save or a late fault has time to happen.
      wait(disk_limit)
      [has_promised(first_frame), has_promised(second.frame())]
    })

    power_loss()
    reopened = play("")
    expect read_message(reopened) == ""
    badges = heading(reopened).1.char_list()
    expect badges[0] == earlier.char_list()[0] and badges[3..].all(badge => badge == '○')
    for at, badge in badges[1..3] { expect badge == '◐' or (badge == '○' and not promised[at]) }

    // Nothing that was left behind gets in the way of the next save.
    _ = play("63")
    expect heading(play("")).1.starts_with(if earlier.starts_with("◑") { "●" } else { "◐" })
  })
}

// From anywhere, these keys open puzzle 1, so long as it hasn't been won.
const to_first = "n{up}{up}{up}\r"

// A win, with the keys that make it from puzzle 1, and what the file then lists.
table Feat    | keys: Str           | entry: Entry {
  second      | "{right}r582"       | puzzle(2, :forward)
  second_back | "\t{right}raba"     | puzzle(2, :backward)
  last        | "{left}r7968263"    | puzzle(12, :forward)
  deal        | "\tn3000\rraacdcba" | deal(3000, :backward)
}

type Trouble = no_trouble | damaged | full | syncs_fail | last_sync_fails | sync_hangs | hung
type Attempt = (Feat, Trouble)
type Attempts = List<Attempt> where it.size <= 5

const slow_sync = disk_limit + 3s

// Wins while the trouble lasts, and returns whether the game warned.
fn win_during(edit window: Window, feat: Feat, trouble: Trouble) -> Bool {
  sound = read_file(file) else panic("the file is gone")
  fault: scenarios.DiskFault = match trouble {
    :no_trouble | :damaged => :ok
    :full => :full
    :syncs_fail => :error
    :last_sync_fails => :error_after(2)  // The third comes after the rename.
    :sync_hangs => :slow(slow_sync)
    :hung => :stalled(home)
  }

  if trouble == :damaged { write_file(file, damaged_file) }
  set_disk_fault(fault, optional: true)
  window.send(to_first + feat.keys)
  wait(slow_sync)  // A late sync mustn't reach into the next attempt.
  won = window.press("")
  expect read_screen(won).status.starts_with("Just ")

  set_disk_fault(:ok)
  if trouble == :damaged { write_file(file, sound) }
  if feat.keys.starts_with("\t") { _ = window.press("\t") }
  warns(won)
}

fn saved_feats() -> Set<Feat> {
  text = read_file(file) else panic("the file is gone")
  Set.of(Feat.all.filter(feat => text.contains(feat.entry.json())))
}

fn check_attempts(attempts: [Attempt]) {
  at_home(() => {
    write_file(file, file_with([]))
    var window = Window.open(), won = Set<Feat>(), safe = Set<Feat>()
    wait(time_to_open)
    for (feat, trouble) in attempts {
      earlier = saved_feats()
      has_warned = win_during(edit window, feat, trouble)
      won.add(feat)
      if trouble == :no_trouble { safe.add_all(won) }
      saved = saved_feats()
      expect saved.has_all(safe) and saved.has_all(earlier) and won.has_all(saved)

      // The warning is only about this win's own badge.
      expect has_warned == match trouble {
        :no_trouble => false
        :damaged | :hung => true
        :full | :syncs_fail | :last_sync_fails | :sync_hangs => not earlier.has(feat)
      }
    }

    power_loss()
    expect saved_feats().has_all(safe)
  })
}

test "a win on a good disk saves all that the game has won" (attempts: Attempts) with scenarios {
  check_attempts(attempts)
}

test "each kind of trouble is made good by the next win after it" with scenarios {
  trouble = each(Trouble.all)
  check_attempts([
    (:second, :no_trouble),
    (:deal, trouble),
    (:second, trouble),
    (each(Feat.all), :no_trouble),
  ])
}

test "a badge that reached the file but wasn't synced is synced by the next win" with scenarios {
  check_attempts([(:second, :last_sync_fails), (:second, :no_trouble)])
}

// A player makes some moves in one of two windows, and may then end that game and start another.
data Visit { is_second: Bool, moves: Moves, ending: Ending? }
type Move = press(Key) | turn_around | open_deal(Coat) | play_out(u8)
type Moves = List<Move> where it.size <= 4
type Visits = List<Visit> where it.size <= 4

// Makes the moves on the model, and returns their keys.
fn keys_for(moves: [Move], edit model: Model) -> Text {
  var keys = ""
  for move in moves {
    if move is :open_deal(number) {
      for key in [Key.n, :number(number)] {
        model.press(key)
        keys.add(key.typed())
      }
    }

    loop {
      legal = model.legal_keys()
      key: Key = match move {
        :press(key) => key
        :turn_around => :tab
        :open_deal(_) => :enter
        :play_out(_) if legal.is_empty() or model.page is not none => :enter
        :play_out(choice) => legal[choice % legal.size]
      }

      model.press(key)
      keys.add(key.typed())
      if key == :enter or move is not :play_out(_) { break }
    }
  }

  keys
}

test "each game begins with just the badges won before it" (visits: Visits) with scenarios {
  at_home(() => {
    var windows = [Window.open(), Window.open()], models = [Model {}, Model {}], won = Set<Place>()
    wait(time_to_open)
    for visit in visits {
      edit window = windows[Int(visit.is_second)]
      edit model = models[Int(visit.is_second)]
      frame = window.press(keys_for(visit.moves, edit model))
      expect read_page(frame) == model.seen_page()
      if model.page is none {
        expect read_screen(frame) == model.seen() and read_message(frame) == model.message
      }

      won.add_all(model.won)
      if visit.ending is some(ending) {
        window.end(ending)
        window = Window.open()
        model = Model.after(won)
        expect read_screen(window.press("")) == model.seen()
      }
    }

    for window in windows { window.quit() }
    expect read_screen(play("")) == Model.after(won).seen()
  })
}
