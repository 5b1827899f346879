// Games on a disk that's full, slow, hung or failing, or whose badge file is damaged.
import extra/tui { Frame }
import server/scenarios { power_loss, read_file, remove_file, set_disk_fault, wait, write_file }
import /test/badge_files { damaged_file, file_with, puzzle }
import ./helpers/keys { right }
import ./helpers/screens { read_message, read_screen }
import ./helpers/window {
  Window, at_home, counts, disk_limit, file, heading, home, play, time_to_give_up, time_to_open,
  warns,
}

const slow_disk_message = "The disk is slow. Start the game again to see your saved badges."

test "what can't be understood is reported, and left alone even after a win" with scenarios {
  at_home(() => {
    _ = play("63")
    write_file(file, "moths")
    var window = Window.open()
    opened = window.press("")
    expect heading(opened) == ("1. First frost", "○○○○○○○○○○○○")
    expect read_message(opened) == "The saved badges couldn't be read."
    won = window.press("63")
    expect heading(won).1 == "◐○○○○○○○○○○○"
    expect read_message(won) == "Ada gets 3, Ben 6. This badge wasn't saved."
    window.quit()
    expect read_file(file) == "moths"
  })
}

test "every win warns while the file is damaged, and quitting doesn't try again" with scenarios {
  at_home(() => {
    write_file(file, damaged_file)
    var window = Window.open()
    expect read_message(window.press("")) == "The saved badges couldn't be read."
    expect read_message(window.press("63")) == "Ada gets 3, Ben 6. This badge wasn't saved."
    expect read_message(window.press("\r582")) == "Ada gets 2, Ben 5. This badge wasn't saved."
    is_deleted = each(false, true)
    if is_deleted { remove_file(file) }
    window.quit()
    if is_deleted { expect read_file(file) is none } else { expect read_file(file) == damaged_file }
  })
}

test "a file of 512 KB is read, and one byte more counts as damage" with scenarios {
  at_home(() => {
    largest = file_with([puzzle(1, :forward)]).pad_end(524_288)
    write_file(file, largest)
    opened = play("")
    expect heading(opened) == ("2. Room on the rail", "◐○○○○○○○○○○○") and read_message(opened) == ""

    write_file(file, largest + " ")
    var window = Window.open()
    refused = window.press("")
    expect heading(refused) == ("1. First frost", "○○○○○○○○○○○○")
    expect read_message(refused) == "The saved badges couldn't be read."
    expect warns(window.press("63"))
    window.quit()
    expect read_file(file) == largest + " "
  })
}

test "play goes on when the home is a plain file" with scenarios {
  at_home(() => {
    write_file(home, "")
    var window = Window.open()
    expect read_message(window.press("")) == ""
    won = window.press("63")
    expect won.text().contains("Just like the picture!")
    expect read_message(won) == "Ada gets 3, Ben 6. This badge wasn't saved."
    expect heading(window.press("\r")) == ("2. Room on the rail", "◐○○○○○○○○○○○")
    window.quit()
  })
}

test "a full disk refuses only a new badge, which can be won again" with scenarios {
  at_home(() => {
    var window = Window.open()
    _ = window.press("63")
    set_disk_fault(:full)
    expect read_message(window.press("r63")) == "Ada gets 3, Ben 6."
    won = window.press("\tba")
    expect read_message(won) == "Ada gives back 6. This badge wasn't saved."
    expect heading(won).1 == "●○○○○○○○○○○○" and heading(play("")).1 == "◐○○○○○○○○○○○"

    set_disk_fault(:ok)
    expect not window.press("ua").text().contains("wasn't saved")
    window.quit()
    expect heading(play("")).1 == "●○○○○○○○○○○○"
  })
}

test "a deal's badge that can't be saved is reported, and can be won again" with scenarios {
  at_home(() => {
    var window = Window.open()
    _ = window.press("n2\r")
    set_disk_fault(:full)
    won = window.follow_hints()
    expect read_message(won).ends_with(". This badge wasn't saved.")
    expect heading(won).1 == "○◐○○○○○○○○" and counts(play("n"))[1] == (0, 0)

    set_disk_fault(:ok)
    _ = window.press("u")
    expect not window.follow_hints().text().contains("wasn't saved")
    window.quit()
    expect counts(play("n"))[1] == (1, 0)
  })
}

test "a slow disk at the start isn't called a damaged file, and costs no badge" with scenarios {
  at_home(() => {
    write_file(file, file_with([2, 3, 4].map(number => puzzle(number, :forward))))
    set_disk_fault(:stalled(home))
    var window = Window.open()
    wait(time_to_give_up)
    set_disk_fault(:ok)
    opened = window.press("")
    expect heading(opened) == ("1. First frost", "○○○○○○○○○○○○")
    expect read_message(opened) == slow_disk_message
    expect read_message(window.press("63")) == "Ada gets 3, Ben 6."
    window.quit()

    reopened = play("")
    expect heading(reopened).0.starts_with("5. ") and heading(reopened).1 == "◐◐◐◐○○○○○○○○"
    expect read_message(reopened) == ""
  })
}

test "play goes on when the disk has hung" with scenarios {
  at_home(() => {
    _ = play("\tba")
    set_disk_fault(:stalled(home))
    var window = Window.open()
    wait(time_to_give_up)
    expect read_message(window.frame()) == slow_disk_message
    window.send("63")
    wait(time_to_give_up)
    expect read_message(window.frame()) == "Ada gets 3, Ben 6. This badge wasn't saved."
    expect heading(window.press("\r")) == ("2. Room on the rail", "◐○○○○○○○○○○○")
    window.quit()
    set_disk_fault(:ok)
    expect heading(play("")).1 == "◑○○○○○○○○○○○"
  })
}

test "however far a save has got when the disk hangs, play goes on" with scenarios {
  at_home(() => {
    write_file("{home}/.profile", "")
    var window = Window.open()
    wait(time_to_open)

    // This spreads the save over most of a second, so that the hang can begin at each of its steps.
    set_disk_fault(:slow(100ms), optional: true)
    window.send("63")
    until_hang = 100ms * each(0..9)
    wait(until_hang)

    // A slow sync blocks its core here, just as a rename does on a real disk.
    set_disk_fault(each(:slow(1m), :stalled(home)), optional: true)
    wait(time_to_give_up - until_hang)
    won = window.frame()
    expect won.text().contains("◐○○○○○○○○○○○")
    expect warns(won) or read_file(file) is not none

    window.send("\r582")
    wait(time_to_give_up)
    won_again = window.frame()
    expect won_again.text().contains("◐◐○○○○○○○○○○")
    expect read_message(won_again) == "Ada gets 2, Ben 5. This badge wasn't saved."

    (key, exit_code) = each(("q", 0), ("\x03", 130))
    window.send(key)
    expect window.process.wait_for_exit(500ms) == exit_code
  })
}

const slow_sync = 4s

// Types these keys while every sync is slow, and returns just before the limit is up.
fn open_and_send_while_syncs_are_slow(keys: Str) -> Window {
  window = Window.open()
  wait(time_to_open)
  set_disk_fault(:slow(slow_sync))
  window.send(keys)
  wait(disk_limit - 100ms)
  window
}

test "keys that are typed while a win is being saved take effect when it shows" with scenarios {
  at_home(() => {
    var window = open_and_send_while_syncs_are_slow("63\r5")
    expect heading(window.frame()) == ("1. First frost", "○○○○○○○○○○○○")
    shown = window.press("")
    expect heading(shown) == ("2. Room on the rail", "◐○○○○○○○○○○○")
    expect read_screen(shown).table_note == "So far 5" and read_message(shown) == "Ada gets 5."
    window.quit()
  })
}

test "q waits its turn while a win is being saved" with scenarios {
  at_home(() => {
    back_to_normal_screen = "\x1b[?1049l"
    window = open_and_send_while_syncs_are_slow("63q")
    expect not window.process.terminal_output().contains(back_to_normal_screen)
    wait(500ms)
    expect window.process.terminal_output().contains(back_to_normal_screen)

    // The process can't end until its sync does.
    expect window.process.wait_for_exit(slow_sync) == 0
  })
}

test "play goes on when another game is stopped in the middle of a save" with scenarios {
  at_home(() => {
    _ = play("\tba")
    var stopped = Window.open(), other = Window.open()
    wait(time_to_open)
    set_disk_fault(:slow(100ms))
    stopped.send("63")
    wait(150ms)  // Its save is now under way.
    stopped.process.signal(:stop)
    other.send(right + "582")
    wait(time_to_give_up)
    expect warns(other.frame())
    other.quit()
    stopped.end(:killed)
    expect heading(play("")).1 == "◑○○○○○○○○○○○"
  })
}

test "a save that's under way is finished when the terminal closes" with scenarios {
  at_home(() => {
    window = Window.open()
    wait(time_to_open)
    set_disk_fault(:slow(100ms))
    window.send("63")
    wait(50ms)  // Its save is now under way.
    window.end(each(:closed_terminal, :terminated, :ctrl_c))
    expect heading(play("")).1 == "◐○○○○○○○○○○○"
  })
}

// A game that shows a win with no warning has promised that the badge is saved.
fn has_promised(frame: Frame) -> Bool {
  screen = frame.text()
  screen.contains("Just like the picture!") and not screen.contains("wasn't saved")
}

test "whatever fails while two games save, no badge is lost or made up" with scenarios {
  at_home(() => {
    earlier = if each(false, true) { heading(play("\tba")).1 } else { "○".repeat(12) }
    var first = Window.open(), second = Window.open()
    wait(time_to_open)
    promised = simulate(() => {
      first.send(right + "582")
      second.send(right + right + "74916")
      wait(time_to_give_up)
      first_frame = first.frame()

      // The second game is seen later, so that a late save or a late fault has time to happen.
      wait(disk_limit)
      [has_promised(first_frame), has_promised(second.frame())]
    })

    power_loss()
    reopened = play("")
    expect read_message(reopened) == ""
    badges = heading(reopened).1.char_list()
    expect badges[0] == earlier.char_list()[0] and badges[3..].all(badge => badge == '○')
    for at, badge in badges[1..3] { expect badge == '◐' or (badge == '○' and not promised[at]) }

    // Nothing that was left behind gets in the way of the next save.
    _ = play("63")
    expect heading(play("")).1.starts_with(if earlier.starts_with("◑") { "●" } else { "◐" })
  })
}
