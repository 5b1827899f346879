// What one game leaves for the next on a good disk, even if two are open at once.
import server/scenarios { read_file, wait, write_file }
import /test/badge_files { deal, file_with, file_with_all_but, puzzle }
import ../closet { Coat }
import ./helpers/keys { down, left, right }
import ./helpers/model { Key, Model, Place }
import ./helpers/screens { read_message, read_page, read_screen }
import ./helpers/window { Ending, Window, at_home, counts, file, heading, play, time_to_open }

test "a badge outlasts a quit, and its round doesn't" with scenarios {
  at_home(() => {
    fresh = play("")
    _ = play("63")
    expect heading(play("")) == ("2. Room on the rail", "◐○○○○○○○○○○○")
    expect play(left).text() == fresh.text().replace("○".repeat(12), "◐○○○○○○○○○○○")
    expect read_message(fresh) == ""
  })
}

test "a badge outlasts a kill, and is joined by the one for the other direction" with scenarios {
  at_home(() => {
    var window = Window.open()
    expect heading(window.press("\tba")).1 == "◑○○○○○○○○○○○"
    window.end(:killed)
    expect heading(play("")) == ("1. First frost", "◑○○○○○○○○○○○")
    _ = play("63r")
    expect heading(play("")) == ("2. Room on the rail", "●○○○○○○○○○○○")
  })
}

test "a badge that a redone step wins outlasts a kill" with scenarios {
  at_home(() => {
    var window = Window.open()
    won = read_screen(window.press("{right}{right}7416uuu9yyy"))
    expect won.table_note == "So far 7 9 4 1 6" and won.status.starts_with("Just like the picture!")
    window.end(:killed)
    expect heading(play("")).1 == "○○◐○○○○○○○○○"
  })
}

test "undone steps aren't saved" with scenarios {
  at_home(() => {
    _ = play("6u\tba")
    expect read_message(play("y")) == "There's nothing to redo."
  })
}

test "a lost round leaves nothing behind" with scenarios {
  at_home(() => {
    fresh = play("")
    _ = play("36")
    expect play("").text() == fresh.text() and read_file(file) is none
  })
}

test "two games that are open at once keep each other's badges" with scenarios {
  at_home(() => {
    var windows = [Window.open(), Window.open()]
    _ = windows[0].press("63")
    _ = windows[1].press(right + "582")
    if each(false, true) { windows.reverse() }
    for window in windows { window.quit() }
    expect heading(play("")) == ("3. Cleo's turn", "◐◐○○○○○○○○○○")
  })
}

test "wins that are typed in one burst with the q are all saved" with scenarios {
  at_home(() => {
    window = Window.open()
    window.send("63\r582\tabaq")
    expect window.process.wait_for_exit(1s) == 0
    expect heading(play("")).1 == "◐●○○○○○○○○○○"
  })
}

test "a deal's badge outlasts a quit, and isn't the puzzle's of that number" with scenarios {
  at_home(() => {
    var window = Window.open()
    _ = window.press("n2\r")
    expect heading(window.follow_hints()) == ("Deal 2, Easy", "○◐○○○○○○○○")
    expect heading(window.press("\r")).0 == "Deal 3, Easy"
    window.quit()

    window = Window.open()
    expect heading(window.press("")) == ("1. First frost", "○○○○○○○○○○○○")
    expect counts(window.press("n")) == [(0, 0), (1, 0), (0, 0), (0, 0)]
    expect heading(window.press(down + "\r")) == ("Deal 1, Easy", "○◐○○○○○○○○")
    window.quit()
  })
}

test "a deal is the same with other badges, on another day and by another way" with scenarios {
  at_home(() => {
    first = play("n1417\r")
    _ = play("63")
    wait(24h)
    expect heading(first).0 == "Deal 1417, Middling"
    expect play("n1416\r" + right).text() == first.text()
  })
}

test "two games add a puzzle and a deal to what was saved before there were deals" with scenarios {
  at_home(() => {
    write_file(file, file_with([puzzle(1, :forward)]))
    var windows = [Window.open(), Window.open()]
    for edit window in windows {
      opened = window.press("")
      expect heading(opened).0 == "2. Room on the rail" and read_message(opened) == ""
    }

    _ = windows[0].press("582")
    seen = read_screen(windows[1].press("\tn{down.repeat(3)}\r"))
    expect seen.title == "Deal 2001, Hard" and seen.table_title == "Cards taken back"
    _ = windows[1].follow_hints()
    for window in windows { window.end(:killed) }

    expect heading(play("")) == ("3. Cleo's turn", "◐◐○○○○○○○○○○")
    expect counts(play("n")) == [(2, 0), (0, 0), (0, 0), (0, 1)]
  })
}

test "the last badge of all is saved with the others" with scenarios {
  at_home(() => {
    write_file(file, file_with_all_but(deal(3000, :backward)))
    var window = Window.open()
    opened = window.press("")
    expect heading(opened) == ("1. First frost", "●".repeat(12)) and read_message(opened) == ""
    seen = read_screen(window.press("\tn{down.repeat(3)}\r"))
    expect seen.title == "Deal 3000, Hard" and seen.table_title == "Cards taken back"
    expect not window.follow_hints().text().contains("wasn't saved")
    expect heading(window.press("\r")).0 == "Deal 2001, Hard"
    window.quit()
    expect counts(play("n")) == [(12, 12), (1000, 1000), (1000, 1000), (1000, 1000)]
  })
}

// A player makes some moves in one of two windows, and may then end that game and start another.
data Visit { is_second: Bool, moves: Moves, ending: Ending? }
type Move = press(Key) | turn_around | open_deal(Coat) | play_out(u8)
type Moves = List<Move> where it.size <= 4
type Visits = List<Visit> where it.size <= 4

// Makes the moves on the model, and returns their keys.
fn keys_for(moves: [Move], edit model: Model) -> Text {
  var keys = ""
  for move in moves {
    if move is :open_deal(number) {
      for key in [Key.n, :number(number)] {
        model.press(key)
        keys.add(key.typed())
      }
    }

    loop {
      legal = model.legal_keys()
      key: Key = match move {
        :press(key) => key
        :turn_around => :tab
        :open_deal(_) => :enter
        :play_out(_) if legal.is_empty() or model.page is not none => :enter
        :play_out(choice) => legal[choice % legal.size]
      }

      model.press(key)
      keys.add(key.typed())
      if key == :enter or move is not :play_out(_) { break }
    }
  }

  keys
}

test "each game begins with just the badges won before it" (visits: Visits) with scenarios {
  at_home(() => {
    var windows = [Window.open(), Window.open()], models = [Model {}, Model {}], won = Set<Place>()
    wait(time_to_open)
    for visit in visits {
      edit window = windows[Int(visit.is_second)]
      edit model = models[Int(visit.is_second)]
      frame = window.press(keys_for(visit.moves, edit model))
      expect read_page(frame) == model.seen_page()
      if model.page is none {
        expect read_screen(frame) == model.seen() and read_message(frame) == model.message
      }

      won.add_all(model.won)
      if visit.ending is some(ending) {
        window.end(ending)
        window = Window.open()
        model = Model.after(won)
        expect read_screen(window.press("")) == model.seen()
      }
    }

    for window in windows { window.quit() }
    expect read_screen(play("")) == Model.after(won).seen()
  })
}
