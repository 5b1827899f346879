// A second core, on which writes are made. A rename that hangs blocks its core even in
// `cores.without_blocking`, so on the game's own core it would freeze the screen and the keys.
import cores
import tasks
import server/mailbox { Mailbox }

// An idle writer stops at once, so one that takes longer than this is stuck on the disk.
const time_to_stop = 100ms

// Runs `play` on this core, and returns its exit code. Meanwhile the second core serves `requests`.
//
// If that core is stuck when `play` ends, this can't return, so it ends the program with the code.
// The runtime then puts the terminal back, and the save is no worse off than after a kill.
pub fn run_beside<Request: Copy + Owned, E>(
  requests: port Mailbox<Request, Bool>,
  write: concurrent fn(Request) fails E,
  play: concurrent fn() -> u8,
) -> u8 {
  (_, exit_code) = tasks.race(
    // The writer outlasts a signal, so that a save that's under way is finished.
    () => on_second_core(() => tasks.uncanceled(forever, () => serve(requests, write))),
    () => {
      code = play()
      requests.close()

      // The writer's end cancels this sleep. So does a signal, which has a time limit of its own.
      if tasks.sleep(time_to_stop) is :woke { tasks.quit(code) }
      code
    },
  )

  exit_code
}

// `cores.each` counts the caller's core as core 0. That one is left free for the game, so asking
// for two starts just one more.
fn on_second_core(work: concurrent fn()) {
  cores.each(2, core => if core == 1 { work() })
}

// Replies to each request with whether `write` worked. A write is canceled when its caller's time
// runs out.
pub fn serve<Request: Copy + Owned, E>(
  requests: port Mailbox<Request, Bool>,
  write: concurrent fn(Request) fails E,
) {
  mailbox.serve_each(requests, request => {
    write(request) catch _ { return false }
    true
  })
}
