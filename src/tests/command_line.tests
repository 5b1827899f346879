// The program's arguments, with no terminal.
import server/scenarios { run_command }
import ./helpers/window { at_home }

test "--help prints the usage" with scenarios {
  at_home(() => {
    result = run_command("--help")
    expect result.exit_code == 0 and result.stdout.starts_with("usage: hand-me-down")
  })
}

test "an operand is refused" with scenarios {
  at_home(() => {
    result = run_command("moths")
    expect result.exit_code == 2 and result.stdout == ""
    expect result.stderr.contains("it doesn't take any operands")
  })
}
