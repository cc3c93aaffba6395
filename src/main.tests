// These tests run the real main on a simulated machine.
import server/scenarios { CommandResult, run_command, write_file }

fn with_tool(scene: fn()) { scenarios.run(main, autostart: false, scene) }

fn certified(degree_hours: Str, strike: Int) -> CommandResult {
  CommandResult { stdout: "status certified\nmaturity {degree_hours}\nstrike {strike}\n" }
}

fn pending(degree_hours: Str, estimate: Str) -> CommandResult {
  CommandResult {
    exit_code: 1,
    stdout: "status pending\nmaturity {degree_hours}\nestimate {estimate}\n",
  }
}

fn refused(degree_hours: Str, start: Int, end: Int) -> CommandResult {
  stdout = "status refused\nmaturity {degree_hours}\ngap {start} {end}\n"
  CommandResult { exit_code: 3, stdout, stderr: "refused: gap\n" }
}

fn failed(message: Str) -> CommandResult {
  CommandResult { exit_code: 2, stderr: "error: {message}\n" }
}

const usual = "--target 30 --datum 0 --max-gap 60"

test "the given examples that are certified" with scenarios {
  with_tool(() => {
    expect run_command(usual, "0,20\n60,20\n120,20\n") == certified("30.0", 90)
    expect run_command("--target 10 --datum 0 --max-gap 60", "0,21\n60,22") == certified("10.0", 28)
    expect run_command("--target 20 --datum 0 --max-gap 60", "0,20\n60,20\n121,20\n")
      == certified("20.0", 60)

    write_file("slab.txt", "# slab\r\n0,-4\r\n60,2\r\n\r\n120,10.5\r\n")
    expect run_command("--target 6 --datum 0 --max-gap 60 slab.txt") == certified("6.0", 118)
  })
}

test "the given examples that are pending" with scenarios {
  with_tool(() => {
    expect run_command("--datum -10 --target 100 --max-gap 60", "0,10\n60,20\n")
      == pending("25.0", "210")
    expect run_command("--target 5 --datum 0 --max-gap 60", "0,-5\n60,-1.25\n")
      == pending("0.0", "none")
  })
}

test "the given examples that are refused" with scenarios {
  with_tool(() => {
    expect run_command(usual, "0,20\n60,20\n121,20\n") == refused("20.0", 60, 121)
    expect run_command("--target 5 --datum 0 --max-gap 30", "0,20\n30,\n60,20\n")
      == refused("0.0", 0, 60)
  })
}

test "the given examples that fail" with scenarios {
  with_tool(() => {
    expect run_command(usual, "0,20\n0,21\n") == failed("order 2")
    expect run_command("--target 30 --datum 0", "0,20\n60,20\n") == failed("missing-option")
    expect run_command(usual, "0,20\n60,hot\n") == failed("malformed 2")
    expect run_command(usual, "# none\n10,\n") == failed("empty")
  })
}

test "the printed maturity is rounded down" with scenarios {
  with_tool(() => {
    expect run_command(usual, "0,6\n1,5.99\n") == pending("0.0", "301")
    expect run_command(usual, "0,6\n1,6\n") == pending("0.1", "300")
  })
}

test "a faulty line after the strike minute or a gap still fails the run" with scenarios {
  with_tool(() => {
    start = each("0,60\n60,60\n", "0,20\n61,20\n")
    expect run_command(usual, "{start}hot\n") == failed("malformed 3")
    expect run_command(usual, "{start}70,121\n") == failed("range 3")
    expect run_command(usual, "{start}60,\n") == failed("order 3")
  })
}

test "the arguments are checked before the file, and a file replaces standard input"
    with scenarios {
  with_tool(() => {
    expect run_command("absent --target 0") == failed("bad-option")
    expect run_command("absent --target 30") == failed("missing-option")
    expect run_command("{usual} {each("absent", "-", "''", ".")}", "0,20\n") == failed("unreadable")
  })
}
