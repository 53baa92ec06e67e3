// These tests run the real main on a simulated machine.
import server/scenarios {
  CommandResult, check_all_or_nothing, check_concurrent, read_file, run_command, start_command,
  write_file,
}
import ./samples { line }

// Runs a test's commands on a machine that has the empty logs `a`, `b` and `hq`.
fn with_logs(scene: fn()) {
  scenarios.run(
    main,
    autostart: false,
    files: [
      ("a", "# sitrep log of A\n"),
      ("b", "# sitrep log of B\n"),
      ("hq", "# sitrep log of HQ\n"),
    ],
    scene,
  )
}

fn lines(bodies: [Text]) -> Text { bodies.map(body => "{line(body)}\n").join("") }

fn refused(exit_code: u8, message: Str) -> CommandResult {
  CommandResult { exit_code, stderr: "sitrep: {message}\n" }
}

test "init starts a log, and never replaces one" with scenarios {
  with_logs(() => {
    expect run_command("init new Usar-1") == CommandResult {}
    expect run_command("init new other").exit_code == 2
    expect read_file("new") == "# sitrep log of USAR-1\n"
  })
}

test "write numbers its messages, and sends only what has changed" with scenarios {
  with_logs(() => {
    expect run_command("write a mill --access open --hazard gas --hazard fire")
      == CommandResult { stdout: lines(["A:1 MILL A=OPEN +FIRE +GAS"]) }
    expect run_command("write a Mill --access open --clear gas --search underway")
      == CommandResult { stdout: lines(["A:2 MILL -GAS S=UNDERWAY"]) }
    expect run_command("write a mill --access open")
      == refused(0, "nothing to send, since the board already shows that for MILL")
    expect run_command("board a").stdout.contains("  MILL  hazard GAS   cleared   A:2\n")
  })
}

test "a mistake on the command line writes nothing" with scenarios {
  with_logs(() => {
    expect run_command("write a mill") == refused(2, "give --access, --search, --hazard or --clear")
    expect run_command("write a mill --hazard gas --clear GAS")
      == refused(2, "hazard GAS is given twice")
    expect run_command("write a 'old mill' --access open").stderr.contains("isn't a name")
    expect run_command("write a mill --access ajar").exit_code == 2
    expect read_file("a") == "# sitrep log of A\n"
  })
}

test "a log that can't be read is left alone" with scenarios {
  with_logs(() => {
    expect run_command(each("board c", "write c mill --access open"))
      == refused(2, "there's no such log. Start one with init")
    expect read_file("c") is none

    write_file("c", "shopping list")
    expect run_command("write c mill --access open")
      == refused(2, "that file isn't a log that init started")
    expect read_file("c") == "shopping list"

    write_file("c", "# sitrep log of C\nC:1 MILL +GAS *0000\n")
    expect run_command("write c mill --access open") == refused(2, "line 2 of the log is damaged")
  })
}

test "a log that an editor saved with CR LF and no last line break still works" with scenarios {
  with_logs(() => {
    write_file("a", "# sitrep log of A\r\n{line("A:1 MILL +GAS")}")
    expect run_command("write a mill --clear gas").stdout == lines(["A:2 MILL -GAS"])
    expect run_command("write a mill --hazard gas").stdout == lines(["A:3 MILL +GAS"])
  })
}

test "a message whose output was lost keeps its number" with scenarios {
  with_logs(() => {
    process = start_command("write a mill --hazard gas")
    process.close_output()
    expect process.wait_for_exit(1m) == 3
    expect run_command("write a mill --hazard fire").stdout == lines(["A:2 MILL +FIRE"])
  })
}

table Concurrent | arguments: Str {
  write_gas      | "write a mill --hazard gas"
  write_clear    | "write a mill --clear gas"
  board          | "board a"
}

test "two commands at once act as if one ran after the other" with scenarios {
  with_logs(() => check_concurrent(each(Concurrent.all).arguments, each(Concurrent.all).arguments))
}

test "whatever fails, a log is the old one or the new one" with scenarios {
  with_logs(() => check_all_or_nothing("write a mill --hazard gas", reads: ["board a"]))
}
