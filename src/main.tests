// `init`, and the tests that span the commands. They run the real main on a simulated machine.
import server/scenarios {
  CommandResult, check_all_or_nothing, check_concurrent, read_file, run_command,
}
import ./scenes { printed_by, refused, with_logs }

test "init starts a log, and never replaces one" with scenarios {
  with_logs(() => {
    expect run_command("init new Usar-1") == CommandResult {}
    expect run_command("init new other").exit_code == 2
    expect read_file("new") == "# sitrep log of USAR-1\n"
  })
}

test "a new station holds, requests, resends and releases messages, and then writes"
    with scenarios {
  with_logs(() => {
    bravo = "BRAVO:1 SCHOOL A=BLOCKED -FIRE +GAS SEEN ALPHA:4 *0758\n"
    barn = "ALPHA:3 BARN S=PENDING *917D\n"
    expect printed_by("init new.log usar-1") == ""
    expect read_file("new.log") == "# sitrep log of USAR-1\n"
    expect printed_by("receive new.log", bravo + barn) == """
      BRAVO:1 SCHOOL held: waits for ALPHA:4
      BRAVO:1 SCHOOL hazard GAS present: AWAITING CONTEXT
      ALPHA:3 BARN held: waits for ALPHA:2
      NEED ALPHA:1-2,4

      """

    holding = read_file("new.log")
    second_init = run_command("init new.log other")
    expect second_init.exit_code == 2 and second_init.stdout == ""
    expect read_file("new.log") == holding
    expect printed_by("request new.log") == "NEED ALPHA:1-2,4\n"
    expect printed_by("resend new.log need bravo:1 alpha:2-") == barn + bravo

    answer = """
      NEED ALPHA:1-2,4
      ALPHA:4 SCHOOL +FIRE *6093
      ALPHA:2 SCHOOL +GAS *989D
      ALPHA:1 SCHOOL A=OPEN *0278

      """
    expect printed_by("receive new.log", answer) == """
      ALPHA:1 SCHOOL access open: new
      ALPHA:2 SCHOOL hazard GAS present: new
      ALPHA:3 BARN search pending: new
      ALPHA:4 SCHOOL hazard FIRE present: new
      BRAVO:1 SCHOOL access blocked: corrects open (ALPHA:1)
      BRAVO:1 SCHOOL hazard FIRE cleared: corrects present (ALPHA:4)
      BRAVO:1 SCHOOL hazard GAS present: confirms present (ALPHA:2)

      """

    released = read_file("new.log")
    expect run_command("write new.log school --hazard gas --clear GAS")
      == refused(2, "hazard GAS is given twice")
    expect read_file("new.log") == released
    expect printed_by("write new.log school --search suspended")
      == "USAR-1:1 SCHOOL S=SUSPENDED SEEN ALPHA:4 BRAVO:1 *3F44\n"
  })
}

table Concurrent | arguments: Str {
  write_gas      | "write a mill --hazard gas"
  write_clear    | "write a mill --clear gas"
  receive        | "receive a radio"
  board          | "board a"
  site_board     | "board a mill"
  ack            | "ack a"
}

test "two commands at once act as if one ran after the other" with scenarios {
  with_logs(() => check_concurrent(each(Concurrent.all).arguments, each(Concurrent.all).arguments))
}

test "whatever fails, a log is the old one or the new one" with scenarios {
  with_logs(
    () => check_all_or_nothing(each("write a mill --hazard gas", "receive a radio"), reads: [
      "board a",
    ])
  )
}
