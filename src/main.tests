// These tests run the real main on a simulated machine.
import server/scenarios {
  CommandResult, check_all_or_nothing, check_concurrent, read_file, run_command, write_file,
}
import ./drafts { MessageDraft }
import ./samples { lines }
import ./scenes { printed_by, refused, with_logs }

test "init starts a log, and never replaces one" with scenarios {
  with_logs(() => {
    expect run_command("init new Usar-1") == CommandResult {}
    expect run_command("init new other").exit_code == 2
    expect read_file("new") == "# sitrep log of USAR-1\n"
  })
}

test "a new station holds, requests, resends and releases messages, and then writes"
    with scenarios {
  with_logs(() => {
    bravo = "BRAVO:1 SCHOOL A=BLOCKED -FIRE +GAS SEEN ALPHA:4 *0758\n"
    barn = "ALPHA:3 BARN S=PENDING *917D\n"
    expect printed_by("init new.log usar-1") == ""
    expect read_file("new.log") == "# sitrep log of USAR-1\n"
    expect printed_by("receive new.log", bravo + barn) == """
      BRAVO:1 SCHOOL held: waits for ALPHA:4
      BRAVO:1 SCHOOL hazard GAS present: AWAITING CONTEXT
      ALPHA:3 BARN held: waits for ALPHA:2
      NEED ALPHA:1-2,4

      """

    holding = read_file("new.log")
    second_init = run_command("init new.log other")
    expect second_init.exit_code == 2 and second_init.stdout == ""
    expect read_file("new.log") == holding
    expect printed_by("request new.log") == "NEED ALPHA:1-2,4\n"
    expect printed_by("resend new.log need bravo:1 alpha:2-") == barn + bravo

    answer = """
      NEED ALPHA:1-2,4
      ALPHA:4 SCHOOL +FIRE *6093
      ALPHA:2 SCHOOL +GAS *989D
      ALPHA:1 SCHOOL A=OPEN *0278

      """
    expect printed_by("receive new.log", answer) == """
      ALPHA:1 SCHOOL access open: new
      ALPHA:2 SCHOOL hazard GAS present: new
      ALPHA:3 BARN search pending: new
      ALPHA:4 SCHOOL hazard FIRE present: new
      BRAVO:1 SCHOOL access blocked: corrects open (ALPHA:1)
      BRAVO:1 SCHOOL hazard FIRE cleared: corrects present (ALPHA:4)
      BRAVO:1 SCHOOL hazard GAS present: confirms present (ALPHA:2)

      """

    released = read_file("new.log")
    expect run_command("write new.log school --hazard gas --clear GAS")
      == refused(2, "hazard GAS is given twice")
    expect read_file("new.log") == released
    expect printed_by("write new.log school --search suspended")
      == "USAR-1:1 SCHOOL S=SUSPENDED SEEN ALPHA:4 BRAVO:1 *3F44\n"
  })
}

test "a request and its answer release what was held" with scenarios {
  with_logs(() => {
    _ = run_command("write a mill --hazard gas")
    _ = run_command("receive b a")
    _ = run_command("receive hq", run_command("write b mill --clear gas").stdout)
    need = run_command("request hq").stdout
    expect need == "NEED A:1\n"

    answer = run_command("resend b {need.trim()}").stdout
    expect answer == lines(["A:1 MILL +GAS"])
    expect run_command("receive hq", need + answer) == CommandResult {
      stdout: "A:1 MILL hazard GAS present: new\nB:1 MILL hazard GAS cleared: corrects present (A:1)\n",
    }

    expect run_command("request hq") == CommandResult {}
  })
}

test "a message of any shape is received, saved and resent unchanged" (draft: MessageDraft)
    with scenarios {
  message = draft.to_message()
  sent = "{wire.encode(message)}\n"
  with_logs(() => {
    expect run_command("receive hq", sent.lower_ascii()).exit_code == 0
    expect read_file("hq") == "# sitrep log of HQ\n{sent}"
    expect run_command("resend hq {message.id}") == CommandResult { stdout: sent }
  })
}

test "resend says when it can't answer" with scenarios {
  with_logs(() => {
    expect run_command("resend a B:1") == refused(1, "this log has none of those messages")
    expect run_command("resend a B")
      == refused(2, "expected a request such as NEED ALPHA:2-4,7 BRAVO:1")
  })
}

test "ack counts what's decoded, uses no number and leaves the log alone" with scenarios {
  with_logs(() => {
    expect run_command("ack b") == CommandResult { stdout: lines(["ACK B"]) }

    _ = run_command("write b mill --hazard gas")
    _ = run_command("receive b", lines(["C:1 X +GAS", "A:1 X +GAS", "A:3 X +GAS", "D:2 X +GAS"]))
    saved = read_file("b")
    expect run_command("ack b") == CommandResult { stdout: lines(["ACK B SEEN A:1 B:1 C:1"]) }
    expect read_file("b") == saved
    expect run_command("write b mill --clear gas").stdout == lines(["B:2 MILL -GAS SEEN A:1 C:1"])
  })
}

test "ack is refused whenever write is" with scenarios {
  with_logs(() => {
    trouble = each(
      "A:1 MILL -GAS",
      "A:3 MILL -GAS",
      "A:2 X +GAS SEEN B:1",
      "B:1 X +GAS SEEN A:2",
      "ACK B SEEN A:2",
    )
    _ = run_command("receive a", lines(["A:1 MILL +GAS", trouble]))
    outcome = run_command("ack a")
    expect outcome.exit_code == 1 and outcome == run_command("write a mill --hazard fire")
  })
}

test "an ack gets a lost last message requested, and changes nothing else" with scenarios {
  with_logs(() => {
    write_file("hq", "# sitrep log of HQ\nALPHA:1 MILL A=OPEN *993C\n")
    write_file(
      "radio",
      """
        ACK ALPHA SEEN ALPHA:2 BRAVO:1 *E03C
        ack  delta  *8903
        BRAVO:1 BARN S=UNDERWAY SEEN ALPHA:1 *8D65
        ACK ALPHA SEEN ALPHA:2 BRAVO:1 *E03C
        ACK ALPHA SEEN ALPHA:1 *DD70
        ACK BRAVO SEEN ALPHA:1 BRAVO:7 *8111
        """,
    )
    outcome = run_command("receive hq radio")
    expect outcome.exit_code == 1
    expect outcome.stderr
      == "sitrep: line 6 is left out: its check doesn't match, so it was garbled: "
        + "ACK BRAVO SEEN ALPHA:1 BRAVO:7 *8111\n"
    expect outcome.stdout == """
      ignored 1 repeat
      BRAVO:1 BARN search underway: new
      ALPHA acknowledges ALPHA:2, BRAVO:1
      DELTA acknowledges nothing
      ALPHA acknowledges ALPHA:1
      NEED ALPHA:2

      """
    expect run_command("request hq") == CommandResult { stdout: "NEED ALPHA:2\n" }
    expect run_command("board hq").stdout == """
      SITES
        BARN  search  underway  BRAVO:1
        MILL  access  open      ALPHA:1

      DISAGREEMENTS
        none

      HELD
        none

      REQUEST
        NEED ALPHA:2

      """
    expect run_command("write hq mill --clear gas")
      == CommandResult { stdout: "HQ:1 MILL -GAS SEEN ALPHA:1 BRAVO:1 *6F38\n" }
  })
}

test "an ack isn't resent, and doesn't raise its receiver's counters" with scenarios {
  with_logs(() => {
    write_file(
      "b",
      """
        # sitrep log of BRAVO
        ALPHA:1 MILL A=OPEN *993C
        BRAVO:1 BARN S=UNDERWAY SEEN ALPHA:1 *8D65
        CHARLIE:2 YARD +FIRE *10E7
        ACK ALPHA SEEN ALPHA:2 BRAVO:1 *E03C
        """,
    )
    expect run_command("ack b")
      == CommandResult { stdout: "ACK BRAVO SEEN ALPHA:1 BRAVO:1 *8111\n" }
    expect run_command("resend b ALPHA:1-").stdout == "ALPHA:1 MILL A=OPEN *993C\n"
    expect run_command("write b mill --clear gas").stdout
      == lines(["BRAVO:2 MILL -GAS SEEN ALPHA:1"])
  })
}

test "unheard says who hasn't acknowledged a hazard, and what to resend" with scenarios {
  with_logs(() => {
    write_file(
      "a",
      """
        # sitrep log of ALPHA
        ALPHA:1 MILL A=OPEN *993C
        BRAVO:1 BARN S=UNDERWAY SEEN ALPHA:1 *8D65
        ALPHA:2 MILL +GAS SEEN BRAVO:1 *FE9D
        ACK BRAVO SEEN ALPHA:1 BRAVO:1 *8111
        ACK HQ SEEN ALPHA:2 BRAVO:1 *8226
        ACK HQ SEEN ALPHA:1 *B096
        """,
    )
    expect run_command("unheard a delta alpha bravo") == CommandResult {
      stdout: "MILL hazard GAS (ALPHA:2): not acknowledged by BRAVO, DELTA\n"
        + "for BRAVO, resend ALPHA:2\nfor DELTA, resend ALPHA:1-2 BRAVO:1\n",
    }

    expect run_command("unheard hq delta") == CommandResult {}
    expect run_command("unheard a delta b:1")
      == refused(2, "\"b:1\" isn't a name: use letters A to Z, digits and hyphens, as in mill-2")
  })
}

test "a site's board has just the site with that whole name, in any case" with scenarios {
  with_logs(() => {
    write_file(
      "hq",
      """
        # sitrep log of HQ
        ALPHA:1 MILL A=OPEN *993C
        BRAVO:1 MILL A=BLOCKED +GAS *0EAB
        CHARLIE:1 MILL-2 +LIVE-WIRES S=SUSPENDED *DD70
        DELTA:1 MILL-2 S=UNDERWAY *81F6
        """,
    )
    saved = read_file("hq")
    expect printed_by("board hq mill") == """
      SITES
        MILL  access      blocked  BRAVO:1  DISPUTED
        MILL  access      open     ALPHA:1  DISPUTED
        MILL  hazard GAS  present  BRAVO:1

      DISAGREEMENTS
        MILL access: blocked (BRAVO:1) or open (ALPHA:1)

      HELD
        none

      REQUEST
        none

      """
    expect printed_by("board hq Mill-2") == """
      SITES
        MILL-2  hazard LIVE-WIRES  present    CHARLIE:1
        MILL-2  search             suspended  CHARLIE:1  DISPUTED
        MILL-2  search             underway   DELTA:1    DISPUTED

      DISAGREEMENTS
        MILL-2 search: suspended (CHARLIE:1) or underway (DELTA:1)

      HELD
        none

      REQUEST
        none

      """
    expect printed_by("board hq") == """
      SITES
        MILL    access             blocked    BRAVO:1    DISPUTED
        MILL    access             open       ALPHA:1    DISPUTED
        MILL    hazard GAS         present    BRAVO:1
        MILL-2  hazard LIVE-WIRES  present    CHARLIE:1
        MILL-2  search             suspended  CHARLIE:1  DISPUTED
        MILL-2  search             underway   DELTA:1    DISPUTED

      DISAGREEMENTS
        MILL access: blocked (BRAVO:1) or open (ALPHA:1)
        MILL-2 search: suspended (CHARLIE:1) or underway (DELTA:1)

      HELD
        none

      REQUEST
        none

      """
    expect read_file("hq") == saved
  })
}

test "board takes at most one site, which has to be a name" with scenarios {
  with_logs(() => {
    write_file("hq", "# sitrep log of HQ\n{lines(["A:1 MILL +GAS", "B:1 MILL-2 +GAS"])}")
    outcome = run_command("board hq {each("mill mill-2", "mill mill", "'old mill'", "''", "-1")}")
    expect outcome.exit_code == 2 and outcome.stdout == ""
  })
}

test "a site's board shows a correction, and a name that's no site's gets no board" with scenarios {
  with_logs(() => {
    write_file(
      "hq",
      """
        # sitrep log of HQ
        YARD:1 SCHOOL +YARD *6929
        ALPHA:1 BARN +FIRE S=UNDERWAY *38EC
        BRAVO:1 BARN -FIRE SEEN ALPHA:1 *666F
        """,
    )
    expect printed_by("board hq BARN") == """
      SITES
        BARN  hazard FIRE  cleared   BRAVO:1
        BARN  search       underway  ALPHA:1

      DISAGREEMENTS
        none

      HELD
        none

      REQUEST
        none

      """
    expect run_command("board hq yard") == refused(1, "no reports of YARD")
    expect run_command("board hq bar") == refused(1, "no reports of BAR")
    expect run_command("board a barn") == refused(1, "no reports of BARN")
  })
}

test "a site's board warns of a call sign that's shared at another site" with scenarios {
  with_logs(() => {
    write_file(
      "hq",
      """
        # sitrep log of HQ
        ALPHA:1 SCHOOL A=OPEN *0278
        ALPHA:1 SCHOOL A=BLOCKED *7CF0
        BRAVO:1 MILL +GAS *7F7A
        """,
    )
    expect printed_by("board hq mill") == """
      SITES
        MILL  hazard GAS  present  BRAVO:1

      DISAGREEMENTS
        none

      HELD
        none

      REQUEST
        none

      WARNINGS
        Two logs may share the call sign ALPHA, so none of its reports is replaced. Different messages are numbered ALPHA:1.

      """
    expect run_command("board hq barn") == refused(1, "no reports of BARN")
  })
}

table Concurrent | arguments: Str {
  write_gas      | "write a mill --hazard gas"
  write_clear    | "write a mill --clear gas"
  receive        | "receive a radio"
  board          | "board a"
  site_board     | "board a mill"
  ack            | "ack a"
}

test "two commands at once act as if one ran after the other" with scenarios {
  with_logs(() => check_concurrent(each(Concurrent.all).arguments, each(Concurrent.all).arguments))
}

test "whatever fails, a log is the old one or the new one" with scenarios {
  with_logs(
    () => check_all_or_nothing(each("write a mill --hazard gas", "receive a radio"), reads: [
      "board a",
    ])
  )
}
