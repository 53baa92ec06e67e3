// The commands that get a lost message through: `request`, `resend`, `ack` and `unheard`.
import server/scenarios { CommandResult, read_file, run_command, write_file }
import ./drafts { MessageDraft }
import ./samples { lines }
import ./scenes { refused, with_logs }
import ./wire

test "a request and its answer release what was held" with scenarios {
  with_logs(() => {
    _ = run_command("write a mill --hazard gas")
    _ = run_command("receive b a")
    _ = run_command("receive hq", run_command("write b mill --clear gas").stdout)
    need = run_command("request hq").stdout
    expect need == "NEED A:1\n"

    answer = run_command("resend b {need.trim()}").stdout
    expect answer == lines(["A:1 MILL +GAS"])
    expect run_command("receive hq", need + answer) == CommandResult {
      stdout: "A:1 MILL hazard GAS present: new\nB:1 MILL hazard GAS cleared: corrects present (A:1)\n",
    }

    expect run_command("request hq") == CommandResult {}
  })
}

test "a message of any shape is received, saved and resent unchanged" (draft: MessageDraft)
    with scenarios {
  message = draft.to_message()
  sent = "{wire.encode(message)}\n"
  with_logs(() => {
    expect run_command("receive hq", sent.lower_ascii()).exit_code == 0
    expect read_file("hq") == "# sitrep log of HQ\n{sent}"
    expect run_command("resend hq {message.id}") == CommandResult { stdout: sent }
  })
}

test "resend says when it can't answer" with scenarios {
  with_logs(() => {
    expect run_command("resend a B:1") == refused(1, "this log has none of those messages")
    expect run_command("resend a B")
      == refused(2, "expected a request such as NEED ALPHA:2-4,7 BRAVO:1")
  })
}

test "ack counts what's decoded, uses no number and leaves the log alone" with scenarios {
  with_logs(() => {
    expect run_command("ack b") == CommandResult { stdout: lines(["ACK B"]) }

    _ = run_command("write b mill --hazard gas")
    _ = run_command("receive b", lines(["C:1 X +GAS", "A:1 X +GAS", "A:3 X +GAS", "D:2 X +GAS"]))
    saved = read_file("b")
    expect run_command("ack b") == CommandResult { stdout: lines(["ACK B SEEN A:1 B:1 C:1"]) }
    expect read_file("b") == saved
    expect run_command("write b mill --clear gas").stdout == lines(["B:2 MILL -GAS SEEN A:1 C:1"])
  })
}

test "ack is refused whenever write is" with scenarios {
  with_logs(() => {
    trouble = each(
      "A:1 MILL -GAS",
      "A:3 MILL -GAS",
      "A:2 X +GAS SEEN B:1",
      "B:1 X +GAS SEEN A:2",
      "ACK B SEEN A:2",
    )
    _ = run_command("receive a", lines(["A:1 MILL +GAS", trouble]))
    outcome = run_command("ack a")
    expect outcome.exit_code == 1 and outcome == run_command("write a mill --hazard fire")
  })
}

test "an ack gets a lost last message requested, and changes nothing else" with scenarios {
  with_logs(() => {
    write_file("hq", "# sitrep log of HQ\nALPHA:1 MILL A=OPEN *993C\n")
    write_file(
      "radio",
      """
        ACK ALPHA SEEN ALPHA:2 BRAVO:1 *E03C
        ack  delta  *8903
        BRAVO:1 BARN S=UNDERWAY SEEN ALPHA:1 *8D65
        ACK ALPHA SEEN ALPHA:2 BRAVO:1 *E03C
        ACK ALPHA SEEN ALPHA:1 *DD70
        ACK BRAVO SEEN ALPHA:1 BRAVO:7 *8111
        """,
    )
    outcome = run_command("receive hq radio")
    expect outcome.exit_code == 1
    expect outcome.stderr
      == "sitrep: line 6 is left out: its check doesn't match, so it was garbled: "
        + "ACK BRAVO SEEN ALPHA:1 BRAVO:7 *8111\n"
    expect outcome.stdout == """
      ignored 1 repeat
      BRAVO:1 BARN search underway: new
      ALPHA acknowledges ALPHA:2, BRAVO:1
      DELTA acknowledges nothing
      ALPHA acknowledges ALPHA:1
      NEED ALPHA:2

      """
    expect run_command("request hq") == CommandResult { stdout: "NEED ALPHA:2\n" }
    expect run_command("board hq").stdout == """
      SITES
        BARN  search  underway  BRAVO:1
        MILL  access  open      ALPHA:1

      DISAGREEMENTS
        none

      HELD
        none

      REQUEST
        NEED ALPHA:2

      """
    expect run_command("write hq mill --clear gas")
      == CommandResult { stdout: "HQ:1 MILL -GAS SEEN ALPHA:1 BRAVO:1 *6F38\n" }
  })
}

test "an ack isn't resent, and doesn't raise its receiver's counters" with scenarios {
  with_logs(() => {
    write_file(
      "b",
      """
        # sitrep log of BRAVO
        ALPHA:1 MILL A=OPEN *993C
        BRAVO:1 BARN S=UNDERWAY SEEN ALPHA:1 *8D65
        CHARLIE:2 YARD +FIRE *10E7
        ACK ALPHA SEEN ALPHA:2 BRAVO:1 *E03C
        """,
    )
    expect run_command("ack b")
      == CommandResult { stdout: "ACK BRAVO SEEN ALPHA:1 BRAVO:1 *8111\n" }
    expect run_command("resend b ALPHA:1-").stdout == "ALPHA:1 MILL A=OPEN *993C\n"
    expect run_command("write b mill --clear gas").stdout
      == lines(["BRAVO:2 MILL -GAS SEEN ALPHA:1"])
  })
}

test "unheard says who hasn't acknowledged a hazard, and what to resend" with scenarios {
  with_logs(() => {
    write_file(
      "a",
      """
        # sitrep log of ALPHA
        ALPHA:1 MILL A=OPEN *993C
        BRAVO:1 BARN S=UNDERWAY SEEN ALPHA:1 *8D65
        ALPHA:2 MILL +GAS SEEN BRAVO:1 *FE9D
        ACK BRAVO SEEN ALPHA:1 BRAVO:1 *8111
        ACK HQ SEEN ALPHA:2 BRAVO:1 *8226
        ACK HQ SEEN ALPHA:1 *B096
        """,
    )
    expect run_command("unheard a delta alpha bravo") == CommandResult {
      stdout: "MILL hazard GAS (ALPHA:2): not acknowledged by BRAVO, DELTA\n"
        + "for BRAVO, resend ALPHA:2\nfor DELTA, resend ALPHA:1-2 BRAVO:1\n",
    }

    expect run_command("unheard hq delta") == CommandResult {}
    expect run_command("unheard a delta b:1")
      == refused(2, "\"b:1\" isn't a name: use letters A to Z, digits and hyphens, as in mill-2")
  })
}
