// What `write` sends, when it's refused, and how a team recovers if its output is lost.
import sim
import server/scenarios { CommandResult, read_file, run_command, write_file }
import ./samples { lines }
import ./scenes { printed_by, refused, run_with_lost_output, with_logs }

const call_sign_shared = "not written: another log uses this call sign. "
  + "Start a log with a new one, and receive this log into it"

const own_messages_missing = "not written: this log lacks some of its own earlier messages. "
  + "Request and receive them, or take a new call sign"

fn nothing_to_send(site: Str, request: Str) -> CommandResult {
  refused(
    0,
    "nothing to send, since the board already shows that for {site}. "
      + "If it wasn't heard, resend {request}",
  )
}

test "write numbers its messages, and sends only what has changed" with scenarios {
  with_logs(() => {
    expect run_command("write a mill --access open --hazard gas --hazard fire")
      == CommandResult { stdout: lines(["A:1 MILL A=OPEN +FIRE +GAS"]) }
    expect run_command("write a Mill --access open --clear gas --search underway")
      == CommandResult { stdout: lines(["A:2 MILL -GAS S=UNDERWAY"]) }
    expect run_command("write a mill --access open") == nothing_to_send("MILL", "A:1")
    expect run_command("board a").stdout.contains("  MILL  hazard GAS   cleared   A:2\n")
  })
}

test "write repeats a hazard and blocked or limited access, and nothing else" with scenarios {
  with_logs(() => {
    access = each("BLOCKED", "LIMITED")
    sent = lines(["A:1 MILL A={access} -FIRE +GAS S=UNDERWAY", "A:2 BARN A=OPEN -GAS S=SUSPENDED"])
    write_file("a", "# sitrep log of A\n{sent}")
    expect printed_by("write a mill --access {access.lower_ascii()} --clear fire --hazard gas")
      == lines(["A:3 MILL A={access} +GAS"])
    expect printed_by("write a mill --access {access.lower_ascii()} --clear fire --search underway")
      == lines(["A:4 MILL A={access}"])
    expect run_command("write a mill --clear fire") == nothing_to_send("MILL", "A:1")
    expect run_command("write a barn --access open --clear gas --search suspended")
      == nothing_to_send("BARN", "A:2")
    expect printed_by("write a mill --hazard gas") == lines(["A:5 MILL +GAS"])
  })
}

test "a hazard that's found again disputes an all-clear that was on its way" with scenarios {
  with_logs(() => {
    write_file("c", "# sitrep log of CHARLIE\nALPHA:1 MILL +GAS *FED4\n")
    found = run_command("write c mill --hazard gas --search suspended")
    expect found == CommandResult { stdout: "CHARLIE:1 MILL +GAS S=SUSPENDED SEEN ALPHA:1 *9920\n" }

    all_clear = "BRAVO:1 MILL -GAS SEEN ALPHA:1 *AFD2\n"
    expect run_command("receive c", all_clear) == CommandResult {
      stdout: "BRAVO:1 MILL hazard GAS cleared: DISAGREES with present (CHARLIE:1)\n",
    }

    _ = run_command("receive hq", "ALPHA:1 MILL +GAS *FED4\n{all_clear}{found.stdout}")
    expect run_command("board hq").stdout.starts_with("""
      SITES
        MILL  hazard GAS  cleared    BRAVO:1    DISPUTED
        MILL  hazard GAS  present    CHARLIE:1  DISPUTED
        MILL  search      suspended  CHARLIE:1

      DISAGREEMENTS
      """)
  })
}

test "blocked access that's found again disputes an open that was on its way" with scenarios {
  with_logs(() => {
    write_file("c", "# sitrep log of CHARLIE\nALPHA:1 MILL A=BLOCKED *3530\n")
    found = run_command("write c mill --access blocked --search suspended")
    expect found
      == CommandResult { stdout: "CHARLIE:1 MILL A=BLOCKED S=SUSPENDED SEEN ALPHA:1 *10CB\n" }

    open = "BRAVO:1 MILL A=OPEN SEEN ALPHA:1 *86C0\n"
    expect run_command("receive c", open)
      == CommandResult { stdout: "BRAVO:1 MILL access open: DISAGREES with blocked (CHARLIE:1)\n" }

    _ = run_command("receive hq", "ALPHA:1 MILL A=BLOCKED *3530\n{open}{found.stdout}")
    expect run_command("board hq").stdout.starts_with("""
      SITES
        MILL  access  blocked    CHARLIE:1  DISPUTED
        MILL  access  open       BRAVO:1    DISPUTED
        MILL  search  suspended  CHARLIE:1

      DISAGREEMENTS
      """)
  })
}

test "a mistake on the command line writes nothing" with scenarios {
  with_logs(() => {
    expect run_command("write a mill") == refused(2, "give --access, --search, --hazard or --clear")
    expect run_command("write a mill --hazard gas --clear GAS")
      == refused(2, "hazard GAS is given twice")
    expect run_command("write a 'old mill' --access open").stderr.contains("isn't a name")
    expect run_command("write a mill --access ajar").exit_code == 2
    expect run_command("write a mill --access blocked --access open").exit_code == 2
    expect read_file("a") == "# sitrep log of A\n"
  })
}

test "a station that hears another use its call sign is warned, and can't write" with scenarios {
  with_logs(() => {
    _ = run_command("write a mill --hazard gas")
    expect run_command("receive a", lines(["A:1 MILL -GAS"])).stdout
      .contains("share the call sign A")
    expect run_command("write a mill --access open") == refused(1, call_sign_shared)
  })
}

test "a station that lacks one of its own messages can't write until it has it" with scenarios {
  with_logs(() => {
    _ = run_command("receive a", lines(["B:1 MILL -GAS SEEN A:1"]))
    saved = read_file("a")
    expect run_command("write a mill --access open") == refused(1, own_messages_missing)
    expect read_file("a") == saved

    _ = run_command("receive a", lines(["A:1 MILL +GAS"]))
    expect run_command("write a mill --access open").stdout == lines(["A:2 MILL A=OPEN SEEN B:1"])
  })
}

test "a station can't write if an ack counts one of its own messages that it lacks" with scenarios {
  with_logs(() => {
    write_file("a", "# sitrep log of ALPHA\nALPHA:1 MILL A=OPEN *993C\nACK HQ SEEN ALPHA:2 *80F5\n")
    expect run_command("write a mill --hazard fire") == refused(1, own_messages_missing)
  })
}

test "a message whose output was lost keeps its number" with scenarios {
  with_logs(() => {
    _ = run_with_lost_output("write a mill --hazard gas")
    expect run_command("write a mill --hazard fire").stdout == lines(["A:2 MILL +FIRE"])
    expect run_command("resend a a:1").stdout == lines(["A:1 MILL +GAS"])
  })
}

test "a write whose output was lost says what to resend, and so does its retry" with scenarios {
  with_logs(() => {
    stderr = run_with_lost_output("write a mill --access open")
    expect run_command("write a mill --access open").stderr.contains("resend A:1\n")
    expect stderr.contains("resend A:1\n")
  })
}

test "the retry of a lost write sends its dangers, which gets the rest requested" with scenarios {
  with_logs(() => {
    stderr = run_with_lost_output("write a mill --access blocked --hazard gas --search suspended")
    expect stderr.contains("resend A:1\n")

    retry = run_command("write a mill --access blocked --hazard gas --search suspended")
    expect retry == CommandResult { stdout: lines(["A:2 MILL A=BLOCKED +GAS"]) }
    expect run_command("receive hq", retry.stdout).stdout
      .ends_with("A:2 MILL hazard GAS present: AWAITING CONTEXT\nNEED A:1\n")
  })
}

// Returns what a team sends if it runs this write, and resends whatever that tells it to.
fn sent_by_following_advice(command: Str) -> Text {
  outcome = run_command(command)
  expect outcome.exit_code == 0
  (_, some(request)) = outcome.stderr.cut_text("resend ") else return outcome.stdout
  outcome.stdout + run_command("resend a {request.trim()}").stdout
}

test "however a write is interrupted, trying again gets its findings on the air" with scenarios {
  with_logs(() => {
    var on_air = ""
    simulate(() => {
      on_air += run_command("write a mill --hazard gas").stdout
      on_air += run_command("write a mill --access blocked --search suspended").stdout
    })

    on_air += sent_by_following_advice(
      "write a mill --hazard gas --access blocked --search suspended"
    )
    _ = run_command("receive hq", on_air)
    need = run_command("request hq").stdout
    if not need.is_empty() { on_air += run_command("resend a {need.trim()}").stdout }
    expect on_air.contains("+GAS") and on_air.contains("A=BLOCKED")
    expect on_air.contains("S=SUSPENDED")
  })
}
