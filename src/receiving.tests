// `receive`'s news, and then its hazards on a live feed, after a failure and while the log is busy.
import sim
import server/scenarios {
  CommandResult, becomes_true, read_file, run_command, start_command, write_file,
}
import ./samples { line, lines }
import ./scenes {
  close_and_expect_success, receive_into_busy_log, run_with_lost_output, start_stuck_command,
  with_logs,
}
import ./transcripts

test "receive tells a correction from a disagreement" with scenarios {
  with_logs(() => {
    write_file("radio", lines(["B:1 MILL A=BLOCKED SEEN A:1", "A:1 MILL A=OPEN +GAS"]))
    expect run_command("receive hq radio") == CommandResult {
      stdout: "A:1 MILL access open: new\nA:1 MILL hazard GAS present: new\n"
        + "B:1 MILL access blocked: corrects open (A:1)\n",
    }

    expect run_command("receive hq", lines(["C:1 MILL A=LIMITED +GAS"])).stdout
      == "C:1 MILL access limited: DISAGREES with blocked (B:1)\n"
        + "C:1 MILL hazard GAS present: agrees with present (A:1)\n"

    settled = run_command("write hq mill --access blocked").stdout
    expect settled == lines(["HQ:1 MILL A=BLOCKED SEEN A:1 B:1 C:1"])
    expect run_command("receive a hq").stdout
      .ends_with("HQ:1 MILL access blocked: confirms blocked (B:1); corrects limited (C:1)\n")
  })
}

test "receive shows a held message's hazards, and decodes it when its context comes"
    with scenarios {
  with_logs(() => {
    late = lines(["A:2 MILL A=BLOCKED +GAS"])
    expect run_command("receive hq", late).stdout
      == "A:2 MILL held: waits for A:1\nA:2 MILL hazard GAS present: AWAITING CONTEXT\nNEED A:1\n"
    expect run_command("receive hq", late).stdout == "ignored 1 repeat\nNEED A:1\n"
    expect run_command("receive hq", lines(["A:1 MILL A=OPEN"])).stdout
      == "A:1 MILL access open: new\nA:2 MILL access blocked: corrects open (A:1)\n"
        + "A:2 MILL hazard GAS present: new\n"
  })
}

test "receive saves each new ack, and shows it after the messages and before warnings"
    with scenarios {
  with_logs(() => {
    messages = lines(["A:1 X +GAS", "A:1 Y A=OPEN SEEN B:1"])
    acks = lines(["ACK D", "ACK C SEEN B:1 A:1", "ACK D", "ACK C SEEN A:1"])
    trouble = "Two logs may share the call sign A, so none of its reports is replaced. "
      + "Different messages are numbered A:1.\nNEED B:1\n"
    news = "A:1 X hazard GAS present: new\nA:1 Y held: waits for B:1\n"
      + "D acknowledges nothing\nC acknowledges A:1, B:1\nC acknowledges A:1\n{trouble}"
    expect run_command("receive hq", acks.lower_ascii() + messages)
      == CommandResult { stdout: "ignored 1 repeat\n{news}" }

    saved = messages + lines(["ACK D", "ACK C SEEN A:1 B:1", "ACK C SEEN A:1"])
    expect run_command("receive hq", saved)
      == CommandResult { stdout: "ignored 5 repeats\n{trouble}" }
    expect read_file("hq") == "# sitrep log of HQ\n{saved}"
    expect run_command("receive b hq") == CommandResult { stdout: news }
  })
}

test "on a live feed, a hazard is shown at once, and other commands can use the log"
    with scenarios {
  with_logs(() => {
    feed = start_command("receive hq")
    (start, rest) = (line("A:1 MILL A=OPEN")[..8], line("A:1 MILL A=OPEN")[8..])
    feed.type_text("{line("A:2 MILL +GAS")}\n{start}")
    expect becomes_true(1s, () => feed.stdout().contains("GAS present: AWAITING CONTEXT"))
    expect run_command("board hq").stdout.contains("AWAITING CONTEXT")
    expect run_command("write hq mill --access blocked").stdout == lines(["HQ:1 MILL A=BLOCKED"])

    feed.type_text("{rest}\n")
    close_and_expect_success(feed)
    expect feed.stdout().contains("A:1 MILL access open: DISAGREES with blocked (HQ:1)\n")
  })
}

test "a feed that never pauses doesn't keep a hazard waiting" with scenarios {
  with_logs(() => {
    feed = start_command("receive hq")
    for number in 2..30 {
      feed.type_text(lines(["A:{number} MILL +GAS"]))
      scenarios.wait(20ms)
    }

    expect feed.stdout().contains("A:2 MILL hazard GAS present: AWAITING CONTEXT")
    close_and_expect_success(feed)
  })
}

test "a hazard is shown even if the log can't save it" with scenarios {
  with_logs(() => {
    scenarios.main_host().edit_disk(disk => { disk.free_bytes = 0 })
    outcome = run_command("receive hq", lines(["A:1 MILL A=OPEN +GAS", "B:2 BARN +FIRE -GAS"]))
    expect outcome.exit_code == 2 and outcome.stdout == ""
    expect outcome.stderr
      == "sitrep: A:1 MILL hazard GAS present: MAY NOT BE SAVED\n"
        + "sitrep: B:2 BARN hazard FIRE present: MAY NOT BE SAVED\n"
        + "sitrep: hq: the disk is full\n"
  })
}

test "a saved hazard is shown even if the output is lost, and is then a repeat" with scenarios {
  with_logs(() => {
    heard = "ALPHA:1 MILL +GAS *FED4\n"
    stderr = run_with_lost_output("receive hq", heard)
    expect stderr.starts_with(
      "sitrep: ALPHA:1 MILL hazard GAS present: SAVED BUT NOT SHOWN\n"
        + "sitrep: the messages are saved, and board shows them\n"
        + "sitrep: output was lost"
    )
    expect run_command("receive hq", heard) == CommandResult { stdout: "ignored 1 repeat\n" }
    expect run_command("board hq").stdout.contains("  MILL  hazard GAS  present  ALPHA:1\n")
  })
}

test "an ack whose line was lost is saved, and isn't said to be on the board" with scenarios {
  with_logs(() => {
    stderr = run_with_lost_output("receive hq", lines(["ACK A"]))
    expect stderr.starts_with("sitrep: output was lost")
    expect read_file("hq") == "# sitrep log of HQ\n{lines(["ACK A"])}"
  })
}

test "whatever fails, receive doesn't exit with a hazard saved and never shown" with scenarios {
  with_logs(() => {
    // The repeat gets a line of its own, so output can also be lost partway.
    heard = lines(["B:1 MILL +GAS", "B:1 MILL +GAS", "B:3 MILL +FIRE"])
    outcome = simulate(() => run_command("receive hq", heard))
    was_killed = outcome.exit_code == 137
    if was_killed or read_file("hq") == "# sitrep log of HQ\n" { return }

    // If standard error fails too, there's nowhere left, so a line that it refused counts as shown.
    refused_lines = Stderr.write.calls
      .filter(call => call.result is some(:failed(_)))
      .map(call => call.args.bytes.utf8_lossy())
    shown = outcome.stdout + outcome.stderr + refused_lines.join("")
    expect shown.contains("B:1 MILL hazard GAS present")
    expect shown.contains("B:3 MILL hazard FIRE present")
  })
}

test "a hazard is shown while another command is stuck, and saved afterward" with scenarios {
  with_logs(() => {
    operation = each(1..=30)
    (written, started) = sim.pause_at_file_operation(
      operation,
      1m,
      () => run_command("write hq barn --access open"),
      _ => {
        feed = start_command("receive hq", piped_input: lines(["A:2 MILL +GAS"]))
        expect becomes_true(2s, () => (feed.stdout() + feed.stderr()).contains("GAS present"))
        feed
      },
    )

    if operation == 30 { expect started is none }  // So no operation was left out.
    feed = started else return
    expect written.exit_code == 0 and feed.wait_for_exit(1m) == 0
    expect feed.stdout().contains("A:2 MILL hazard GAS present: AWAITING CONTEXT")
    expect run_command("resend hq A:1- HQ:1-").stdout
      == lines(["A:2 MILL +GAS", "HQ:1 BARN A=OPEN"])
  })
}

test "a live feed's later hazard is shown while the log is still busy" with scenarios {
  with_logs(() => {
    (stuck, feed) = receive_into_busy_log()
    feed.type_text("ALPHA:1 MILL +FIRE *2E94\n")
    scenarios.wait(3s)
    feed.type_text("ALPHA:2 MILL +GAS *862E\n")
    scenarios.wait(1s)
    expect feed.stdout() == ""
    expect feed.stderr()
      == "sitrep: ALPHA:1 MILL hazard FIRE present: MAY NOT BE SAVED\n"
        + "sitrep: ALPHA:2 MILL hazard GAS present: MAY NOT BE SAVED\n"

    scenarios.wait(5s)
    stuck.signal(:kill)
    scenarios.wait(1s)
    expect feed.stdout()
      == "ALPHA:1 MILL hazard FIRE present: new\nALPHA:2 MILL hazard GAS present: new\n"
    expect read_file("hq")
      == "# sitrep log of HQ\nALPHA:1 MILL +FIRE *2E94\nALPHA:2 MILL +GAS *862E\n"
    close_and_expect_success(feed)
  })
}

test "however the log is kept busy, each hazard is soon shown, and all is saved in the end" (
  seed: u64,
  end: transcripts.End,
) with scenarios {
  set_time_limit(120s)
  with_logs(() => transcripts.check_busy_log(seed, end))
}

test "two busy spells in a row don't keep a hazard waiting twice as long" with scenarios {
  with_logs(() => {
    (first, feed) = receive_into_busy_log()
    feed.type_text(lines(["A:1 MILL A=OPEN"]))
    scenarios.wait(200ms)
    feed.type_text(lines(["A:2 MILL +GAS"]))
    scenarios.wait(700ms)
    first.signal(:kill)
    for _ in 0..20 {
      if feed.stdout().is_empty() { scenarios.wait(10ms) }
    }

    expect feed.stdout() == "A:1 MILL access open: new\n"

    second = start_stuck_command()
    scenarios.wait(500ms)
    expect feed.stderr() == "sitrep: A:2 MILL hazard GAS present: MAY NOT BE SAVED\n"
    second.signal(:kill)
    close_and_expect_success(feed)
  })
}

test "a long wait for the log is mentioned once, even if the feed is open" with scenarios {
  with_logs(() => {
    (stuck, feed) = receive_into_busy_log()
    feed.type_text(lines(["A:1 MILL A=OPEN"]))
    scenarios.wait(10s)
    expect feed.stderr() == ""
    feed.type_text(lines(["A:1 MILL A=OPEN"]))
    scenarios.wait(20s)
    expect feed.stderr() == "waiting for the lock on hq: end the run that has it\n"

    stuck.signal(:kill)
    close_and_expect_success(feed)
    expect feed.stdout() == "ignored 1 repeat\nA:1 MILL access open: new\n"
  })
}

test "a live feed that has waited for the log stops if it then can't save" with scenarios {
  with_logs(() => {
    (stuck, feed) = receive_into_busy_log()
    feed.type_text(lines(["A:1 MILL A=OPEN"]))
    scenarios.wait(2s)
    feed.type_text(lines(["A:2 MILL +GAS"]))
    scenarios.wait(1s)
    scenarios.main_host().edit_disk(disk => { disk.free_bytes = 0 })
    stuck.signal(:kill)
    expect feed.wait_for_exit(1s) == 2
    expect feed.stderr()
      == "sitrep: A:2 MILL hazard GAS present: MAY NOT BE SAVED\nsitrep: hq: the disk is full\n"
    expect read_file("hq") == "# sitrep log of HQ\n"
  })
}
