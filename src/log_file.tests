import system { FakeDisk }
import server/scenarios { read_file, run_command, write_file }
import ./samples { garblings, line, lines, sample, sample_ack }
import ./scenes { refused, with_logs }

test "a log with a wrong byte is refused, or still has all its messages and acks" {
  (first, last, ack) = ("A:1 MILL +GAS", "A:2 MILL -GAS", "ACK B SEEN A:1")
  for garbled in garblings("\n{line(first)}\n# shift 2\n{line(last)}\n{line(ack)}\n") {
    station = parse(concat(["{heading}A", garbled])) catch _ { continue }
    expect station.inbox.messages() == [sample(first), sample(last)]
    expect station.inbox.acks == [sample_ack(ack)]
  }
}

test "a disk that says it's busy isn't taken for another command"
    with Fs, Disk, FileInfo, FileControl = FakeDisk.new() {
  create("hq", "HQ")
  Disk.publish.answer_next(:failed(:busy))
  heard = Traffic { messages: [sample("A:1 MILL +GAS")] }
  expect add("hq", 1s, _ => heard) fails io.Error { reason: :busy, .. }
}

test "a log that can't be read is left alone" with scenarios {
  with_logs(() => {
    expect run_command(
      each(
        "board c",
        "board c mill",
        "ack c",
        "unheard c",
        "receive c",
        "write c mill --access open",
      )
    ) == refused(2, "there's no such log. Start one with init")
    expect read_file("c") is none

    write_file("c", "shopping list")
    expect run_command("write c mill --access open")
      == refused(2, "that file isn't a log that init started")
    expect read_file("c") == "shopping list"

    write_file("c", "# sitrep log of C\nC:1 MILL +GAS *0000\n")
    expect run_command("write c mill --access open") == refused(2, "line 2 of the log is damaged")
  })
}

test "a damaged log can be received into a new one, which asks for what was lost" with scenarios {
  with_logs(() => {
    write_file("a", "# sitrep log of A\nA:1 MILL +GAS *0000\n{lines(["A:2 MILL +FIRE"])}")
    recovery = run_command("receive b a")
    expect recovery.exit_code == 1
    expect recovery.stdout
      == "A:2 MILL held: waits for A:1\nA:2 MILL hazard FIRE present: AWAITING CONTEXT\nNEED A:1\n"
  })
}

test "a message that looks like a remark doesn't give up its number" with scenarios {
  with_logs(() => {
    write_file("a", "# sitrep log of A\n#{line("A:1 MILL +GAS")[1..]}\n")
    expect run_command("write a barn --access open") == refused(2, "line 2 of the log is damaged")
  })
}

test "a log is refused if a remark has a check, whatever touches it" with scenarios {
  with_logs(() => {
    write_file("a", "# sitrep log of ALPHA\n# ALPHA:1 MILL +GAS{each(" *FED4,", "*fed4,")}\n")
    expect run_command("write a barn --access open") == refused(2, "line 2 of the log is damaged")
  })
}

test "a log that an editor saved with CR LF and no last line break still works" with scenarios {
  with_logs(() => {
    write_file("a", "# sitrep log of A\r\n{line("A:1 MILL +GAS")}")
    expect run_command("write a mill --clear gas").stdout == lines(["A:2 MILL -GAS"])
    expect run_command("write a mill --hazard gas").stdout == lines(["A:3 MILL +GAS"])
  })
}

test "CR alone doesn't end a line of a station's own log" with scenarios {
  with_logs(() => {
    write_file("a", "# sitrep log of A\n{line("A:1 MILL +GAS")}\r{line("A:2 MILL -GAS")}\n")
    expect run_command("board a") == refused(2, "line 2 of the log is damaged")
  })
}
