import system { FakeDisk }
import ./samples { garblings, line, sample, sample_ack }

test "a log with a wrong byte is refused, or still has all its messages and acks" {
  (first, last, ack) = ("A:1 MILL +GAS", "A:2 MILL -GAS", "ACK B SEEN A:1")
  for garbled in garblings("\n{line(first)}\n# shift 2\n{line(last)}\n{line(ack)}\n") {
    station = parse(concat(["{heading}A", garbled])) catch _ { continue }
    expect station.inbox.messages() == [sample(first), sample(last)]
    expect station.inbox.acks == [sample_ack(ack)]
  }
}

test "a disk that says it's busy isn't taken for another command"
    with Fs, Disk, FileInfo, FileControl = FakeDisk.new() {
  create("hq", "HQ")
  Disk.publish.answer_next(:failed(:busy))
  heard = Traffic { messages: [sample("A:1 MILL +GAS")] }
  expect add("hq", 1s, _ => heard) fails io.Error { reason: :busy, .. }
}
