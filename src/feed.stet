// The messages and acks that come in from a transcript or a live feed.
import io
import printf
import ./line_reader { LineReader }
import ./output { complain }
import ./request
import ./traffic { Traffic, Transmission }
import ./wire

// Returns none for a remark or another station's request.
fn parse_radio_line(line: [u8]) -> Transmission? {
  if wire.is_remark(line) or request.is_request(line) { none } else { wire.parse(line) }
}

pub type Feed { reader: LineReader, pub readonly has_left_out_a_line: Bool = false }

// Reads standard input if there's no file.
pub fn Feed.open(file: Path?) -> Feed { Feed { reader: LineReader(io.reader_or_stdin(file)) } }

// Returns why the feed ended, unless it closed cleanly.
pub fn Feed.failure(self) -> io.Error? { @reader.failure }

// Returns the next batch's messages and acks, or none once there can be no more. A bad line doesn't
// hold up the others. It's shown, since a person may still make out a hazard.
pub fn Feed.read_traffic(edit self, wait: Duration) -> Traffic? {
  var heard = Traffic {}
  for line in try @reader.read_batch(wait) {
    parsed = parse_radio_line(line.text) catch problem {
      shown = printf.replace_control_chars(line.text.utf8_lossy())
      complain("line {line.number} is left out: {problem.reason}: {shown}")
      @has_left_out_a_line = true
      continue
    }

    if parsed is some(transmission) { heard.add(transmission) }
  }

  heard
}
