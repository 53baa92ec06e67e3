// The messages and acks that come in from a transcript or a live feed.
import printf
import ./line_reader { LineReader }
import ./output { complain }
import ./request
import ./traffic { Traffic, Transmission }
import ./wire

// Returns none for a remark or another station's request.
fn parse_radio_line(line: [u8]) -> Transmission? {
  if wire.is_remark(line) or request.is_request(line) { none } else { wire.parse(line) }
}

pub data Feed { reader: LineReader, exit_code: u8 = 0 }

// Returns the next batch's messages and acks, or none once there can be no more. A bad line doesn't
// hold up the others. It's shown, since a person may still make out a hazard.
pub fn Feed.read_traffic(edit self, wait: Duration) -> Traffic? {
  var heard = Traffic {}
  for line in try @reader.read_batch(wait) {
    parsed = parse_radio_line(line.text) catch problem {
      shown = printf.replace_control_chars(line.text.utf8_lossy())
      @exit_code = complain(1, "line {line.number} is left out: {problem.reason}: {shown}")
      continue
    }

    if parsed is some(transmission) { heard.add(transmission) }
  }

  heard
}
