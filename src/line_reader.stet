// Reads the lines of a transcript or a live feed, in batches. A line ends at LF, CR or CR LF.
import io
import tasks

// Each batch reads and saves the whole log, so a backlog has to come in a few large ones. But a
// hazard on a live feed mustn't wait for the next line.
const gathering_time = 100ms

const line_endings = ascii_set("\r\n")
const byte_order_mark = "\u{feff}"

pub data Line { number: Int, text: List<u8> }

pub type LineReader {
  input: io.Reader,
  batch: List<Line> = [],
  unfinished: Line = Line { number: 1, text: [] },
  is_after_cr: Bool = false,
  pub readonly has_ended: Bool = false,
  pub readonly failure: io.Error? = none,  // Why the input ended, unless it closed cleanly.
}

pub fn LineReader.new(take input: io.Reader) -> LineReader { LineReader { input } }

fn LineReader.end_line(edit self) {
  var line = replace(edit @unfinished, Line { number: @unfinished.number + 1, text: [] })
  if line.number == 1 and line.text.starts_with(byte_order_mark) {
    line.text.remove_range(0, byte_order_mark.size)
  }

  @batch.push(line)
}

// A CR ends its line at once, since an LF may never follow it.
fn LineReader.add(edit self, chunk: [u8]) {
  var rest = chunk
  while rest.find_in(line_endings) is some(at) {
    @unfinished.text.extend(rest[..at])
    completes_cr_lf = @is_after_cr and rest[0] == '\n'
    if not completes_cr_lf { @end_line() }
    @is_after_cr = rest[at] == '\r'
    rest = rest[at + 1..]
  }

  @unfinished.text.extend(rest)
  if not rest.is_empty() { @is_after_cr = false }
}

// Input that fails has ended, just as if it had closed. So this fails only if time runs out.
fn LineReader.read_chunk(edit self) {
  next = @input.next() catch e {
    if tasks.is_canceled() { fail e }
    @failure = e
    none
  }

  if next is some(chunk) { return @add(chunk) }
  @has_ended = true
  if not @unfinished.text.is_empty() { @end_line() }
}

// Waits for a line, and returns it with those that soon follow. A file is one batch. The batch is
// empty if no line comes within `wait`, and none once there can be no more.
pub fn LineReader.read_batch(edit self, wait: Duration) -> List<Line>? {
  claim if result is none { @has_ended }

  // Time may run out, here or below, which loses nothing.
  tasks.limit_waits(wait, () => {
    while @batch.is_empty() and not @has_ended { @read_chunk() }
  }) catch _ {
    return []
  }

  limit = if @input.size() is none { gathering_time } else { forever }
  tasks.limit_waits(limit, () => {
    while not @has_ended { @read_chunk() }
  }) catch _ {}

  if @batch.is_empty() { none } else { replace(edit @batch, []) }
}
