// Gives `receive` transcripts with every kind of line and ending, and checks that it accounts for
// each line: saved and shown, shown as left out under its number, or passed over.
import random
import server/scenarios {
  CommandResult, HostProcess, read_file, run_command, start_command, write_file,
}
import ./samples
import ./scenes { start_stuck_command }

type Fate = saved(news: Text) | left_out(reason: Text) | passed_over

// The line is whole once `whole_at` bytes of the transcript have come.
data Line { text: Text, fate: Fate, whole_at: Int }

data Transcript { text: Text, lines: List<Line> = [] }

// How a live feed ends. `with_logs` provides these programs.
pub table End | program: Str | error: Str {
  closed      | "main"       | ""
  dropped     | "bad-link"   | "sitrep: standard input: the system reported an error\n"
}

const no_check = "it doesn't end with a check such as *1A2B, so it may be cut short"
const wrong_check = "its check doesn't match, so it was garbled"

fn random_line(edit rng: random.Rng, team: Str) -> (Text, Fate) {
  gas = samples.line("{team}:1 {team}-MILL +GAS")
  match rng.below(9) {
    0 => ("", :passed_over)
    1 => ("# radio check, 5*5", :passed_over)
    2 => ("NEED {team}:1-3", :passed_over)
    3 => ("say again, café", :left_out(no_check))
    4 => (gas[..gas.size - 3], :left_out(wrong_check))
    5 => (samples.line("ACK {team}"), :saved("{team} acknowledges nothing"))
    else => (gas, :saved("{team}:1 {team}-MILL hazard GAS present: new"))
  }
}

// It may begin with a byte-order mark, and its last line may have no ending.
fn random_transcript(edit rng: random.Rng) -> Transcript {
  var transcript = Transcript { text: if rng.below(4) == 0 { "\u{feff}" } else { "" } }
  count = rng.below(12)
  for number in 1..=count {
    (text, fate) = random_line(edit rng, "T{number}")
    transcript.text.add(text)
    transcript.lines.push(Line { text, fate, whole_at: transcript.text.size + 1 })
    if number == count and rng.below(2) == 0 { break }

    // An LF straight after a CR wouldn't be an ending of its own.
    choices = if transcript.text.ends_with("\r") { 2 } else { 3 }
    transcript.text.add(["\r", "\r\n", "\n"][rng.below(choices)])
  }

  transcript
}

fn sorted_lines(text: Str) -> List<Text> { text.lines().map(line => Text(line)).sorted() }

// Whether an ack comes before a message depends on which lines were read together.
fn expect_fates(lines: [Line], stdout: Str, stderr: Str) {
  var log = "# sitrep log of HQ\n", all_news = "", complaints = ""
  for at, line in lines {
    match line.fate {
      :saved(news) => {
        log.add("{line.text}\n")
        all_news.add("{news}\n")
      }
      :left_out(reason) =>
        complaints.add("sitrep: line {at + 1} is left out: {reason}: {line.text}\n")
      :passed_over => {}
    }
  }

  expect stderr == complaints
  expect sorted_lines(stdout) == sorted_lines(all_news)
  expect read_file("hq").map(saved => sorted_lines(saved)) == sorted_lines(log)
}

fn Transcript.exit_code(self) -> Int {
  if @lines.any(line => line.fate is :left_out(_)) { 1 } else { 0 }
}

// Returns where the next piece ends. That's often just after a CR, so that its LF comes late.
fn Transcript.random_cut(self, edit rng: random.Rng, start: Int) -> Int {
  rest = @text.bytes[start..]
  start
    + 1
    + if rng.below(2) == 0 and rest.find('\r') is some(at) { at } else { rng.below(rest.size) }
}

// If the log was busy, standard error may also have each hazard once, and tell of a long wait.
fn Transcript.expect_end(self, feed: HostProcess, end: End, was_busy: Bool) {
  expect feed.wait_for_exit(1s) == if end is :dropped { 2 } else { @exit_code() }
  var stderr = feed.stderr()
    .lines()
    .filter(line => not (was_busy and line.starts_with("waiting for the lock on hq")))
    .map(line => "{line}\n")
    .join("")
  expect stderr.ends_with(end.error)
  for hazard in hazards(@lines) {
    unsaved = "sitrep: {hazard}: MAY NOT BE SAVED\n"
    if was_busy and stderr.cut_text(unsaved) is (start, some(rest)) { stderr = start + rest }
  }

  expect_fates(@lines, feed.stdout(), stderr.trim_suffix(end.error))
}

fn hazards(lines: [Line]) -> List<Text> {
  lines.filter_map(line => match line.fate {
    :saved(news) if news.contains("hazard") => Text(news.trim_suffix(": new"))
    else => none
  })
}

pub fn check_file(seed: u64) {
  var rng = random.new(seed)
  transcript = random_transcript(edit rng)
  write_file("radio", transcript.text)
  CommandResult { exit_code, stdout, stderr } = run_command("receive hq radio")
  expect_fates(transcript.lines, stdout, stderr)
  expect exit_code == transcript.exit_code()
}

pub fn check_live_feed(seed: u64, end: End) {
  var rng = random.new(seed), sent = 0
  transcript = random_transcript(edit rng)
  feed = start_command("receive hq", program: end.program)
  while sent < transcript.text.size {
    cut = transcript.random_cut(edit rng, sent)
    feed.type_bytes(transcript.text.bytes[sent..cut])
    sent = cut
    if rng.below(3) == 0 {
      scenarios.wait(Duration.from_ms(rng.below(150)))
    } else {
      scenarios.wait(1s)
      whole = transcript.lines.filter(line => line.whole_at <= sent)
      expect_fates(whole, feed.stdout(), feed.stderr())
    }
  }

  feed.close_input()
  transcript.expect_end(feed, end, was_busy: false)
}

// Other commands take and leave the log at random, for a moment or for a long time.
pub fn check_busy_log(seed: u64, end: End) {
  var rng = random.new(seed), sent = 0
  transcript = random_transcript(edit rng)
  feed = start_command("receive hq", program: end.program)
  var stuck = start_stuck_command()
  while sent < transcript.text.size {
    cut = transcript.random_cut(edit rng, sent)
    feed.type_bytes(transcript.text.bytes[sent..cut])
    sent = cut
    deadline = Clock.monotonic() + 1500ms
    scenarios.wait(Duration.from_ms(rng.below(1200)))
    if rng.below(4) == 0 {
      stuck.signal(:kill)
      scenarios.wait(Duration.from_ms(rng.below(250)))
      stuck = start_stuck_command()
    }

    if rng.below(3) == 0 { continue }
    scenarios.wait(deadline - Clock.monotonic())
    shown = feed.stdout() + feed.stderr()
    for hazard in hazards(transcript.lines.filter(line => line.whole_at <= sent)) {
      expect shown.contains(hazard)
    }

    if rng.below(8) == 0 { scenarios.wait(20s) }
  }

  feed.close_input()
  scenarios.wait(Duration.from_ms(rng.below(3000)))
  stuck.signal(:kill)
  transcript.expect_end(feed, end, was_busy: true)
}
