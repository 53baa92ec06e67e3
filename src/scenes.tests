// Shared steps for the tests that run the real main on a simulated machine.
import tasks
import server/scenarios { CommandResult, HostProcess, run_command, start_command }
import ./log_file
import ./main
import ./samples { lines }
import ./traffic { Traffic }

// Standard input that fails where it would have closed, as a serial link does when it drops.
type BadLink {}

BadLink is Stdin {
  forward read, open_file, stat_file

  fn read_into(self, edit into: [u8]) -> Stdin.read_into {
    match Stdin.read_into(edit into) {
      :closed => :failed(:other)
      outcome => outcome
    }
  }
}

fn keep_log_busy(log: Path) -> u8 {
  _ = log_file.add(log, forever, _ => {
    _ = tasks.sleep(forever)
    Traffic {}
  }) catch _ {
    return 1
  }

  0
}

// `bad-link` is main with a BadLink, and `stuck` has HQ's log until it's killed.
fn other_program(name: Str) -> u8 {
  match name {
    "bad-link" => with Stdin = BadLink {} { main.main() }
    "stuck" => keep_log_busy("hq")
    else => scenarios.no_other_programs(name)
  }
}

// Runs a test's commands on a machine that has the empty logs `a`, `b` and `hq`, and a transcript.
pub fn with_logs(scene: fn()) {
  scenarios.run(
    main.main,
    autostart: false,
    files: [
      ("a", "# sitrep log of A\n"),
      ("b", "# sitrep log of B\n"),
      ("hq", "# sitrep log of HQ\n"),
      ("radio", lines(["B:1 MILL +GAS", "B:3 MILL +FIRE", "ACK C SEEN B:4"])),
    ],
    other_programs: other_program,
    scene,
  )
}

pub fn refused(exit_code: u8, message: Str) -> CommandResult {
  CommandResult { exit_code, stderr: "sitrep: {message}\n" }
}

pub fn printed_by(command: Str, input: Str = "") -> Text {
  outcome = run_command(command, input)
  expect outcome.exit_code == 0 and outcome.stderr == ""
  outcome.stdout
}

// Runs a command whose standard output is closed, and returns its standard error.
pub fn run_with_lost_output(command: Str, input: Str = "") -> Text {
  process = start_command(command, piped_input: input)
  process.close_output()
  expect process.wait_for_exit(1m) == 3
  process.stderr()
}

pub fn start_stuck_command() -> HostProcess { start_command("", program: "stuck") }

// Returns a stuck command that has HQ's log, and then a live `receive` that needs it.
pub fn receive_into_busy_log() -> (HostProcess, HostProcess) {
  stuck = start_stuck_command()
  scenarios.wait(1s)
  (stuck, start_command("receive hq"))
}

pub fn close_and_expect_success(feed: HostProcess) {
  feed.close_input()
  expect feed.wait_for_exit(1s) == 0
}
