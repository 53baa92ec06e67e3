// Runs an exercise by commands, and checks what each prints and saves against the model. So every
// step depends on what the logs have kept.
import random
import server/scenarios { CommandResult, read_file, run_command, start_command }
import ./model { Finding, Sent, Site, View, random_findings }
import ./model_text {
  board_text, expect_news, lost_news, message_body, nothing_to_send, request_lines,
}
import ./samples

// Each log is named after its team.
const teams: List<Text> = ["A", "B", "C"]

type Exercise { sent: List<Sent> = [], arrived: Map<Text, Set<Int>> }

fn Exercise.view(self, team: Str) -> View { View(@sent, @arrived[team]) }

fn Exercise.transcript(self, team: Str, positions: [Int]) -> Text {
  view = @view(team)
  positions.map(at => "{samples.line(message_body(view, at))}\n").join("")
}

fn option_for(finding: Finding) -> Text {
  name = finding.field.strip_prefix("hazard ") else return "--{finding.field} {finding.value}"
  if finding.value == "present" { "--hazard {name}" } else { "--clear {name}" }
}

fn Exercise.write(edit self, team: Str, site: Site, findings: [Finding]) {
  outcome = run_command("write {team} {site.name} {findings.map(option_for).join(" ")}")
  message = @view(team).write(team, site, findings) else {
    expect outcome == CommandResult { stderr: nothing_to_send(@view(team), site, findings) }
    return
  }

  @arrived[team].add(@sent.size)
  @sent.push(message)
  expect outcome == CommandResult { stdout: @transcript(team, [@sent.size - 1]) }
}

fn Exercise.receive(edit self, team: Str, batch: [Int]) {
  outcome = run_command("receive {team}", @transcript(team, batch))
  expect outcome.exit_code == 0 and outcome.stderr == ""

  earlier = copy @arrived[team]
  @arrived[team].extend(batch)
  repeats = batch.size - (@arrived[team].size - earlier.size)
  var lines = outcome.stdout.lines().map(line => Text(line))
  if repeats > 0 {
    first = lines.remove(0)
    expect first == if repeats == 1 { "ignored 1 repeat" } else { "ignored {repeats} repeats" }
  }

  expect_news(lines, View(@sent, earlier), @view(team), batch)
}

fn Exercise.receive_unseen(edit self, team: Str, batch: [Int]) {
  process = start_command("receive {team}", piped_input: @transcript(team, batch))
  process.close_output()
  expect process.wait_for_exit(1m) == 3

  saved = Set.of(batch).difference(@arrived[team]).keys()
  @arrived[team].extend(batch)
  expect process.stderr() == lost_news(@view(team), saved)
}

// One team asks for what it needs, and another answers with what it has.
fn Exercise.ask(edit self, team: Str, helper: Str) {
  request = request_lines(@view(team))
  expect run_command("request {team}")
    == CommandResult { stdout: request.map(line => "{line}\n").join("") }
  [need] = request else return

  outcome = run_command("resend {helper} {need}")
  answer = @arrived[helper].keys()
    .filter(at => @view(team).needs(at))
    .sorted_by(at => (@sent[at].team[..], at))
  if answer.is_empty() {
    expect outcome
      == CommandResult { exit_code: 1, stderr: "sitrep: this log has none of those messages\n" }
    return
  }

  expect outcome == CommandResult { stdout: @transcript(helper, answer) }
  @receive(team, answer)
}

fn Exercise.random_batch(self, edit rng: random.Rng) -> List<Int> {
  List.filled_by(1 + rng.below(3), _ => rng.below(@sent.size))
}

pub fn check_exercise(seed: u64) {
  var rng = random.new(seed)
  var exercise = Exercise { arrived: Map.of(teams, team => (team, Set<Int>())) }
  for team in teams { expect run_command("init {team} {team}") == CommandResult {} }
  for _ in 0..36 {
    (team, step) = (teams[rng.below(teams.size)], rng.below(6))
    if exercise.sent.is_empty() or step < 2 {
      exercise.write(team, Site.all[rng.below(Site.all.size)], random_findings(edit rng))
    } else if step < 4 {
      exercise.receive(team, exercise.random_batch(edit rng))
    } else if step == 4 {
      exercise.receive_unseen(team, exercise.random_batch(edit rng))
    } else {
      exercise.ask(team, teams[rng.below(teams.size)])
    }

    saved = exercise.transcript(team, exercise.arrived[team].keys())
    expect read_file(team) == "# sitrep log of {team}\n{saved}"
    expect run_command("board {team}") == CommandResult { stdout: board_text(exercise.view(team)) }
  }
}
