// Runs an exercise by commands, and checks what each prints and saves against the model. So every
// step depends on what the logs have kept.
import random
import server/scenarios { CommandResult, read_file, run_command }
import ./main
import ./model { Finding, Sent, SentAck, Site, View, random_findings }
import ./model_text {
  ack_body, board_text, expect_news, lost_news, message_body, nothing_to_send, request_lines,
  site_board_text, unheard_text,
}
import ./samples
import ./scenes { run_with_lost_output }

// Each log is named after its team.
const teams: List<Text> = ["A", "B", "C"]

// `lines` is what the log should have after its heading.
data Saved { arrived: Set<Int> = Set(), acks: List<SentAck> = [], lines: Text = "" }

type Exercise { sent: List<Sent> = [], sent_acks: List<SentAck> = [], logs: Map<Text, Saved> }

fn Saved.view(self, sent: [Sent]) -> View { View { ..View(sent, @arrived), acks: @acks } }

fn Exercise.view(self, team: Str) -> View { @logs[team].view(@sent) }

fn Exercise.transcript(self, team: Str, positions: [Int]) -> Text {
  view = @view(team)
  positions.map(at => "{samples.line(message_body(view, at))}\n").join("")
}

fn Exercise.ack_line(self, ack: SentAck) -> Text {
  "{samples.line(ack_body(@view(ack.team), ack))}\n"
}

// Returns how many were repeats.
fn Exercise.save(edit self, team: Str, batch: [Int], acks: [SentAck] = []) -> Int {
  lines = batch.map(at => @transcript(team, [at])) + acks.map(ack => @ack_line(ack))
  edit log = @logs[team]
  log.arrived.extend(batch)
  for ack in acks { log.acks.push_unique(ack) }

  var repeats = 0
  for line in lines {
    if "\n{log.lines}".contains("\n{line}") { repeats += 1 } else { log.lines.add(line) }
  }

  repeats
}

fn option_for(finding: Finding) -> Text {
  name = finding.field.strip_prefix("hazard ") else return "--{finding.field} {finding.value}"
  if finding.value == "present" { "--hazard {name}" } else { "--clear {name}" }
}

fn Exercise.write(edit self, team: Str, site: Site, findings: [Finding]) {
  outcome = run_command("write {team} {site.name} {findings.map(option_for).join(" ")}")
  message = @view(team).write(team, site, findings) else {
    expect outcome == CommandResult { stderr: nothing_to_send(@view(team), site, findings) }
    return
  }

  @sent.push(message)
  _ = @save(team, [@sent.size - 1])
  expect outcome == CommandResult { stdout: @transcript(team, [@sent.size - 1]) }
}

fn Exercise.acknowledge(edit self, team: Str) {
  ack = SentAck { team, decoded: @view(team).decoded }
  expect run_command("ack {team}") == CommandResult { stdout: @ack_line(ack) }
  @sent_acks.push(ack)
}

fn Exercise.receive(edit self, team: Str, batch: [Int], acks: [SentAck] = []) {
  heard = acks.map(ack => @ack_line(ack)).join("") + @transcript(team, batch)
  outcome = run_command("receive {team}", heard)
  expect outcome.exit_code == 0 and outcome.stderr == ""

  earlier = copy @logs[team]
  repeats = @save(team, batch, acks)
  var lines = outcome.stdout.lines().map(line => Text(line))
  if repeats > 0 {
    first = lines.remove(0)
    expect first == if repeats == 1 { "ignored 1 repeat" } else { "ignored {repeats} repeats" }
  }

  expect_news(lines, earlier.view(@sent), @view(team), batch)
}

fn Exercise.receive_unseen(edit self, team: Str, batch: [Int]) {
  stderr = run_with_lost_output("receive {team}", @transcript(team, batch))
  saved = Set.of(batch).difference(@logs[team].arrived).keys()
  _ = @save(team, batch)
  expect stderr == lost_news(@view(team), saved)
}

// One team asks for what it needs, and another answers with what it has.
fn Exercise.ask(edit self, team: Str, helper: Str) {
  request = request_lines(@view(team))
  expect run_command("request {team}")
    == CommandResult { stdout: request.map(line => "{line}\n").join("") }
  [need] = request else return

  outcome = run_command("resend {helper} {need}")
  answer = @logs[helper].arrived.keys()
    .filter(at => @view(team).needs(at))
    .sorted_by(at => (@sent[at].team[..], at))
  if answer.is_empty() {
    expect outcome
      == CommandResult { exit_code: 1, stderr: "sitrep: this log has none of those messages\n" }
    return
  }

  expect outcome == CommandResult { stdout: @transcript(helper, answer) }
  @receive(team, answer)
}

fn Exercise.look_at(self, team: Str, site: Site) {
  expect run_command("board {team} {site.name}") == match site_board_text(@view(team), site) {
    some(board) => CommandResult { stdout: board }
    none => CommandResult { exit_code: 1, stderr: "sitrep: no reports of {site.word}\n" }
  }
}

fn Exercise.random_batch(self, edit rng: random.Rng) -> List<Int> {
  List.filled_by(1 + rng.below(3), _ => rng.below(@sent.size))
}

fn Exercise.random_acks(self, edit rng: random.Rng) -> List<SentAck> {
  if @sent_acks.is_empty() { return [] }
  List.filled_by(rng.below(3), _ => @sent_acks[rng.below(@sent_acks.size)])
}

fn check_exercise(seed: u64) {
  var rng = random.new(seed)
  var exercise = Exercise { logs: Map.of(teams, team => (team, Saved {})) }
  for team in teams { expect run_command("init {team} {team}") == CommandResult {} }
  for _ in 0..36 {
    (team, step) = (teams[rng.below(teams.size)], rng.below(6))
    if exercise.sent.is_empty() or step < 2 {
      exercise.write(team, Site.all[rng.below(Site.all.size)], random_findings(edit rng))
    } else if step < 4 {
      exercise.receive(team, exercise.random_batch(edit rng), exercise.random_acks(edit rng))
    } else if step == 4 {
      exercise.receive_unseen(team, exercise.random_batch(edit rng))
    } else {
      exercise.ask(team, teams[rng.below(teams.size)])
    }

    if rng.below(3) == 0 { exercise.acknowledge(team) }
    for site in Site.all { exercise.look_at(team, site) }
    expect read_file(team) == "# sitrep log of {team}\n{exercise.logs[team].lines}"
    expect run_command("board {team}") == CommandResult { stdout: board_text(exercise.view(team)) }

    named = (teams + ["SILENT"]).filter(_ => rng.below(4) == 0)
    expect run_command("unheard {team} {named.join(" ")}")
      == CommandResult { stdout: unheard_text(exercise.view(team), team, named) }
  }
}

test "every command prints and saves what the model does" (seed: u64) with scenarios {
  scenarios.run(main.main, autostart: false, () => check_exercise(seed))
}
