# sitrep

Writes and decodes rescue teams' short radio updates about building access, hazards and search
progress. Each message has only the fields that changed, and counters for the reports that its
author had seen. So however messages arrive, `sitrep` can tell a correction from a disagreement.

Build it with `stet release -o out/sitrep`, and put `out` on your PATH.

## An example
Each team and coordinator keeps its own log. Here, files and pipes stand in for the radio. Bravo
hears Alpha and corrects it, Charlie hears nobody, and HQ misses Alpha's message.

```console
$ for station in alpha bravo charlie hq; do sitrep init $station.log $station; done
$ sitrep write alpha.log school --access open --search underway | tee a1
ALPHA:1 SCHOOL A=OPEN S=UNDERWAY *E66D
$ sitrep receive bravo.log a1
ALPHA:1 SCHOOL access open: new
ALPHA:1 SCHOOL search underway: new
$ sitrep write bravo.log school --access blocked --search underway --hazard gas | tee b1
BRAVO:1 SCHOOL A=BLOCKED +GAS SEEN ALPHA:1 *FFD3
$ sitrep write charlie.log school --access limited | sitrep receive hq.log
CHARLIE:1 SCHOOL access limited: new
$ sitrep receive hq.log b1
BRAVO:1 SCHOOL held: waits for ALPHA:1
BRAVO:1 SCHOOL hazard GAS present: AWAITING CONTEXT
NEED ALPHA:1
$ sitrep resend bravo.log NEED ALPHA:1 | sitrep receive hq.log
ALPHA:1 SCHOOL access open: DISAGREES with limited (CHARLIE:1)
ALPHA:1 SCHOOL search underway: new
BRAVO:1 SCHOOL access blocked: DISAGREES with limited (CHARLIE:1); corrects open (ALPHA:1)
BRAVO:1 SCHOOL hazard GAS present: new
$ sitrep board hq.log
SITES
  SCHOOL  access      blocked   BRAVO:1    DISPUTED
  SCHOOL  access      limited   CHARLIE:1  DISPUTED
  SCHOOL  hazard GAS  present   BRAVO:1
  SCHOOL  search      underway  ALPHA:1

DISAGREEMENTS
  SCHOOL access: blocked (BRAVO:1) or limited (CHARLIE:1)

HELD
  none

REQUEST
  none
$ sitrep write hq.log school --access blocked  # HQ has seen both sides, so this settles it.
HQ:1 SCHOOL A=BLOCKED SEEN ALPHA:1 BRAVO:1 CHARLIE:1 *F1FD
```

## When the last message is lost
No later message shows that it exists, but an ack does. An ack says which messages a station has
decoded. Here HQ misses Alpha's report of gas. HQ's ack tells Alpha so, and Alpha's tells HQ.

```console
$ for station in alpha hq; do sitrep init $station.log $station; done
$ sitrep write alpha.log mill --access open | sitrep receive hq.log
ALPHA:1 MILL access open: new
$ sitrep write alpha.log mill --hazard gas  # Nobody hears this.
ALPHA:2 MILL +GAS *862E
$ sitrep ack hq.log | sitrep receive alpha.log
HQ acknowledges ALPHA:1
$ sitrep unheard alpha.log
MILL hazard GAS (ALPHA:2): not acknowledged by HQ
for HQ, resend ALPHA:2
$ sitrep ack alpha.log | tee radio
ACK ALPHA SEEN ALPHA:2 *ED13
$ sitrep receive hq.log radio
ALPHA acknowledges ALPHA:2
NEED ALPHA:2
$ sitrep resend alpha.log ALPHA:2 | sitrep receive hq.log
ALPHA:2 MILL hazard GAS present: new
$ sitrep ack hq.log | sitrep receive alpha.log
HQ acknowledges ALPHA:2
$ sitrep unheard alpha.log  # Nobody is listed.
$ sitrep unheard alpha.log delta
MILL hazard GAS (ALPHA:2): not acknowledged by DELTA
for DELTA, resend ALPHA:1-2
```

**A silent team is listed only if it's named,** as Delta is here. A log knows only of the teams that
sent its messages and acks, or are counted in them.

## One site
A team at the door of the mill asks what's known of it. Given a site, `board` leaves out the others.

```console
$ for station in alpha hq; do sitrep init $station.log $station; done
$ sitrep write alpha.log mill-2 --access open
ALPHA:1 MILL-2 A=OPEN *7D68
$ sitrep write alpha.log mill --hazard gas
ALPHA:2 MILL +GAS *862E
$ sitrep receive hq.log alpha.log
ALPHA:1 MILL-2 access open: new
ALPHA:2 MILL hazard GAS present: new
$ sitrep board hq.log mill
SITES
  MILL  hazard GAS  present  ALPHA:2

DISAGREEMENTS
  none

HELD
  none

REQUEST
  none
$ sitrep board hq.log mil  # A mistyped name mustn't look like a safe building.
sitrep: no reports of MIL
```

The request is the whole log's, since a missing message could be about any site. Warnings of shared
call signs are all printed too.

## Commands
| Command | What it does |
|-|-|
| `init LOG CALL-SIGN` | Starts a station's log. Give each log its own call sign. |
| `write LOG SITE` | Saves and prints a message. It takes `--access open\|limited\|blocked`, `--search pending\|underway\|suspended\|complete`, and any number of `--hazard NAME` and `--clear NAME`. |
| `receive LOG [FILE]` | Decodes a file, another station's log, or standard input as it arrives. Saves and shows acks too. |
| `board LOG [SITE]` | Shows the sites, disagreements, held messages and request. Given a site's whole name, in any case, it leaves out the other sites. |
| `request LOG` | Prints just the request, such as `NEED ALPHA:2-4,7 BRAVO:1`, if there is one. |
| `resend LOG REQUEST` | Prints those messages, if the log has them. `ALPHA:5-` means all from 5 on. |
| `ack LOG` | Prints an ack of all that the station has decoded. It uses no number, doesn't change the log, and is refused whenever `write` is. |
| `unheard LOG [CALL-SIGN...]` | Shows who hasn't acknowledged each present hazard on the board, standing or held, and what to resend to them. That can include messages that this log lacks. |

A fresh finding of a hazard, or of blocked or limited access, counts as a change. So `write` always
sends those, under a new number, even if the board already shows them.

A station acknowledges its own messages, those that its acks count, and those that its messages had
seen. A request names what saved acks count, as well as what held messages wait for.

The exit code is 1 if a line was left out, `write` or `ack` was refused, there was nothing to resend
or `board` had no reports of its site. It's 2 for a mistake in the command or trouble with a file,
and 3 if output was lost.

A message has its sender and number, the site, the changes (`+` for a hazard, `-` for one that's
cleared), the counters and a check. `SEEN ALPHA:3` means Alpha's messages 1 to 3. The check is the
CRC-16/CCITT-FALSE of the words before it, in capitals and with single spaces. It catches noise, but
doesn't stop forgery. An ack has `ACK`, its sender, counters that include its own, and a check.

`receive` takes lines that end with LF, CR or CR LF. It passes over blank lines, requests and
remarks, which begin with `#`. But a line is never a remark if it has `*` and then four hexadecimal
digits, in either case, whatever touches them, since it may hide a message. That catches
`# the *dead* battery` too: `receive` shows it as left out, and a log that has it is refused as
damaged.

## Limits
- **A held "blocked" isn't shown.** A held message shows only its hazards, so the board can still
  say "open", with no mark. Look under HELD for the site, and get what its message waits for.
- **`no reports of BARN` can be said while one is missing.** It doesn't give the request, so run
  `request` too.
- **Never write from a log that was edited, cut short or restored from a copy.** Start one with a
  new call sign, and receive the old log into it: `sitrep init new.log alpha-2`, and then
  `sitrep receive new.log alpha.log`. Each message has a check, but a log as a whole has none. So one
  that has lost its last lines reuses numbers, and one whose heading was changed or cut writes as
  another team. A hard link to a log becomes an old copy at the next save.
- **Give each log its own call sign.** Nothing else tells two logs apart. If two different messages
  have one number, both are kept, and the board warns of it. From then on, no report from that call
  sign is replaced, so its disagreements can't be settled by radio. Until a station has both
  messages, it can't notice, and one radio's all-clear can replace the other's hazard. Once it
  knows, `unheard` takes that station to have acknowledged nothing, and nobody to have acknowledged
  its messages.
- **A call sign that's found to be shared does more harm.** Its cleared hazards come back on the
  board, and `receive` warns only of the call sign. The request doesn't ask for the other radio's
  messages. Thousands of its reports on one field make commands slow (see Size, below).
- **An ack is believed for good.** If it counts messages that were never sent, they stay in the
  request, and their team can't write from a log that has that ack. A call sign that's no longer
  used is still listed by `unheard` for each new hazard.
- **The check has only 16 bits,** since air time is short. A line whose check doesn't match never
  reaches the board. But about one garbled line in 65,536 still matches, and is believed if it also
  reads as a message. One lost character can be enough: `BRAVO:2 BLOCK-339 +GAS *6AB2` is believed
  without its 9. If the true message comes too, BRAVO counts as shared, and can't write once its own
  log has both.
- **A held message doesn't count as seen,** though its hazards are shown. What you write replaces
  nothing in it, so you can't clear its hazard until it's decoded. Nor does your ack count it.
- **A message that's lost for good holds all that had seen it for good,** including its team's later
  ones, and stays in the request.
- **`receive` can announce an all-clear while a newer report of that hazard is held.** The board has
  both.
- **A mistyped all-clear makes a site that looks safe.** `write alpha.log mil --clear gas` is sent
  with no warning, and MIL's board then says "cleared" while MILL has gas.
- **`receive` doesn't read its feed while it's saving.** On a very large log, a hazard can wait for
  two of its saves (see Size, below), as well as a second for another command.
- **Access and search have only the values above.** A hazard can have any name.
- **If `receive` loses its output or is killed, read `board`.** A retry counts what was saved as
  repeats. When output is lost, the hazards that were just saved go to standard error, marked SAVED
  BUT NOT SHOWN. A run that's killed may not have shown them at all.

## What's proved and what's tested
These rules are proved for any messages and acks, once they've been read from text. Each is about
a command that succeeds, unless it names a failure.

They all know a message by its call sign and number. So if two logs share a call sign and nobody has
noticed, seeing or acknowledging one ALPHA:1 passes for seeing the other too (see Limits).

- **The board.** A decoded report stands unless a decoded message that had seen it sets the same
  field of the same site. Reports from a call sign that's known to be shared always stand.
- **Its rows.** They list every report that stands and every held hazard, and nothing else. So a
  hazard that has arrived has a row, unless someone who had seen it has reported on it since. A held
  hazard is marked as awaiting context. A standing value is marked as disputed, and is among the
  disagreements, exactly when a different one stands too.
- **One site's board.** The rows, disagreements and held messages that are picked for it are exactly
  that site's, with the marks that they have on the whole board. Printing just those is only tested.
  A site with any report gets a board, even if that report is held. For any other name, `board`
  prints nothing on standard output, and exits with 1. Looking at a board, whole or for one site,
  changes no file, even if it fails.
- **Order.** Arrival order, repeats and acks don't change which messages are held or which reports
  stand. A message is held exactly until all that its author had seen is decoded.
- **`receive`.** It has a line for each report that it has just decoded, each hazard that it has
  just held, and each new ack. A report corrects or confirms those that it replaces, and disagrees
  or agrees with the others that stood on its field. So a value that's called corrected is off the
  board, and a different one that stays is called a disagreement. But if a call sign is later found
  to be shared, its corrected values come back, and `receive` only warns of the call sign. If it
  saves messages and then can't print, it writes each of their hazards to standard error.
- **`write`.** A new message has every hazard and any blocked or limited access that you give, each
  other value that's a change, as NOTES.md defines it, and no other field. Those hazards have rows
  on every board that has the message, and that access on every board that has decoded it, until
  someone who had seen it reports on them. Its counters cover exactly what your station has decoded,
  and no message in your log has its number. It's refused only if your call sign is known to be
  shared, or one of your own messages is missing or held. Nothing is printed until the log has been
  updated, and then just that message.
- **Requests.** A request has exactly the messages that held ones had seen or saved acks count, and
  that haven't arrived. `resend`'s answer has each message that was asked for and that the log has,
  once, and no other.
- **`ack`.** It has the station's call sign, counts exactly what's decoded, changes no file, and is
  refused just when `write` is. If you have a station's ack and your request is empty, you have
  every message that it had decoded, so long as no two messages share a number.
- **`unheard`.** Another station that the log knows of, or that you name, is listed for a present
  hazard on the board exactly when it hasn't acknowledged that message, as NOTES.md defines it. So
  one that you name and haven't heard from is listed for them all, whatever others say. What to
  resend is exactly those messages and all that they had seen, less what it has acknowledged.
  Arrival order and repeats change neither.
- **Remarks.** A line that has `*` and then four hexadecimal digits never counts as a remark. Any
  other does if it begins with `#`.
- **The log.** `init` never replaces one. Saving keeps all that the file had, and adds a line for
  each new message or ack, and no other line. A message that's written or received has at least one
  field, none twice, and at most one counter for each other team. An ack has at most one for each
  team.

Otherwise, the proofs stop at text and at the disk. These are only tested:
- Spelling and parsing messages, acks and requests, and so that a log reads back. Generated ones
  have any names, fields and counters.
- Refusing a garbled line. Its check is compared at run time, on the air and in the log. Tests
  try single wrong characters and lines that are cut short, and that no wrong byte loses a message
  silently. Of other garbling, even a lost character, about one line in 65,536 has a check that
  still matches.
- Turning rows and verdicts into words, sorting and laying them out, and the lines that say what a
  held message waits for. The same goes for the words and order of acks' and `unheard`'s lines, and
  that `unheard` prints no others.
- That a printed board has all the rows, disagreements and held messages that were picked for it,
  and no others, and that a site's has the whole request and every warning.
- That each command passes on the right options and input, and that its answer reaches the screen.
  For this and the wording, random exercises compare every character that the commands print and
  save with a model that has no counters. Shared call signs aren't in the model. Their text is
  tested by examples, and for not depending on arrival order.
- That `receive` takes each line as a message or an ack, or shows it as left out, unless it's blank,
  a remark or a request. Generated feeds have every line ending, come in any pieces, and close or
  fail.
- That a hazard is shown at once on a live feed, within about a second however long the log is busy,
  and even if it can't be saved. That all that arrived is saved once the log is free.
- That `receive` notices lost output, and then says that the messages are saved.
- That `write` says what to resend if its output is lost, or it's run again.
- The log's contents, with two commands at once, a kill, a power cut or a failing disk.
- Size. The board grows in step with the number of messages, however many are on one field. Each
  command reads the whole log. For 100,000 messages from 12 teams, that takes a second or two and
  about 350 MB. From 50 teams, it takes 2 to 4 seconds and about 1.1 GB. But if thousands of reports
  stand on one field, from as many teams or from a shared call sign, the time and `receive`'s news
  grow as their square. A request with thousands of gaps takes seconds more.
- That huge counters slow nothing. `unheard` also takes time for each counter of each message that
  it lists, once for each station that it lists there. Twelve silent teams and 100,000 hazards take
  3 to 5 seconds. A thousand teams whose messages each count hundreds of the others take about 20.
