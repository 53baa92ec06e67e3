# sitrep

Rescue teams in an exercise report building access, hazards and search progress in short radio
messages, which can arrive late, out of order or not at all. `sitrep` is a terminal command that
writes those messages, and turns the ones you hear into a board of what's known about each site.

Each message says which others its author had seen, so `sitrep` can tell a correction from a
disagreement. A value replaces another only if its sender had seen the earlier one. Otherwise both
stay on the board.

## How to read a message
```text
BRAVO:1 SCHOOL A=BLOCKED +GAS SEEN ALPHA:1 *FFD3
```

| Part | What it means |
|-|-|
| `BRAVO:1` | This is the first message from the team whose call sign is Bravo. |
| `SCHOOL` | It's about this site. |
| `A=BLOCKED` | Access is blocked. `S=` would say how far the search has got. |
| `+GAS` | This hazard is present. `-GAS` would be an all-clear. |
| `SEEN ALPHA:1` | These **counters** say what Bravo had seen. `ALPHA:3` would mean Alpha's messages 1 to 3. |
| `*FFD3` | This **check** catches a line that was garbled on the air. |

The rest of this page uses these words too:
- A **station** is a team or a coordinator. Each has its own call sign, and its own **log**, which
  is a file of all that it has sent and received.
- A site's **fields** are its access, its search and each of its hazards. A **report** is what one
  message says about one field, so reporting a fire never replaces a gas leak.
- A message is **held** while your station lacks something that its author had seen. Its hazards are
  shown at once, marked AWAITING CONTEXT, but its all-clears and other reports wait.
- A message is **decoded** as soon as all that its author had seen is decoded. Its reports then go
  on the board, and your station counts as having seen it.
- A decoded report **stands** until someone who had seen it reports on the same field of that site.
  Different values that stand together are marked DISPUTED.
- A **request**, such as `NEED ALPHA:2-4,7 BRAVO:1`, names the messages that a station is missing.
- An **ack**, such as `ACK HQ SEEN ALPHA:2 *80F5`, tells others which messages a station has
  decoded, including its own.

## Before you go in
`sitrep board LOG SITE` shows what's known of one building. It can make the building look safer than
it is in these ways:

- **A held "blocked" isn't shown.** The board can still say "open", with no mark. Look under HELD
  for the site, and get what its message waits for.
- **A missing message could be about your site.** Look under REQUEST. If `board` says only
  `no reports of BARN`, run `request` too. A team's last message isn't known to be missing until an
  ack or a later message counts it.
- **`receive` can announce an all-clear while a newer report of that hazard is held.** Read the
  board, which has both.
- **A mistyped all-clear makes a site that looks safe.** `write alpha.log mil --clear gas` is sent
  with no warning, and MIL's board then says "cleared" while MILL has gas.
- **If `receive` loses its output or is killed, you may have missed a hazard.** Read the board,
  since a retry counts what was saved as repeats. When output is lost, the hazards that were just
  saved go to standard error, marked SAVED BUT NOT SHOWN. A run that's killed may not have shown
  them at all.
- **If two logs share a call sign, one radio's all-clear can replace the other's hazard.** Give each
  log its own, since nothing else tells them apart.

## An example
Build the program from this folder, and put it on your PATH:

```sh
stet release -o out/sitrep
export PATH="$PWD/out:$PATH"
```

Here, files and pipes stand in for the radio. Bravo hears Alpha and corrects it, Charlie hears
nobody, and HQ misses Alpha's message.

```console
$ cd "$(mktemp -d)"
$ for station in alpha bravo charlie hq; do sitrep init $station.log $station; done
$ sitrep write alpha.log school --access open --search underway | tee a1
ALPHA:1 SCHOOL A=OPEN S=UNDERWAY *E66D
$ sitrep receive bravo.log a1
ALPHA:1 SCHOOL access open: new
ALPHA:1 SCHOOL search underway: new
$ sitrep write bravo.log school --access blocked --search underway --hazard gas | tee b1
BRAVO:1 SCHOOL A=BLOCKED +GAS SEEN ALPHA:1 *FFD3
$ sitrep write charlie.log school --access limited | sitrep receive hq.log
CHARLIE:1 SCHOOL access limited: new
$ sitrep receive hq.log b1
BRAVO:1 SCHOOL held: waits for ALPHA:1
BRAVO:1 SCHOOL hazard GAS present: AWAITING CONTEXT
NEED ALPHA:1
```

Bravo left the search out of its message, since that hadn't changed. HQ holds the message, but sees
the gas at once. Any station that has Alpha's message can answer HQ's request.

```console
$ sitrep resend bravo.log NEED ALPHA:1 | sitrep receive hq.log
ALPHA:1 SCHOOL access open: DISAGREES with limited (CHARLIE:1)
ALPHA:1 SCHOOL search underway: new
BRAVO:1 SCHOOL access blocked: DISAGREES with limited (CHARLIE:1); corrects open (ALPHA:1)
BRAVO:1 SCHOOL hazard GAS present: new
$ sitrep board hq.log school
SITES
  SCHOOL  access      blocked   BRAVO:1    DISPUTED
  SCHOOL  access      limited   CHARLIE:1  DISPUTED
  SCHOOL  hazard GAS  present   BRAVO:1
  SCHOOL  search      underway  ALPHA:1

DISAGREEMENTS
  SCHOOL access: blocked (BRAVO:1) or limited (CHARLIE:1)

HELD
  none

REQUEST
  none
$ sitrep board hq.log schol  # A mistyped name mustn't look like a safe building.
sitrep: no reports of SCHOL
$ sitrep write hq.log school --access blocked  # HQ has seen both sides, so this settles it.
HQ:1 SCHOOL A=BLOCKED SEEN ALPHA:1 BRAVO:1 CHARLIE:1 *F1FD
```

### When the last message is lost
No later message shows that it exists, but an ack does. In this new exercise, HQ misses Alpha's
report of gas. HQ's ack tells Alpha so, and Alpha's tells HQ.

```console
$ cd "$(mktemp -d)"
$ for station in alpha hq; do sitrep init $station.log $station; done
$ sitrep write alpha.log mill --access open | sitrep receive hq.log
ALPHA:1 MILL access open: new
$ sitrep write alpha.log mill --hazard gas  # Nobody hears this.
ALPHA:2 MILL +GAS *862E
$ sitrep ack hq.log | sitrep receive alpha.log
HQ acknowledges ALPHA:1
$ sitrep unheard alpha.log
MILL hazard GAS (ALPHA:2): not acknowledged by HQ
for HQ, resend ALPHA:2
$ sitrep ack alpha.log | tee radio
ACK ALPHA SEEN ALPHA:2 *ED13
$ sitrep receive hq.log radio
ALPHA acknowledges ALPHA:2
NEED ALPHA:2
$ sitrep resend alpha.log ALPHA:2 | sitrep receive hq.log
ALPHA:2 MILL hazard GAS present: new
$ sitrep ack hq.log | sitrep receive alpha.log
HQ acknowledges ALPHA:2
$ sitrep unheard alpha.log  # Nobody is listed.
$ sitrep unheard alpha.log delta
MILL hazard GAS (ALPHA:2): not acknowledged by DELTA
for DELTA, resend ALPHA:1-2
```

**A silent team is listed only if it's named,** as Delta is here. A log knows only of the teams that
sent its messages and acks, or are counted in them.

## Commands
| Command | What it does |
|-|-|
| `init LOG CALL-SIGN` | It starts a station's log. |
| `write LOG SITE` | It saves and prints a message. Give it `--access open\|limited\|blocked`, `--search pending\|underway\|suspended\|complete`, and any number of `--hazard NAME` and `--clear NAME`. Access and search have no other values, but a hazard can have any name. |
| `receive LOG [FILE]` | It saves and shows the messages and acks in a file, in another station's log, or on standard input as they arrive. |
| `board LOG [SITE]` | It shows the sites, disagreements, held messages and request. Given a site's whole name, in any case, it leaves out the other sites, but keeps the whole request and every warning of a shared call sign. |
| `request LOG` | It prints the request, if there is one. That names the missing messages that held ones wait for or saved acks count. |
| `resend LOG REQUEST` | It prints those messages, if the log has them. `ALPHA:5-` means all from 5 on. |
| `ack LOG` | It prints an ack of all that the station has decoded. That uses no number, and doesn't change the log. |
| `unheard LOG [CALL-SIGN...]` | It shows which other stations haven't acknowledged each present hazard on the board, standing or held, and what to resend to them. That can include messages that this log lacks. |

`write` sends only what has changed, except that it always sends a hazard, or blocked or limited
access, even if the board already shows it. `write` and `ack` are refused, in the same words, if the
log knows that its call sign is shared, or that one of its own messages is missing or held.

A station has **acknowledged** its own messages, those that any of its acks counts, and those that
any of its messages had seen, even a held one.

`receive` takes lines that end with LF, CR or CR LF. It passes over blank lines, requests and
**remarks**, which begin with `#`. If any other line isn't a message or an ack, it shows that line
on standard error as left out, and keeps the rest.

The exit code is 1 if a line was left out, `write` or `ack` was refused, there was nothing to resend
or `board` had no reports of its site. It's 2 for a mistake in the command or trouble with a file,
and 3 if output was lost.

## Other limits
The limits that matter most are under [Before you go in](#before-you-go-in).

### Missing messages and acks
- A held message doesn't count as seen. What you write replaces nothing in it, so you can't clear
  its hazard until it's decoded. Nor does your ack count it.
- A message that's lost for good stays in the request. All that had seen it are held for good,
  including its team's later ones.
- An ack is believed for good. If it counts messages that were never sent, they stay in the request,
  and their team can't write from a log that has that ack.
- A call sign that's no longer used is still listed by `unheard` for each new hazard.

### Damaged logs
- **Never write from a log that was edited, cut short or restored from a copy.** Each message has a
  check, but a log as a whole has none. So one that has lost its last lines reuses numbers, and one
  whose heading was changed or cut writes as another team. A hard link to a log becomes an old copy
  at the next save.
- A log with a damaged message or ack is refused.
- In either case, start a log with a new call sign, and receive the old one into it:
  `sitrep init new.log alpha-2`, and then `sitrep receive new.log alpha.log`. A team that loses its
  log should take a new call sign too.

### Shared call signs
- A station can't notice that a call sign is shared until it has two different messages with one
  number. It keeps both, and the board warns of it.
- From then on, no report from that call sign is replaced, so its disagreements can't be settled by
  radio. Its cleared hazards come back on the board, and `receive` warns only of the call sign.
- `unheard` takes that station to have acknowledged nothing, and nobody to have acknowledged its
  messages. The request doesn't ask for the other radio's messages.

### Garbled lines
- The check is the CRC-16/CCITT-FALSE of the words before it, in capitals and with single spaces. It
  catches noise, but doesn't stop forgery.
- It has only 16 bits, since air time is short. About one garbled line in 65,536 still matches, and
  is believed if it also reads as a message. One lost character can be enough:
  `BRAVO:2 BLOCK-339 +GAS *6AB2` is believed without its 9. If the true message comes too, BRAVO
  counts as shared, and can't write once its own log has both.
- A line is never a remark if it has `*` and then four hexadecimal digits, in either case, whatever
  touches them, since it may hide a message. That catches `# the *dead* battery` too: `receive`
  shows it as left out, and a log that has it is refused as damaged.

### Very large exercises
- Each command reads the whole log. For 100,000 messages from 12 teams, that takes a second or two
  and about 350 MB. From 50 teams, it takes 2 to 4 seconds and about 1.1 GB.
- `receive` doesn't read its input while it's saving. So on such a log, a hazard can wait for two of
  its saves, as well as a second for another command.
- If thousands of reports stand on one field, from as many teams or from a shared call sign, the
  time and `receive`'s output grow as their square. A request with thousands of gaps takes seconds
  more.
- `unheard` takes time for each counter of each message that it lists, once for each station that it
  lists there. Twelve silent teams and 100,000 hazards take 3 to 5 seconds. A thousand teams whose
  messages each count hundreds of the others take about 20.

## What's proved and what's only tested
The rules in the next two lists are proved, for any messages and acks. Reading those from text,
putting the answers into words and surviving a crash are only tested.

Each proof is about a command that succeeds, unless it names a failure. They all know a message by
its call sign and number. So if two logs share a call sign and nobody has noticed, seeing or
acknowledging one ALPHA:1 passes for seeing the other too.

### Proved for a team at a door
- **A hazard that has arrived has a row,** on the whole board and on its site's, unless someone who
  had seen it has reported on it since. A held one is marked as awaiting context.
- **Every hazard, and any blocked or limited access, that you give `write` is in its message.** That
  access has a row on every board that has decoded the message, until someone who had seen it
  reports on that site's access.
- **A decoded report stands unless a decoded message that had seen it sets the same field of the
  same site.** Reports from a call sign that's known to be shared always stand.
- **No disagreement is hidden.** The rows list every report that stands and every held hazard, and
  nothing else. A standing value is marked as disputed, and is among the disagreements, exactly when
  a different one stands too.
- **Arrival order, repeats and acks don't change which reports stand or which messages are held.** A
  message is held exactly until all that its author had seen is decoded.
- **A name with no reports gets no board.** `board` then prints nothing on standard output, and
  exits with 1. A site with any report gets one, even if that report is held. The rows,
  disagreements and held messages that are picked for it are exactly that site's, with their marks
  on the whole board.

### Proved of each command
- `init` never replaces a log. Saving keeps all that the file had, and adds a line for each new
  message or ack, and no other line. `board` and `ack` change no file, even if they fail.
- `write` also sends each other value that's a change, as NOTES.md defines it, and no other field.
  Its counters cover exactly what your station has decoded, and no message in your log has its
  number. It's refused only for the reasons under Commands. Nothing is printed until the log has
  been updated, and then just that message.
- `receive` has a line for each report that it has just decoded, each hazard that it has just held,
  and each new ack. A report corrects or confirms those that it replaces, and disagrees or agrees
  with the others that stood on its field. So a different value that stays is called a disagreement,
  and one that's called corrected is off the board, unless its call sign is later found to be
  shared.
- If `receive` saves messages and then can't print, it writes each of their hazards to standard
  error. While its input is open, it never waits for a busy log for more than a second at a time.
- A request has exactly the messages that held ones had seen or saved acks count, and that haven't
  arrived. `resend`'s answer has each message that was asked for and that the log has, once, and no
  other.
- `ack` gives the station's call sign, counts exactly what's decoded, and is refused just when
  `write` is. If you have a station's ack and your request is empty, you have every message that it
  had decoded, so long as no two messages share a number.
- `unheard` lists another station, which the log knows of or you name, for a present hazard on the
  board exactly when it hasn't acknowledged that message. So one that you name and haven't heard
  from is listed for them all, whatever others say. What to resend is exactly those messages and all
  that they had seen, less what it has acknowledged. Arrival order and repeats change neither.
- A message that's written or received has at least one field, none twice, and at most one counter
  for each other team. An ack has at most one for each team. A line that has `*` and then four
  hexadecimal digits never counts as a remark, and any other does if it begins with `#`.

### Only tested
- **What reaches the screen is only tested.** That covers passing on each command's options and
  input, the words, order and layout of its answer, and what a held message is said to wait for. It
  also covers that `board` and `unheard` print all that was picked for them and no more, with a
  board's whole request and every warning. Random exercises compare every character that's printed
  and saved with a model that has no counters. Shared call signs aren't in the model, so their text
  is tested by examples, and for not depending on arrival order.
- **How soon a hazard is shown is only tested.** On live input it's shown at once, or within about a
  second however long the log is busy, and even if it can't be saved. All that arrived is saved once
  the log is free.
- **Spelling and reading lines is only tested,** and so is reading a log back. Generated messages,
  acks and requests have any names, fields and counters. A line's check is compared at run time, on
  the air and in the log. Tests try single wrong characters and lines that are cut short, and check
  that no wrong byte loses a message silently.
- **That `receive` accounts for every line is only tested.** Generated input has every line ending,
  comes in any pieces, and closes or fails.
- **Recovery is only tested.** Tests check that `receive` notices lost output and says that the
  messages are saved, and that `write` says what to resend if its output is lost or it's run again.
  They check the log after two commands at once, a kill, a power cut and a failing disk.
- **Size and speed are only tested.** Scripts check that the board grows in step with the number of
  messages, however many are on one field, and that huge counters slow nothing.

## Changing the program
NOTES.md has the rules that must always hold, and the finer ones that this page leaves out. The code
starts in src/main.stet, and `receive` is in src/receiving.stet. Each file begins by saying what
it's for. A change has to pass `stet prove --thorough`, and then `stet test --thorough --scripts`.
