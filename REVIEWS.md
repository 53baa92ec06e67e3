# Reviews

## 2027-01-08, at 875cd61
Two bugs, both seen in the built program. Neither is in the new `board LOG SITE`.

### Tried
- 1,000 random logs against a model written for this review, with gaps, repeats, acks and circular
  counters, and a shared call sign in 541. Rows, marks, each site's board, requests and `unheard`
  all matched, and a second arrival order changed neither the board nor `unheard`.
- Names such as ACK, SEEN, NEED, HELP and 007, counters around 2^63, CR LF, a byte-order mark, lines
  that ran together, and a log cut at every byte.
- Links, a log piped into itself, closed and full outputs, 180 updates at once, and 60 kills.
- Live feeds in fragments, with endless chatter, on a terminal, and with the log busy, replaced or
  removed.
- 100,000 messages, gaps, acks or fields. Each command took under a second, except as said below.

### Bugs
**1. While the log is busy, a live feed's later hazards aren't shown.** Suspend a `write` while it
has hq.log (I sent it SIGSTOP after 0.1 s, on a log of 100,000 messages). Then run:

```sh
(echo 'ALPHA:1 MILL +FIRE *2E94'; sleep 3; echo 'ALPHA:2 MILL +GAS *862E') | sitrep receive hq.log
```

- Right answer: each hazard is shown within about a second, marked MAY NOT BE SAVED. Rule 4 says
  that I see a hazard as soon as its message arrives, and README.md said so of a live feed, "even if
  the log is busy".
- It did: showed the fire after a second, but nothing of the gas until the `write` was resumed, 30
  seconds in. In another run the first line had no hazard, and the gas was hidden for the whole
  minute that the `write` was stopped. The only sign was a line about the lock, after 12 seconds.

**2. `#` hides a message if anything touches its check.** This one is minor.

```sh
echo '# heard ALPHA:1 MILL +GAS *FED4, faint' | sitrep receive hq.log
```

- Right answer: the line is shown on standard error as left out, with exit code 1, as it is without
  the comma. NOTES.md says that a remark has no check, "so `#` can't hide a message, on the air or
  in a log".
- It did: printed nothing and exited with 0. So did `# ALPHA:1 MILL +GAS *FED4.`, and a remark, a
  message and a request that ran together. Alpha's log with `# ALPHA:1 MILL +GAS *FED4,` isn't
  refused, and its next message is ALPHA:1 again.

### For the owner to decide
Each of these could hurt a user, and I saw each happen. They're known or look deliberate, so I don't
count them as bugs.

- **A fresh "blocked" can lose to an older "open", with no dispute.** Alpha reports the mill blocked,
  and Bravo corrects that to open. Charlie, who has heard only Alpha, then writes `--access blocked
  --search suspended`. Access is left out as unchanged, so HQ's board says just "open". Should
  blocked always be sent, as a hazard is?
- **A held "blocked" isn't shown.** With `ALPHA:1 MILL A=OPEN` and `ALPHA:3 MILL A=BLOCKED`, the
  mill's board says "open" with no mark, and HELD doesn't say what ALPHA:3 reports. Should it?
- **`no reports of BARN` doesn't say that messages are missing,** though that same log needs ALPHA:2,
  which could be about the barn. Should it give the request too?
- **A cleared hazard can come back unannounced.** Receive `ALPHA:1 MILL +GAS` and Bravo's all-clear,
  and later a different ALPHA:1 about the barn. The gas is on the board again, DISPUTED. `receive`
  warns of the call sign, but doesn't mention the gas. Should it?
- **A shared call sign misleads until it's noticed.** Bravo hears one radio's ALPHA:1. Its all-clear
  then "corrects" the other radio's gas, and after its ack that radio's `unheard` lists nobody.
- **A log can reuse a number without warning,** if it's cut at the end of a line. Cut inside its
  heading, it writes as ALP or ALPH. A hard link also becomes a stale copy at the next write, so
  writing through both names gave one number twice. README.md's limits don't name hard links.
- **One wrong ack silences a team.** After `ACK HQ SEEN CHARLIE:1 *17D3`, a Charlie that has sent
  nothing can't report gas until it takes a new call sign.
- **A killed `receive` can save hazards and show none.** A retry takes them for repeats.
- **The 16-bit check can put a hazard at the wrong site.** README.md's BLOCK-339 is believed as
  BLOCK-33.
- **A shared call sign makes a crowded field slow.** With 12,000 of its reports on one field,
  `receive` took 27 s and 1.7 GB. With 100,000, `board` took 40 s, even for another site.

## 2027-01-08, second review, at f5909db
One more bug, a minor one. The code is the same as above, so bugs 1 and 2 are still open.

### Tried
- 400 random exercises run wholly through the commands, with losses, repeats and new call signs,
  against a model that has no counters. `write` and the boards matched it. Acks, requests and resends
  always brought every station to the same board.
- Feeds from a simulated serial port, a socket, a named pipe and `tail`. Links that drop, signals,
  1,500 lines a tenth of a second apart, and a file cut or replaced while it's read.
- Odd options and requests, CR alone, UTF-16, 100,000 bad lines, slow outputs and a limit on file size.
- 30 `init`s at once, and 120 writes at once through a log's name and a symbolic link to it.
- 100,000 messages with full counters, and up to four live feeds into that log. None was lost. With
  12 teams, each command run alone took under 3 s. With 50, `receive` took 3.5 s and 1.1 GB, where
  README.md says "a second or two and about 350 MB".

### Bugs
**3. When a live feed fails, its last line is lost unseen if the line ending hadn't come.** Here a
serial radio is unplugged. A TCP connection that's reset does the same.

```python
import os, pty, subprocess, time, tty
radio, port = pty.openpty()
tty.setraw(port)
receive = subprocess.Popen(["sitrep", "receive", "hq.log"], stdin=port)
os.write(radio, b"ALPHA:1 MILL +FIRE *2E94\nALPHA:2 MILL +GAS *862E")
time.sleep(1)
os.close(radio)
receive.wait()
```

- Right answer: the gas is shown, either decoded or as a line that's left out, as it is when the same
  feed closes cleanly. Rule 4 says that I see a hazard once its message arrives, and NOTES.md says
  that a line that isn't a message is shown on standard error.
- It did: showed the fire, said `standard input: the system reported an error`, and exited with 2.
  It had read the gas, but neither showed nor saved it, and the request is empty. A line that's cut
  short, such as `ALPHA:2 MILL +GAS *8`, isn't shown either.

**More on bug 1: it needs no suspended command.** On the log of 100,000 messages from 12 teams, I ran
several `receive`s, each fed a hazard every half second. The longest wait to see one, on either
output, was 3 s with one feed, 5 s with two, 30 s with three and 49 s with four. With four, a `write`
took 23 s.

### For the owner to decide
I saw each of these happen, and none is in the list above.

- **A live feed whose lines end with CR alone shows and saves nothing,** and gives no warning while
  it's open. At a clean end, it's all left out as one garbled line. Some radio modems end lines that
  way. Should CR end a line?
- **One garble that passes the check can silence a team.** HQ believes BLOCK-339 as BLOCK-33, and
  Bravo resends the true message. HQ now takes BRAVO to be shared, and a fire that it had cleared
  comes back DISPUTED. Once HQ relays BRAVO:2 to Bravo, Bravo can't write under that call sign.
- **A message that's lost for good holds its team's later ones for good.** Nobody hears ALPHA:1, and
  its line in Alpha's log is damaged. After the recovery that NOTES.md gives, ALPHA:2's "blocked" is
  never shown, its gas can't be cleared, and HQ goes on requesting ALPHA:1.
- **A call sign that's known to be shared doesn't lengthen the request.** With two ALPHA:2s and one
  ALPHA:1, the request is "none", though the other radio's ALPHA:1 may never have arrived.
- **`receive` announces an all-clear without a newer, held report of that hazard.** With
  `ALPHA:3 MILL +GAS` held, it says `GAS cleared: corrects present (ALPHA:1)`. The board has both.
- **A mistyped all-clear makes a safe-looking site.** `write alpha.log mil --clear gas` is sent with
  no warning, and `board alpha.log mil` then says "cleared" while MILL has gas. Should `write` warn
  when it clears a hazard that nobody has reported?
