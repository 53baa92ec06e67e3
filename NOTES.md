# Notes

## Open questions
SPEC.md is a short brief. Each of these has a working answer, which the owner may want to change.

- **Has a team "seen" a message that it's still holding?** No. It was shown that message's hazards
  and nothing else, so its own reports don't replace anything in it.
- **What if two different messages have the same number,** because two radios share a call sign or
  a team lost its log? Keeping the first would make arrival order matter, so both are kept. Nobody
  can tell which one a counter means, so from then on no value from that call sign is replaced, and
  its disagreements can't be settled by radio. Until a station has both messages, it can't notice,
  and one radio's all-clear can replace the other's hazard, against rule 1. A tag for each log in
  messages and counters would prevent that, but would change the format.
- **Is a 16-bit check enough for rule 7?** It keeps messages short, and catches any one character
  that's mistaken for another visible one. But about one in 65,536 other garblings has a check that
  still matches, and is believed if it also reads as a message. Losing one character can be enough:
  `BRAVO:2 BLOCK-339 +GAS *6AB2` is still believed if its 9 is dropped or becomes a space. A longer
  check would change the format.
- **Should a log be protected as a whole?** Only its messages have checks. If it loses its last
  lines, or is restored from a copy, it reuses numbers, against rule 6. If the call sign in its
  heading is changed, it writes as that team. A check on the whole file would catch all but the
  copy, but would change the format and rule out editing.
- **Which values does the exercise use?** Access is open, limited or blocked. A search is pending,
  underway, suspended or complete. A hazard has any name, and is present or cleared.

## Rules that must always hold
1. A report leaves my board only when someone who had seen it reports the same field of the same
   site. Otherwise both stay visible.
2. The same messages give me the same board, in whatever order and however often they arrive.
3. A message is held until every report that its author had seen is decoded, and no longer.
4. I see a hazard as soon as its message arrives, even if that message is held.
5. My request names every missing message that a held one depends on, and nothing else.
6. My message says exactly which reports I had decoded, and never reuses one of my numbers.
7. A garbled message never reaches my board.
8. Every hazard that I report is in my message, and only someone who had seen that message can clear
   my report.
9. I see each hazard that `receive` has just saved, even if its output is lost.
10. The size of my board grows in step with the number of messages, however many are on one field.

## Other rules
- Call signs, sites and hazards use A to Z, digits and hyphens, and can't begin with a hyphen. Case
  doesn't matter.
- Each hazard is its own field, so reporting a fire never replaces a gas leak.
- A held message shows only its present hazards. Its all-clears and other fields wait.
- Teams that give the same value without hearing each other aren't in dispute. Each of their reports
  stands until someone who had seen it replaces it.
- Under SITES, the column of messages is as wide as its longest entry of 30 characters or fewer. A
  longer entry is printed whole, with two spaces before its mark, and widens no other row.
- `write` leaves out access, search or an all-clear if its value is the only one that stands and no
  held message differs. If that leaves nothing, it says so on standard error, uses no number and
  exits with 0.
- If `write` has nothing to send, or its output is lost, it names the messages that `resend` would
  repeat. It never repeats one itself.
- `write` is refused if the log knows that its call sign is shared, or that one of its own messages
  is missing or held. A team that loses its log should take a new call sign.
- A lost message is requested only once a later one shows that it exists.
- `receive` passes over blank lines, remarks and requests. It shows any other line that isn't a
  message on standard error, and keeps the rest.
- A remark begins with `#`, and has no check such as `*1A2B`. So `#` can't hide a message, on the
  air or in a log.
- On a live feed, `receive` gathers lines for a tenth of a second before it shows them.
- If `receive` can't save what it has read, it shows those messages' hazards on standard error, marked
  MAY NOT BE SAVED, and exits with 2. If another command has the log for more than a second, it
  shows them in the same way, and goes on waiting.
- If `receive` saves messages and then loses its output, it shows their hazards on standard error,
  marked SAVED BUT NOT SHOWN, even one that has since been cleared. It says there that the messages
  are saved and that `board` shows them, and exits with 3. A retry counts them as repeats. If it had
  only repeats, it says just that its output was lost.
- A log with a damaged message is refused. To recover, start a log with a new call sign, and receive
  the old one into it.
