# Notes

## Open questions
None.

## Rules that must always hold
1. A report leaves my board only when someone who had seen it reports the same field of the same
   site. Otherwise both stay visible. This assumes that each log has its own call sign.
2. The same messages and acks give me the same board and `unheard`, in whatever order and however
   often they arrive.
3. A message is held until every report that its author had seen is decoded, and no longer.
4. I see a hazard as soon as its message arrives, even if that message is held, and however long
   another command has my log.
5. My request names every missing message that a held one depends on or a saved ack counts, and
   nothing else.
6. My message says exactly which reports I had decoded, and never reuses one of my numbers. This
   assumes that only this program changes my log.
7. A line whose check doesn't match never reaches my board.
8. Every hazard, and any blocked or limited access, that I report is in my message, and only someone
   who had seen that message can replace my report. The second part assumes what rules 1 and 6 do.
9. I see each hazard that `receive` has just saved, even if its output is lost. This doesn't cover a
   `receive` that's killed.
10. The size of my board grows in step with the number of messages, however many are on one field.
    Acks lengthen only its request.
11. `unheard` lists a station for a hazard exactly when it hasn't acknowledged that message. Nobody
    can acknowledge for another station.
12. Once I've received a station's ack and my request is empty, I have every message that it had
    decoded. This assumes that each log has its own call sign.
13. An ack never replaces, holds or releases a report.
14. A site's board has all of that site's rows, disagreements and held messages, and none of any
    other site's.
15. Looking at a board, whole or for one site, never changes my log.
16. A mistyped name never passes for a safe building: a site with no reports gets no board.
17. Every line that `receive` reads is taken as a message or an ack, or shown as left out, unless
    it's blank, a remark or a request. That's so however its lines or its feed end.

## Other rules
These are the ones that neither SPEC.md nor README.md gives.

### Names and boards
- Call signs, sites and hazards use A to Z, digits and hyphens, and can't begin with a hyphen. Case
  doesn't matter.
- Under SITES, the column of messages is as wide as its longest entry of 30 characters or fewer. A
  longer entry is printed whole, with two spaces before its mark, and widens no other row.
- A site's board is picked from the whole board, so a held message may be said to wait for one about
  another site. If a site's only messages are held, its board may have "none" under SITES.

### `write`
- It leaves out open access, search or an all-clear if its value is the only one that stands and no
  held message differs. If that leaves nothing, it says so on standard error, uses no number and
  exits with 0.
- If it has nothing to send, or its output is lost, it names the messages that `resend` would
  repeat. It never repeats one itself.

### Acks and `unheard`
- An ack is never held or resent, and never raises its receiver's counters. One whose sender and
  counters match a saved one, in any order, is counted among the repeats. Any other is saved and
  shown, even an older one or the station's own.
- `unheard` sorts hazards by site, name, sender and number, and prints identical lines once. Where
  two messages share a number, what it says to resend follows the counters only of those that report
  a hazard.

### `receive`
- CR LF is one ending, even if its LF comes late, and a line never waits for that LF. In a station's
  own log, CR alone ends no line.
- On a live feed, it gathers lines for a tenth of a second before it shows them. Of the lines that
  it reads together, it saves and shows the acks after the messages, in arrival order. Warnings and
  the request come last.
- If another command has the log for a second, counting the time that the last save took, it shows
  the hazards on standard error, marked MAY NOT BE SAVED, and then each later one as it arrives,
  even a repeat. After ten more seconds it says what it's waiting for. Once the log is free, it
  saves all that arrived together, and prints its news.
- It fails in one of the three ways below. In the last two, it takes nothing more from a feed that's
  still open, not even a line that had begun to arrive.

| What fails | What `receive` does before it reports the error | Exit code |
|-|-|-|
| The feed | It treats what had arrived as if the feed had closed, even a line with no ending. | 2 |
| Saving | It shows the hazards of the unsaved messages on standard error, marked MAY NOT BE SAVED. | 2 |
| Its output | It shows the hazards that it has just saved, as README.md says, even one that has since been cleared. It adds that the messages are saved and that `board` shows them, unless it had only repeats or acks. | 3 |
