# Notes

## Open questions
None.

## Rules that must always hold
1. A report leaves my board only when someone who had seen it reports the same field of the same
   site. Otherwise both stay visible. This assumes that each log has its own call sign.
2. The same messages and acks give me the same board and `unheard`, in whatever order and however
   often they arrive.
3. A message is held until every report that its author had seen is decoded, and no longer.
4. I see a hazard as soon as its message arrives, even if that message is held, and however long
   another command has my log.
5. My request names every missing message that a held one depends on or a saved ack counts, and
   nothing else.
6. My message says exactly which reports I had decoded, and never reuses one of my numbers. This
   assumes that only this program changes my log.
7. A line whose check doesn't match never reaches my board.
8. Every hazard, and any blocked or limited access, that I report is in my message, and only someone
   who had seen that message can replace my report. The second part assumes what rules 1 and 6 do.
9. I see each hazard that `receive` has just saved, even if its output is lost. This doesn't cover a
   `receive` that's killed.
10. The size of my board grows in step with the number of messages, however many are on one field.
    Acks lengthen only its request.
11. `unheard` lists a station for a hazard exactly when it hasn't acknowledged that message. Nobody
    can acknowledge for another station.
12. Once I've received a station's ack and my request is empty, I have every message that it had
    decoded. This assumes that each log has its own call sign.
13. An ack never replaces, holds or releases a report.
14. A site's board has all of that site's rows, disagreements and held messages, and none of any
    other site's.
15. Looking at a board, whole or for one site, never changes my log.
16. A mistyped name never passes for a safe building: a site with no reports gets no board.
17. Every line that `receive` reads is taken as a message or an ack, or shown as left out, unless
    it's blank, a remark or a request. That's so however its lines or its feed end.

## Other rules
- Call signs, sites and hazards use A to Z, digits and hyphens, and can't begin with a hyphen. Case
  doesn't matter.
- Access is open, limited or blocked. A search is pending, underway, suspended or complete. A hazard
  has any name, and is present or cleared.
- Each hazard is its own field, so reporting a fire never replaces a gas leak.
- A held message shows only its present hazards. Its all-clears and other fields wait.
- A team hasn't seen a message that it's still holding, so its reports replace nothing in it.
- Two different messages with one number are both kept. From then on, no value from that call sign
  is replaced. Logs have no tags to tell them apart.
- A message's check has 16 bits, since air time is short. A log has no check as a whole.
- Teams that give the same value without hearing each other aren't in dispute. Each of their reports
  stands until someone who had seen it replaces it.
- Under SITES, the column of messages is as wide as its longest entry of 30 characters or fewer. A
  longer entry is printed whole, with two spaces before its mark, and widens no other row.
- A site's board is picked from the whole board, so messages about other sites still count as
  context, and a held message may be said to wait for one. Its request is the whole log's.
- A held message counts as a report of its site, even if it has no hazard. That site's board then
  lists it under HELD, and may have "none" under SITES.
- `write` leaves out open access, search or an all-clear if its value is the only one that stands
  and no held message differs. If that leaves nothing, it says so on standard error, uses no number
  and exits with 0.
- If `write` has nothing to send, or its output is lost, it names the messages that `resend` would
  repeat. It never repeats one itself.
- `write` and `ack` are refused, in the same words, if the log knows that its call sign is shared, or
  that one of its own messages is missing or held. A team that loses its log should take a new call
  sign.
- A lost message is requested only once a later one or an ack shows that it exists.
- An ack is never held or resent, and never raises its receiver's counters. One whose sender and
  counters match a saved one, in any order, is counted among the repeats. Any other is saved and
  shown, even an older one or the station's own.
- Of the lines that it reads together, `receive` saves and shows the acks after the messages, in
  arrival order. Warnings and the request come last.
- A station has acknowledged all its own messages, those that any of its acks counts, and those that
  any of its messages, even a held one, had seen. But if the log knows that a call sign is shared,
  that station has acknowledged nothing, and nobody has acknowledged its messages.
- `unheard` considers the call signs given, and each sender or counted team in the log, but never
  the log's own. It sorts hazards by site, name, sender and number, and prints identical lines once.
- What `unheard` says to resend is the messages for which a station is listed, and all that those
  had seen, less what it has acknowledged. Where two messages share a number, it follows the
  counters only of those that report a hazard.
- In what `receive` takes in, a line ends at LF, CR or CR LF. CR LF is one ending, even if its LF
  comes late, and a line never waits for that LF. In a station's own log, CR alone ends no line.
- `receive` passes over blank lines, remarks and requests. It shows any other line that isn't a
  message or an ack on standard error, and keeps the rest.
- A remark begins with `#`, and nowhere has `*` and then four hexadecimal digits, in either case. So
  `#` can't hide a message, on the air or in a log.
- On a live feed, `receive` gathers lines for a tenth of a second before it shows them.
- If a feed fails, `receive` treats what had arrived as if the feed had closed, even a line with no
  ending. Then it reports the error, and exits with 2.
- If `receive` can't save what it has read, it shows those messages' hazards on standard error,
  marked MAY NOT BE SAVED, and exits with 2.
- If another command has the log for a second, counting the time that the last save took, `receive`
  shows the hazards in the same way, and then each later one as it arrives, even a repeat. After ten
  more seconds it says what it's waiting for. Once the log is free, it saves all that arrived
  together, and prints its news.
- If `receive` saves messages and then loses its output, it shows their hazards on standard error,
  marked SAVED BUT NOT SHOWN, even one that has since been cleared. It says there that the messages
  are saved and that `board` shows them, and exits with 3. A retry counts them as repeats. If it had
  only repeats or acks, it says just that its output was lost.
- When `receive` stops because it can't save or has lost its output, it takes nothing more from a
  feed that's still open, not even a line that had begun to arrive.
- A log with a damaged message or ack is refused. To recover, start a log with a new call sign, and
  receive the old one into it.
