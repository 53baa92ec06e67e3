# Notes

## Open questions
- **Does rule 9 cover a `receive` that's killed?** It's taken not to. If a signal, a power cut or a
  lack of memory ends it between saving and printing, only `board` shows those hazards. Showing them
  before the save would cover that, but would show each one twice.

## Rules that must always hold
1. A report leaves my board only when someone who had seen it reports the same field of the same
   site. Otherwise both stay visible. This assumes that each log has its own call sign.
2. The same messages give me the same board, in whatever order and however often they arrive.
3. A message is held until every report that its author had seen is decoded, and no longer.
4. I see a hazard as soon as its message arrives, even if that message is held.
5. My request names every missing message that a held one depends on, and nothing else.
6. My message says exactly which reports I had decoded, and never reuses one of my numbers. This
   assumes that only this program changes my log.
7. A line whose check doesn't match never reaches my board.
8. Every hazard that I report is in my message, and only someone who had seen that message can clear
   my report. The second part assumes what rules 1 and 6 do.
9. I see each hazard that `receive` has just saved, even if its output is lost.
10. The size of my board grows in step with the number of messages, however many are on one field.

## Other rules
- Call signs, sites and hazards use A to Z, digits and hyphens, and can't begin with a hyphen. Case
  doesn't matter.
- Access is open, limited or blocked. A search is pending, underway, suspended or complete. A hazard
  has any name, and is present or cleared.
- Each hazard is its own field, so reporting a fire never replaces a gas leak.
- A held message shows only its present hazards. Its all-clears and other fields wait.
- A team hasn't seen a message that it's still holding, so its reports replace nothing in it.
- Two different messages with one number are both kept. From then on, no value from that call sign
  is replaced. Logs have no tags to tell them apart.
- A message's check has 16 bits, since air time is short. A log has no check as a whole.
- Teams that give the same value without hearing each other aren't in dispute. Each of their reports
  stands until someone who had seen it replaces it.
- Under SITES, the column of messages is as wide as its longest entry of 30 characters or fewer. A
  longer entry is printed whole, with two spaces before its mark, and widens no other row.
- `write` leaves out access, search or an all-clear if its value is the only one that stands and no
  held message differs. If that leaves nothing, it says so on standard error, uses no number and
  exits with 0.
- If `write` has nothing to send, or its output is lost, it names the messages that `resend` would
  repeat. It never repeats one itself.
- `write` is refused if the log knows that its call sign is shared, or that one of its own messages
  is missing or held. A team that loses its log should take a new call sign.
- A lost message is requested only once a later one shows that it exists.
- `receive` passes over blank lines, remarks and requests. It shows any other line that isn't a
  message on standard error, and keeps the rest.
- A remark begins with `#`, and has no check such as `*1A2B`. So `#` can't hide a message, on the
  air or in a log.
- On a live feed, `receive` gathers lines for a tenth of a second before it shows them.
- If `receive` can't save what it has read, it shows those messages' hazards on standard error, marked
  MAY NOT BE SAVED, and exits with 2. If another command has the log for more than a second, it
  shows them in the same way, and goes on waiting.
- If `receive` saves messages and then loses its output, it shows their hazards on standard error,
  marked SAVED BUT NOT SHOWN, even one that has since been cleared. It says there that the messages
  are saved and that `board` shows them, and exits with 3. A retry counts them as repeats. If it had
  only repeats, it says just that its output was lost.
- A log with a damaged message is refused. To recover, start a log with a new call sign, and receive
  the old one into it.
