# Notes

## Open questions
None.

## Rules that must always hold
1. Nobody has two home addresses on the same day.
2. What was believed at an earlier revision never changes, whether it's about a history, a household move or anything else.
3. An edit changes only the dates that it covers, and edits to separate periods both succeed.
4. A backdated move stops at the next recorded move. Moving or undoing never stops at one that an unread withdrawal or amendment removed, unless it has been recorded again.
5. Nobody overwrites an edit that they haven't read, or undoes what it did to the recorded moves. A contradiction waits for a registrar, who is shown whom and what it would change, and decides it once. Accepting never records an address for anyone, on any day, that the registrar wasn't shown.
6. A household move takes the people who lived there at that time, all of them or none. It never leaves out a member whom its clerk saw, and whether someone is a member never depends on who else lives there.
7. An edit that was acknowledged is never lost, and a retry with the same key isn't recorded twice. The promise about retries holds for a day by the machine's clock.
8. Only a clerk's edit or an accepted case adds a revision, and an accepted case has exactly one.
9. A closed day is never reopened, and no day is closed by a jump of more than 31 days that nobody confirmed. While the clock is that far ahead, no edit or ruling is saved.
10. An amendment or a withdrawal is one revision, which reaches all of the household move's old and new members or none, and nobody else. Each of their other moves keeps its date and destination, unless it's on the new moving day.
11. A clerk replaces only the name that they say they saw. That changes nobody else's name, and nobody's id, periods or moves.

## Other rules

### Edits and moves
- **Contradictions.** An unread edit counts even if it only confirmed what was believed. A move covers every day up to the next one, so a clerk who hasn't read a move in March goes to the registrar with one in June, but not with one in January. A clerk who has read an edit may correct it, even a registrar's, and may edit any resident and address in any municipality.
- **Recorded moves.** An edit keeps the moves outside its dates. It removes those inside, and one at either end that no longer changes the address, even if it only confirms what was believed. But a move is always recorded on its own day, where it replaces any other, and a move or an undoing keeps the one that it stops at, if that still stands. A correction keeps a move on its `until` date if it leaves its last day's address as it was.
- **Unread moves.** A recorded move is unread if an unread edit of any kind begins on its day. One that only ends an unread correction isn't, so rule 5 doesn't keep it. A correction or an undoing keeps an unread move if it agrees about that day's address, as when a household is amended to move to the same place sooner. If it would change that address, it goes to a registrar.
- **Where an edit stops.** A move or an undoing also stops at a later move that its clerk read and that a correction has since removed. That day then has a recorded move again only if the address changes there, which rule 5 allows. If a withdrawal or an amendment removed it instead, the edit runs on to the next move, and so may go to a registrar. For a move that was removed more than once, the last removal decides.

### Household moves
- **Whom a move takes.** A household is everyone at one address, and nobody keeps a list of it. A move takes those who lived there on the day before, either as its clerk read it or as the register believes when it records the move. That leaves out anyone who's `staying`, and anyone who's elsewhere on the moving day in both views. The clerk's view goes by the moves that they read, even one that has since been undone. Amendments, open cases and rulings go by the same rule, and a new move that would take nobody gets 409 `nobody_to_move`.
- **Whom an undoing reaches.** Someone whom a move took is a member whenever they have a recorded move to its `to` on its day, whichever edit last recorded that. Undoing goes by the members, and their addresses of the day before, as the register believes them when it records the edit. So a former member is left alone, unless an amendment's new move takes them. A withdrawal with no members is still recorded.
- **After an undoing.** In a resident's edits, days that were undone have the kind `correction`, and those of an amendment's new move have `move`. A withdrawn move's `staying` has just those whom the version before named, and its former members can be read at an earlier `revision`.

### Cases
- An open case changes nothing, and blocks no other edit. If it's accepted, its members, its dates and the addresses that it would go back to are worked out again, and it counts as known from then. Accepting gets 409 `stale_revision`, and the case stays open, if it would overwrite an edit that the registrar hasn't read.
- An open case's `disputes` are as of now, and may be none. They list each edit that its clerk hadn't read and that covers a day which accepting would change, even one that has since been replaced. A decided case shows those that it was opened with.

### Names and addresses
- A name's correction covers no days, so it contradicts no edit, and isn't among the resident's edits. Only the current name counts as `was`, even if it has been changed and changed back since the clerk saw it. Sending the current name as both fields gets 200 and adds no revision. A question's `on` date has no effect on which spelling it gives.
- Searches match a whole name, and only a current one. A dot above an i never counts, however it was typed. Someone whose name is corrected while a client pages through the residents may be listed twice, or missed.
- Two residents may share a name, but no address is registered twice in a municipality. Addresses can't be renamed, and no resident or address can be removed.

### Dates and the clock
- Dates may be in the future. `known_on` for a day that isn't over gives the latest belief, which isn't final.
- If the clock is set back, new edits count as known on the register's day until the calendar catches up, though their `recorded_at` has the clock's time. If it runs more than a day ahead, the saved idempotency keys expire, even if it's then put right.
- `CONFIRM_DATE` counts only at the start, so it doesn't confirm a date that the clock reaches later. An empty one is the same as none.

### Requests
- **Which refusal comes first.** An amendment, a withdrawal or a ruling gets its 400 or 404 first, then `move_changed`, then `nobody_to_move`, and then `stale_revision`. A name's correction gets 400, then 404, and then `name_changed`, which is also what a blank `was` gets. `clock_ahead` comes last, and only for a request that would have saved something, such as an edit that would open a case or a ruling that rejects one.
- **Queries.** An unknown field gets its 400 even if it's empty, and before an unknown id gets 404. A POST's query is ignored. A `cursor` that can't be read gets the first page.
- **Staff.** The staff file is read at the start, and a role other than 1 or 2 can only read.
- **Sizes.** A name has at most 500 bytes, and a request's body at most 64 KiB. A clerk has no quota: an edit that repeats what's believed is saved again, and a case saves a dispute for each unread edit.
- **Very large households.** Once the people who were ever at an address have about a million edits between them, a household move from it gets 422 `over_cpu`, and they have to be moved one by one. An amendment can get that sooner, from a household of about 50,000. A body has room for about 1,800 residents in `staying`.
