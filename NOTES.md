# Notes

## Open questions
None.

## Rules that must always hold
1. Nobody has two home addresses on the same day.
2. A correction never changes the answer about what was believed before it arrived. What was believed about a household move, or anything else, at an earlier revision never changes.
3. An edit changes only the dates that it covers, and edits to separate periods both succeed.
4. A backdated move stops at the next recorded move.
5. Nobody overwrites an edit that they haven't read, or undoes what it did to the recorded moves. A contradiction waits for a registrar, who is shown whom and what it would change, and decides it once.
6. A household move takes the people who lived there at that time, all of them or none. It never leaves out a member whom its clerk saw, and whether someone is a member never depends on who else lives there.
7. An edit that was acknowledged is never lost, and a retry with the same key isn't recorded twice. The promise about retries holds for a day by the machine's clock.
8. Only a clerk's edit or an accepted case adds a revision, and an accepted case has exactly one.
9. A closed day is never reopened, and no day is closed by a jump of more than 31 days that nobody confirmed. While the clock is that far ahead, no edit or ruling is saved.
10. An amendment or a withdrawal is one revision. It reaches all of the household move's old and new members or none, and nobody else.
11. An amendment or a withdrawal never disturbs a member's other moves. Each keeps its date and destination, unless it's on the new moving day.
12. Correcting a name changes nobody else's name, and nobody's id, periods or moves.
13. A clerk never replaces a name other than the one that they say they saw.
14. Moving or undoing never stops at a move that an unread withdrawal or amendment removed, unless it has been recorded again.
15. Accepting a case never records an address for anyone, on any day, that its registrar wasn't shown.

## Other rules
- A household is everyone at one address. Nobody keeps a list of who belongs to it, and a clerk names any lodger who stays behind.
- An overlap is contradictory if an edit would change a day that another edit covered after the revision that the clerk read. A clerk who has read the other edit may correct it, even if it's another municipality's or a registrar's.
- A move covers every day up to the next one. So a clerk who hasn't read a move in March goes to the registrar with one in June, but not with one in January.
- A clerk may edit any resident and any address, in any municipality.
- Wherever the address changes, that's a recorded move, even at the end of a correction.
- A move to where the resident already lives shows as one period, but still stops a backdated move. A correction removes the moves inside it, and one at either end that no longer changes the address, even if it only confirms what was believed. But it leaves standing a move to its own address that its clerk hadn't read. It also keeps a move on its `until` date if it leaves its last day's address as the register believed it.
- A recorded move counts as unread if an unread edit of any kind begins on its day. One that only ends an unread correction doesn't, so rule 5 doesn't keep it.
- A move replaces one on the same day. To change the date of one person's move, send a correction for the days in between.
- A move or an undoing also stops at a later move that its clerk read, if a correction has since removed that. The day then has a recorded move again only if the address changes there, which rule 5 allows.
- If a withdrawal or an amendment removed it instead, the edit runs on to the next move, and goes to a registrar if that changes a day which an unread edit covered. For a move that was recorded again and removed again, the last removal decides. Who the clerk saw as a member still goes by the moves that they read.
- An unread edit counts in a contradiction even if it only confirmed what was believed.
- A household's members are those who lived at the address on the day before the move, either as the clerk read it or as the register believes when it records the move. That leaves out anyone who's `staying`, and anyone who's elsewhere on the moving day in both views. Open cases and rulings go by the same members. Other edits never amend a recorded household move.
- A household move with no members gets 409 `nobody_to_move`, and so does an amendment whose new move would take nobody. A withdrawal with no members is recorded.
- Undoing a household move goes by its members, and their addresses of the day before, as the register believes them when it records the edit. Someone who has stopped being a member since the clerk read is left alone, unless an amendment's new move takes them.
- A member keeps a move that someone has reported again, by any edit that begins on its day, since the clerk of an amendment or a withdrawal read. If undoing would change that day's address, the edit goes to a registrar. If it wouldn't, as when the household moves to the same place sooner, it gets 201 and that member's move stands.
- A withdrawn household move's `staying` has just those whom the version before named. Its former members can be read at an earlier `revision`.
- Someone whom a household move took is a member whenever they have a recorded move to its `to` on its day, whichever edit last recorded that.
- In a resident's edits, days that were undone have the kind `correction`, and those of an amendment's new move have `move`.
- An amendment or a withdrawal that makes no sense gets its 400 or 404 before `move_changed`, which comes before `nobody_to_move` and `stale_revision`.
- An open case changes nothing, and blocks no other edit. If it's accepted, its members, its dates and the addresses that it would go back to are worked out again, and it counts as known from then.
- An open case's `disputes` are as of now, and may be none. They list each edit that its clerk hadn't read and that covers a day which accepting would change, even one that has since been replaced. A decided case shows those that it was opened with.
- Accepting a case gets 409 `stale_revision` if it would overwrite an edit that the registrar hasn't read, or cover a resident's day that wasn't in its `would_cover` at the revision that they read, or give that day another address. It may record less than that showed. The case stays open, and `move_changed` and `nobody_to_move` come first.
- Dates may be in the future. `known_on` for a day that isn't over gives the latest belief, which isn't final.
- A clock that runs more than a day ahead expires the saved idempotency keys, even if it's then put right.
- If the clock is set back, new edits count as known on the register's day until the calendar catches up. Their `recorded_at` still has the clock's time.
- Only a request that would have succeeded gets `clock_ahead`, which includes an edit that would open a case and a ruling that rejects one. Any other refusal comes first.
- `CONFIRM_DATE` counts only at the start, so it doesn't confirm a date that the clock reaches later. An empty one is the same as none.
- A query's unknown field gets its 400 even if it's empty, and before an unknown resident, address, case or move gets 404. A POST's query is ignored. A `cursor` that can't be read gets the first page.
- A name's correction takes the next revision, but covers no days. So it contradicts no edit, and isn't among the resident's edits. Sending the current name as both fields adds no revision, and gets 200 even while the clock is ahead.
- A `revision` or a `known_on` from before a name's correction gives the old spelling, with the same id. Any other question gives the new one, whatever its `on` date.
- While the clock is ahead, a name's correction gets 503 `clock_ahead`, like any other edit.
- A name's correction gets its 400 before 404, and 404 before `name_changed`. A `was` that couldn't be a name, such as a blank one, gets `name_changed`. Only the current name counts, even if it has been changed and changed back since the clerk saw it.
- Someone whose name is corrected while a client pages through the residents may be listed twice, or missed.
- Addresses can't be renamed, and no resident or address can be removed. Searches match only current names. They match a whole name. A dot above an i never counts, however it was typed. Two residents may share a name, but no address is registered twice in a municipality.
- The staff file is read at the start, and a role other than 1 or 2 can only read.
- A clerk has no quota. An edit that repeats what's believed is saved again, and a case saves a dispute for each unread edit. Once the people who were ever at an address have about a million edits between them, a household move from it gets 422 `over_cpu`, and they have to be moved one by one. An amendment can get that sooner, from a household of about 50,000.
- A name has at most 500 bytes, and a request's body at most 64 KiB, which is room for about 1,800 residents in `staying`.
