# Residence History Corrections

An HTTP service for a made-up population register. Clerks record moves and correct the past, a registrar decides between edits that contradict each other, and auditors ask who lived at an address on one date, as the register understood it on another. SPEC.md has the brief, and NOTES.md has the open questions and the finer rules.

## Running it
List the staff in a file, each with a name, a role and a long random token. Role 1 is a clerk, 2 is a registrar and 0 is an auditor. The name is saved with each edit, so put a clerk's municipality in it.

```sh
cat > staff.txt <<END
ann@northby 1 example-clerk-token
rita 2 example-registrar-token
aud 0 example-auditor-token
END
stet build
tmp/main
```

Its settings are `HOST` (127.0.0.1), `PORT` (8080), `STAFF_FILE` (staff.txt), `CONFIRM_DATE` (see below) and `DATA` (data), the folder that it saves in. Data from before household moves were remembered is upgraded at the first start, and an older build can't open it afterward, so back it up first. Nor can a build from before names could be corrected open data that has a corrected name. After an upgrade, have registrars look at an open case again before they accept it, since its `would_cover` is worked out by the running build's rules.

Then, in another shell:

```sh
call() { who=$1 to=$2; shift 2; curl -s -w '\n' -H "Authorization: Bearer [REDACTED]" "127.0.0.1:8080$to" "$@"; }
id_of() { cut -d'"' -f4; }
mia=$(call clerk /residents --json '{"name":"Mia Holm"}' | id_of)
elm=$(call clerk /addresses --json '{"municipality":"Northby","line":"1 Elm Road"}' | id_of)
oak=$(call clerk /addresses --json '{"municipality":"Southby","line":"2 Oak Lane"}' | id_of)

# Mia moved to Elm Road. This becomes revision 1.
call clerk /residents/$mia/moves --json '{"on":"2010-01-01","to":"'$elm'","read_revision":0}'

# Someone who hasn't read that puts her at Oak Lane for 2015, so a registrar has to decide.
case=$(call clerk /residents/$mia/corrections --json '{"from":"2015-01-01","until":"2016-01-01","address":"'$oak'","read_revision":0}' | id_of)
call registrar /cases/$case/ruling --json '{"decision":"accept","reason":"Saw the lease.","read_revision":1}'

call auditor /residents/$mia/history                               # Elm, Oak, Elm
call auditor "/addresses/$elm/residents?on=2015-06-01"             # nobody
call auditor "/addresses/$elm/residents?on=2015-06-01&revision=1"  # Mia, as was believed then
```

## Finding and mending a mismatched household move
A household move takes those who lived there as far as the register knew. No other edit amends it, so if someone's arrival or departure is reported late, the move becomes `mismatched`, and a clerk has to mend it. To go on from above:

```sh
# Elm Road's household moves to Oak Lane. This is revision 3, so that's the move's id.
call clerk /addresses/$elm/household-moves --json '{"on":"2020-01-01","to":"'$oak'","read_revision":2}'

# Pia turns out to have moved in a month earlier.
pia=$(call clerk /residents --json '{"name":"Pia Holm"}' | id_of)
call clerk /residents/$pia/moves --json '{"on":"2019-12-01","to":"'$elm'","read_revision":3}'

call clerk "/household-moves?status=mismatched"  # move 3
call clerk /household-moves/3                    # Pia is left_behind, at revision 4

# Send back the move's on, to, staying and revision, and it takes Pia too.
call clerk /household-moves/3/amendments --json '{"on":"2020-01-01","to":"'$oak'","staying":[],"read_revision":4}'
call clerk "/household-moves?status=mismatched"  # none
```

- The same amendment lets go of anyone who was `taken_wrongly`. If someone who's `left_behind` really did stay, add them to `staying`.
- If the date or the destination was wrong, send the right one. If the move never happened, send a withdrawal, which is final.
- List the mismatches again afterward. Someone whom you take along may now be left behind by the household's next move.

**Undoing stops at a member's next move,** even if a correction's end later returns them to the old destination. Say that a correction put Mia at a third address for June 2020. Withdrawing move 3 then keeps her at Elm Road until June, but she's still at Oak Lane from July, and that takes a correction of its own. So check the `until` dates in the reply's `covers`.

## After a long shutdown, or with a wrong clock
The register's day is the latest date, in UTC, that it has reached. All earlier days are closed for good. A new register takes the machine's date, so check the clock before the first start.

**A jump of 31 days or fewer is believed,** even if it's wrong. While the machine's date is more than 31 days after the register's, no day is closed. Moves, corrections of periods or names, household moves, amendments, withdrawals and rulings get 503 `clock_ahead`, with both dates, and store nothing. Everything else works as usual. Check the date with `date -u`:
- If it's wrong, put the clock right. The service needs no restart.
- If it's right, as after a long shutdown, start the service with that date, as in `CONFIRM_DATE=2027-04-02 tmp/main`. The register goes to that day, which can't be undone. So type the date from a calendar, and don't have a script fill it in from the clock. Any other date confirms nothing, and a value that isn't a date stops the start.

A refused request can then be sent again with the same `Idempotency-Key`. But keys expire by the machine's clock, so those of earlier edits may be gone. Before you repeat an edit that was sent before the jump, look at the resident's edits.

## Routes
A period runs from `from` up to but not including `until`. A null `until` has no end, and a null `address` or `to` means no address in the register. Those fields have to be sent even if they're null.

| POST | Who | Body |
|-|-|-|
| `/residents` | clerk | `name` |
| `/residents/:id/name` | clerk | `name`, the right one, and `was`, the one that the clerk saw |
| `/addresses` | clerk | `municipality`, `line` |
| `/residents/:id/moves` | clerk | `on`, `to`, `read_revision` |
| `/residents/:id/corrections` | clerk | `from`, `until`, `address`, `read_revision` |
| `/addresses/:id/household-moves` | clerk | `on`, `to`, `read_revision`, and optionally `staying`, a list of residents |
| `/household-moves/:id/amendments` | clerk | `on`, `to`, `staying`, `read_revision` |
| `/household-moves/:id/withdrawal` | clerk | `read_revision` |
| `/cases/:id/ruling` | registrar | `decision` (`accept` or `reject`), `reason`, `read_revision` |

Revisions are numbered across the whole register. `read_revision` is the `revision` of the history, the address's residents, the household move or the case that the sender was looking at. An edit gets 201, with its own `revision` and the days that it `covers`, or else 202 with the id of a `case`. Errors look like `{"error":"code","message":"…"}`. To retry a write safely within a day by the machine's clock, send an `Idempotency-Key` header.

A withdrawal undoes a household move: each member loses that recorded move, and keeps their address of the day before, up to where a move on that day would stop. An amendment undoes it and makes a new one from the same address, so it may cover two periods of one resident. If the move is withdrawn, or has a version after `read_revision`, either gets 409 `move_changed`, and so does accepting a case about it.

A move or an undoing runs past a move that an unread withdrawal or amendment removed, and so may go to a registrar. Accepting a case may record less than its `would_cover` showed at the registrar's `read_revision`, but never anything else. If it would, it gets 409 `stale_revision`, and the registrar has to look at the case again.

Correcting a name gets 200, with the resident's `id` and new `name`, and never opens a case. Unless `was` is exactly the current name, case and spacing included, it gets 409 `name_changed`. Lists, searches and an address's residents then go by the new name. The correction is a revision, so asking what was believed before it, by `known_on` or `revision`, still gives the old spelling.

Searches, and the check that an address isn't registered already, ignore case and spacing, and count i, I, ı and İ as one letter. Other accents count, so "AYŞE YILMAZ" finds "Ayşe Yılmaz", but "Ayse Yilmaz" doesn't. Names are shown as they were typed. Older data may have twin addresses that differ only in those four letters. Both stay usable and a search finds both, but a third gets 409 `address_exists`.

| GET, for all staff | Query | Answer |
|-|-|-|
| `/residents/:id/history` | `known_on` or `revision` | The joined `periods`, and the dates of the recorded `moves` |
| `/addresses/:id/residents` | `on` (required), and `known_on` or `revision` | Who lived there on that date |
| `/residents/:id/edits` | | A page of who recorded what, and when, with an item for each period and the id of any `household_move` |
| `/household-moves` | `status`, `leaving` | A page of household moves, oldest first |
| `/household-moves/:id` | `known_on` or `revision` | Its `leaving`, `on`, `to` and `versions`, and the fields below |
| `/cases` | `status`: `open` (the default), `accepted` or `rejected` | A page of cases |
| `/cases/:id` | | The edit, its `disputes`, and what it `would_cover` or its `ruling` |
| `/residents` | `name` | A page of residents |
| `/addresses` | `municipality`, `line` | A page of addresses |
| `/residents/:id`, `/addresses/:id` | | One of them |

A household move's id is the revision that first recorded it. Those that were saved before moves were remembered get 404. It has four lists of residents' ids, and a status:
- `members`: those whom its latest version took, and who still have a recorded move to `to` on that day.
- `staying`: those named as staying, and those whom that version took but who are no longer members.
- `left_behind`: anyone else who lives at `leaving` on both the moving day and the day before.
- `taken_wrongly`: members who didn't live at `leaving` the day before.
- `status`: `withdrawn`, or `mismatched` if either of the last two lists has anyone, or else `standing`. A withdrawn move has no members, and nobody is left behind.

`known_on=2027-03-01` asks what was believed at the end of that day. An answer's `is_final` is true if it can never change. A page has `items` and `next`, which you pass back as `cursor`, and `limit` may be up to 1,000. A query field that the table doesn't give for a route gets 400, including `known_on` on one that only answers about today. `/healthz` needs no token, and ignores its query.

## What's proved and what's tested
These are proved, with the numbers of the rules in NOTES.md. An edit is "unread" if it came after the revision that the sender read, and "undoing" is what an amendment or a withdrawal does to a household move.
- **One home a day (1).** No two periods in a resident's history share a day. Each day has the address from the latest edit that covered it, no day with an address is left out, and neighbors at one address are joined.
- **The auditor's question (2).** An address's residents are just those whose latest edit about that date, up to the revision, put them there, each listed once. `known_on` takes in all the revisions of that day and earlier ones, and no others.
- **The past stays (2).** No route changes a past revision or adds one to a closed day. An answer about a revision or a closed day is final, and a final history, list of an address's residents or household move is the same after any later changes, names included.
- **Edits (3, and part of 5).** An edit is disputed just when it would change the address on a day that an unread edit covers. So edits to separate periods both succeed, as do overlaps that agree. A clerk's disputed edit changes no history, and is kept as a case. A recorded edit sets the addresses on the days that it covers, and changes none on any other day or for anyone else.
- **Moves (4).** A move runs up to the next recorded move, and changes no address from there on. It also stops at one that its clerk read, unless an unread withdrawal or amendment removed that and none has been recorded on that day since. Neither a move nor an undoing ever stops at such a day, unless it's an amendment's new moving day.
- **Which moves stay recorded (part of 5).** An edit keeps the moves outside its dates, removes those inside, and leaves one at either end just where the address changes. The exceptions are:
  - A move is always recorded on its own day.
  - Moving or undoing keeps the move that it stops at, if that still stands.
  - A correction keeps a move on its `until` date if it leaves its last day's address as it was.
  - Correcting or undoing keeps an unread move that it agrees with, which is one on the first day of an unread edit of any kind.
- **Households (6).** A household move takes just the members that NOTES.md describes, all or none, each as far as their own next move. It never leaves out a member whom its clerk saw, and nobody else's history affects whether someone is a member. It never takes someone who's `staying`. Without a registrar, it never changes the moving day's address for someone who was elsewhere on both that day and the day before.
- **Looking at a household move.** Each one is saved with its revision, and with just the people that it took. Its four lists and its status are as described above, for its latest version at the revision asked about.
- **Amendments and withdrawals (10).** Each is one revision, which reaches just the move's members and those whom the new move takes. It covers just the days undone and the days of the new move, in periods that are in order and don't overlap. Every other recorded move keeps its date and destination, unless it's on the new moving day. Neither is recorded if the move is withdrawn or has a version that the clerk hadn't read.
- **Names (2, 11).** A resident gets the new name just when `was` is exactly their current one. That changes nobody else's name, nobody's id, periods or moves, and no case. With any other `was`, nothing changes. No route changes a name without a revision that keeps the old one. An address's residents have the names that they had at the revision asked about, which at the latest are their current ones.
- **Cases (8, and part of 5).** A case is decided at most once, and only by a registrar. Accepting one works out its edit afresh, by the rules above. It never changes the address on a day that an edit covered after the registrar read, and never moves someone whom the case didn't concern then. Each day that it covers, and that day's address, is also in the edit as worked out for the revision that the registrar read. That `would_cover` showed just that at the time is only tested.
- **Who adds a revision (8).** Only a clerk's edit or an accepted case does, and the revision names its sender. An accepted case and its revision name each other.
- **The clock (9).** The register's day never goes back, and only moves to the machine's date. It moves by more than 31 days only in a new register, or if that date is saved as confirmed. Otherwise, while the clock is that far ahead, no revision, case or ruling is saved.

Where the proofs stop:
- They take the store library's word for what it does, and are about calls that return, so they don't rule out a panic, or a request that runs out of time or memory.
- They take a sender's word for the revision or the name that they read.
- They start at the functions that the routes call (`record_or_refer`, `accept`, `name_corrections.correct`, `history_as_of`, `occupants_as_of` and `move_as_of`), and end before the reply is written as JSON. A route may still refuse what they allow, as it does while the clock is ahead.
- Those about edits are of `recording.record` and its two callers, or of `name_corrections.correct`. A new route that wrote statements or names by itself would have to pass `State.rules`, but those don't look for contradictions, or at what the clerk saw.
- They're about one build. That a newer build gives the same past answers from an older one's data isn't proved.
- Some suppose that the stored revisions are numbered in order (`State.is_valid`). That's proved of a new register and through every change, but isn't checked when saved data is opened.

The ten named rules in `State.rules` are proved for every route, and also checked at run time before each change is saved. The files in src/terms/ define the main terms that the claims use.

These are only tested:
- Reading requests, passing the right values to those functions, and writing replies, including a history's list of `moves`, an edit's `covers` and a case's `disputes` and `would_cover`. So it's only tested that a case shows a registrar all that accepting it would overwrite.
- The list of household moves, which works out each status in a faster way of its own.
- That an undone move drops out of a member's `moves`, and which code a refused amendment, withdrawal or name gets.
- That a revision gets the day on which it arrived, and that a day closes at midnight.
- That only a start with the right `CONFIRM_DATE` confirms a date, that a shorter jump is believed, and which requests get `clock_ahead`.
- Signing in, who may register residents and addresses, searches and pages. That includes finding and ordering residents by a corrected name, which spellings count as the same, opening data that has twin addresses, and refusing a query's unknown fields.
- Clerks who act at once, crashes and retries (7).

Generated edits are also checked for a lost or made-up move, and compared with a day-by-day model. Some go through the server, along with rulings, corrected names, nights, power cuts and a clock that's set back or jumps ahead, and then what it believed on each day is audited.

The data is kept in memory and synced to disk before each reply. The tests run the built server with a household of 5,000, a resident with 2,000 moves, a move that runs past 1,000 withdrawn ones, a name that's corrected 2,000 times, and 20,000 household moves. By hand, moving a household of 50,000 took 0.7 s, and so did accepting a case about it. With a dispute about every member, accepting took up to 1.1 s, which is near the most that one change may take. Withdrawing that move took 0.6 s, and amending it to a later date 1.0 to 1.2 s. A status isn't saved, so filtering by one may look at every household move, which took about 0.2 s for 20,000. A resident's edits are replayed for each request, so one more move took 70 ms for someone with 6,700, in the slowest order.
