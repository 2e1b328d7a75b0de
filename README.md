# Residence History Corrections

This is an HTTP service for a made-up population register, which keeps track of who has lived where. Clerks record moves and correct the past. When two of their edits contradict each other, a registrar decides. No correction erases what the register used to believe, so an auditor can ask who lived at an address on one date, as the register understood it on another.

SPEC.md has the brief, NOTES.md has the finer rules, and AGENTS.md is for whoever changes the code.

## Trying it
List the staff in a file, each with a name, a role and a long random token. Role 1 is a clerk, 2 is a registrar and 0 is an auditor. The name is saved with each edit, so put a clerk's municipality in it. Then build the service and start it.

```sh
cat > staff.txt <<END
ann@northby 1 example-clerk-token
rita 2 example-registrar-token
aud 0 example-auditor-token
END
stet build
tmp/main
```

In another shell, register a resident and two addresses, and give her a history. Each edit that's recorded gets the next revision number, and says in `read_revision` which one its sender had seen. The lines that begin with `#>` show the answers, with names such as MIA in place of the random ids.

```sh
call() { who=$1 to=$2; shift 2; curl -s -w '\n' -H "Authorization: Bearer [REDACTED]" "127.0.0.1:8080$to" "$@"; }
id_of() { cut -d'"' -f4; }
mia=$(call clerk /residents --json '{"name":"Mia Holm"}' | id_of)
elm=$(call clerk /addresses --json '{"municipality":"Northby","line":"1 Elm Road"}' | id_of)
oak=$(call clerk /addresses --json '{"municipality":"Southby","line":"2 Oak Lane"}' | id_of)

# Mia moved to Elm Road.
call clerk /residents/$mia/moves --json '{"on":"2010-01-01","to":"'$elm'","read_revision":0}'
#> {"revision":1,"covers":[{"resident":"MIA","from":"2010-01-01","until":null,"address":"ELM"}]}

# A clerk who hasn't seen that puts her at Oak Lane for 2015. That opens a case, which a registrar accepts.
case=$(call clerk /residents/$mia/corrections --json '{"from":"2015-01-01","until":"2016-01-01","address":"'$oak'","read_revision":0}' | id_of)
call registrar /cases/$case/ruling --json '{"decision":"accept","reason":"Saw the lease.","read_revision":1}' | grep -o '"status":"[a-z]*"'
#> "status":"accepted"

call auditor /residents/$mia/history
#> {"revision":2,"is_final":false,"periods":[{"from":"2010-01-01","until":"2015-01-01","address":"ELM"},{"from":"2015-01-01","until":"2016-01-01","address":"OAK"},{"from":"2016-01-01","until":null,"address":"ELM"}],"moves":["2010-01-01","2015-01-01","2016-01-01"]}

# Nobody lived at Elm Road in June 2015, but at revision 1 the register believed that Mia did.
call auditor "/addresses/$elm/residents?on=2015-06-01"
#> {"revision":2,"is_final":false,"residents":[]}
call auditor "/addresses/$elm/residents?on=2015-06-01&revision=1"
#> {"revision":1,"is_final":true,"residents":[{"id":"MIA","name":"Mia Holm"}]}
```

## How edits work
- A **correction** says where one resident lived between two dates.
- A **move** says where they went on one date, and covers the days up to their next **recorded move**. A resident has one of those wherever their address changes, even at the end of a correction. A move to where they already live shows as one period, but is recorded too. To change the date of one person's move, send a correction for the days in between.
- A **household move** moves everyone who lived at an address at that time, except those whom the clerk names as `staying`. The people that it takes are its **members**.
- **Undoing** a household move takes that recorded move from each member. They keep their address of the day before, up to where a move on that day would stop. A **withdrawal** undoes the move for good. An **amendment** undoes it and makes a new one from the same address.
- An edit is **unread** if it was recorded after the revision that the sender read. Revisions are numbered across the whole register.
- An edit that would change the address on a day that an unread edit covers isn't recorded. It becomes a **case**, which a registrar accepts or rejects.

## Finding and mending a mismatched household move
A household move takes those who lived there as far as the register knew, and no other edit amends it. So if someone's arrival or departure is reported late, the move becomes `mismatched`, and a clerk has to mend it. To go on from above:

```sh
# Elm Road's household moves to Oak Lane. The revision is also the move's id.
call clerk /addresses/$elm/household-moves --json '{"on":"2020-01-01","to":"'$oak'","read_revision":2}'
#> {"revision":3,"covers":[{"resident":"MIA","from":"2020-01-01","until":null,"address":"OAK"}]}

# Pia turns out to have moved in a month earlier, so the move has left her behind.
pia=$(call clerk /residents --json '{"name":"Pia Holm"}' | id_of)
call clerk /residents/$pia/moves --json '{"on":"2019-12-01","to":"'$elm'","read_revision":3}'
#> {"revision":4,"covers":[{"resident":"PIA","from":"2019-12-01","until":null,"address":"ELM"}]}
call clerk "/household-moves?status=mismatched"
#> {"items":[{"id":3,"leaving":"ELM","on":"2020-01-01","to":"OAK","status":"mismatched"}],"next":null}
call clerk /household-moves/3
#> {"revision":4,"is_final":false,"id":3,"leaving":"ELM","on":"2020-01-01","to":"OAK","members":["MIA"],"staying":[],"left_behind":["PIA"],"taken_wrongly":[],"status":"mismatched","versions":[{"revision":3,"recorded_by":"ann@northby"}]}

# Send back the move's on, to, staying and revision, and it takes Pia too.
call clerk /household-moves/3/amendments --json '{"on":"2020-01-01","to":"'$oak'","staying":[],"read_revision":4}'
#> {"revision":5,"covers":[{"resident":"MIA","from":"2020-01-01","until":null,"address":"OAK"},{"resident":"PIA","from":"2020-01-01","until":null,"address":"OAK"}]}
call clerk "/household-moves?status=mismatched"
#> {"items":[],"next":null}
```

- **First check the move's `leaving`,** which can't be amended. It's wrong if the household really left from somewhere else, as when their previous move has been amended to another destination. Then withdraw the move, and record a new one from the right address. Sending it back would get 409 `nobody_to_move`, or else take whoever does live at `leaving`, and erase the household's true move.
- If `leaving` is right, sending the move back also lets go of anyone who was `taken_wrongly`. If someone who's `left_behind` really did stay, add them to `staying`.
- If the date or the destination was wrong, send the right one. If the move never happened, withdraw it.
- List the mismatches again afterward. Someone whom you take along may now be left behind by the household's next move.

## Limits
**These can leave someone at a wrong address, with no case and no mismatch.** After any edit of a household move, read the reply's `covers` to see whom it reached, with what address, and until when.

| What can happen | What a clerk should check |
|-|-|
| Giving a household move an earlier date leaves at the old home anyone who moved in between the two dates. | Compare the move's `members` before and after, and move anyone who dropped out. |
| Giving it a later date takes along the next tenants, if they had moved in by then. | Ask who lives at `leaving` on the new date, and name them in `staying`. |
| A withdrawal or an amendment stops at each person's next recorded move. If a correction has Mia elsewhere for June, she's back at the wrong address from July. | Wherever `covers` has an `until`, read that person's history, and correct the days after it. |
| Undoing returns a member to the address of the day before, even if an unread edit has changed that. | Check each `address` in `covers`. |
| Amending a move to the day of a member's other move replaces that one, and amending it back doesn't restore it. | Look at the members' `moves` first. If one is lost, record it again. |
| A household move that's reported twice becomes two, and withdrawing either undoes the move. | List the moves with the same `leaving` before you record or withdraw one. |
| If two clerks report a move and only one names someone as `staying`, that person is moved. | In that list, compare each move's `staying` with the other's `members`. |

The other limits are these:
- After a backup is restored, revision numbers are used again. A final answer can then change, and an edit that names a lost revision may overwrite a new one, so have all staff read afresh.
- If a data file is cut short, the service still starts, without the edits that were lost.
- No route shows who corrected a name, or when, and no search finds a former name.
- Searches are exact about invisible characters, curly apostrophes and Greek accents. A name or an address that differs only in those counts as another.
- Someone who's in the staff file twice can decide their own case, and two clerks under one name share idempotency keys. Give each person one line.
- Very large households meet refusals. Retrying a move of 12,000 people gets 409 `already_done` in place of the first reply, and the list of household moves gets 507 `over_memory` once 5,000 people have moved about 220 times. NOTES.md has the other sizes.

## Routes
A period runs from `from` up to but not including `until`. A null `until` has no end, and a null `address` or `to` means no address in the register. Those fields have to be sent even if they're null. Errors look like `{"error":"code","message":"…"}`.

| POST | Who | Body |
|-|-|-|
| `/residents` | clerk | `name` |
| `/residents/:id/name` | clerk | `name`, the right one, and `was`, the one that the clerk saw |
| `/addresses` | clerk | `municipality`, `line` |
| `/residents/:id/moves` | clerk | `on`, `to`, `read_revision` |
| `/residents/:id/corrections` | clerk | `from`, `until`, `address`, `read_revision` |
| `/addresses/:id/household-moves` | clerk | `on`, `to`, `read_revision`, and optionally `staying`, a list of residents |
| `/household-moves/:id/amendments` | clerk | `on`, `to`, `staying`, `read_revision` |
| `/household-moves/:id/withdrawal` | clerk | `read_revision` |
| `/cases/:id/ruling` | registrar | `decision` (`accept` or `reject`), `reason`, `read_revision` |

`read_revision` is the `revision` of the history, the address's residents, the household move or the case that the sender was looking at. An edit gets 201, with its own `revision` and the days that it `covers`, or else 202 with the id of a `case`. To retry a write safely within a day, send an `Idempotency-Key` header.

An amendment may cover two periods of one resident. If the move is withdrawn, or has a version after `read_revision`, an amendment or a withdrawal gets 409 `move_changed`, and so does accepting a case about it.

Accepting a case may record less than its `would_cover` showed at the registrar's `read_revision`, but never anything else. If it would, it gets 409 `stale_revision`, and the registrar has to look at the case again.

Correcting a name gets 200, with the resident's `id` and new `name`, and never opens a case. Unless `was` is exactly the current name, case and spacing included, it gets 409 `name_changed`. Lists, searches and an address's residents then go by the new name. The correction is a revision, so asking what was believed before it still gives the old spelling, with the same id.

| GET, for all staff | Query | Answer |
|-|-|-|
| `/residents/:id/history` | `known_on` or `revision` | The joined `periods`, and the dates of the recorded `moves` |
| `/addresses/:id/residents` | `on` (required), and `known_on` or `revision` | Who lived there on that date |
| `/residents/:id/edits` | | A page of who recorded what, and when, with an item for each period and the id of any `household_move` |
| `/household-moves` | `status`, `leaving` | A page of household moves, oldest first |
| `/household-moves/:id` | `known_on` or `revision` | Its `leaving`, `on`, `to` and `versions`, and the fields below |
| `/cases` | `status`: `open` (the default), `accepted` or `rejected` | A page of cases |
| `/cases/:id` | | The edit, its `disputes`, and what it `would_cover` or its `ruling` |
| `/residents` | `name` | A page of residents |
| `/addresses` | `municipality`, `line` | A page of addresses |
| `/residents/:id`, `/addresses/:id` | | One of them |

`known_on=2027-03-01` asks what was believed at the end of that day. An answer's `is_final` is true if it can never change. A page has `items` and `next`, which you pass back as `cursor`, and `limit` may be up to 1,000. A query field that the table doesn't give for a route gets 400, including `known_on` on one that only answers about today. `/healthz` needs no token, and ignores its query.

A household move has four lists of residents' ids, and a status:
- `members` are those whom its latest version took, and who still have a recorded move to `to` on that day.
- `staying` are those named as staying, and those whom that version took but who are no longer members.
- `left_behind` is anyone else who lives at `leaving` on both the moving day and the day before.
- `taken_wrongly` are the members who didn't live at `leaving` the day before.
- `status` is `withdrawn`, or `mismatched` if either of the last two lists has anyone, or else `standing`. A withdrawn move has no members, and nobody is left behind.

Searches, and the check that an address isn't registered already, ignore case and spacing, and count i, I, ı and İ as one letter. Other accents count, so "AYŞE YILMAZ" finds "Ayşe Yılmaz", but "Ayse Yilmaz" doesn't. Names are shown as they were typed.

## Running it for real
The settings are `HOST` (127.0.0.1), `PORT` (8080), `STAFF_FILE` (staff.txt), `CONFIRM_DATE` (see below) and `DATA` (data), the folder that it saves in. The data is kept in memory, and synced to disk before each reply. An edit of a household of 50,000 takes up to about a second, which is near the most that one change may take.

### After a long shutdown, or with a wrong clock
The register's day is the latest date, in UTC, that it has reached. All earlier days are closed for good, which means that no edit can count as known on them. A new register takes the machine's date, so check the clock before the first start.

**A jump of 31 days or fewer is believed,** even if it's wrong. While the machine's date is more than 31 days after the register's, no day is closed. Moves, corrections of periods or names, household moves, amendments, withdrawals and rulings get 503 `clock_ahead`, with both dates, and store nothing. Everything else works as usual. Check the date with `date -u`:
- If it's wrong, put the clock right. The service needs no restart.
- If it's right, as after a long shutdown, start the service with that date, as in `CONFIRM_DATE=2027-04-02 tmp/main`. The register goes to that day, and can't go back. So type the date from a calendar, and don't have a script fill it in from the clock. Any other date confirms nothing, and a value that isn't a date stops the start.

A refused request can then be sent again with the same `Idempotency-Key`. But keys expire by the machine's clock, so those of earlier edits may be gone. Before you repeat an edit that was sent before the jump, look at the resident's edits.

### Upgrading
Back up the data first. A new build may upgrade it at the first start, and an older one may not open it afterward. Then have registrars look at each open case again before they accept it, since its `would_cover` is worked out by the running build's rules.

The earliest builds didn't remember household moves, so theirs get 404. Older data may also have twin addresses that differ only in i, I, ı or İ. Both stay usable and a search finds both, but a third gets 409 `address_exists`.

## What's proved and what's tested
Stet's compiler proves these for every input. The numbers are those of the rules in NOTES.md.
- **Nobody has two homes on one day (1).** A history gives each day the address from the latest edit that covered it, and joins neighboring periods at one address.
- **An auditor gets the right people (2).** An address's residents are just those whom the register had there on that date, at the revision or the day that was asked about, under the names that they had then.
- **The past stays as it was (2).** A history, an address's residents or a household move that was called final is the same after any later edits.
- **An edit changes just what it covers (3, 5).** It becomes a case exactly when it would change a day that an unread edit covers, and then it changes no history. So edits to separate periods both succeed, and so do overlaps that agree.
- **A move stops in the right place (4, 5).** It runs up to the next recorded move, and changes no address from there on. It never stops at one that an unread withdrawal or amendment removed, unless that has been recorded again. An edit keeps the recorded moves that NOTES.md says it does.
- **A household moves together (6).** The move takes all of its members or none, and never someone who's `staying`. It never leaves out a member whom its clerk saw, and nobody else's history affects who's a member. Without a registrar, it never uproots someone who was elsewhere both on the moving day and the day before. When you look at one move, its four lists and its status are as described above.
- **Undoing reaches only the household (10).** It's one revision about just the old and new members, and leaves their other moves alone, except one on the new moving day. It's refused if the move is withdrawn, or has a version that the clerk hadn't read.
- **A name changes just when the clerk saw the current one (11).** That changes nobody else's name, and nobody's periods or moves.
- **A case is decided once, by a registrar (5, 8).** Accepting it overwrites nothing that the registrar hadn't read, and records nothing beyond what the edit would have at the revision that they read. That the case showed them just that is only tested.
- **Every revision has an author (8).** Only a clerk's edit or an accepted case adds one.
- **A closed day stays closed (9).** The register's day never goes back. It jumps by more than 31 days only in a new register or to a confirmed date, and otherwise no edit or ruling is saved while the clock is that far ahead.

These are only tested:
- The proofs leave out reading requests and writing replies. That includes a history's `moves`, an edit's `covers`, a case's `disputes` and `would_cover`, and which code a refusal gets.
- The list of household moves works out each status in a faster way of its own.
- A move that's undone drops out of a member's `moves`.
- A revision gets the day on which it arrived, a day closes at midnight, a short jump of the clock is believed, and only the right `CONFIRM_DATE` confirms a long one.
- Only staff can sign in, and only clerks can register residents and addresses. Searches, pages, spellings, twin addresses and a query's unknown fields work as described.
- Nothing is lost or recorded twice when clerks act at once, the server crashes or a request is retried (7).

The tests also compare generated edits with a day-by-day model, through rulings, power cuts and wrong clocks, and run the built server with a household of 5,000 and with 20,000 household moves. To run it all, use `stet prove --thorough`, and then `stet test --thorough --scripts`.

The proofs have limits of their own:
- They trust the store library, and a sender's word for what they read.
- They don't rule out a panic, a request that runs out of time or memory, or a route that refuses more than it should.
- Those about edits cover today's routes. A new route that saved edits in its own way would have to pass the store's ten rules, which are proved for every route and checked on every change, but those don't look for contradictions.
- They're about one build, so it isn't proved that a newer one gives the same answers from an older one's data.
- Some suppose that the saved revisions are numbered in order. Every change is proved to keep them so, but that isn't checked when data is opened.
