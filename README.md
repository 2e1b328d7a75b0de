# Residence History Corrections

An HTTP service for a made-up population register. Clerks record moves and correct the past, a registrar decides between edits that contradict each other, and auditors ask who lived at an address on one date, as the register understood it on another. SPEC.md has the brief, and NOTES.md has the open questions and the finer rules.

## Running it
List the staff in a file, each with a name, a role and a long random token. Role 1 is a clerk, 2 is a registrar and 0 is an auditor. The name is saved with each edit, so put a clerk's municipality in it.

```sh
cat > staff.txt <<END
ann@northby 1 example-clerk-token
rita 2 example-registrar-token
aud 0 example-auditor-token
END
stet build
tmp/main
```

Its settings are `HOST` (127.0.0.1), `PORT` (8080), `STAFF_FILE` (staff.txt) and `DATA` (data), the folder that it saves in. Then, in another shell:

```sh
call() { who=$1 to=$2; shift 2; curl -s -w '\n' -H "Authorization: Bearer [REDACTED]" "127.0.0.1:8080$to" "$@"; }
id_of() { cut -d'"' -f4; }
mia=$(call clerk /residents --json '{"name":"Mia Holm"}' | id_of)
elm=$(call clerk /addresses --json '{"municipality":"Northby","line":"1 Elm Road"}' | id_of)
oak=$(call clerk /addresses --json '{"municipality":"Southby","line":"2 Oak Lane"}' | id_of)

# Mia moved to Elm Road. This becomes revision 1.
call clerk /residents/$mia/moves --json '{"on":"2010-01-01","to":"'$elm'","read_revision":0}'

# Someone who hasn't read that puts her at Oak Lane for 2015, so a registrar has to decide.
case=$(call clerk /residents/$mia/corrections --json '{"from":"2015-01-01","until":"2016-01-01","address":"'$oak'","read_revision":0}' | id_of)
call registrar /cases/$case/ruling --json '{"decision":"accept","reason":"Saw the lease.","read_revision":1}'

call auditor /residents/$mia/history                               # Elm, Oak, Elm
call auditor "/addresses/$elm/residents?on=2015-06-01"             # nobody
call auditor "/addresses/$elm/residents?on=2015-06-01&revision=1"  # Mia, as was believed then
```

## Routes
A period runs from `from` up to but not including `until`. A null `until` has no end, and a null `address` or `to` means no address in the register. Those fields have to be sent even if they're null.

| POST | Who | Body |
|-|-|-|
| `/residents` | clerk | `name` |
| `/addresses` | clerk | `municipality`, `line` |
| `/residents/:id/moves` | clerk | `on`, `to`, `read_revision` |
| `/residents/:id/corrections` | clerk | `from`, `until`, `address`, `read_revision` |
| `/addresses/:id/household-moves` | clerk | `on`, `to`, `read_revision`, and optionally `staying`, a list of residents |
| `/cases/:id/ruling` | registrar | `decision` (`accept` or `reject`), `reason`, `read_revision` |

Revisions are numbered across the whole register. `read_revision` is the `revision` of the history, the address's residents or the case that the sender was looking at. A move or a correction gets 201, with its own `revision` and the days that it `covers`, or else 202 with the id of a `case`. Errors look like `{"error":"code","message":"…"}`. To retry a write safely within a day, send an `Idempotency-Key` header.

| GET, for all staff | Query | Answer |
|-|-|-|
| `/residents/:id/history` | `known_on` or `revision` | The joined `periods`, and the dates of the recorded `moves` |
| `/addresses/:id/residents` | `on` (required), and `known_on` or `revision` | Who lived there on that date |
| `/residents/:id/edits` | | A page of who recorded what, and when |
| `/cases` | `status`: `open` (the default), `accepted` or `rejected` | A page of cases |
| `/cases/:id` | | The edit, its `disputes`, and what it `would_cover` or its `ruling` |
| `/residents` | `name` | A page of residents |
| `/addresses` | `municipality`, `line` | A page of addresses |
| `/residents/:id`, `/addresses/:id` | | One of them |

`known_on=2027-03-01` asks what was believed at the end of that day. An answer's `is_final` is true if it can never change. A page has `items` and `next`, which you pass back as `cursor`, and `limit` may be up to 1,000. `/healthz` needs no token.

## What's proved and what's tested
These are proved, taking the store library's word for what it does:
- No two periods in a resident's history share a day. Each day in a period has the address from the latest edit that covered it, and an edit changes the address on no other day.
- No route changes a past revision or adds one to a closed day. So a resident's history at a given revision never changes.
- A move ends no later than the next recorded move, and ends early only at a move that its clerk read.
- The check for contradictions finds none between separate periods, and finds one whenever an edit would change a day that an unread edit covers.
- An edit is recorded for all the residents that were found for it, or for none.
- A case is decided at most once, and only by a registrar.

These are only tested:
- Finding a household's members and an address's residents, that a history leaves out no day and joins its neighbors, that overlaps which agree succeed, and that each edit is planned and checked against the right histories. Generated edits are compared with a day-by-day model.
- Finding the revision for `known_on`, and closing a day at midnight.
- Requests and replies, the other limits on roles, clerks who act at once, crashes and retries.

The data is kept in memory and synced to disk before each reply. The tests run the built server with a household of 5,000 and a resident with 2,000 moves. By hand, moving a household of 50,000 took 0.4 s. A resident's edits are replayed for each request, so one more move took 70 ms for someone with 6,700, in the slowest order.
