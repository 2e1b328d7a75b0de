# Reviews

## 2027-01-06, of 0da7c9d
Each example starts from a new register in which Mia moved to Elm on 2010-01-01, as revision 1. "Read 1" means `read_revision` 1. Otherwise a sender has read the latest revision.

### Bugs, worst first
**1. A correction erases a move that its clerk hadn't read, if another correction recorded that move.**
1. A correction puts Mia at Oak from 2015-01-01 with no end, read 1. Her `moves` are 2010-01-01 and 2015-01-01.
2. Another clerk's correction puts her at Oak from 2012-01-01 until 2016-01-01, also read 1.
3. A move takes her to Ash on 2013-01-01, read 3.

- Right: her `moves` still have 2015-01-01 after step 2, so step 3 stops there, and she lives at Oak today. NOTES.md says that wherever the address changes is a recorded move, that a correction "leaves standing a move to its own address that its clerk hadn't read", and that nobody undoes what an unread edit did to the recorded moves (rule 5). The program gives this answer if step 1 is sent as a move, which shows the same history.
- Seen: after step 2 her `moves` are 2010-01-01 and 2012-01-01. Step 3 then puts her at Ash with no end, so her present address is wrong. Every step gets 201, and no case is opened. The same happens if step 2 ends on 2015-01-01, so that the two corrections share no day.

**2. Case isn't ignored in names with the Turkish ı or İ.** This one is small. Register "Ayşe Yılmaz" and "İpek Kaya", and search for "AYŞE YILMAZ" and "ipek kaya". Register "1 Işık Road" and "1 IŞIK ROAD" in Northby.

- Right: each search finds its resident, and the second address gets 409 `address_exists`. NOTES.md says that searches ignore case, and that a municipality has each address once. "STRASSE" does find "Straße".
- Seen: neither search finds anyone, which invites a clerk to register her again. Both addresses get 201.

### For the owner to decide
These follow the rules as written, or look deliberate, but could hurt a user. I saw each on the built server, except the last.

1. **A registrar can approve one address and record another.** Elm's household moves to Oak on 2020-01-01, and a correction confirms Mia there for 2021. A withdrawal, read 2, opens a case whose `would_cover` has her at Elm from 2020. A correction then puts her at Ash for December 2019. Accepting, read 3, gets 200 and leaves her at Ash for ever. NOTES.md says that the address is worked out again, but rule 5 says that the registrar is shown what would change. Should it get `stale_revision`? A clerk's withdrawal that hasn't read the December correction does the same, with 201.
2. **Giving a household move an earlier date can strand someone, with no mismatch.** Pia joins Elm on 2019-10-01, and the household moves to Oak on 2020-01-01. Amending that to 2019-06-01 leaves Pia at Elm for ever. The move is `standing`, and none of its lists has her. Only the reply's `covers` and her own history show it.
3. **A withdrawal can leave someone at the home that they never moved to.** README.md gives this limit, with Mia's June elsewhere. The list of mismatches is empty afterward, so nothing brings it up again.
4. **A household move that's reported twice becomes two.** Send the same one twice, read 1, and withdraw the second. Mia is back at Elm, while the first is `standing`, with no members and Mia `staying`.
5. **No route shows who changed a name, or when.** A clerk can replace a whole name, and the resident's edits don't list it. An auditor who asks about an earlier revision gets the old spelling, which no search finds. A rename also made a client that was paging miss that resident, as NOTES.md warns.
6. **Invisible characters count in a name.** A name of just U+200B or U+0000 gets 201. "Mia Holm" pasted with a leading U+FEFF isn't found by "Mia Holm", and "1 Elm" with a U+200B in it is a second address.
7. **A misspelled `known_on` gets today's belief,** as with `knownon=2020-01-01`. Only `is_final` and `revision` hint at it.
8. **Very large histories get refusals.** With a household of 5,000 moving back and forth, `GET /household-moves` worked after 200 moves. After 220 it got 507 `over_memory`, even with `limit=1`, which no page mentions. The 358th move got the 422 that NOTES.md describes. Sending back a `staying` of 2,000 in an amendment, as README.md advises, gets 413.
9. **A data file that's cut short loses acknowledged writes, and the service still starts.** With data/state.0 cut in half, it served 776 of 900 residents. The store's log mentions only 139 torn bytes.
10. **A clock that's wrong by up to 31 days closes those days for good,** as README.md says. I saw this only by running src/midnight.tests, since I didn't change the machine's clock.

### What else I tried, and found right
- About 7,500 random moves, corrections, household moves, amendments, withdrawals, names and rulings, many of them stale. Histories and addresses' residents matched each `covers` and `would_cover`, cases showed all that they overwrote, and the paged list of household moves matched each one's own status. Every final answer was the same after later edits and a kill.
- Sixteen callers at once on one name, one resident, rival cases and one idempotency key. A kill during 900 keyed writes, and then a retry of each. A second server on the same data, and data reached through a link.
- Strangers and wrong roles, a reused key, malformed bodies and queries, the dates 0000-01-01 and 9999-12-31, and odd or 500-byte names through searches and pages.
- A household of 20,000, a case against 3,000 unread moves, and the mismatches among 70,000 moves of four people each. Each took about a second or less.

I didn't try upgrading data from an older build.
