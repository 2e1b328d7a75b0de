# Reviews
Each says what was true at its commit. The three bugs below have since been fixed, as have points 1 and 7 of the first review. The owner chose to leave the other points as they are.

## 2027-01-06, of 0da7c9d
Each example starts from a new register in which Mia moved to Elm on 2010-01-01, as revision 1. "Read 1" means `read_revision` 1. Otherwise a sender has read the latest revision.

### Bugs, worst first
**1. A correction erases a move that its clerk hadn't read, if another correction recorded that move.**
1. A correction puts Mia at Oak from 2015-01-01 with no end, read 1. Her `moves` are 2010-01-01 and 2015-01-01.
2. Another clerk's correction puts her at Oak from 2012-01-01 until 2016-01-01, also read 1.
3. A move takes her to Ash on 2013-01-01, read 3.

- Right: her `moves` still have 2015-01-01 after step 2, so step 3 stops there, and she lives at Oak today. NOTES.md says that wherever the address changes is a recorded move, that a correction "leaves standing a move to its own address that its clerk hadn't read", and that nobody undoes what an unread edit did to the recorded moves (rule 5). The program gives this answer if step 1 is sent as a move, which shows the same history.
- Seen: after step 2 her `moves` are 2010-01-01 and 2012-01-01. Step 3 then puts her at Ash with no end, so her present address is wrong. Every step gets 201, and no case is opened. The same happens if step 2 ends on 2015-01-01, so that the two corrections share no day.

**2. Case isn't ignored in names with the Turkish ı or İ.** This one is small. Register "Ayşe Yılmaz" and "İpek Kaya", and search for "AYŞE YILMAZ" and "ipek kaya". Register "1 Işık Road" and "1 IŞIK ROAD" in Northby.

- Right: each search finds its resident, and the second address gets 409 `address_exists`. NOTES.md says that searches ignore case, and that a municipality has each address once. "STRASSE" does find "Straße".
- Seen: neither search finds anyone, which invites a clerk to register her again. Both addresses get 201.

### For the owner to decide
These follow the rules as written, or look deliberate, but could hurt a user. I saw each on the built server, except the last.

1. **A registrar can approve one address and record another.** Elm's household moves to Oak on 2020-01-01, and a correction confirms Mia there for 2021. A withdrawal, read 2, opens a case whose `would_cover` has her at Elm from 2020. A correction then puts her at Ash for December 2019. Accepting, read 3, gets 200 and leaves her at Ash for ever. NOTES.md says that the address is worked out again, but rule 5 says that the registrar is shown what would change. Should it get `stale_revision`? A clerk's withdrawal that hasn't read the December correction does the same, with 201.
2. **Giving a household move an earlier date can strand someone, with no mismatch.** Pia joins Elm on 2019-10-01, and the household moves to Oak on 2020-01-01. Amending that to 2019-06-01 leaves Pia at Elm for ever. The move is `standing`, and none of its lists has her. Only the reply's `covers` and her own history show it.
3. **A withdrawal can leave someone at the home that they never moved to.** README.md gives this limit, with Mia's June elsewhere. The list of mismatches is empty afterward, so nothing brings it up again.
4. **A household move that's reported twice becomes two.** Send the same one twice, read 1, and withdraw the second. Mia is back at Elm, while the first is `standing`, with no members and Mia `staying`.
5. **No route shows who changed a name, or when.** A clerk can replace a whole name, and the resident's edits don't list it. An auditor who asks about an earlier revision gets the old spelling, which no search finds. A rename also made a client that was paging miss that resident, as NOTES.md warns.
6. **Invisible characters count in a name.** A name of just U+200B or U+0000 gets 201. "Mia Holm" pasted with a leading U+FEFF isn't found by "Mia Holm", and "1 Elm" with a U+200B in it is a second address.
7. **A misspelled `known_on` gets today's belief,** as with `knownon=2020-01-01`. Only `is_final` and `revision` hint at it.
8. **Very large histories get refusals.** With a household of 5,000 moving back and forth, `GET /household-moves` worked after 200 moves. After 220 it got 507 `over_memory`, even with `limit=1`, which no page mentions. The 358th move got the 422 that NOTES.md describes. Sending back a `staying` of 2,000 in an amendment, as README.md advises, gets 413.
9. **A data file that's cut short loses acknowledged writes, and the service still starts.** With data/state.0 cut in half, it served 776 of 900 residents. The store's log mentions only 139 torn bytes.
10. **A clock that's wrong by up to 31 days closes those days for good,** as README.md says. I saw this only by running src/midnight.tests, since I didn't change the machine's clock.

### What else I tried, and found right
- About 7,500 random moves, corrections, household moves, amendments, withdrawals, names and rulings, many of them stale. Histories and addresses' residents matched each `covers` and `would_cover`, cases showed all that they overwrote, and the paged list of household moves matched each one's own status. Every final answer was the same after later edits and a kill.
- Sixteen callers at once on one name, one resident, rival cases and one idempotency key. A kill during 900 keyed writes, and then a retry of each. A second server on the same data, and data reached through a link.
- Strangers and wrong roles, a reused key, malformed bodies and queries, the dates 0000-01-01 and 9999-12-31, and odd or 500-byte names through searches and pages.
- A household of 20,000, a case against 3,000 unread moves, and the mismatches among 70,000 moves of four people each. Each took about a second or less.

I didn't try upgrading data from an older build.

## 2027-01-06, second review, of 82db38a
The code is the same as in the review above, so its bugs are still open. Each example here starts from a new register in which Mia and Leo moved to Elm on 2010-01-01, as revisions 1 and 2.

### Bug
**An edit brings back a move that an unread edit removed, and leaves people at a home that they never moved to.**
1. Elm's household moves to Oak on 2020-01-01, as revision 3. Oak's household moves to Ash on 2021-01-01, as revision 4.
2. A clerk withdraws move 4, read 4. Mia's `moves` are 2010-01-01 and 2020-01-01.
3. Another clerk withdraws move 3, also read 4.

- Right: both have lived at Elm since 2010, or else step 3 goes to a registrar. Their only move to Oak is withdrawn. Rule 5 says that nobody undoes what an unread edit did to the recorded moves. NOTES.md does let an edit stop at a move that has since been removed, but says that it "doesn't bring that one back". The program leaves both at Elm if steps 2 and 3 arrive in the other order, or if step 3 has read 5.
- Seen: step 3 gets 201, and covers only 2020. Both live at Oak from 2021-01-01 with no end, and that date is back in Mia's `moves`. Both household moves are `withdrawn`, and there's no case or mismatch.

It happens in these ways too:
- Step 3 amends move 3 to go to Fir instead. They're at Fir for 2020, and then at Oak for ever, while move 3 is `standing`.
- After step 1, a correction confirms Mia at Oak for March 2020, so withdrawing move 3, read 4, opens a case. Move 4 is then withdrawn. A registrar who has read everything accepts the case, and Mia is at Oak from 2021.
- With no household: Mia moves to Oak on 2020-01-01, as revision 3, and a correction puts her back at Elm from that day with no end. A move to Ash on 2015-01-01, read 3, then gives her a move to Elm on 2020-01-01, where she had none.

The two halves of that line in NOTES.md can't both hold in these cases, so the owner may want to say which gives way.

### For the owner to decide
These follow the rules as written, but could hurt a user. I saw each on the built server. "Move 3" takes Elm's household to Oak on 2020-01-01.

1. **Two clerks can disagree about who stayed, and no registrar hears of it.** Move 3 has Leo `staying`. Another clerk sends the same move with nobody staying, read 2. It gets 201 and takes Leo to Oak. In the other order he's at Oak too. Either way both moves are `standing`, and one lists him as `staying`.
2. **Giving a household move a later date takes the next tenants along.** After move 3, Pia moves to Elm on 2020-01-15. Amending move 3 to 2020-02-01 puts her at Oak for ever, and it's `standing`. Only `covers`, `members` and her own history show it.
3. **README.md's way to mend a mismatch can erase a true move.** After step 1 of the bug, amend move 3 to go to Fir. Move 4 is then `mismatched`, and its `leaving` can't be amended. Sending it back gets 409 `nobody_to_move`. If Pia lives at Oak, it gets 201 instead, moves her to Ash, and leaves the family at Fir for ever.
4. **Mending can take someone only part of the way.** Pia was left behind by move 3, and a correction has her at Ash for June 2020. The amendment puts her at Oak until June, but she's at Elm from July for ever, and the move is `standing`. README.md gives this limit only for undoing.
5. **Amending a move back doesn't restore what it replaced.** After move 3, Mia returns to Elm on 2021-01-01. Amend move 3 to that date by mistake, and then back to 2020-01-01. Her return is gone, and she's at Oak for ever.
6. **After a restore from a backup, revision numbers are used again.** `revision=3` then gives another history, and calls it final. An edit whose clerk read the lost revision 3 overwrites the new one with 201. README.md advises a backup, but says nothing about restoring one.
7. **One person can decide their own case,** if the staff file lists their name twice, once in each role. Two clerks who are listed under one name also share idempotency keys.
8. **Searches miss some usual spellings.** "O'Brien" doesn't find "O’Brien", with a curly apostrophe. "ΝΙΚΟΣ Π" doesn't find "Νίκος Π", though Greek capitals are written without accents.
9. **A very large edit's reply isn't repeated.** Retrying a move of 12,000 people with its key gets 409 `already_done`, without the move's id. It isn't recorded twice, but README.md and NOTES.md don't mention that code.

### What else I tried, and found right
- Upgrades from b0bb419, 50db9ba, 04ef525, f7eab54 and 44b27f2, both one after another and each straight to this build, with kills during the first start. Each build made about 400 random edits and rulings. All 14,568 of the older builds' past answers stayed the same, as did their edits, cases and replies to retries. Their open cases could be accepted. Each older build refused the newer data, and left it whole.
- The built server with its own clock shifted: midnight while three clerks wrote and three callers read, a clock set back by hours or to 1970, jumps of 31 days, 32 days and ten years, and a right and a wrong `CONFIRM_DATE`. The closed day's answer never changed. Putting the clock right from 1970 expires the keys, as rule 7 allows.
- A data file that couldn't grow, flipped bits, a missing data file, a data folder replaced while in use, and a stop while sixteen callers wrote. It refused the write or the start, or else kept every acknowledged write.
- Odd staff files and keys, unknown and repeated fields, a cursor from another list, and paging through addresses with the longest names.
- 128 reads of a 12,000-member move, 64 at a time, which took 2.5 s in all. After 100 corrections over 6,000 unread moves, a request took about 0.1 s or less.
