# Notes

## Open questions
SPEC.md leaves these open. Each has the answer that the program gives today.

- **What is a household?** Everyone at one address. Nobody keeps a list of members, and a clerk names any lodger who stays behind.
- **When is an overlap contradictory?** When an edit would change a day that another edit covered after the revision that the clerk read. A clerk who has read the other edit may correct it, even if it's another municipality's or a registrar's.
- **Do two moves on different dates contradict each other?** A move covers every day up to the next one. So a clerk who hasn't read a move in March goes to the registrar with one in June, but not with one in January.
- **May a clerk edit outside their own municipality?** Yes, any resident and any address. Each edit records who made it.
- **When does a day of the register's knowledge end?** At midnight UTC.

## Rules that must always hold
1. Nobody has two home addresses on the same day.
2. A correction never changes the answer about what was believed before it arrived.
3. An edit changes only the dates that it covers, and edits to separate periods both succeed.
4. A backdated move stops at the next recorded move.
5. Nobody overwrites an edit that they haven't read. A contradiction waits for a registrar, who decides it once.
6. A household move takes the people who lived there at that time, all of them or none.
7. An edit that was acknowledged is never lost, and a retry with the same key isn't recorded twice.
