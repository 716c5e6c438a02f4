# Reviews

## 2027-01-08, at 0368569
**No bug was found.**

### What was tried
All of it was over HTTP, on Postgres.
- 150 random runs of 140 steps, against a model written for this review: policies, dry periods, results and residue tests with their revisions in any order, and pickups that were repeated, corrected and canceled, across the start of summer time. Standings, holds, lists, pages and all three reports agreed.
- Odd input: nanoseconds, a leap second, October's repeated hour, the years 0 and 9999, the largest numbers, NUL and quotes in names, the docket `NULL`, malformed corrections and bad cursors. Also strangers, wrong roles and an ended token.
- Up to 40 writers at once, and 300 races of two corrections, a cancellation and three retries. No canceled pickup came back.
- A second server, with another time zone and date style in the database, killed amid 2,000 pickups and corrections. None that it had acknowledged was lost, and none counted twice when all were sent again.
- 3,000 farms with five years of weekly samples and residue tests, and 2.4 million pickups. The built program took 6 s for a day's lists, 4 s for a year's liters, and 11 s for all five years' stopped pickups. Under `stet run`, which is about half as fast, pickups took at most 60 ms while 24 drivers asked for the whole dairy's list, though only 8 of those got it.

### For the owner to decide
Each of these was seen, and follows from a rule or a gap that's already written down. They're here because they could hurt, worst first. Dates are in 2026, the policy is the default, and farms joined on March 1.

1. **A mistyped dry period still hides suspended milk, if it's entered before the pickups.** A farm has 900,000 cells on March 1, and is marked dry from March 2 to April 30. Pickups of 2,000 liters are then recorded for every third day from March 3 to April 29. Its suspension moves from March 31 to May 10, and no pickup is reported as stopped. Without the dry period ten are, with 20,000 liters. Should a report show pickups from a dry farm?
2. **A farm can fail every sample and stay good.** After one pass, its weekly samples alternate between 600,000 cells with 20,000 bacteria, and 150,000 with 300,000. Neither average goes over its limit, so 43 failures in a row bring no warning. Should they?
3. **A round with no docket is split at midnight.** A driver collects 2,000 liters from a held farm at 23:50, Irish time, and 3,000 from its neighbor at 00:10. The spoiled load has 2,000 liters, until a manager gives both one docket. Should dockets be required?
4. **A backdated dry period sends the tanker to a farm that was suspended.** Its only sample has 900,000 cells, on March 1, and the list for April 3 skips it. Once it's marked dry from March 2 to March 30, that list visits it, with no passing sample.
5. **A correction changes what a farm is paid for, and can't be traced.** After 2,400 liters become 24,000, no list or report shows that the pickup was corrected, or from what. The database has the old amount, but not who changed it or when.
6. **Canceled liters come back under another driver's token.** A pickup of 24,000 liters is canceled, and a second driver sends the same body, as a shared tanker might after a change of shift. It gets 201, and counts.
7. **A docket that's used again joins its old load, with no warning.** June's spoiled load of 5,000 liters is reported as 9,000, since 4,000 liters of March 5 have the same docket.
8. **A retry under its first `idempotency-key` shows the uncorrected pickup.** After 24,000 liters are corrected to 2,400, it gets 201 with 24,000. The correction stands. NOTES.md gives this exception for a canceled pickup only, and says that a corrected one's retry gets it as it now is.

## 2027-01-08, a second review, at bdb32b2
**One bug was found.** It's a missing answer at a large dairy. No wrong answer or lost data was found.

### Bug: a large dairy gets no list for the day, and no report of stopped pickups
**Input.** 4,000 farms joined on January 1, 2022, and are on 160 daily routes of 25. Each has a passing sample and a negative residue test every second day until the end of 2026, and one pickup, on December 31, 2026. The policy is the default. The rows were loaded by SQL in date order, as test/real_size.py loads its own, and then vacuumed and analyzed. The built program had no other caller.

    GET /collection-lists/2027-01-08
    GET /reports/stopped-pickups?from=2026-12-31&to=2026-12-31
    GET /reports/liters?from=2026-12-31&to=2026-12-31

**The right answer** is 200 to each: every farm visited, no pickup stopped, and all liters under `good`. SPEC.md asks for these lists and reports, and nothing limits a dairy's size or age.

**What it did.** Each got 504 after 30 s, and the list did again on a second try. README.md's only advice for a report that fails is to ask for fewer days, and these ask for one. One route's list, and a report with a `farm_id`, still work. The 160 lists took 81 s in all, whereas psql reads every result and test in 9 s.

It happens at smaller sizes too. Each of these has a residue test with every sample:

| Farms | Samples | The day's list | A day's stopped pickups |
|-|-|-|-|
| 4,000 | Weekly for ten years | 504 | 504 |
| 2,000 | Every second day for five years | 504 | 504 |
| 250 | Every second day for five years | 12 to 16 s | 16 s |

Where it starts to fail depends on the machine. This one had four cores, shared with the Postgres that `stet run` starts. On it, test/real_size.py's list for 1,000 farms took 3.4 s, where README.md says about a second. The list for 3,000 farms like the first review's took 14 s, where that review saw 6.

### What else was tried
- Upgrades from the builds at 2ab521e and 58bb994, with the old one still serving, and retries under its idempotency keys. Then a dump and a restore. Every answer stayed the same, and the database still enforced its rules.
- 2,000 calls while the link to the database was cut at random. Nothing that got 201 was lost, no list was partial, and nothing counted twice when all were sent again.
- On two servers, 600 races of a new joining date with a result, a residue test or a pickup, and 200 of a positive with a negative under one reference. Each had one winner.
- 32 laboratory callers at once, and the laboratory and drivers together during long reports. No write failed. 100 callers who hung up on the whole dairy's list left no turn taken.
- Empty and clashing routes, malformed dry periods and queries, a farm that joins in 2099, one idempotency key used by several accounts, a second admin, midnight around every clock change from 2000 to 2026, and README.md's example.

### More for the owner to decide
As above, each was seen, and none breaks a written rule. They're worst first, with dates in 2026.

9. **A correction with a mistyped reference frees another farm.** Farm A's `T12` of June 10 is positive, and B's `T21` is negative. The laboratory corrects the date of B's test, but types `T12`. That gets 201, the tanker is sent to A, and a spoiled load of 5,000 liters leaves the report. Should a correction have to say that it changes the farm?
10. **An evening's negative clears that morning's pickup from a held farm.** A farm is held from June 10, and collected on June 11 at 07:00, with `held_at_the_time` true. A negative of June 11 is reported at 20:00. The pickup and its load of 5,000 liters then leave both reports, though the test may be of later milk. Should they stay?
11. **A farm that's entered twice escapes its hold.** Supplier `1042` is held and suspended. It's added again on April 2 with a space after the number, and put on a route. The list for April 3 visits it. Should the number have a format, as a docket does?
12. **A build from before holds still starts on today's database.** The one at 2ab521e did, and its list visited a held farm. Should it be kept from starting?
13. **A farm's true joining date suspends it, if its old samples aren't loaded.** It joined in 2010, and its records begin on March 1 with a pass every two weeks. It's suspended until March 28. Should README.md say to enter the day on which its records begin?
14. **Canceling one pickup can take another off the report.** A farm joins and fails on March 1, and is dry from March 10 to 12. It has pickups on March 11 and April 2, and the second is `already_suspended`. Once the first is canceled, the suspension starts on April 3, and nothing is reported.
15. **`/healthz` says `ok` while the database can't be reached,** and `GET /farms` gets 503. Should it check the database?
16. **Accounts can't be listed.** `GET /accounts` gets 405. So an admin who didn't note a leaver's id needs the database to find which token to end, as does a manager to learn who a `driver_id` is.
