# Reviews

## 2027-01-08, at 0368569
**No bug was found.**

### What was tried
All of it was over HTTP, on Postgres.
- 150 random runs of 140 steps, against a model written for this review: policies, dry periods, results and residue tests with their revisions in any order, and pickups that were repeated, corrected and canceled, across the start of summer time. Standings, holds, lists, pages and all three reports agreed.
- Odd input: nanoseconds, a leap second, October's repeated hour, the years 0 and 9999, the largest numbers, NUL and quotes in names, the docket `NULL`, malformed corrections and bad cursors. Also strangers, wrong roles and an ended token.
- Up to 40 writers at once, and 300 races of two corrections, a cancellation and three retries. No canceled pickup came back.
- A second server, with another time zone and date style in the database, killed amid 2,000 pickups and corrections. None that it had acknowledged was lost, and none counted twice when all were sent again.
- 3,000 farms with five years of weekly samples and residue tests, and 2.4 million pickups. The built program took 6 s for a day's lists, 4 s for a year's liters, and 11 s for all five years' stopped pickups. Under `stet run`, which is about half as fast, pickups took at most 60 ms while 24 drivers asked for the whole dairy's list, though only 8 of those got it.

### For the owner to decide
Each of these was seen, and follows from a rule or a gap that's already written down. They're here because they could hurt, worst first. Dates are in 2026, the policy is the default, and farms joined on March 1.

1. **A mistyped dry period still hides suspended milk, if it's entered before the pickups.** A farm has 900,000 cells on March 1, and is marked dry from March 2 to April 30. Pickups of 2,000 liters are then recorded for every third day from March 3 to April 29. Its suspension moves from March 31 to May 10, and no pickup is reported as stopped. Without the dry period ten are, with 20,000 liters. Should a report show pickups from a dry farm?
2. **A farm can fail every sample and stay good.** After one pass, its weekly samples alternate between 600,000 cells with 20,000 bacteria, and 150,000 with 300,000. Neither average goes over its limit, so 43 failures in a row bring no warning. Should they?
3. **A round with no docket is split at midnight.** A driver collects 2,000 liters from a held farm at 23:50, Irish time, and 3,000 from its neighbor at 00:10. The spoiled load has 2,000 liters, until a manager gives both one docket. Should dockets be required?
4. **A backdated dry period sends the tanker to a farm that was suspended.** Its only sample has 900,000 cells, on March 1, and the list for April 3 skips it. Once it's marked dry from March 2 to March 30, that list visits it, with no passing sample.
5. **A correction changes what a farm is paid for, and can't be traced.** After 2,400 liters become 24,000, no list or report shows that the pickup was corrected, or from what. The database has the old amount, but not who changed it or when.
6. **Canceled liters come back under another driver's token.** A pickup of 24,000 liters is canceled, and a second driver sends the same body, as a shared tanker might after a change of shift. It gets 201, and counts.
7. **A docket that's used again joins its old load, with no warning.** June's spoiled load of 5,000 liters is reported as 9,000, since 4,000 liters of March 5 have the same docket.
8. **A retry under its first `idempotency-key` shows the uncorrected pickup.** After 24,000 liters are corrected to 2,400, it gets 201 with 24,000. The correction stands. NOTES.md gives this exception for a canceled pickup only, and says that a corrected one's retry gets it as it now is.
