# Notes

## Open questions
SPEC.md is silent on these. Each has the answer that the program gives today.

- **Does a negative still clear a pickup if it's corrected afterward, and stays a negative of that day?** Only if the correction gives a `reported_at` no later than the pickup, such as the original's. The reports go by the revision that counts, so otherwise they list the pickup as `found_late`, and its load as spoiled.

## Rules that must always hold
1. The tanker is never sent to a farm that is suspended, held or dry.
2. A suspended farm returns only after the required run of passing samples.
3. Time without samples never counts as passing: a farm's standing only improves on a day when its milk was tested and passed.
4. A dry winter neither helps nor harms a farm. It comes back as it left.
5. Results and corrections give the same history in any order of arrival.
6. Every collected liter is reported under exactly one standing.
7. No pickup from a farm that turns out to have been suspended or held goes unreported.
8. A warning that isn't lifted becomes a suspension once it has had its days, and never sooner.
9. A driver sees a farm's standing and whether it's held, but never its counts or its residue tests.
10. A stopped pickup is `found_late` just if its farm would be neither suspended nor held that day without the results and tests that were reported after it.
11. Reports and lists for the whole dairy never take all of the database's connections.
12. No change to a farm's dry periods turns a day that has a pickup into a dry one.
13. One more sample on a day that already has one never lowers the farm's averages on that day.
14. A canceled pickup never counts again because it was sent again, by anyone.
15. After a positive residue test that counts, the tanker is never sent to that farm until it tests clear on a later day.
16. Residue tests give the same holds in any order of arrival, and never change a farm's standing.
17. A report of spoiled loads that covers a held pickup lists every liter that shared its load, exactly once.
18. A pickup's correction changes nothing but that pickup's liters and docket, and so no farm's standing or hold.
19. A report that has a corrected pickup counts it once, with its latest liters and in its latest load.
20. A negative test never clears milk collected on its own day, before it was reported.
21. In any order of arrival, no new correction takes a sample from another farm unless it says so.

## Other rules
- Days are Irish calendar days, in the years 2000 to 2099.
- The past isn't locked. A manager may backdate a policy, a joining date or a dry period, which changes the history just as a late result does. So that can erase a suspension with no passing sample, and so can a later joining date.
- Every result has both counts, of somatic cells and of bacteria.
- A farm without samples isn't in good standing. A new farm starts on warning, and so does one that goes unsampled for too long. Either is suspended if that warning runs out.
- A sample takes effect on the day that it was taken, so it covers that day's pickups, whatever their time.
- Averages are only worked out on a day with a sample. So a new limit or window first applies at a farm's next sample.
- A window includes the sample's own day, and is at most 366 days. One sample is enough for an average.
- A failing sample isn't a cause. If it leaves the averages within their limits, a warning keeps its cause, even `not_yet_tested` or `no_recent_sample`.
- A run counts only samples from after the day on which the suspension began.
- Several samples on one day count once in a run, and only if all of them pass.
- A reinstated farm's averages start again from its run of passing samples.
- A manager says when a farm is dry. It isn't inferred from missing pickups, since a suspended farm has none either.
- A day with a sample or a pickup is a supplying day, even in a dry period. The farm still stays off the lists.
- Dry periods may overlap. A farm that leaves the dairy is given one with no end.
- A count is from 1 to 1,000,000,000, so the laboratory enters its detection limit and never 0.
- A reference or a docket has only capital letters, digits and `-/._`.
- A result or a pickup that's sent again is stored once. One with other values for the same revision, or for the same farm and time, gets 409.
- Once a reference's revisions name two farms, every higher one needs `changes_farm`, even if it leaves the sample where it is. Any revision may have it, whether or not it's needed.
- Revisions that were stored before there was `changes_farm` have it false. They count, and can be repeated, even if they name different farms.
- A result's repeat may leave out `reported_at`. If it gives one, that has to be the time that replies show, or it gets 409.
- A `reported_at` gets 400 if it's before the Irish day of its sample, or in the future by any amount. Each revision has its own, and a correction's may be earlier than its original's. It changes no history, collection list or liters.
- A canceled pickup gets 409 whatever docket it's sent with.
- Any pickup that counts can be corrected, any number of times, even if its farm was suspended, held or dry.
- A stored pickup that repeats a canceled one, as a correction or an older build can leave it, counts until a manager cancels it. Sending it once more gets the 409 of a canceled pickup.
- A tanker's retry of a pickup that a manager has corrected gets 201, with the pickup as it now is. It may have the liters and docket that were recorded, or those that any correction left, and never undoes a correction. If the pickup is then canceled, rule 14 refuses every amount that it has had.
- A retry within a day under its first `idempotency-key` gets its first reply, even after a correction or a cancellation, and undoes neither.
- A sample or a pickup can't be from before its farm joined, or from the future. A tanker's clock may be five minutes fast.
- A farm's joining date can't be moved past a pickup, or past a sample that counts. A revision that's withdrawn or has been corrected doesn't, and may be from before the farm joined.
- A pickup is 1 to 1,000,000 whole liters, and is recorded even if its farm is suspended, held or dry.
- A pickup's `standing_at_the_time` is fixed when it's recorded, from the results stored by then whose `reported_at` is no later than `collected_at`. It uses the policies and dry periods as they are when it's recorded, even one that was backdated after the tanker called.
- A pickup's `held_at_the_time` is fixed in the same way, from the residue tests. It's false for those that were stored before there were holds.
- A result or a residue test from before its farm joined is left out of what was known when the tanker called, even if it was only corrected or withdrawn afterward. So it never makes a pickup `held_at_the_time`, or keeps one from being `found_late`.
- A farm may be on two routes on one day, and both tankers are sent to it.
- A list for a future day supposes that no more samples come. One for a past day uses today's routes and the corrected history.
- A residue test follows a result's rules on references, corrections, withdrawals, repeats, `reported_at`, future dates and joining dates. Its reference is separate from those of results.
- A positive test holds its farm from the day of the sample, until the first later day with a negative test and no positive one. Neither time nor a dry period ends a hold.
- Residue tests count in no average, run or gap, and don't make a dry day a supplying day. A farm's clocks run on while it's held.
- Pickups with one docket are one load, whatever their day or driver, so a docket that's used again joins its old load. Those with none make one load for each driver and day. A canceled pickup is in no load.
- A load is spoiled by a pickup of held milk. A suspension alone spoils nothing.
- A positive that's corrected to a negative leaves no hold, and so no held milk, whenever the correction was reported.
