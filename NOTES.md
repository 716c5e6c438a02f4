# Notes

## Open questions
There are none.

## Rules that must always hold
1. The tanker is never sent to a farm that is suspended, held or dry. So after a positive residue test that counts, it stays away until that farm tests clear on a later day.
2. A suspended farm returns only after the required run of passing samples.
3. Time without samples never counts as passing: a farm's standing only improves on a day when its milk was tested and passed.
4. A warning that isn't lifted becomes a suspension once it has had its days, and never sooner.
5. One more sample on a day that already has one never lowers the farm's averages on that day.
6. A dry winter neither helps nor harms a farm. It comes back as it left.
7. No change to a farm's dry periods turns a day that has a pickup into a dry one.
8. Results, residue tests and their corrections give the same history and holds in any order of arrival.
9. In any order of arrival, no new correction takes a sample from another farm unless it says so.
10. Residue tests never change a farm's standing.
11. A negative test never clears milk collected on its own day, before it was reported.
12. Every collected liter is reported under exactly one standing.
13. No pickup from a farm that turns out to have been suspended or held goes unreported. It's `found_late` just if its farm would be neither that day without the results and tests that were reported after it.
14. A report of spoiled loads that covers a held pickup lists every liter that shared its load, exactly once.
15. A pickup's correction changes nothing but its liters and docket, and so no farm's standing or hold. A report then counts it once, with its latest liters and in its latest load.
16. A canceled pickup never counts again because it was sent again: by anyone, with any liters that it has had, or with any docket.
17. A driver sees a farm's standing and whether it's held, but never its counts or its residue tests.
18. Reports and lists for the whole dairy never take all of the database's connections.

## Other rules
These are the ones that neither SPEC.md nor README.md gives.

### Dates
- Days are Irish calendar days, in the years 2000 to 2099.
- A sample or a pickup can't be from before its farm joined, or from the future. A tanker's clock may be five minutes fast.
- A farm's joining date can't be moved past a pickup, or past a result or a residue test that counts. A revision that's withdrawn or has been corrected doesn't count, and may be from before the farm joined.
- A manager may backdate a policy, a joining date or a dry period, which changes the history just as a late result does. A later joining date can erase a suspension too.

### Standings
- A sample takes effect on the day that it was taken, so it covers that day's pickups, whatever their time.
- Averages are only worked out on a day with a sample. So a new limit or window first applies at a farm's next sample.
- A window includes the sample's own day, and is at most 366 days. One sample is enough for an average.
- A failing sample isn't a cause. If it leaves the averages within their limits, a warning keeps its cause, even `not_yet_tested` or `no_recent_sample`.
- A run counts only samples from after the day on which the suspension began. Several on one day count once, and only if all of them pass.
- A reinstated farm's averages start again from its run of passing samples.
- A day with a result or a pickup is a supplying day, even in a dry period, though the farm stays off the lists. A residue test doesn't make it one.
- Dry periods may overlap. A farm that leaves the dairy is given one with no end.

### Results and residue tests
- A count is from 1 to 1,000,000,000, so the laboratory enters its detection limit and never 0.
- A revision that's sent again is stored once, and gets 409 if it has other values. It may leave out `reported_at`, but one that it gives has to be the time that replies show.
- A `reported_at` gets 400 if it's before the Irish day of its sample, or in the future by any amount. Each revision has its own, and a correction's may be earlier than its original's.
- Once a reference's revisions name two farms, every higher one needs `changes_farm`, even if it leaves the sample where it is. Any revision may have it. Those from before there was such a field have it false, and still count if they name different farms.
- A negative that's corrected, and stays a negative of that day, clears a pickup only if the correction's `reported_at` is no later than the pickup, as the original's may have been. Otherwise the pickup is `found_late`, and its load is spoiled.
- A positive that's corrected to a negative leaves no hold, and so no held milk, whenever the correction was reported.

### Pickups
- A pickup is 1 to 1,000,000 whole liters. It's recorded, and can be corrected any number of times, even if its farm is suspended, held or dry.
- A pickup that's sent again is stored once. One for the same farm and time gets 409 if it's from another driver, or unless its liters and docket are a pair that the stored one has had.
- A pickup that's corrected to the liters of a canceled one at the same farm and time still counts. Sending it with those liters gets the canceled one's 409.
- A retry within a day under its first `idempotency-key` gets its first reply, even after a correction or a cancellation, and undoes neither.
- `standing_at_the_time` and `held_at_the_time` are fixed when a pickup is recorded, from the results and tests stored by then whose `reported_at` is no later than `collected_at`. The standing uses the policies and dry periods as they are then, even one that was backdated after the tanker called. A pickup from before there were holds has `held_at_the_time` false.
- A result or a residue test from before its farm joined is left out of what was known when the tanker called, even if it was only corrected or withdrawn afterward. So it never makes a pickup `held_at_the_time`, or keeps one from being `found_late`.

### Collection lists
- A farm may be on two routes on one day, and both tankers are sent to it.
- A list for a future day supposes that no more samples come. One for a past day uses today's routes and the corrected history.
