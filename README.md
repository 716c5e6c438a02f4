# Which Farms the Tanker Visits

An HTTP service on Postgres for a dairy. It derives each farm's periods of good standing, warning and suspension from its milk tests, and applies them to each day's tanker routes. It also holds a farm whose milk has antibiotics in it, and traces the loads that it spoiled.

It stores no history, but works each one out again whenever it's needed. So a late result or a correction shows at once in every list and report.

## Running it
`stet build` writes the program to tmp/main. It needs an empty database on Postgres 14 or later, and makes its own tables. It listens on 127.0.0.1:8080, unless HOST or PORT is set.

    export DATABASE_URL=postgres://dairy:secret@localhost/dairy
    export ADMIN_TOKEN=$(openssl rand -hex 16)
    tmp/main &

Take care with these:
- **Don't run a build from before holds.** It still starts on today's database, but ignores them, and so sends the tanker to held farms.
- **`/healthz` doesn't check the database.** It says `ok` even while that can't be reached.
- **A farm's `joined_on` should be the day when its records begin.** With an earlier one, it's warned and then suspended for the time without samples.

In this example, a farm fails its first sample, and a tanker calls after its warning has run out.

```sh
api() { curl -s -w '\n' -H "Authorization: Bearer $1" "127.0.0.1:8080$2" ${3:+--json "$3"}; }
hire() {
  id=$(api "$ADMIN_TOKEN" /accounts "{\"name\": \"$1\", \"role\": \"$2\"}" | tr -dc 0-9)
  api "$ADMIN_TOKEN" "/accounts/$id/token" '{}' | cut -d '"' -f 4
}
manager=$(hire Aoife manager); lab=$(hire Niamh laboratory); driver=$(hire Pat driver)

api $manager /farms '{"supplier_number": "1042", "name": "Ardmore", "joined_on": "2026-03-01"}'
api $manager /routes '{"name": "Coast", "weekdays": [1, 3, 5], "farm_ids": [1]}'
api $driver /pickups '{"farm_id": 1, "collected_at": "2026-04-01T07:30:00+01:00", "liters": 2400}'
api $lab /results '{"reference": "A1", "farm_id": 1, "sampled_on": "2026-03-01", "cells": 650000, "bacteria": 20000}'

api $manager /farms/1/history                                     # Suspended from March 31.
api $driver /collection-lists/2026-04-03                          # Ardmore is skipped.
api $manager '/reports/stopped-pickups?from=2026-03-01&to=2026-04-30'
api $manager '/reports/liters?from=2026-03-01&to=2026-04-30'      # 2,400 under "suspended".
```

## The policy
A sample passes if its somatic cells and its bacteria, per milliliter, are both within their limits.

A **dry period** is a stretch of days on which a farm supplies no milk, as most Irish herds don't in the winter before calving. A manager enters it, and it's never inferred from missing pickups. The tanker skips a dry farm, and all of the farm's clocks stop. So the days below are *supplying days*, which leave out the dry ones.

Each day with samples counts once in a rolling average. It counts with its highest cell count and its highest bacteria count, even if those come from different samples.

- **Warning** starts on the day of a sample that leaves either rolling average over its limit, or once the farm has gone more than `max_gap_days` without a sample. A new farm starts on warning. Its milk is still collected.
- **Good standing** starts with a passing sample that leaves both averages within their limits.
- **Suspension** starts when a warning has had its `warning_days`. It ends, with the cause `reinstated`, after `recovery_samples` passing samples in a row on different days. A failing sample, or a gap of over `max_gap_days`, starts that run again.

Until a manager sets another, the policy is this. `mean` may also be `arithmetic`.

    {"mean": "geometric", "cell_limit": 400000, "cell_window_days": 90,
     "bacteria_limit": 100000, "bacteria_window_days": 60,
     "warning_days": 30, "recovery_samples": 3, "max_gap_days": 31}

## Holds and loads
A positive test for antibiotic residues **holds** its farm from the day of the sample, until the first later day with a negative test and no positive one. Neither time nor a dry period ends a hold. It isn't a standing, and changes none: the farm is skipped, and its clocks run on.

A negative may be of later milk than a pickup on its day. So the reports of stopped pickups and spoiled loads treat a pickup as **held milk** if its farm was held that day, and also on the day after a hold's `last_day`, if none of that day's negatives that count had been reported by then. That can list clean milk, as when a negative gives no `reported_at`, and so counts as reported when it was received. Histories, collection lists and `held_at_the_time` go by the holds alone.

Pickups with the same docket are one **load**, whatever their day or driver, so a docket that's used again joins its old load. Those with none make one for each driver and day, and a canceled pickup is in no load. A load is spoiled if it has a pickup that's now known to be of held milk. A suspension alone spoils nothing.

## Routes
Bodies are JSON, and callers send a bearer token. A paged list takes `limit`, and the last page's `next` as `after`.

| Who | Route | Notes |
|-|-|-|
| admin | `POST /accounts` | `name`, and a `role` of driver, laboratory, manager or admin |
| admin | `POST`, `DELETE /accounts/:id/token` | Replaces or ends the account's token. Account 1 gets 409, since its token is ADMIN_TOKEN |
| manager | `POST /farms`, `PUT /farms/:id` | `supplier_number`, `name`, `joined_on`. A new or changed number gets 400 unless it has the form of a docket: 1 to 100 capital letters, digits or `-/._`. A farm may keep any that's already stored. The same farm under a different number can't be detected, and escapes its holds and suspensions |
| manager | `PUT`, `DELETE /policies/:first_day` | A policy, which applies until the next one |
| manager | `PUT`, `DELETE /farms/:id/dry-periods/:first_day` | `last_day`, left out while it isn't known. It gets 409, naming the earliest day, if it would cover a pickup on a day that isn't dry already. A canceled pickup doesn't count |
| manager | `POST /routes`, and `PUT`, `DELETE /routes/:id` | `name`, `weekdays` (1 is Monday), `farm_ids` in driving order |
| manager | `PATCH /pickups/:id` | Corrects its `liters`, its `load` or both, and replies with the pickup. A field that's left out stays as it is, and a null `load` removes the docket. Any other field gets 400, and a canceled pickup gets 404 |
| manager | `DELETE /pickups/:id` | Cancels one that was entered wrongly. A wrong cancellation is undone by recording the pickup with a time one second later, which is also how it's put under another driver |
| laboratory | `POST /results` | `reference` (in the form of a docket), `farm_id`, `sampled_on`, `cells`, `bacteria`. A correction sends them all again with a higher `revision` (the first is 1), and may set `is_withdrawn`. Any two revisions, including withdrawals, may name different farms only if the higher has `changes_farm` true. Otherwise the second to arrive gets 409, naming the other's farm and revision. Any revision may give `reported_at`, a time like a pickup's `collected_at`. Replies show it beside `received_at`, which is its default |
| laboratory | `POST /residue-tests` | Like a result, with `is_positive` in place of both counts. Its references are separate |
| driver | `POST /pickups` | `farm_id`, `collected_at`, `liters`, and perhaps `load`, its docket. Replies add `standing_at_the_time` and `held_at_the_time`. A repeat that changes, adds or drops its docket gets 409. So does any driver's pickup with the same farm, time and liters as a canceled one. A corrected pickup is also known by the values that it had before: its repeat gets it as it now is, or 409 once it's canceled |
| any role | `GET /collection-lists/:day`, `/routes/:id/collection-lists/:day` | The farms to `visit` and to `skip`, on every route or on one. Each has its `standing`, `is_dry` and `is_held` |
| any role | `GET /farms`, `/routes` | Paged |
| any role | `GET /policies`, `/farms/:id/dry-periods` | |
| manager, laboratory | `GET /farms/:id/history` | The `periods`, each with its cause, where the farm stands `today`, and its `holds`. A hold has `first_day`, `last_day` (null while it lasts) and the `reference` of the positive that began it, or the first of them in ASCII order |
| manager, laboratory | `GET /farms/:id/results`, `/farms/:id/residue-tests`, `/farms/:id/pickups` | Paged |
| manager, laboratory | `GET /reports/liters?from=&to=` | Liters under each standing, in all and by farm |
| manager, laboratory | `GET /reports/stopped-pickups?from=&to=` | Pickups during a suspension, or of held milk. Those that only late results or tests would have stopped are `found_late`, going by `reported_at`. The rest are `already_suspended` if they were recorded under a suspension or a hold, and else `found_otherwise`, as after a backdated policy |
| manager, laboratory | `GET /reports/spoiled-loads?from=&to=` | The `loads` with a pickup of held milk on those days, in the order of their first pickups, and their total `liters`. Each has its `load`, all of its `pickups` from any farm or day, their `liters`, and `held_farm_ids` |
| anyone | `GET /healthz` | |

Each report also takes a `farm_id`.

## How large a dairy fits
A request has 30 s, and then gets 504. slow/large_dairy.sh measured these times in two runs, on four cores that were shared with Postgres and whose speed varied. They're for 4,000 farms with a sample and a residue test every second day for five years.

| Request | One farm has ever had a positive | Every farm has, and one record in 25 is corrected |
|-|-|-|
| The day's list | 12 to 24 s | 19 to 28 s |
| One route's list, of 25 farms | 0.1 to 0.3 s | 0.2 to 0.3 s |
| A day's liters | 12 to 21 s | 12 to 16 s |
| A day's stopped pickups | 14 to 21 s | 23 to 25 s |
| A day's spoiled loads | 0.4 to 0.6 s | 9 to 10 s |

The time grows with the number of results, and with the residue tests of farms that have ever had a positive. So on that machine, a dairy no longer fits at roughly 5,000 to 8,000 such farms, or at 4,000 after six to ten years. If every farm has had a positive, that's at 4,300 to 5,000 farms. Then ask for each route's list, and for each farm's report by its `farm_id`. Fewer days won't help, since a farm's whole history is read for any day. These times rely on Postgres having vacuumed the tables, so run `vacuum analyze` after loading old records.

The report of stopped pickups also takes about a second for every 6,000 that it lists, with weekly samples, since it replays their farms' histories. It may fail if one farm takes over 3 s, as one with decades of daily samples can, so then ask for fewer days.

A server runs four reports or whole-dairy lists at a time, so that they can't hold up other requests. The rest wait, and get 503 after 25 s.

## What's proved, and what's only tested
The proofs start from the records that the database returns, whatever those are, and end at the values that a reply is made from. They're about requests that succeed, so they don't rule out a wrong refusal, a panic or a timeout.

They judge the records as those are now. So they don't stop a corrected result, or a backdated policy, joining date or dry period, from erasing a suspension.

**A farm's standing.** It's proved that each day's standing follows the policy, as it's set out above and in NOTES.md. That includes which samples are in each average, and that nothing is rounded. These are proved too, counting only supplying days:
- No warning lasts longer than its `warning_days`, and no farm is suspended before it has had them all.
- A suspended farm returns on the day that it completes the required run, and on no other.
- A standing only improves on a day with samples that all passed, and no supplying farm stays in good standing past the allowed gap.
- A farm stands where it would if its dry days had never been.
- Another sample on a day that already has one never brings that day's averages back within a limit, or improves that day's standing.
- While the policy stays the same, a farm that sends no samples for over `max_gap_days` plus `warning_days` is suspended. So is one whose samples all fail on cells, or all on bacteria, for that long plus that average's window. One that fails on each in turn can stay in good standing.
- While the policy stays the same, a farm that passes on its first day, never fails a sample and never exceeds the gap is never even warned.

A farm's new cause is true of the day on which it's given. The rule for choosing it is proved. That the rule is told which average is too high, and that a history shows the cause it chose, is only tested.

**A farm's holds.** It's proved that they cover just the days that the rule above gives, going by the highest revision of each test. So a positive holds its farm until a later day has a negative, and no farm is held without a positive of its own that counts. It's also proved that milk after such a positive is held, if the only negatives since are of its own day and were reported after it was collected.

**Order of arrival.** It's proved that a farm's standings, periods, causes and holds are the same in whatever order its results and tests arrived, and whenever they were reported. That relies on the database storing each revision once.

**Histories, lists and reports.** It's proved that:
- A day is judged by its own policy, by the dry periods, and by the highest revision of each sample that's dated to it.
- A history's periods cover each day once, under the same standing that lists and reports use.
- A route's list visits just its farms that have joined, and aren't suspended, held or dry. It has each of the route's farms once, with that day's standing and whether it's held.
- The reports of liters and of stopped pickups go through each farm that was found, and put each pickup that was found under its day's standing. The liters add up, in all and for each farm, and the stopped pickups are just those under a suspension or of held milk.
- A stopped pickup is `found_late` just if its farm would be neither suspended nor held that day without the results and tests that were reported after it.
- The report of spoiled loads starts from just the pickups of held milk. The pickups that it then finds are each listed in the right load, and their liters count once. Finding every pickup that shared a load, and no others, is only tested.

**A pickup's correction.** It's proved that the reply has the liters and docket that were asked for, and is otherwise the pickup that was found. That this is what's saved, and that no other record changes, is only tested.

**Checked at run time.** At each write, the database checks that no sample, residue test or pickup that counts comes before its farm joined, that none is stored twice, that a new revision breaks no rule on `changes_farm`, that nobody stores a canceled pickup again with any liters that it has had, and that the first policy stays. The server checks that policies are in order as it loads them.

**Only tested.**
- All of the SQL, and putting what it returns into a farm's records. So finding the right policies, dry periods, results, residue tests, pickups, farms and routes is only tested, as are a pickup's Irish day, its `standing_at_the_time` and its `held_at_the_time`. That includes finding the corrections that moved a sample away, and finding no residue tests for a farm that has never had a positive. These have examples, and src/model.tests compares the whole server with a plain model.
- That a dry period can't newly cover a pickup, and what a result's `reported_at` may be and defaults to.
- That a list or a report is for the dates that were asked for, and reading and writing JSON.
- That a list keeps its route's order, and that the whole dairy's has every route that runs that day.
- That lists and reports find a corrected pickup once, with its latest liters and docket, and that correcting it changes no standing or hold.
- That residue tests change no standing. The records that a standing is worked out from don't have them.
- That a history shows the farm's holds, in order, each in one piece and with the right `reference`. Also a load's `held_farm_ids`, and the order of loads and their pickups.
- The roles, that no reply tells a driver a farm's counts or residue tests, and retries, races and heavy load.

The rules are in src/quality/, and the routes beside it. NOTES.md has the rules that must always hold, and the smaller ones.
