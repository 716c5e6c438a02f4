# Which Farms the Tanker Visits

This program tells an Irish dairy which farms its tankers should collect milk from each day. It's an HTTP service, and keeps its data in Postgres.

The laboratory enters the results of each farm's milk samples, managers set the quality policy and the tankers' routes, and drivers record their pickups. From those, the service works out when each farm is in good standing, on warning or suspended, and leaves suspended farms off the day's collection lists. It also holds a farm whose milk has antibiotics in it, and traces the loads that this milk spoiled.

It stores no history, but works each one out again whenever it's needed. So a late result or a correction shows at once in every list and report, including the past pickups that it would have stopped.

## Running it
You need Stet, curl, openssl and an empty database on Postgres 14 or later. The program makes its own tables. It listens on 127.0.0.1:8080, unless HOST or PORT is set. Put your own database's address in DATABASE_URL, and start it:

```sh
stet build
export DATABASE_URL=postgres://dairy:secret@localhost/dairy
export ADMIN_TOKEN=$(openssl rand -hex 16)
tmp/main &
```

To try it without making a database, leave DATABASE_URL unset, and replace the last line with `kit/bin/with-database tmp/main &`. That runs the installed Postgres for as long as the program does.

Run this example in the same shell. A farm fails its first sample, and a tanker calls after its warning has run out.

```sh
api() { curl -s -w '\n' -H "Authorization: Bearer $1" "127.0.0.1:8080$2" ${3:+--json "$3"}; }
hire() {
  id=$(api "$ADMIN_TOKEN" /accounts "{\"name\": \"$1\", \"role\": \"$2\"}" | tr -dc 0-9)
  api "$ADMIN_TOKEN" "/accounts/$id/token" '{}' | cut -d '"' -f 4
}
until curl -s -o /dev/null 127.0.0.1:8080/healthz; do sleep 1; done
manager=$(hire Aoife manager); lab=$(hire Niamh laboratory); driver=$(hire Pat driver)

api $manager /farms '{"supplier_number": "1042", "name": "Ardmore", "joined_on": "2026-03-01"}'
api $manager /routes '{"name": "Coast", "weekdays": [1, 3, 5], "farm_ids": [1]}'
api $driver /pickups '{"farm_id": 1, "collected_at": "2026-04-01T07:30:00+01:00", "liters": 2400}'
api $lab /results '{"reference": "A1", "farm_id": 1, "sampled_on": "2026-03-01", "cells": 650000, "bacteria": 20000}'

api $manager /farms/1/history                                          # Suspended from March 31.
api $driver /collection-lists/2026-04-03                               # Ardmore is skipped.
api $manager '/reports/stopped-pickups?from=2026-03-01&to=2026-04-30'  # The pickup of April 1.
api $manager '/reports/liters?from=2026-03-01&to=2026-04-30'           # 2,400 under "suspended".
```

Take care with these:
- **Note each account's id when you add it, because accounts can't be listed.** Otherwise you need the database to find whose token to end, or who a `driver_id` is.
- **No reply shows who corrected a pickup, or what it had before.** The database keeps the earlier liters and docket, but not who changed them or when.
- **A farm's `joined_on` should be the day when its records begin.** With an earlier one, it's warned and then suspended for the time without samples.
- **A farm that's entered again under a different supplier number escapes its holds and suspensions.** The service can't tell that it's the same farm.
- **`/healthz` doesn't check the database.** It says `ok` even while that can't be reached.
- **Don't run a build from before holds.** It still starts on today's database, but ignores them, and so sends the tanker to held farms.

## The policy
A sample's **result** has two counts per milliliter: somatic cells, which rise when a cow's udder is infected, and bacteria. It passes if both are within their limits.

A **dry period** is a stretch of days on which a farm supplies no milk, as is usual in the winter before a herd calves. A manager enters it, and it's never inferred from missing pickups. The tanker skips a dry farm, and all of the farm's clocks stop. So the days below are *supplying days*, which leave out the dry ones.

Each count has a rolling average over its own window of days, in which each day with samples counts once. It counts with its highest cell count and its highest bacteria count, even if those come from different samples. From the day that it joins, a farm has one of three **standings**:

- **Warning** starts on the day of a sample that leaves either rolling average over its limit, or once the farm has gone more than `max_gap_days` without a sample. A new farm starts on warning. Its milk is still collected.
- **Good standing** starts with a passing sample that leaves both averages within their limits.
- **Suspension** starts when a warning has had its `warning_days`. It ends, with the cause `reinstated`, after `recovery_samples` passing samples in a row on different days. A failing sample, or a gap of over `max_gap_days`, starts that run again.

Until a manager sets another, the policy is this. `mean` may also be `arithmetic`.

    {"mean": "geometric", "cell_limit": 400000, "cell_window_days": 90,
     "bacteria_limit": 100000, "bacteria_window_days": 60,
     "warning_days": 30, "recovery_samples": 3, "max_gap_days": 31}

## Holds and loads
A positive test for antibiotic residues **holds** its farm from the day of the sample, until the first later day with a negative test and no positive one. Neither time nor a dry period ends a hold. It isn't a standing, and changes none: the farm is skipped, and its clocks run on.

A negative may be of later milk than a pickup on its day. So the reports of stopped pickups and spoiled loads treat a pickup as **held milk** if its farm was held that day, and also on the day after a hold's `last_day`, if none of that day's negatives that count had been reported by then. That can list clean milk, as when a negative gives no `reported_at`, and so counts as reported when it was received. Histories, collection lists and `held_at_the_time` go by the holds alone.

A **load** is the milk that shared a tanker, and a **docket** is the number that a driver may give it. Pickups with the same docket are one load, whatever their day or driver, so a docket that's used again joins its old load. Those with none make one for each driver and day, and a canceled pickup is in no load. A load is spoiled if it has a pickup that's now known to be of held milk. A suspension alone spoils nothing.

## Routes
Bodies are JSON, and callers send a bearer token. A paged list takes `limit`, and the last page's `next` as `after`. The sections below the table have the fields and the rules.

| Who | Route | What it does |
|-|-|-|
| admin | `POST /accounts` | Adds an account. |
| admin | `POST`, `DELETE /accounts/:id/token` | Replaces or ends its token. |
| manager | `POST /farms`, `PUT /farms/:id` | Adds or changes a farm. |
| manager | `PUT`, `DELETE /policies/:first_day` | Sets or removes a policy. |
| manager | `PUT`, `DELETE /farms/:id/dry-periods/:first_day` | Sets or removes a dry period. |
| manager | `POST /routes`, and `PUT`, `DELETE /routes/:id` | Adds, changes or removes a tanker's route. |
| manager | `PATCH`, `DELETE /pickups/:id` | Corrects or cancels a pickup. |
| laboratory | `POST /results`, `/residue-tests` | Enters or corrects a result or a residue test. |
| driver | `POST /pickups` | Records a pickup. |
| any role | `GET /collection-lists/:day` | Gives every route's list for the day. |
| any role | `GET /routes/:id/collection-lists/:day` | Gives one route's list. |
| any role | `GET /farms`, `/routes` | Lists them in pages. |
| any role | `GET /policies`, `/farms/:id/dry-periods` | Lists them all. |
| manager, laboratory | `GET /farms/:id/history` | Shows a farm's standings and holds. |
| manager, laboratory | `GET /farms/:id/results`, `/farms/:id/residue-tests`, `/farms/:id/pickups` | Lists them in pages. |
| manager, laboratory | `GET /reports/liters` | Adds up the liters under each standing. |
| manager, laboratory | `GET /reports/stopped-pickups` | Lists the pickups that shouldn't have been made. |
| manager, laboratory | `GET /reports/spoiled-loads` | Lists the loads that had held milk in them. |
| anyone | `GET /healthz` | Says that the server is running. |

### Setting up a dairy
- An account has a `name`, and a `role` of driver, laboratory, manager or admin. Account 1's token is ADMIN_TOKEN, so a request to replace or end it gets 409.
- A farm has a `supplier_number`, a `name` and a `joined_on`. A new or changed number gets 400 unless it has 1 to 100 capital letters, digits or `-/._`, though a farm may keep any that's already stored. A docket and a sample's reference have that form too.
- A policy applies from its first day until the next one's.
- A dry period has a `last_day`, which is left out while it isn't known. It gets 409, naming the earliest day, if it would cover a pickup on a day that isn't dry already. A canceled pickup doesn't count.
- A route has a `name`, its `weekdays` (1 is Monday) and its `farm_ids` in driving order.

### Results and residue tests
A result has a `reference`, which names its sample, and a `farm_id`, `sampled_on`, `cells` and `bacteria`. A residue test has `is_positive` in place of both counts. It follows the same rules, but its references are separate.

A correction sends all of those again with a higher `revision` (the first is 1), and may set `is_withdrawn`. Any two revisions, including withdrawals, may name different farms only if the higher has `changes_farm` true. Otherwise the second to arrive gets 409, naming the other's farm and revision.

Any revision may give `reported_at`, a time like a pickup's `collected_at`. Replies show it beside `received_at`, which is its default.

### Pickups
A pickup has a `farm_id`, `collected_at` and `liters`, and perhaps `load`, which is its docket. Replies add `standing_at_the_time` and `held_at_the_time`. A repeat that changes, adds or drops the docket gets 409.

A manager's correction gives `liters`, `load` or both, and its reply is the pickup. A field that's left out stays as it is, a null `load` removes the docket, and any other field gets 400. A corrected pickup is still known by the values that it had before, so a repeat with those gets it as it now is.

A manager cancels a pickup that was entered wrongly, and correcting it then gets 404. Any driver's pickup with the same farm and time, and any liters that it has had, gets 409. So to undo a wrong cancellation, or to put a pickup under another driver, record it with a time one second later.

### Lists, histories and reports
A collection list has the farms to `visit` and those to `skip`, each with its `standing`, `is_dry` and `is_held`.

A history has the farm's `periods`, each with its cause, where it stands `today`, and its `holds`. A hold has a `first_day`, a `last_day` (null while it lasts) and the `reference` of the positive that began it, or the first of them in ASCII order.

Each report takes the dates `from` and `to`, and may take a `farm_id`.
- **Liters** are given under each standing, in all and by farm.
- **Stopped pickups** are those during a suspension, or of held milk. Those that only late results or tests would have stopped are `found_late`, going by `reported_at`. The rest are `already_suspended` if they were recorded under a suspension or a hold, and otherwise `found_otherwise`, as after a backdated policy.
- **Spoiled loads** are the `loads` with a pickup of held milk on those days, in the order of their first pickups, and their total `liters`. Each has its `load`, all of its `pickups` from any farm or day, their `liters`, and `held_farm_ids`.

## How large a dairy fits
A request has 30 s, and then gets 504. slow/large_dairy.sh measured these times in several runs, on four cores that were shared with Postgres and whose speed varied. They're for 4,000 farms with a sample and a residue test every second day for five years.

| Request | One farm has ever had a positive | Every farm has, and one record in 25 is corrected |
|-|-|-|
| The day's list | 12 to 24 s | 19 to 30 s, or 504 |
| One route's list, of 25 farms | 0.1 to 0.3 s | 0.2 to 0.3 s |
| A day's liters | 12 to 21 s | 12 to 16 s |
| A day's stopped pickups | 14 to 21 s | 23 to 27 s |
| A day's spoiled loads | 0.4 to 1.1 s | 9 to 10 s |

**The heavier dairy, where every farm has had a positive, is already at the limit.** In one run on four idle cores, its list took 27.6 s, and the script's last list got 504. The first dairy's list and reports took 22 s at most in that run.

The time grows with the number of results, and with the residue tests of farms that have ever had a positive. So on that machine, the first dairy would no longer fit at roughly 5,000 to 8,000 farms, or at 4,000 after six to ten years. Once a dairy doesn't fit, ask for each route's list, and for each farm's report by its `farm_id`. Fewer days won't help, since a farm's whole history is read for any day. These times rely on Postgres having vacuumed the tables, so run `vacuum analyze` after loading old records.

The report of stopped pickups also takes about a second for every 6,000 that it lists, with weekly samples, since it replays their farms' histories. It may fail if one farm takes over 3 s, as one with decades of daily samples can, so then ask for fewer days.

A server runs four reports or whole-dairy lists at a time, so that they can't hold up other requests. The rest wait, and get 503 after 25 s.

## What's proved, and what's only tested
The proofs start from the records that the database returns, whatever those are, and end at the values that a reply is made from. They're about requests that succeed, so they don't rule out a wrong refusal, a panic or a timeout.

They judge the records as those are now. So they don't stop a corrected result, or a backdated policy, joining date or dry period, from erasing a suspension.

**A farm's standing.** It's proved that each day's standing follows the policy, as it's set out above and in NOTES.md. That includes which samples are in each average, and that nothing is rounded. These are proved too, counting only supplying days:
- No warning lasts longer than its `warning_days`, and no farm is suspended before it has had them all.
- A suspended farm returns on the day that it completes the required run, and on no other.
- A standing only improves on a day with samples that all passed, and no supplying farm stays in good standing past the allowed gap.
- A farm stands where it would if its dry days had never been.
- Another sample on a day that already has one never brings that day's averages back within a limit, or improves that day's standing.
- While the policy stays the same, a farm that sends no samples for over `max_gap_days` plus `warning_days` is suspended. So is one whose samples all fail on cells, or all on bacteria, for that long plus that average's window. One that fails on each in turn can stay in good standing.
- While the policy stays the same, a farm that passes on its first day, never fails a sample and never exceeds the gap is never even warned.

A farm's new cause is true of the day on which it's given. The rule for choosing it is proved. That the rule is told which average is too high, and that a history shows the cause it chose, is only tested.

**A farm's holds.** It's proved that they cover just the days that the rule above gives, going by the highest revision of each test. So a positive holds its farm until a later day has a negative, and no farm is held without a positive of its own that counts. It's also proved that milk after such a positive is held, if the only negatives since are of its own day and were reported after it was collected.

**Order of arrival.** It's proved that a farm's standings, periods, causes and holds are the same in whatever order its results and tests arrived, and whenever they were reported. That relies on the database storing each revision once.

**Histories, lists and reports.** It's proved that:
- A day is judged by its own policy, by the dry periods, and by the highest revision of each sample that's dated to it.
- A history's periods cover each day once, under the same standing that lists and reports use.
- A route's list visits just its farms that have joined, and aren't suspended, held or dry. It has each of the route's farms once, with that day's standing and whether it's held.
- The reports of liters and of stopped pickups go through each farm that was found, and put each pickup that was found under its day's standing. The liters add up, in all and for each farm, and the stopped pickups are just those under a suspension or of held milk.
- A stopped pickup is `found_late` just if its farm would be neither suspended nor held that day without the results and tests that were reported after it.
- The report of spoiled loads starts from just the pickups of held milk. The pickups that it then finds are each listed in the right load, and their liters count once. Finding every pickup that shared a load, and no others, is only tested.

**A pickup's correction.** It's proved that the reply has the liters and docket that were asked for, and is otherwise the pickup that was found. That this is what's saved, and that no other record changes, is only tested.

**Checked at run time.** At each write, the database checks that no sample, residue test or pickup that counts comes before its farm joined, that none is stored twice, that a new revision breaks no rule on `changes_farm`, that nobody stores a canceled pickup again with any liters that it has had, and that the first policy stays. The server checks that policies are in order as it loads them.

**Only tested.** Besides the tests' examples, src/model.tests compares the whole server with a plain model.
- All of the SQL is only tested, and so is putting what it returns into a farm's records. That covers finding the right policies, dry periods, results, residue tests, pickups, farms and routes. It includes finding the corrections that moved a sample away, and skipping the residue tests of a farm that has never had a positive.
- Tests check a pickup's Irish day, its `standing_at_the_time` and its `held_at_the_time`, and what a result's `reported_at` may be and defaults to.
- Tests check that a dry period can't newly cover a pickup.
- Tests check that a list or a report is for the dates that were asked for, that a list keeps its route's order, and that the whole dairy's has every route that runs that day.
- Tests check that lists and reports find a corrected pickup once, with its latest liters and docket, and that correcting it changes no standing or hold.
- Tests check that residue tests change no standing. The records that a standing is worked out from don't have them.
- Tests check that a history shows the farm's holds in order, each in one piece and with the right `reference`. They also check a load's `held_farm_ids`, and the order of loads and their pickups.
- The roles are only tested, as is the rule that no reply tells a driver a farm's counts or residue tests. So are reading and writing JSON, retries, races and heavy load.

To check all of this, run `stet prove --thorough` and then `stet test --thorough --scripts`. NOTES.md has the rules that must always hold, and the smaller ones. AGENTS.md says where things are in the code.
