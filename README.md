# Which Farms the Tanker Visits

An HTTP service on Postgres for a dairy. It derives each farm's periods of good standing, warning and suspension from its milk tests, and applies them to each day's tanker routes.

It stores no history, but works each one out again whenever it's needed. So a late result or a correction shows at once in every list and report.

## Running it
`stet build` writes the program to tmp/main. It needs an empty database on Postgres 14 or later, and makes its own tables. It listens on 127.0.0.1:8080, unless HOST or PORT is set.

    export DATABASE_URL=postgres://dairy:secret@localhost/dairy
    export ADMIN_TOKEN=$(openssl rand -hex 16)
    tmp/main &

In this example, a farm fails its first sample, and a tanker calls after its warning has run out.

```sh
api() { curl -s -w '\n' -H "Authorization: Bearer $1" "127.0.0.1:8080$2" ${3:+--json "$3"}; }
hire() {
  id=$(api "$ADMIN_TOKEN" /accounts "{\"name\": \"$1\", \"role\": \"$2\"}" | tr -dc 0-9)
  api "$ADMIN_TOKEN" "/accounts/$id/token" '{}' | cut -d '"' -f 4
}
manager=$(hire Aoife manager); lab=$(hire Niamh laboratory); driver=$(hire Pat driver)

api $manager /farms '{"supplier_number": "1042", "name": "Ardmore", "joined_on": "2026-03-01"}'
api $manager /routes '{"name": "Coast", "weekdays": [1, 3, 5], "farm_ids": [1]}'
api $driver /pickups '{"farm_id": 1, "collected_at": "2026-04-01T07:30:00+01:00", "liters": 2400}'
api $lab /results '{"reference": "A1", "farm_id": 1, "sampled_on": "2026-03-01", "cells": 650000, "bacteria": 20000}'

api $manager /farms/1/history                                     # Suspended from March 31.
api $driver /collection-lists/2026-04-03                          # Ardmore is skipped.
api $manager '/reports/stopped-pickups?from=2026-03-01&to=2026-04-30'
api $manager '/reports/liters?from=2026-03-01&to=2026-04-30'      # 2,400 under "suspended".
```

## The policy
A sample passes if its somatic cells and its bacteria, per milliliter, are both within their limits. Days are *supplying days*: a dry period stops all of a farm's clocks.

- **Warning** starts on the day of a sample that leaves either rolling average over its limit, or once the farm has gone more than `max_gap_days` without a sample. A new farm starts on warning. Its milk is still collected.
- **Good standing** starts with a passing sample that leaves both averages within their limits.
- **Suspension** starts when a warning has had its `warning_days`. It ends, with the cause `reinstated`, after `recovery_samples` passing samples in a row on different days. A failing sample, or a gap of over `max_gap_days`, starts that run again.

Until a manager sets another, the policy is this. `mean` may also be `arithmetic`.

    {"mean": "geometric", "cell_limit": 400000, "cell_window_days": 90,
     "bacteria_limit": 100000, "bacteria_window_days": 60,
     "warning_days": 30, "recovery_samples": 3, "max_gap_days": 31}

## Routes
Bodies are JSON, and callers send a bearer token. A paged list takes `limit`, and the last page's `next` as `after`.

| Who | Route | Notes |
|-|-|-|
| admin | `POST /accounts` | `name`, and a `role` of driver, laboratory, manager or admin |
| admin | `POST`, `DELETE /accounts/:id/token` | Replaces or ends the account's token |
| manager | `POST /farms`, `PUT /farms/:id` | `supplier_number`, `name`, `joined_on` |
| manager | `PUT`, `DELETE /policies/:first_day` | A policy, which applies until the next one |
| manager | `PUT`, `DELETE /farms/:id/dry-periods/:first_day` | `last_day`, left out while it isn't known |
| manager | `POST /routes`, and `PUT`, `DELETE /routes/:id` | `name`, `weekdays` (1 is Monday), `farm_ids` in driving order |
| manager | `DELETE /pickups/:id` | Cancels one that was entered wrongly |
| laboratory | `POST /results` | `reference`, `farm_id`, `sampled_on`, `cells`, `bacteria`. A correction sends them all again with a higher `revision` (the first is 1), and may set `is_withdrawn` |
| driver | `POST /pickups` | `farm_id`, `collected_at`, `liters` |
| any role | `GET /collection-lists/:day`, `/routes/:id/collection-lists/:day` | The farms to `visit` and to `skip`, on every route or on one |
| any role | `GET /farms`, `/routes` | Paged |
| any role | `GET /policies`, `/farms/:id/dry-periods` | |
| manager, laboratory | `GET /farms/:id/history` | The `periods`, each with its cause, and where the farm stands `today` |
| manager, laboratory | `GET /farms/:id/results`, `/farms/:id/pickups` | Paged |
| manager, laboratory | `GET /reports/liters?from=&to=` | Liters under each standing, in all and by farm |
| manager, laboratory | `GET /reports/stopped-pickups?from=&to=` | Pickups during a suspension. Those that a late result would have stopped are `found_late`, and the rest `already_suspended` |
| anyone | `GET /healthz` | |

Both reports also take a `farm_id`. With five years of weekly samples, a whole dairy's list or report takes about a second for every thousand farms, and one route's list about 50 ms.

## What's proved, and what's only tested
These are proved of the functions that decide them, for any records that they're given:
- A suspended farm returns on the day that it completes the required run, and on no other.
- A standing only improves on a day with samples that all passed, and no supplying farm stays in good standing past the allowed gap.
- A dry day changes neither a standing, nor how far a warning, a run or a gap has got.
- The results that count are each sample's highest revision, and they're the same in any order of arrival. That relies on the database's unique key on a reference and a revision.
- An average is compared with its limit exactly.
- A list visits just the stops that are in good standing or on warning, and aren't dry.
- The liters under the three standings add up to those of the pickups, each under its own, and every pickup under a suspension is in the report of stopped pickups.

The rest is only tested: which samples are in a rolling average, when a warning starts and runs out (both against a plain model), putting records on their dates, joining days into periods, finding a stop's or a pickup's standing, all of the SQL, the roles, and retries and races. The database checks at each write that no sample or pickup comes before its farm joined.

The rules are in src/quality/, and the routes beside it. NOTES.md has the open questions and the smaller rules.
