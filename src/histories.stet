// Reads what has been entered about a farm, and reports the history that follows from it. No
// history is stored, so none can be left stale by a late result.
import json { Json }
import time { Date }
import server/db { Tx }
import server/http
import server/verbs { Verbs }
import ./access { QualityStaff }
import ./dry_periods
import ./farms { Farm }
import ./irish_time
import ./policies
import ./quality/history { FarmRecords, Period }
import ./quality/holds { Hold }
import ./quality/standing { Status }
import ./residue_tests
import ./results

pub fn add_routes(edit router: http.Router<Text>) {
  router.query("GET /farms/:id/history", show_history)
}

pub fn load_records(edit tx: Tx, farm: Farm) -> FarmRecords {
  farm_id = farm.id.value
  FarmRecords {
    farm_id,
    joined_on: farm.joined_on,
    // allow(slow-guard): The proofs need these in order, and only SQL sorts them. There are few.
    policies: policies.load(edit tx),
    dry_periods: dry_periods.load(edit tx, farm_id),
    collected_when_dry: days_collected_when_dry(edit tx, farm_id),
    lab_reports: results.load(edit tx, farm_id),
  }
}

fn days_collected_when_dry(edit tx: Tx, farm_id: Int) -> Set<Date> {
  Set.of(tx.all<Date>("""
    select day from {access.pickups()} join {access.dry_periods()} using (farm_id)
    where farm_id = {farm_id} and day between first_day and coalesce(last_day, 'infinity')
    """))
}

data History { today: Status?, periods: List<Period>, holds: List<Hold> }
History is Json { writes_null = true }

fn show_history(_: QualityStaff, edit tx: Tx, id: Int) -> History {
  farm = farms.find(edit tx, id)
  records = load_records(edit tx, farm)
  today = irish_time.today()
  History {
    today: records.status_on(today),
    periods: records.periods_through(today),
    holds: residue_tests.load_if_ever_positive(edit tx, farm).holds(),
  }
}
