// Reports on past pickups, each judged by its farm's history as that's known now.
import error
import json { Json }
import sql
import server/db { Tx }
import server/http
import server/verbs { Verbs }
import ./access { Pickups, QualityStaff }
import ./farms { Farm }
import ./histories
import ./inputs { DairyDate }
import ./pickups { Pickup }
import ./quality/standing { Standing }
import ./quality/totals { Load, Totals }

pub fn add_routes(edit router: http.Router<Text>) {
  router.query("GET /reports/liters", report_liters)
  router.query("GET /reports/stopped-pickups", report_stopped_pickups)
}

// Both days are included.
data Scope is http.Query { from: DairyDate, to: DairyDate, farm_id: Int? = none }

fn Scope.pickups(self) -> sql.Rows<Pickups> {
  access.pickups().where("day between {@from} and {@to}")
}

// The farm that was asked for, or else all that have a pickup on those days.
fn farms_in(edit tx: Tx, scope: Scope) -> List<Farm> {
  if scope.to < scope.from {
    fail error.bad_request("A report can't end before it starts.")
  }

  if scope.farm_id is some(id) { return [farms.find(edit tx, id)] }

  tx.all<Farm>("""
    select * from {access.farms()}
    where exists (select 1 from {scope.pickups()} where pickup.farm_id = farm.id) order by id
    """)
}

data JudgedPickup { pickup: Pickup, standing: Standing }

fn judge_pickups(edit tx: Tx, farm: Farm, scope: Scope) -> List<JudgedPickup> {
  found = tx.all<Pickup>(
    "select * from {scope.pickups()} where farm_id = {farm.id} order by collected_at"
  )
  standings = histories.load_records(edit tx, farm).standings_on(found.map(pickup => pickup.day))
  List.filled_by(found.size, at => JudgedPickup { pickup: found[at], standing: standings[at] })
}

data FarmLiters is Json { farm: Farm, liters: Totals }
data LitersReport is Json { liters: Totals, farms: List<FarmLiters> }

fn report_liters(_: QualityStaff, edit tx: Tx, scope: Scope) -> LitersReport {
  var all_loads = List<Load>(), by_farm = List<FarmLiters>()
  for farm in farms_in(edit tx, scope) {
    loads = judge_pickups(edit tx, farm, scope)
      .map(judged => Load { liters: judged.pickup.liters, standing: judged.standing })
    by_farm.push(FarmLiters { farm, liters: Totals.of(loads) })
    all_loads.append(loads)
  }

  LitersReport { liters: Totals.of(all_loads), farms: by_farm }
}

// Pickups on days when their farm is now known to have been suspended.
data StoppedPickups is Json {
  found_late: List<Pickup>,         // A late result would have stopped these.
  already_suspended: List<Pickup>,  // The suspension was known when the tanker called.
}

fn StoppedPickups.add(edit self, judged: [JudgedPickup]) {
  spec stopped = judged.filter(each => each.standing == :suspended).map(each => each.pickup)
  claim @found_late
    == old @found_late + stopped.filter(pickup => pickup.standing_at_the_time != :suspended)
  claim @already_suspended
    == old @already_suspended + stopped.filter(pickup => pickup.standing_at_the_time == :suspended)

  // No milk from a suspended farm goes unreported.
  claim every each in judged {
    if each.standing == :suspended {
      @found_late.has(each.pickup) or @already_suspended.has(each.pickup)
    }
  }

  suspended = judged.filter(each => each.standing == :suspended).map(each => each.pickup)
  @found_late.append(suspended.filter(pickup => pickup.standing_at_the_time != :suspended))
  @already_suspended.append(suspended.filter(pickup => pickup.standing_at_the_time == :suspended))
}

fn report_stopped_pickups(_: QualityStaff, edit tx: Tx, scope: Scope) -> StoppedPickups {
  var report = StoppedPickups { found_late: [], already_suspended: [] }
  for farm in farms_in(edit tx, scope) { report.add(judge_pickups(edit tx, farm, scope)) }
  report
}
