// Reports on past pickups, each judged by its farm's history as that's known now.
import error
import json { Json }
import sql
import server/db { Tx }
import server/http
import server/verbs { Verbs }
import ./access { Pickups, QualityStaff }
import ./farms { Farm }
import ./histories
import ./inputs { DairyDate }
import ./pickups { Pickup }
import ./quality/standing { Standing }
import ./quality/totals { Load, Totals }

pub fn add_routes(edit router: http.Router<Text>) {
  router.query("GET /reports/liters", report_liters)
  router.query("GET /reports/stopped-pickups", report_stopped_pickups)
}

// Both days are included.
data Scope is http.Query { from: DairyDate, to: DairyDate, farm_id: Int? = none }

fn Scope.pickups(self) -> sql.Rows<Pickups> {
  access.pickups().where("day between {@from} and {@to}")
}

// The farm that was asked for, or else all that have a pickup on those days.
fn farms_in(edit tx: Tx, scope: Scope) -> List<Farm> {
  if scope.to < scope.from {
    fail error.bad_request("A report can't end before it starts.")
  }

  if scope.farm_id is some(id) { return [farms.find(edit tx, id)] }

  tx.all<Farm>("""
    select * from {access.farms()}
    where exists (select 1 from {scope.pickups()} where pickup.farm_id = farm.id) order by id
    """)
}

data JudgedPickup { pickup: Pickup, standing: Standing }

fn load_pickups(edit tx: Tx, farm: Farm, scope: Scope) -> List<Pickup> {
  tx.all<Pickup>("select * from {scope.pickups()} where farm_id = {farm.id} order by collected_at")
}

fn judge_pickups(edit tx: Tx, farm: Farm, scope: Scope) -> List<JudgedPickup> {
  claim if succeeds {
    any load_pickups(_, of, within_scope) returned found {
      of == farm and within_scope == scope and result.map(each => each.pickup) == found
    }
  }

  // Each has the standing that all of its farm's results now give for its day.
  claim if succeeds {
    any histories.load_records(_, of) returned records {
      of == farm and result.all(each => each.standing == records.standing_on(each.pickup.day))
    }
  }

  found = load_pickups(edit tx, farm, scope)
  standings = histories.load_records(edit tx, farm).standings_on(found.map(pickup => pickup.day))
  List.filled_by(found.size, at => JudgedPickup { pickup: found[at], standing: standings[at] })
}

// Every pickup that has been judged so far.
spec fn all_judged() -> [JudgedPickup] { judge_pickups.calls.flat_map(call => call.result else []) }

// The farms in the scope have been listed, and this is the next that hasn't been judged.
spec fn is_next_farm(farm: Farm, scope: Scope) -> Bool {
  last farms_in(_, asked) returned listed
    and asked == scope
    and listed.get(judge_pickups.calls.size) == farm
}

spec fn has_judged_every_farm() -> Bool {
  last farms_in returned listed and judge_pickups.calls.size == listed.size
}

spec fn liters_under(standing: Standing, judged: [JudgedPickup]) -> Int {
  judged.filter(each => each.standing == standing).sum(each => each.pickup.liters)
}

data FarmLiters is Json { farm: Farm, liters: Totals }
data LitersReport is Json { liters: Totals, farms: List<FarmLiters> }

fn report_liters(_: QualityStaff, edit tx: Tx, scope: Scope) -> LitersReport {
  claim before judge_pickups(_, farm, asked) { asked == scope and is_next_farm(farm, scope) }
  claim if succeeds { has_judged_every_farm() }

  // Every liter is under its own standing, and no other.
  claim if succeeds {
    result.liters.good == liters_under(:good, all_judged())
      and result.liters.warning == liters_under(:warning, all_judged())
      and result.liters.suspended == liters_under(:suspended, all_judged())
      and result.liters.total == all_judged().sum(each => each.pickup.liters)
  }

  var all_loads = List<Load>(), by_farm = List<FarmLiters>()
  listed = farms_in(edit tx, scope)
  for at, farm in listed {
    invariant judge_pickups.calls.size == at
    invariant all_loads == all_judged()
      .map(judged => Load { liters: judged.pickup.liters, standing: judged.standing })

    loads = judge_pickups(edit tx, farm, scope)
      .map(judged => Load { liters: judged.pickup.liters, standing: judged.standing })
    by_farm.push(FarmLiters { farm, liters: Totals.of(loads) })
    all_loads.append(loads)
  }

  LitersReport { liters: Totals.of(all_loads), farms: by_farm }
}

// Pickups on days when their farm is now known to have been suspended.
data StoppedPickups is Json {
  found_late: List<Pickup>,         // A late result would have stopped these.
  already_suspended: List<Pickup>,  // The suspension was known when the tanker called.
}

fn StoppedPickups.add(edit self, judged: [JudgedPickup]) {
  spec stopped = judged.filter(each => each.standing == :suspended).map(each => each.pickup)
  claim @found_late
    == old @found_late + stopped.filter(pickup => pickup.standing_at_the_time != :suspended)
  claim @already_suspended
    == old @already_suspended + stopped.filter(pickup => pickup.standing_at_the_time == :suspended)

  // No milk from a suspended farm goes unreported.
  claim every each in judged {
    if each.standing == :suspended {
      @found_late.has(each.pickup) or @already_suspended.has(each.pickup)
    }
  }

  suspended = judged.filter(each => each.standing == :suspended).map(each => each.pickup)
  @found_late.append(suspended.filter(pickup => pickup.standing_at_the_time != :suspended))
  @already_suspended.append(suspended.filter(pickup => pickup.standing_at_the_time == :suspended))
}

fn report_stopped_pickups(_: QualityStaff, edit tx: Tx, scope: Scope) -> StoppedPickups {
  claim before judge_pickups(_, farm, asked) { asked == scope and is_next_farm(farm, scope) }
  claim if succeeds { has_judged_every_farm() }

  // It has every farm's pickups during a suspension, each once, and no others.
  claim if succeeds { result.lists_those_stopped(all_judged()) }

  var report = StoppedPickups { found_late: [], already_suspended: [] }
  listed = farms_in(edit tx, scope)
  for at, farm in listed {
    invariant judge_pickups.calls.size == at
    invariant report.lists_those_stopped(all_judged())

    report.add(judge_pickups(edit tx, farm, scope))
  }

  report
}

spec fn StoppedPickups.lists_those_stopped(self, judged: [JudgedPickup]) -> Bool {
  stopped = judged.filter(each => each.standing == :suspended).map(each => each.pickup)
  @found_late == stopped.filter(pickup => pickup.standing_at_the_time != :suspended)
    and @already_suspended == stopped.filter(pickup => pickup.standing_at_the_time == :suspended)
}
