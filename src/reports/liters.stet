// The report of the liters that were collected under each standing.
import json { Json }
import server/db { Tx }
import server/http
import server/verbs { Verbs }
import ../access { QualityStaff }
import ../farms { Farm }
import ../long_reads
import ../quality/standing { Standing }
import ../quality/totals { Amount, Totals }
import ./judged_farms {
  JudgedPickup, all_judged, has_judged_every_farm, is_next_farm, judge_pickups,
}
import ./scopes { Scope, farms_in }

pub fn add_routes(edit router: http.Router<Text>) {
  router.read("GET /reports/liters", show_liters)
}

fn show_liters(_: QualityStaff, scope: Scope) -> LitersReport {
  long_reads.in_turn(() => db.snapshot(tx => report_liters(edit tx, scope)))
}

spec fn liters_under(standing: Standing, judged: [JudgedPickup]) -> Int {
  judged.filter(each => each.standing == standing).sum(each => each.pickup.liters)
}

spec fn adds_up(liters: Totals, judged: [JudgedPickup]) -> Bool {
  liters.good == liters_under(:good, judged)
    and liters.warning == liters_under(:warning, judged)
    and liters.suspended == liters_under(:suspended, judged)
    and liters.total == judged.sum(each => each.pickup.liters)
}

fn amounts_of(pickups: [JudgedPickup]) -> List<Amount> {
  pickups.map(each => Amount { liters: each.pickup.liters, standing: each.standing })
}

fn totals_of(pickups: [JudgedPickup]) -> Totals {
  claim adds_up(result, pickups)

  amounts = amounts_of(pickups)

  // Under each standing, the amounts have the same liters as the pickups that they came from.
  proof amounts_add_up(pickups)
  prove amounts.filter(amount => amount.standing == :good).sum(amount => amount.liters)
    == liters_under(:good, pickups)
  prove amounts.filter(amount => amount.standing == :warning).sum(amount => amount.liters)
    == liters_under(:warning, pickups)
  prove amounts.filter(amount => amount.standing == :suspended).sum(amount => amount.liters)
    == liters_under(:suspended, pickups)
  Totals.of(amounts)
}

proof fn amounts_add_up(judged: [JudgedPickup]) {
  spec amounts = judged.map(each => Amount { liters: each.pickup.liters, standing: each.standing })
  claim every standing: Standing {
    amounts.filter(amount => amount.standing == standing).sum(amount => amount.liters)
      == liters_under(standing, judged)
  }

  if judged.size > 0 { amounts_add_up(judged[..judged.size - 1]) }
}

data FarmLiters is Json { farm: Farm, liters: Totals }
data LitersReport is Json { liters: Totals, farms: List<FarmLiters> }

spec fn are_lines_of_those_judged(lines: [FarmLiters]) -> Bool {
  lines.size == judge_pickups.calls.size and every i in 0..lines.size {
    judge_pickups.calls[i].result is some(farm) and adds_up(lines[i].liters, farm.pickups)
  }
}

fn report_liters(edit tx: Tx, scope: Scope) -> LitersReport {
  claim before judge_pickups(_, farm, asked) { asked == scope and is_next_farm(farm, scope) }
  claim if succeeds { has_judged_every_farm() }

  // Every liter is under its own standing, and no other.
  claim if succeeds { adds_up(result.liters, all_judged()) }

  // Each farm's line has its own liters.
  claim if succeeds {
    last farms_in returned found and result.farms.map(line => line.farm) == found
  }

  claim if succeeds { are_lines_of_those_judged(result.farms) }

  var all_amounts = List<Amount>(), by_farm = List<FarmLiters>()
  listed = farms_in(edit tx, scope)
  for at, farm in listed {
    invariant judge_pickups.calls.size == at
    invariant by_farm.map(line => line.farm) == listed[..at]
    invariant are_lines_of_those_judged(by_farm)
    invariant all_amounts
      == all_judged().map(each => Amount { liters: each.pickup.liters, standing: each.standing })

    judged = judge_pickups(edit tx, farm, scope)
    by_farm.push(FarmLiters { farm, liters: totals_of(judged.pickups) })
    all_amounts.append(amounts_of(judged.pickups))
  }

  proof amounts_add_up(all_judged())
  prove all_amounts.filter(amount => amount.standing == :suspended).sum(amount => amount.liters)
    == liters_under(:suspended, all_judged())
  prove all_amounts.filter(amount => amount.standing == :warning).sum(amount => amount.liters)
    == liters_under(:warning, all_judged())
  prove all_amounts.filter(amount => amount.standing == :good).sum(amount => amount.liters)
    == liters_under(:good, all_judged())
  prove all_amounts.sum(amount => amount.liters) == all_judged().sum(each => each.pickup.liters)
  LitersReport { liters: Totals.of(all_amounts), farms: by_farm }
}
