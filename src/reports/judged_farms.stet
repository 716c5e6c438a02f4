// Gives each pickup in a report the standing that its farm's history now has for that day.
import server/db { Tx }
import ../farms { Farm }
import ../histories
import ../pickups { Pickup }
import ../quality/history { FarmRecords }
import ../quality/standing { Standing }
import ./scopes { Scope, farms_in, load_pickups }

pub data JudgedPickup { pickup: Pickup, standing: Standing }
pub data JudgedFarm { records: FarmRecords, pickups: List<JudgedPickup> }

pub fn judge_pickups(edit tx: Tx, farm: Farm, scope: Scope) -> JudgedFarm {
  claim if succeeds {
    any load_pickups(_, of, within_scope) returned found {
      of == farm and within_scope == scope and result.pickups.map(each => each.pickup) == found
    }
  }

  // Each has the standing that all of its farm's results now give for its day.
  claim if succeeds {
    any histories.load_records(_, of) returned records {
      of == farm
        and identical(result.records, records)
        and result.pickups.all(each => each.standing == records.standing_on(each.pickup.day))
    }
  }

  found = load_pickups(edit tx, farm, scope)
  records = histories.load_records(edit tx, farm)
  standings = records.standings_on(found.map(pickup => pickup.day))
  judged =
    List.filled_by(found.size, at => JudgedPickup { pickup: found[at], standing: standings[at] })
  JudgedFarm { records, pickups: judged }
}

// Every pickup that has been judged so far.
pub spec fn all_judged() -> [JudgedPickup] {
  judge_pickups.calls.flat_map(call => call.result?.pickups else [])
}

// The farms in the scope have been listed, and this is the next that hasn't been judged.
pub spec fn is_next_farm(farm: Farm, scope: Scope) -> Bool {
  last farms_in(_, asked) returned listed
    and asked == scope
    and listed.get(judge_pickups.calls.size) == farm
}

pub spec fn has_judged_every_farm() -> Bool {
  last farms_in returned listed and judge_pickups.calls.size == listed.size
}
