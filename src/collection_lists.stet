// Applies the farms' standings and holds to a day's routes.
import error
import json { Json }
import sql
import time { Date }
import server/db { Tx }
import server/http { SignedIn }
import server/verbs { Verbs }
import ./access
import ./farms
import ./histories
import ./inputs { DairyDate }
import ./long_reads
import ./quality/holds
import ./quality/visits { Stop }
import ./residue_tests
import ./tanker_routes { TankerRoute }

pub fn add_routes(edit router: http.Router<Text>) {
  router.read("GET /collection-lists/:day", show_day)
  router.query("GET /routes/:id/collection-lists/:day", show_route)
}

data CollectionList is Json { route_id: Int, name: Text, visit: List<Stop>, skip: List<Stop> }

fn show_day(_: SignedIn<Text>, day: DairyDate) -> List<CollectionList> {
  long_reads.in_turn(() => db.snapshot(tx => every_list(edit tx, day)))
}

fn every_list(edit tx: Tx, day: Date) -> List<CollectionList> {
  routes = tx.all<TankerRoute>("select * from {running_on(day)} order by id")
  routes.map(route => collection_list(edit tx, route, day))
}

fn show_route(_: SignedIn<Text>, edit tx: Tx, id: Int, day: DairyDate) -> CollectionList {
  route = tx.find<TankerRoute>(running_on(day), id)
    else fail error.not_found("No such route runs on that day.")
  collection_list(edit tx, route, day)
}

fn running_on(day: Date) -> sql.Rows<access.TankerRoutes> {
  access.tanker_routes().where("{day.weekday()} = any(weekdays)")
}

fn collection_list(edit tx: Tx, route: TankerRoute, day: Date) -> CollectionList {
  // Each of the route's farms is on the list once.
  claim if succeeds {
    is_permutation((result.visit + result.skip).map(stop => stop.farm_id), route.farm_ids)
  }

  // Each has the standing, dryness and hold that its records give for that day.
  claim if succeeds {
    every stop in result.visit + result.skip { is_from_records(stop, day) }
  }

  // The tanker is never sent to a farm that is suspended, held or dry, and skips no other that has
  // joined.
  claim if succeeds {
    (every stop in result.visit { is_due(stop) })
      and (every stop in result.skip { not is_due(stop) })
  }

  stops = route.farm_ids.map(farm_id => stop_at(edit tx, farm_id, day))
  prove every stop in stops { is_from_records(stop, day) }
  (visit, skip) = visits.divide(stops)

  // Dividing the stops changes none of them.
  prove every stop in visit + skip { stops.has(stop) }
  CollectionList { route_id: route.id.value, name: route.name, visit, skip }
}

fn stop_at(edit tx: Tx, farm_id: Int, day: Date) -> Stop {
  claim if succeeds { result.farm_id == farm_id and is_from_records(result, day) }

  farm = farms.find(edit tx, farm_id)
  records = histories.load_records(edit tx, farm)
  Stop {
    farm_id,
    name: farm.name,
    standing: records.status_on(day)?.standing,
    is_dry: records.is_dry(day),
    is_held: holds.covers_day(residue_tests.load_if_ever_positive(edit tx, farm).holds(), day),
  }
}

spec fn is_due(stop: Stop) -> Bool {
  stop.standing is some(standing)
    and standing != :suspended
    and not stop.is_dry
    and not stop.is_held
}

// The farm's records and residue tests were loaded, and the stop has what they say of that day.
spec fn is_from_records(stop: Stop, day: Date) -> Bool {
  any farms.find(_, id) returned farm {
    any histories.load_records(_, loaded) returned records {
      any residue_tests.load_if_ever_positive(_, tested) returned residues {
        id == stop.farm_id
          and loaded == farm
          and tested == farm
          and (stop.standing is none) == (day < records.joined_on)
          and (if stop.standing is some(standing) { standing == records.standing_on(day) })
          and stop.is_dry == records.is_declared_dry(day)
          and stop.is_held == residues.is_day_held(day)
      }
    }
  }
}
