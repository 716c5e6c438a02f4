// Applies the farms' standings to a day's routes.
import error
import json { Json }
import sql
import time { Date }
import server/db { Tx }
import server/http { SignedIn }
import server/verbs { Verbs }
import ./access
import ./farms
import ./histories
import ./inputs { DairyDate }
import ./quality/visits { Stop }
import ./tanker_routes { TankerRoute }

pub fn add_routes(edit router: http.Router<Text>) {
  router.query("GET /collection-lists/:day", show_day)
  router.query("GET /routes/:id/collection-lists/:day", show_route)
}

data CollectionList is Json { route_id: Int, name: Text, visit: List<Stop>, skip: List<Stop> }

fn show_day(_: SignedIn<Text>, edit tx: Tx, day: DairyDate) -> List<CollectionList> {
  routes = tx.all<TankerRoute>("select * from {running_on(day)} order by id")
  routes.map(route => collection_list(edit tx, route, day))
}

fn show_route(_: SignedIn<Text>, edit tx: Tx, id: Int, day: DairyDate) -> CollectionList {
  route = tx.find<TankerRoute>(running_on(day), id)
    else fail error.not_found("No such route runs on that day.")
  collection_list(edit tx, route, day)
}

fn running_on(day: Date) -> sql.Rows<access.TankerRoutes> {
  access.tanker_routes().where("{day.weekday()} = any(weekdays)")
}

fn collection_list(edit tx: Tx, route: TankerRoute, day: Date) -> CollectionList {
  (visit, skip) = visits.divide(route.farm_ids.map(farm_id => stop_at(edit tx, farm_id, day)))
  CollectionList { route_id: route.id.value, name: route.name, visit, skip }
}

fn stop_at(edit tx: Tx, farm_id: Int, day: Date) -> Stop {
  farm = farms.find(edit tx, farm_id)
  records = histories.load_records(edit tx, farm)
  Stop {
    farm_id,
    name: farm.name,
    standing: records.status_on(day)?.standing,
    is_dry: records.is_dry(day),
  }
}
