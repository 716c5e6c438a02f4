// Managers plan the tankers' routes: which farms each one passes, and on which days of the week.
import error
import json { Json }
import sql { Row }
import server/db { Page, Tx }
import server/http { Created, SignedIn }
import server/row_ids { Id }
import server/verbs { Verbs }
import ./access { Manager, TankerRoutes }
import ./inputs { Name, Paging }

pub fn add_routes(edit router: http.Router<Text>) {
  router.read("GET /routes", list_routes)
  router.change("POST /routes", add_route)
  router.change("PUT /routes/:id", change_route)
  router.change("DELETE /routes/:id", remove_route)
}

type Weekday = Int where 1 <= it <= 7  // 1 is Monday.

pub data TankerRoute is Json, Row {
  id: Id<TankerRoutes>,
  name: Text,
  weekdays: List<Int>,
  farm_ids: List<Int>,  // In driving order.
}

data Plan is Json { name: Name, weekdays: Set<Weekday>, farm_ids: List<Int> }

fn list_routes(_: SignedIn<Text>, paging: Paging) -> Page<TankerRoute> {
  db.page<TankerRoute>(access.tanker_routes(), "id", paging.page())
}

fn add_route(manager: Manager, edit tx: Tx, plan: Plan) -> Created<TankerRoute> {
  check_farms(edit tx, plan.farm_ids)
  added = tx.execute_one<TankerRoute>("""
    insert into {access.writable_tanker_routes(manager)} (name, weekdays, farm_ids)
    values ({plan.name}, {plan.weekdays}::int8[], {plan.farm_ids}::int8[])
    on conflict (name) do nothing returning *
    """)
  Created(added else fail error.conflict("Another route has that name."))
}

fn change_route(manager: Manager, edit tx: Tx, id: Int, plan: Plan) -> TankerRoute {
  check_farms(edit tx, plan.farm_ids)
  error.found(tx.execute_one<TankerRoute>("""
    update {access.writable_tanker_routes(manager)}
    set name = {plan.name}, weekdays = {plan.weekdays}::int8[], farm_ids = {plan.farm_ids}::int8[]
    where id = {id} returning *
    """))
}

fn remove_route(manager: Manager, edit tx: Tx, id: Int) {
  tx.must_change("delete from {access.writable_tanker_routes(manager)} where id = {id}")
}

fn check_farms(edit tx: Tx, farm_ids: [Int]) {
  found = tx.one<Int>("select count(*) from {access.farms()} where id = any({farm_ids})")
  if found != farm_ids.size {
    fail error.bad_request("Each stop has to be a farm that exists, and none may come twice.")
  }
}
