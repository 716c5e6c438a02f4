// Managers keep the list of farms that supply the dairy.
import error
import json { Json }
import sql { Row }
import time { Date }
import server/db { Page, Tx }
import server/http { Created, SignedIn }
import server/row_ids { Id }
import server/verbs { Verbs }
import ./access { Farms, Manager }
import ./inputs { DairyDate, Name, Paging, Reference }

pub fn add_routes(edit router: http.Router<Text>) {
  router.read("GET /farms", list_farms)
  router.change("POST /farms", add_farm)
  router.change("PUT /farms/:id", change_farm)
}

pub data Farm is Json, Row { id: Id<Farms>, supplier_number: Text, name: Text, joined_on: Date }
data NewFarm is Json { supplier_number: Reference, name: Name, joined_on: DairyDate }

// A farm may keep a number that was stored before they had to be references.
data FarmDetails is Json { supplier_number: Name, name: Name, joined_on: DairyDate }

// Fails with 404 if there's no such farm.
pub fn find(edit tx: Tx, id: Int) -> Farm {
  tx.find<Farm>(access.farms(), id) else fail error.not_found("There's no such farm.")
}

fn list_farms(_: SignedIn<Text>, paging: Paging) -> Page<Farm> {
  db.page<Farm>(access.farms(), "id", paging.page())
}

fn add_farm(manager: Manager, edit tx: Tx, new: NewFarm) -> Created<Farm> {
  added = tx.execute_one<Farm>("""
    insert into {access.writable_farms(manager)} (supplier_number, name, joined_on)
    values ({new.supplier_number}, {new.name}, {new.joined_on})
    on conflict (supplier_number) do nothing returning *
    """)
  Created(added else fail error.conflict("Another farm has that supplier number."))
}

fn change_farm(
  manager: Manager,
  edit tx: Tx,
  id: Int,
  as_new_farm: http.Later<NewFarm>,
  new: FarmDetails,
) -> Farm {
  // A changed number has to be one that a new farm could have, and gets the same 400 if it isn't.
  if new.supplier_number != error.found(tx.find<Farm>(access.farms(), id)).supplier_number {
    _ = as_new_farm.read()
  }

  error.found(tx.execute_one<Farm>("""
    update {access.writable_farms(manager)}
    set supplier_number = {new.supplier_number}, name = {new.name}, joined_on = {new.joined_on}
    where id = {id} returning *
    """))
}
