// Finds the farms and pickups that a report was asked about.
import error
import sql
import server/db { Tx }
import server/http
import ../access { Pickups }
import ../farms { Farm }
import ../inputs { DairyDate }
import ../pickups { Pickup }

// Both days are included.
pub data Scope is http.Query { from: DairyDate, to: DairyDate, farm_id: Int? = none }

fn Scope.pickups(self) -> sql.Rows<Pickups> {
  access.pickups().where("day between {@from} and {@to}")
}

// The farm that was asked for, or else all that have a pickup on those days.
pub fn farms_in(edit tx: Tx, scope: Scope) -> List<Farm> {
  if scope.to < scope.from {
    fail error.bad_request("A report can't end before it starts.")
  }

  if scope.farm_id is some(id) { return [farms.find(edit tx, id)] }

  tx.all<Farm>("""
    select * from {access.farms()}
    where exists (select 1 from {scope.pickups()} where pickup.farm_id = farm.id) order by id
    """)
}

pub fn load_pickups(edit tx: Tx, farm: Farm, scope: Scope) -> List<Pickup> {
  tx.all<Pickup>("select * from {scope.pickups()} where farm_id = {farm.id} order by collected_at")
}
