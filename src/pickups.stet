// Drivers record the milk that they collect, and managers put their mistakes right.
import error
import json { Json }
import sql { Row }
import time { Date }
import server/db { Page, Tx }
import server/http { Created }
import server/row
import server/row_ids
import server/verbs { Verbs }
import ./access { Driver, Manager, QualityStaff }
import ./farms { Farm }
import ./histories
import ./inputs { DairyDate, Paging, Reference }
import ./irish_time
import ./quality/history { DayAsOf }
import ./quality/standing { Standing }
import ./residue_tests

pub fn add_routes(edit router: http.Router<Text>) {
  router.change("POST /pickups", record_pickup)
  router.change("PATCH /pickups/:id", correct_pickup)
  router.change("DELETE /pickups/:id", cancel_pickup)
  router.query("GET /farms/:id/pickups", list_pickups)
}

// How far ahead of the server's a tanker's clock may be.
const clock_drift = 5m

type Liters = Int where 1 <= it <= 1_000_000

pub data Pickup is Row {
  id: Int,
  farm_id: Int,
  collected_at: Moment,
  day: Date,
  liters: Liters,
  driver_id: Int,
  load: Text?,                     // Its docket number.
  standing_at_the_time: Standing,  // By the results that had been reported when the tanker called.
  held_at_the_time: Bool,          // By the residue tests that had been.
}

pub Pickup is Json { writes_null = true }
Pickup is row_ids.Searchable { skip load }

data NewPickup is Json {
  farm_id: Int,
  collected_at: Moment,
  liters: Liters,
  load: Reference? = none,
}

// The milk is in the tanker by now, so it's recorded even if the farm is suspended, held or dry. A
// pickup that's sent twice is stored once, and stays corrected or canceled if it has been.
fn record_pickup(driver: Driver, edit tx: Tx, new: NewPickup) -> Created<Pickup> {
  farm = farms.find(edit tx, new.farm_id)
  if new.collected_at > Clock.now() + clock_drift {
    fail error.bad_request("A pickup can't be in the future.")
  }

  Created(find_original(driver, edit tx, new) else add_pickup(driver, edit tx, farm, new))
}

// A stored pickup with the same farm and time as one that's sent. A tanker doesn't hear of a
// correction, so its retry is also compared with the values that the pickup had before each.
data Earlier is Row {
  pickup: Pickup,
  is_canceled: Bool,
  has_had_liters: Bool,
  has_had_liters_and_load: Bool,
}

// Returns the pickup that this repeats, or none if it's new. It fails if it's neither.
fn find_original(driver: Driver, edit tx: Tx, sent: NewPickup) -> Pickup? {
  NewPickup { farm_id, collected_at, liters, load } = sent

  // No pickup is stored from outside the dairy's years, and Postgres would refuse the year 0.
  day = try DairyDate.of(irish_time.date_of(collected_at))
  earlier = tx.all<Earlier>("""
    select *, canceled_at is not null as is_canceled,
      (liters = {liters} or exists (
        select 1 from {access.former_values()} former
        where former.pickup_id = pickup.id and former.liters = {liters})) as has_had_liters,
      ((liters = {liters} and load is not distinct from {load}) or exists (
        select 1 from {access.former_values()} former
        where former.pickup_id = pickup.id and former.liters = {liters}
          and former.load is not distinct from {load})) as has_had_liters_and_load
    from {access.pickups_to_record(driver)}
    where farm_id = {farm_id} and day = {day} and collected_at = {collected_at}
    """)

  // Neither the docket nor the driver is compared, so a retry can't bring liters back with another.
  if earlier.any(each => each.is_canceled and each.has_had_liters) {
    fail error.conflict("That pickup was canceled.")
  }

  counted = try earlier.first_where(each => not each.is_canceled)
  if counted.pickup.driver_id != driver.id or not counted.has_had_liters_and_load {
    fail error.conflict("That farm has a different pickup at that time.")
  }

  counted.pickup
}

fn add_pickup(driver: Driver, edit tx: Tx, farm: Farm, new: NewPickup) -> Pickup {
  NewPickup { farm_id, collected_at, liters, load } = new
  day = irish_time.date_of(collected_at)

  // The database has this rule too, but a farm has no standing to store before it joins.
  if day < farm.joined_on {
    fail error.conflict("A farm can't have a pickup from before it joined.")
  }

  (standing, is_held) = known_at(edit tx, farm, DayAsOf { date: day, moment: collected_at })

  // If another request has just stored this farm and time, `on conflict` has the transaction run
  // again, and `find_original` then sees that pickup.
  row.required(tx.execute_one<Pickup>("""
    insert into {access.pickups_to_record(driver)}
      (farm_id, collected_at, day, liters, driver_id, load, standing_at_the_time, held_at_the_time)
    values ({farm_id}, {collected_at}, {day}, {liters}, {driver.id}, {load}, {standing}, {is_held})
    on conflict (farm_id, collected_at) where canceled_at is null do nothing returning *
    """))
}

// The farm's standing and whether it was held, by what the laboratory had reported at that moment.
fn known_at(edit tx: Tx, farm: Farm, day: DayAsOf) -> (Standing, Bool) {
  records = histories.load_records(edit tx, farm).with_results_by(day.moment)
  status = records.status_on(day.date) else panic("the farm had joined")
  residues = residue_tests.load_if_ever_positive(edit tx, farm)
  (status.standing, residues.were_holds_known([day])[0])
}

// A field that's left out is none. A null `load` is some(none), which removes the docket.
data Correction { liters: Liters?, load: Reference?? }
Correction is Json { null_is_none = false }

fn Correction.applied_to(self, pickup: Pickup) -> Pickup {
  claim result.liters == (@liters else pickup.liters)
  claim if @load is some(load) { result.load == load } else { result.load == pickup.load }

  // It's still the same pickup.
  claim Pickup { ..result, liters: pickup.liters, load: pickup.load } == pickup

  var corrected = copy pickup
  if @liters is some(liters) { corrected.liters = liters }
  if @load is some(load) { corrected.load = load }
  corrected
}

fn correct_pickup(manager: Manager, edit tx: Tx, id: Int, correction: Correction) -> Pickup {
  claim if succeeds {
    last Tx.find_for_update<Pickup> returned some(found) and result == correction.applied_to(found)
  }

  rows = access.pickups_to_change(manager)
  pickup = error.found(tx.find_for_update<Pickup>(rows, id))
  corrected = correction.applied_to(pickup)
  if corrected == pickup { return pickup }

  tx.execute("""
    insert into {access.writable_former_values(manager)}
      (pickup_id, farm_id, collected_at, liters, load)
    values ({id}, {pickup.farm_id}, {pickup.collected_at}, {pickup.liters}, {pickup.load})
    """)
  tx.save(rows, pickup, corrected)
  corrected
}

// For a pickup that was entered wrongly. A driver can then record the right one.
fn cancel_pickup(manager: Manager, edit tx: Tx, id: Int) {
  tx.must_change(
    "update {access.pickups_to_change(manager)} set canceled_at = now() where id = {id}"
  )
}

fn list_pickups(_: QualityStaff, edit tx: Tx, id: Int, paging: Paging) -> Page<Pickup> {
  farm = farms.find(edit tx, id)
  tx.page<Pickup>(access.pickups().where("farm_id = {farm.id}"), "day, id", paging.page())
}
