// Managers record when a farm supplies nothing, as most spring-calving herds do in the winter.
import error
import json { Json }
import time { Date }
import server/db { Tx }
import server/http { SignedIn }
import server/verbs { Verbs }
import ./access { Manager }
import ./farms
import ./inputs { DairyDate }
import ./quality/history { DryPeriod }

pub fn add_routes(edit router: http.Router<Text>) {
  router.query("GET /farms/:id/dry-periods", list_dry_periods)
  router.change("PUT /farms/:id/dry-periods/:first_day", set_dry_period)
  router.change("DELETE /farms/:id/dry-periods/:first_day", remove_dry_period)
}

pub fn load(edit tx: Tx, farm_id: Int) -> List<DryPeriod> {
  tx.all<DryPeriod>("""
    select first_day, last_day from {access.dry_periods()}
    where farm_id = {farm_id} order by first_day
    """)
}

fn list_dry_periods(_: SignedIn<Text>, edit tx: Tx, id: Int) -> List<DryPeriod> {
  farm = farms.find(edit tx, id)
  load(edit tx, farm.id.value)
}

data DryUntil is Json { last_day: DairyDate? = none }

fn set_dry_period(manager: Manager, edit tx: Tx, id: Int, first_day: DairyDate, until: DryUntil) {
  farm = farms.find(edit tx, id)
  if until.last_day is some(last_day) and last_day < first_day {
    fail error.bad_request("A dry period can't end before it starts.")
  }

  wanted = DryPeriod { first_day, last_day: until.last_day }
  if first_pickup_newly_covered(edit tx, farm.id.value, wanted) is some(day) {
    fail error.conflict("That farm wasn't dry on {in_digits(day)}, when it had a pickup.")
  }

  tx.execute("""
    insert into {access.writable_dry_periods(manager)} (farm_id, first_day, last_day)
    values ({farm.id}, {first_day}, {until.last_day})
    on conflict (farm_id, first_day) do update set last_day = excluded.last_day
    """)
}

// It leaves out days that are dry already, so that a period can always be ended or shortened.
fn first_pickup_newly_covered(edit tx: Tx, farm_id: Int, period: DryPeriod) -> Date? {
  tx.one<Date>("""
    select day from {access.pickups()}
    where farm_id = {farm_id}
      and day between {period.first_day} and coalesce({period.last_day}, date 'infinity')
      and not exists (select 1 from {access.dry_periods()}
        where dry_period.farm_id = pickup.farm_id
          and pickup.day between first_day and coalesce(last_day, 'infinity'))
    order by day limit 1
    """)
}

// An error's sentence can hold numbers, but not a Date or padded text.
fn in_digits(date: Date) -> error.Sentence {
  "{date.year}-{date.month / 10}{date.month % 10}-{date.day / 10}{date.day % 10}"
}

expect "{in_digits(Date { year: 2026, month: 12, day: 31 })}" == "2026-12-31"

fn remove_dry_period(manager: Manager, edit tx: Tx, id: Int, first_day: DairyDate) {
  tx.must_change("""
    delete from {access.writable_dry_periods(manager)}
    where farm_id = {id} and first_day = {first_day}
    """)
}
