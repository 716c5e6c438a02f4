// The report of spoiled loads, which traces the milk that shared a tanker with a held farm's.
import json { Json }
import time { Date }
import server/db { Tx }
import server/http
import server/verbs { Verbs }
import ../access { QualityStaff }
import ../farms { Farm }
import ../long_reads
import ../pickups { Pickup }
import ../quality/holds { HeldMilk }
import ../residue_tests
import ./scopes { Scope, farms_in, load_pickups }

pub fn add_routes(edit router: http.Router<Text>) {
  router.read("GET /reports/spoiled-loads", show_spoiled_loads)
}

data SpoiledLoads is Json { liters: Int, loads: List<SpoiledLoad> }

data SpoiledLoad { load: Text?, pickups: List<Pickup>, liters: Int, held_farm_ids: List<Int> }
SpoiledLoad is Json { writes_null = true }

// Pickups with no docket make one load for each driver and day.
type LoadId = docket(Text) | round(driver_id: Int, day: Date)

fn load_of(pickup: Pickup) -> LoadId {
  if pickup.load is some(number) { :docket(number) } else { :round(pickup.driver_id, pickup.day) }
}

type HeldMilkByFarm = Map<Int, HeldMilk>

fn show_spoiled_loads(_: QualityStaff, scope: Scope) -> SpoiledLoads {
  long_reads.in_turn(() => db.snapshot(tx => report_spoiled_loads(edit tx, scope)))
}

fn report_spoiled_loads(edit tx: Tx, scope: Scope) -> SpoiledLoads {
  // It goes through the farms in turn, and then traces every held pickup that they have.
  claim before held_pickups(_, farm, asked) {
    asked == scope
      and last farms_in(_, of) returned found
      and of == scope
      and found.get(held_pickups.calls.size) == farm
  }

  claim if succeeds {
    last farms_in returned found and held_pickups.calls.size == found.size
  }

  claim if succeeds {
    last spoiled_by(_, traced) returned spoiled
      and result == spoiled
      and traced == held_pickups.calls.flat_map(call => call.result else [])
  }

  var held = List<Pickup>()
  listed = farms_in(edit tx, scope)
  for farm in listed {
    invariant held == held_pickups.calls.flat_map(call => call.result else [])

    held.append(held_pickups(edit tx, farm, scope))
  }

  spoiled_by(edit tx, held)
}

fn held_pickups(edit tx: Tx, farm: Farm, scope: Scope) -> List<Pickup> {
  claim if succeeds {
    last residue_tests.load_if_ever_positive(_, tested) returned residues
      and tested == farm
      and if last load_pickups(_, of, asked) returned found {
        of == farm
          and asked == scope
          and result
            == found.filter(pickup => residues.is_milk_held(pickup.day, pickup.collected_at))
      } else {
        result.size == 0 and every date: Date { not residues.is_day_held(date) }
      }
  }

  held_milk = residue_tests.load_if_ever_positive(edit tx, farm).held_milk()
  if held_milk.holds.is_empty() { return [] }
  load_pickups(edit tx, farm, scope)
    .filter(pickup => held_milk.covers_milk(pickup.day, pickup.collected_at))
}

fn spoiled_by(edit tx: Tx, held: [Pickup]) -> SpoiledLoads {
  claim if succeeds {
    any pickups_loaded_with(_, of) returned found { of == held and result.lists_once(found) }
  }

  found = pickups_loaded_with(edit tx, held)

  // A load may also have held milk from other farms or days than those that were asked about.
  var by_farm: HeldMilkByFarm = Map()
  for farm_id in Set.of(found.map(pickup => pickup.farm_id)) {
    farm = farms.find(edit tx, farm_id)
    by_farm[farm_id] = residue_tests.load_if_ever_positive(edit tx, farm).held_milk()
  }

  SpoiledLoads.of(found, by_farm)
}

// Every pickup that's in the same load as one of these. Each half of the union has its own index.
fn pickups_loaded_with(edit tx: Tx, held: [Pickup]) -> List<Pickup> {
  dockets = held.filter_map(pickup => pickup.load)
  others = held.filter(pickup => pickup.load is none)
  (driver_ids, days) = (others.map(pickup => pickup.driver_id), others.map(pickup => pickup.day))
  tx.all<Pickup>("""
    select * from {access.pickups()} where load in (select unnest({dockets}::text[]))
    union all
    select * from {access.pickups()} where load is null
      and (driver_id, day) in (select * from unnest({driver_ids}::bigint[], {days}::date[]))
    order by collected_at, id
    """)
}

// The loads come in the order of their first pickups.
fn SpoiledLoads.of(found: [Pickup], by_farm: HeldMilkByFarm) -> SpoiledLoads {
  claim result.lists_once(found)

  groups = found.group_by(load_of)
  prove every _, shared in groups { is_whole_load(shared, found) }

  prove every entry in groups.entry_list() { is_whole_load(entry.value, found) }
  loads = groups.map((_, shared) => SpoiledLoad.of(shared, by_farm))
  prove every load in loads { is_whole_load(load.pickups, found) }
  proof sum_by_groups(found, load_of, groups, pickup => pickup.liters)
  prove every i in 0..loads.size {
    loads[i].pickups == groups.entry_list()[i].value
      and loads[i].liters == groups.entry_list()[i].value.sum(pickup => pickup.liters)
  }

  prove loads.sum(load => load.liters)
    == groups.entry_list().sum(entry => entry.value.sum(pickup => pickup.liters))
  prove every load in loads { load.is_whole(found) }
  SpoiledLoads { liters: loads.sum(load => load.liters), loads }
}

fn SpoiledLoad.of(shared: [Pickup], by_farm: HeldMilkByFarm) -> SpoiledLoad {
  claim result.pickups == shared and result.load == shared[0].load
  claim result.liters == shared.sum(pickup => pickup.liters)

  var held_farm_ids = shared
    .filter(pickup => by_farm[pickup.farm_id].covers_milk(pickup.day, pickup.collected_at))
    .map(pickup => pickup.farm_id)
  held_farm_ids.sort()
  held_farm_ids.dedup()

  liters = shared.sum(pickup => Int(pickup.liters))
  SpoiledLoad { load: shared[0].load, pickups: shared, liters, held_farm_ids }
}

spec fn are_one_load(a: Pickup, b: Pickup) -> Bool {
  a.load == b.load and (a.load is not none or (a.driver_id == b.driver_id and a.day == b.day))
}

// Each pickup is listed with just those that shared its load, and no liter is counted twice.
spec fn SpoiledLoads.lists_once(self, found: [Pickup]) -> Bool {
  (every pickup in found {
    any load in @loads { load.pickups.has(pickup) }
  })
    and (every load in @loads { load.is_whole(found) })
    and @liters == @loads.sum(load => load.liters)
    and @liters == found.sum(pickup => pickup.liters)
}

spec fn SpoiledLoad.is_whole(self, found: [Pickup]) -> Bool {
  is_whole_load(@pickups, found)
    and @load == @pickups.first()?.load
    and @liters == @pickups.sum(pickup => pickup.liters)
}

spec fn is_whole_load(shared: [Pickup], found: [Pickup]) -> Bool {
  opaque
  shared.size > 0 and shared == found.filter(pickup => are_one_load(shared[0], pickup))
}
