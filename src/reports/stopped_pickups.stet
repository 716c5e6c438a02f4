// The report of pickups that a suspension or a hold should have stopped.
import json { Json }
import server/db { Tx }
import server/http
import server/verbs { Verbs }
import ../access { QualityStaff }
import ../farms { Farm }
import ../long_reads
import ../pickups { Pickup }
import ../quality/history { DayAsOf }
import ../quality/holds { ResidueRecords }
import ../residue_tests
import ./judged_farms { JudgedFarm, has_judged_every_farm, is_next_farm, judge_pickups }
import ./scopes { Scope, farms_in }

pub fn add_routes(edit router: http.Router<Text>) {
  router.read("GET /reports/stopped-pickups", show_stopped_pickups)
}

fn show_stopped_pickups(_: QualityStaff, scope: Scope) -> StoppedPickups {
  long_reads.in_turn(() => db.snapshot(tx => report_stopped_pickups(edit tx, scope)))
}

// The report of liters has no use for residue tests, so only this one reads them.
data FarmWithResidues { judged: JudgedFarm, residues: ResidueRecords }

fn judge_with_residues(edit tx: Tx, farm: Farm, scope: Scope) -> FarmWithResidues {
  claim if succeeds {
    any judge_pickups(_, of, asked) returned judged {
      of == farm and asked == scope and identical(result.judged, judged)
    }
  }

  claim if succeeds {
    any residue_tests.load_if_ever_positive(_, of) returned residues {
      of == farm and result.residues == residues
    }
  }

  judged = judge_pickups(edit tx, farm, scope)
  FarmWithResidues { judged, residues: residue_tests.load_if_ever_positive(edit tx, farm) }
}

// Pickups that are now known to have been from a suspended farm, or of held milk. Each is in the
// first list that fits it.
data StoppedPickups is Json {
  found_late: List<Pickup>,         // A late result or test would have stopped these.
  already_suspended: List<Pickup>,  // These were recorded under a suspension or a hold.
  found_otherwise: List<Pickup>,    // Something else stops these, such as a backdated policy.
}

spec type Finding = found_late | already_suspended | found_otherwise

spec fn FarmWithResidues.finding(self, pickup: Pickup) -> Finding {
  if @judged.records.standing_as_of(pickup.day, pickup.collected_at) != :suspended
      and not @residues.was_hold_known(pickup.day, pickup.collected_at) {
    return :found_late
  }

  if pickup.standing_at_the_time == :suspended or pickup.held_at_the_time {
    :already_suspended
  } else {
    :found_otherwise
  }
}

spec fn FarmWithResidues.stopped(self, finding: Finding) -> [Pickup] {
  @judged.pickups
    .filter(
      each => each.standing == :suspended
        or @residues.is_milk_held(each.pickup.day, each.pickup.collected_at)
    )
    .map(each => each.pickup)
    .filter(pickup => @finding(pickup) == finding)
}

// The laboratory is never blamed for a pickup that came after all of its results and tests.
pub proof fn found_late_needs_a_late_result(farm: FarmWithResidues, pickup: Pickup) {
  require farm.judged.records.standing_on(pickup.day) == :suspended
    or farm.residues.is_milk_held(pickup.day, pickup.collected_at)
  require farm.judged.records.lab_reports.all(report => report.reported_at <= pickup.collected_at)
  require farm.residues.reports.all(report => report.reported_at <= pickup.collected_at)
  claim farm.finding(pickup) != :found_late

  holds.timely_tests_hold_no_more_milk(farm.residues, pickup.day, pickup.collected_at)
}

fn StoppedPickups.add(edit self, farm: FarmWithResidues) {
  claim @found_late == old @found_late + farm.stopped(:found_late)
  claim @already_suspended == old @already_suspended + farm.stopped(:already_suspended)
  claim @found_otherwise == old @found_otherwise + farm.stopped(:found_otherwise)

  // No milk from a suspended or held farm goes unreported.
  claim every each in farm.judged.pickups {
    if each.standing == :suspended
        or farm.residues.is_milk_held(each.pickup.day, each.pickup.collected_at) {
      @found_late.has(each.pickup)
        or @already_suspended.has(each.pickup)
        or @found_otherwise.has(each.pickup)
    }
  }

  held_milk = farm.residues.held_milk()
  stopped = farm.judged.pickups
    .filter(
      each => each.standing == :suspended
        or held_milk.covers_milk(each.pickup.day, each.pickup.collected_at)
    )
    .map(each => each.pickup)
  prove every finding: Finding {
    farm.stopped(finding) == stopped.filter(each => farm.finding(each) == finding)
  }

  // `standing_at_the_time` can't tell if a result was late, since policies and dry periods may have
  // changed too. So judge each pickup again, with just the late results and tests taken away.
  days = stopped.map(pickup => DayAsOf { date: pickup.day, moment: pickup.collected_at })
  without_late = farm.judged.records.standings_as_of(days)
  held_without_late = farm.residues.were_holds_known(days)

  for at, pickup in stopped {
    invariant @found_late
      == old @found_late + stopped[..at].filter(each => farm.finding(each) == :found_late)
    invariant @already_suspended
      == old @already_suspended
        + stopped[..at].filter(each => farm.finding(each) == :already_suspended)
    invariant @found_otherwise
      == old @found_otherwise + stopped[..at].filter(each => farm.finding(each) == :found_otherwise)

    if without_late[at] != :suspended and not held_without_late[at] {
      @found_late.push(pickup)
    } else if pickup.standing_at_the_time == :suspended or pickup.held_at_the_time {
      @already_suspended.push(pickup)
    } else {
      @found_otherwise.push(pickup)
    }
  }

  prove stopped[..stopped.size] == stopped
}

fn report_stopped_pickups(edit tx: Tx, scope: Scope) -> StoppedPickups {
  claim before judge_pickups(_, farm, asked) { asked == scope and is_next_farm(farm, scope) }
  claim if succeeds {
    has_judged_every_farm() and judge_with_residues.calls.size == judge_pickups.calls.size
  }

  // It has every farm's pickups during a suspension or a hold, each once, and no others.
  claim if succeeds { result.lists_those_stopped() }

  var report = StoppedPickups { found_late: [], already_suspended: [], found_otherwise: [] }
  listed = farms_in(edit tx, scope)
  for farm in listed { report.add(judge_with_residues(edit tx, farm, scope)) }

  report
}

spec fn StoppedPickups.lists_those_stopped(self) -> Bool {
  @found_late == all_stopped(:found_late)
    and @already_suspended == all_stopped(:already_suspended)
    and @found_otherwise == all_stopped(:found_otherwise)
}

spec fn all_stopped(finding: Finding) -> [Pickup] {
  judge_with_residues.calls.flat_map(call => if call.result is some(farm) {
    farm.stopped(finding)
  } else {
    []
  })
}
