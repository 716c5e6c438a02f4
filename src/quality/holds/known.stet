// Was a hold known when the tanker called? A pickup's `held_at_the_time` goes by this, and so does
// whether it's `found_late`.
part of holds

// A farm is held just if its latest day with a test had a positive. Looking for that test is far
// quicker than deriving all of the holds again for each pickup.
pub fn ResidueRecords.were_holds_known(self, days: [DayAsOf]) -> List<Bool> {
  claim result == days.map(day => @was_hold_known(day.date, day.moment))

  revisions = @reports.group_by(report => report.result.reference)

  // A day's positives sort after its negatives, so a search from the end meets them first.
  in_order = @reports
    .filter(report => @could_count(report.result))
    .sorted_by(report => (report.result.sampled_on, report.result.is_positive))
  days.map(day => @search_for_known_hold(day, in_order, revisions))
}

type ByReference = Map<Text, List<ResidueReport>>

fn ResidueRecords.search_for_known_hold(
  self,
  day: DayAsOf,
  in_order: [ResidueReport],
  revisions: ByReference,
) -> Bool {
  proved require @is_grouped_as(revisions)
  proved require every report in in_order { @reports.has(report) and @could_count(report.result) }
  proved require every report in @reports {
    if @could_count(report.result) { in_order.has(report) }
  }

  proved require every i in 0..in_order.size {
    every j in 0..i { is_no_later(in_order[j].result, in_order[i].result) }
  }

  claim result == @was_hold_known(day.date, day.moment)

  spec known = ResidueRecords {
    ..self,
    reports: @reports.filter(report => report.reported_at <= day.moment),
  }

  prove every entry in known.counted() {
    not corrections.is_superseded(entry, known.tests())
      and any report in in_order { report.result == entry and report.reported_at <= day.moment }
  }

  prove every report in @reports {
    if report.reported_at <= day.moment { known.tests().has(report.result) }
  }

  for at, report in reverse in_order {
    invariant every i in at..in_order.size {
      in_order[i].result.sampled_on > day.date
        or in_order[i].reported_at > day.moment
        or corrections.is_superseded(in_order[i].result, known.tests())
    }

    entry = report.result
    if entry.sampled_on > day.date or report.reported_at > day.moment { continue }

    was_corrected = revisions[entry.reference].any(
      other => other.result.revision > entry.revision and other.reported_at <= day.moment
    )
    prove every other in revisions[entry.reference] {
      @reports.has(other) and other.result.reference == entry.reference
    }

    prove was_corrected == corrections.is_superseded(entry, known.tests())
    if was_corrected { continue }

    prove known.tests().has(entry)
    proof latest_test_decides(known.counted(), entry, day.date)
    return entry.is_positive
  }

  false
}

fn ResidueRecords.could_count(self, entry: ResidueTest) -> Bool {
  entry.farm_id == @farm_id and not entry.is_withdrawn and entry.sampled_on >= @joined_on
}

// ## What it means

// That day would be held, had no test been reported after that moment.
pub spec fn ResidueRecords.was_hold_known(self, date: Date, moment: Moment) -> Bool {
  in_time = @reports.filter(report => report.reported_at <= moment)
  ResidueRecords { ..self, reports: in_time }.is_day_held(date)
}

// ## The proofs

spec fn ResidueRecords.is_grouped_as(self, revisions: ByReference) -> Bool {
  every report in @reports {
    revisions.get(report.result.reference)
      == @reports.filter(other => other.result.reference == report.result.reference)
  }
}
