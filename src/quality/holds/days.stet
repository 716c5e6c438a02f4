// Which days is a farm held on? Histories and collection lists go by this.
part of holds

// Both ends are included, and `reference` is that of the positive test that began it.
pub data Hold { first_day: Date, last_day: Date?, reference: Text }
pub Hold is Json { writes_null = true }

pub fn covers_day(holds: [Hold], date: Date) -> Bool {
  claim result == is_in_a_hold(holds, date)

  holds.any(hold => hold.first_day <= date and date <= (hold.last_day else date))
}

pub fn ResidueRecords.holds(self) -> List<Hold> {
  claim every date: Date { is_in_a_hold(result, date) == @is_day_held(date) }

  holds_from(@tests_that_count())
}

fn holds_from(tests: [ResidueTest]) -> List<Hold> {
  claim every date: Date { is_in_a_hold(result, date) == is_uncleared(tests, date) }

  positive_days = Set.of(tests.filter(entry => entry.is_positive).map(entry => entry.sampled_on))
  deciding = tests.filter(entry => entry.is_positive or not positive_days.has(entry.sampled_on))
  in_order = deciding.sorted_by(entry => (entry.sampled_on, entry.reference[..]))
  prove every entry in tests {
    if entry.is_positive or is_clear(entry, tests) { in_order.has(entry) }
  }

  prove every entry in in_order {
    tests.has(entry) and (entry.is_positive or is_clear(entry, tests))
  }

  prove every i in 0..in_order.size {
    every j in 0..i { in_order[j].sampled_on <= in_order[i].sampled_on }
  }

  prove every entry in tests {
    any other in in_order { other.sampled_on == entry.sampled_on }
  }

  var holds = List<Hold>()
  for at, entry in in_order {
    // The holds are right up to the day of the next test.
    invariant every date: Date {
      if at == in_order.size or date < in_order[at].sampled_on {
        is_in_a_hold(holds, date) == is_uncleared(tests, date)
      }
    }

    invariant if at < in_order.size { are_settled_by(holds, in_order[at].sampled_on) }

    apply(entry, edit holds)
    prove every date: Date {
      if entry.sampled_on <= date
          and (at + 1 == in_order.size or date < in_order[at + 1].sampled_on) {
        is_uncleared(tests, date) == entry.is_positive
      }
    } by {
      latest_test_decides(tests, entry, date)
    }
  }

  holds
}

// Starts or ends a hold, if the test calls for that.
fn apply(entry: ResidueTest, edit holds: List<Hold>) {
  proved require are_settled_by(holds, entry.sampled_on)
  claim are_settled_by(holds, entry.sampled_on)
  claim every date: Date {
    is_in_a_hold(holds, date)
      == if date < entry.sampled_on { is_in_a_hold(old holds, date) } else { entry.is_positive }
  }

  if edit holds.last() is some(open) and open.last_day is none {
    if not entry.is_positive { open.last_day = day_before(entry.sampled_on) }
  } else if entry.is_positive {
    holds.push(Hold { first_day: entry.sampled_on, last_day: none, reference: entry.reference })
  }
}

fn day_before(date: Date) -> Date {
  date.plus_days(-1) else panic("the hold began on an earlier day")
}

// Nothing in a farm's holds depends on when its tests were reported, or on their order.
pub proof fn holds_ignore_arrival_order(records: ResidueRecords, reports: List<ResidueReport>) {
  require is_permutation(records.tests(), reports.map(report => report.result))
  require has_distinct_revisions(records.tests())

  spec reordered = ResidueRecords { ..records, reports }
  claim if records.holds() returns a and reordered.holds() returns b { a == b }

  corrections.arrival_order_is_ignored(records.farm_id, records.tests(), reordered.tests())
}

// No wait is long enough to free a farm, and no retest of the same day's milk does.
pub proof fn only_a_later_negative_frees_a_farm(
  records: ResidueRecords,
  found: ResidueTest,
  date: Date,
) {
  require records.tests().has(found), corrections.counts(found, records.farm_id, records.tests())
  require found.is_positive, records.joined_on <= found.sampled_on <= date
  claim records.is_day_held(date) or any entry in records.counted() {
    not entry.is_positive and found.sampled_on < entry.sampled_on <= date
  }
}

// No farm loses its collection over a neighbor's positive, or one that was taken back.
pub proof fn a_hold_needs_the_farms_own_positive(records: ResidueRecords, date: Date) {
  require records.is_day_held(date)
  claim any entry in records.tests() {
    entry.is_positive
      and entry.sampled_on <= date
      and entry.farm_id == records.farm_id
      and not entry.is_withdrawn
      and not corrections.is_superseded(entry, records.tests())
  }
}

// ## What it means

pub spec fn ResidueRecords.is_day_held(self, date: Date) -> Bool { is_uncleared(@counted(), date) }

// By this date there has been a positive test, and no clear day since.
pub spec fn is_uncleared(tests: [ResidueTest], date: Date) -> Bool {
  any found in tests {
    found.is_positive and found.sampled_on <= date and every later in tests {
      if found.sampled_on < later.sampled_on <= date { not is_clear(later, tests) }
    }
  }
}

// It's negative, and its day has no positive.
pub spec fn is_clear(entry: ResidueTest, tests: [ResidueTest]) -> Bool {
  not entry.is_positive and every other in tests {
    if other.sampled_on == entry.sampled_on { not other.is_positive }
  }
}

pub spec fn is_in_a_hold(holds: [Hold], date: Date) -> Bool {
  any hold in holds {
    hold.first_day <= date and (if hold.last_day is some(last) { date <= last })
  }
}

// ## The proofs

// No hold starts or ends after this date, and only the last may still go on.
spec fn are_settled_by(holds: [Hold], date: Date) -> Bool {
  every at, hold in holds {
    hold.first_day <= date
      and if hold.last_day is some(last) { last < date } else { at == holds.size - 1 }
  }
}

// By day, with a day's positives after its negatives.
spec fn is_no_later(a: ResidueTest, b: ResidueTest) -> Bool {
  a.sampled_on < b.sampled_on
    or (a.sampled_on == b.sampled_on and (b.is_positive or not a.is_positive))
}

proof fn latest_test_decides(tests: [ResidueTest], latest: ResidueTest, date: Date) {
  require tests.has(latest), latest.sampled_on <= date
  require every entry in tests {
    if entry.sampled_on <= date { is_no_later(entry, latest) }
  }

  claim is_uncleared(tests, date) == latest.is_positive
}
