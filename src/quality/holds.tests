import random

type MarchDay = Int where 1 <= it <= 9
type Few = Int where 1 <= it <= 3

fn march(day: Int) -> Date { Date.of(2027, 3, day) else panic("March has that day") }

// One revision of a test. Farm 1 joined on March 2.
data Revision { day: MarchDay, is_positive: Bool, fate: Fate, reported: MarchDay }
type Fate = kept | also_kept | withdrawn | moved

// Each is found by the number in its reference, and by its revision.
type Revisions = Map<(MarchDay, Few), Revision>

fn records_of(revisions: Revisions) -> ResidueRecords {
  reports = revisions.map((key, sent) => ResidueReport {
    result: ResidueTest {
      reference: "R{key.0 * 2}",
      revision: key.1,
      farm_id: if sent.fate == :moved { 2 } else { 1 },
      sampled_on: march(sent.day),
      is_positive: sent.is_positive,
      is_withdrawn: sent.fate == :withdrawn,
    },
    reported_at: Moment.from_seconds(sent.reported),
  })

  ResidueRecords { farm_id: 1, joined_on: march(2), reports }
}

// A plain model, which walks the calendar.
fn holds_day_by_day(revisions: Revisions) -> List<Hold> {
  var holds = List<Hold>(), is_held = false
  for day in 2..=9 {
    var positives = List<Text>(), has_negative = false
    for (number, revision), sent in revisions {
      is_corrected = revisions.any((other, _) => other.0 == number and other.1 > revision)
      if is_corrected or sent.day != day or sent.fate is :withdrawn | :moved { continue }
      if sent.is_positive { positives.push("R{number * 2}") } else { has_negative = true }
    }

    if positives.min() is some(reference) {
      if not is_held {
        holds.push(Hold { first_day: march(day), last_day: none, reference })
      }

      is_held = true
    } else if has_negative and is_held {
      holds[holds.size - 1].last_day = march(day - 1)
      is_held = false
    }
  }

  holds
}

test "tests in any order give the holds that a walk through the days does" (
  revisions: Revisions,
  seed: u8,
) {
  var records = records_of(revisions), rng = random.new(seed)
  rng.shuffle(edit records.reports)
  expect records.holds() == holds_day_by_day(revisions)
}

test "a farm was held just if the tests that had been reported give a hold" (revisions: Revisions) {
  for now in 0..=9 {
    var known = copy revisions
    known.retain((_, sent) => sent.reported <= now)
    holds = holds_day_by_day(known)
    days =
      march(1).through(march(10)).map(date => DayAsOf { date, moment: Moment.from_seconds(now) })
    expect records_of(revisions).were_holds_known(days)
      == days.map(day => covers_day(holds, day.date))
  }
}
