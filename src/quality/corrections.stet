// Decides which of the laboratory's results count, whatever order they arrived in.
import json { Json }
import sql { Row }
import time { Date }
import ./averages { Count }
import ./policy { Positive }

// The laboratory gives each sample a reference. A correction is the whole result again, with a
// higher revision, and it may change anything else, including the farm.
pub data LabResult is Json, Row {
  reference: Text,
  revision: Positive,
  farm_id: Int,
  sampled_on: Date,
  cells: Count,
  bacteria: Count,
  is_withdrawn: Bool,
}

// The database keeps this true, with a unique key.
pub spec fn has_distinct_revisions(results: [LabResult]) -> Bool {
  every a in results {
    every b in results {
      if a.reference == b.reference and a.revision == b.revision { a == b }
    }
  }
}

pub spec fn is_superseded(entry: LabResult, results: [LabResult]) -> Bool {
  any other in results {
    other.reference == entry.reference and other.revision > entry.revision
  }
}

pub spec fn counts(entry: LabResult, farm_id: Int, results: [LabResult]) -> Bool {
  entry.farm_id == farm_id and not entry.is_withdrawn and not is_superseded(entry, results)
}

pub spec fn counted(farm_id: Int, results: [LabResult]) -> [LabResult] {
  in_reference_order(results.filter(entry => counts(entry, farm_id, results)))
}

// Returns the highest revision of each sample, if that names this farm and doesn't withdraw it.
pub fn counted_for(farm_id: Int, results: [LabResult]) -> List<LabResult> {
  claim result == counted(farm_id, results)
  claim is_permutation(result, results.filter(entry => counts(entry, farm_id, results)))
  claim result.sorted((a, b) => a.reference < b.reference)

  highest = highest_revisions(results)
  in_reference_order(results.filter(entry => {
    entry.farm_id == farm_id
      and not entry.is_withdrawn
      and highest.get(entry.reference) == entry.revision
  }))
}

fn in_reference_order(results: [LabResult]) -> List<LabResult> {
  results.sorted_by(entry => entry.reference[..])
}

fn highest_revisions(results: [LabResult]) -> Map<Text, Int> {
  claim every entry in results {
    (result.get(entry.reference) == entry.revision) == not is_superseded(entry, results)
  }

  var highest = Map<Text, Int>()
  for at, entry in results {
    invariant every seen in results[..at] {
      highest.get(seen.reference) is some(top) and top >= seen.revision
    }

    invariant every reference, top in highest {
      any seen in results[..at] { seen.reference == reference and seen.revision == top }
    }

    if highest.get(entry.reference) is some(top) and top >= entry.revision { continue }
    highest[entry.reference] = entry.revision
  }

  highest
}

pub proof fn arrival_order_is_ignored(farm_id: Int, a: [LabResult], b: [LabResult]) {
  require is_permutation(a, b), has_distinct_revisions(a)
  claim counted_for(farm_id, a) == counted_for(farm_id, b)
  claim counted(farm_id, a) == counted(farm_id, b)

  // The same results count in both, and no two share a reference, so they sort the same way.
  permutation_has_same_items(a, b)
  permutation_filter(a, b, entry => counts(entry, farm_id, a))

  (from_a, from_b) = (counted(farm_id, a), counted(farm_id, b))
  prove is_permutation(from_a, from_b)
  prove every entry in from_b { a.has(entry) and not is_superseded(entry, a) }
  permutation_sorted(from_a, from_b, (x, y) => x.reference < y.reference)
}
