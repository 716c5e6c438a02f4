// Decides which of the laboratory's results count, whatever order they arrived in.
import sql { Row }
import time { Date }
import ./averages { Count }
import ./policy { Positive }

// The laboratory gives each sample a reference. A correction is the whole result again, with a
// higher revision, and it may change anything else.
pub data LabResult is Row {
  reference: Text,
  revision: Positive,
  farm_id: Int,
  sampled_on: Date,
  cells: Count,
  bacteria: Count,
  is_withdrawn: Bool,
}

// Anything that the laboratory corrects in that way.
pub trait Revised: Copy + Key + Owned {
  reference(self) -> Str uses nothing
  revision(self) -> Int uses nothing
  farm_id(self) -> Int uses nothing
  is_withdrawn(self) -> Bool uses nothing
}

pub LabResult is Revised {
  fn reference(self) -> Str { @reference }
  fn revision(self) -> Int { @revision }
  fn farm_id(self) -> Int { @farm_id }
  fn is_withdrawn(self) -> Bool { @is_withdrawn }
}

// The database keeps this true, with a unique key.
pub spec fn has_distinct_revisions<T: Revised>(results: [T]) -> Bool {
  every a in results {
    every b in results {
      if a.reference() == b.reference() and a.revision() == b.revision() { a == b }
    }
  }
}

pub spec fn is_superseded<T: Revised>(entry: T, results: [T]) -> Bool {
  any other in results {
    other.reference() == entry.reference() and other.revision() > entry.revision()
  }
}

pub spec fn counts<T: Revised>(entry: T, farm_id: Int, results: [T]) -> Bool {
  entry.farm_id() == farm_id and not entry.is_withdrawn() and not is_superseded(entry, results)
}

pub spec fn counted<T: Revised>(farm_id: Int, results: [T]) -> [T] {
  in_reference_order(results.filter(entry => counts(entry, farm_id, results)))
}

// Returns the highest revision of each sample, if that names this farm and doesn't withdraw it.
pub fn counted_for<T: Revised>(farm_id: Int, results: [T]) -> List<T> {
  claim result == counted(farm_id, results)
  claim is_permutation(result, results.filter(entry => counts(entry, farm_id, results)))
  claim result.sorted((a, b) => a.reference() < b.reference())

  highest = highest_revisions(results)
  in_reference_order(results.filter(entry => {
    entry.farm_id() == farm_id
      and not entry.is_withdrawn()
      and highest.get(entry.reference()) == entry.revision()
  }))
}

fn in_reference_order<T: Revised>(results: [T]) -> List<T> {
  results.sorted_by(entry => entry.reference())
}

fn highest_revisions<T: Revised>(results: [T]) -> Map<Text, Int> {
  claim every entry in results {
    (result.get(entry.reference()) == entry.revision()) == not is_superseded(entry, results)
  }

  var highest = Map<Text, Int>()
  for at, entry in results {
    invariant every seen in results[..at] {
      highest.get(seen.reference()) is some(top) and top >= seen.revision()
    }

    invariant every reference, top in highest {
      any seen in results[..at] { seen.reference() == reference and seen.revision() == top }
    }

    if highest.get(entry.reference()) is some(top) and top >= entry.revision() { continue }
    highest[entry.reference()] = entry.revision()
  }

  highest
}

pub proof fn arrival_order_is_ignored<T: Revised>(farm_id: Int, a: [T], b: [T]) {
  require is_permutation(a, b), has_distinct_revisions(a)
  claim counted_for(farm_id, a) == counted_for(farm_id, b)
  claim counted(farm_id, a) == counted(farm_id, b)

  // The same results count in both, and no two share a reference, so they sort the same way.
  permutation_has_same_items(a, b)
  permutation_filter(a, b, entry => counts(entry, farm_id, a))

  (from_a, from_b) = (counted(farm_id, a), counted(farm_id, b))
  prove is_permutation(from_a, from_b)
  prove every entry in from_b { a.has(entry) and not is_superseded(entry, a) }
  permutation_sorted(from_a, from_b, (x, y) => x.reference() < y.reference())
}
