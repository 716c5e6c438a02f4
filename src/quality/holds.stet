// Derives a farm's holds from its tests for antibiotic residues.
import json { Json }
import sql { Row }
import time { Date }
import ./corrections { Revised }
import ./policy { Positive }

pub data ResidueTest is Json, Row {
  reference: Text,
  revision: Positive,
  farm_id: Int,
  sampled_on: Date,
  is_positive: Bool,
  is_withdrawn: Bool,
}

pub ResidueTest is Revised {
  fn reference(self) -> Str { @reference }
  fn revision(self) -> Int { @revision }
  fn farm_id(self) -> Int { @farm_id }
  fn is_withdrawn(self) -> Bool { @is_withdrawn }
}
