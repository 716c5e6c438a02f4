const original = LabResult {
  reference: "A1",
  revision: 1,
  farm_id: 7,
  sampled_on: Date { year: 2027, month: 2, day: 1 },
  cells: 900,
  bacteria: 20,
  is_withdrawn: false,
}

test "the highest revision counts, even if it arrives first or the original never does" {
  second = LabResult { ..original, revision: 2, cells: 90 }
  tenth = LabResult { ..original, revision: 10, cells: 190 }
  expect counted_for(7, [original, second, tenth]) == [tenth]
  expect counted_for(7, [tenth, original, second]) == [tenth]
  expect counted_for(7, [second]) == [second]
}

test "a correction can move a sample to another farm" {
  moved = LabResult { ..original, revision: 2, farm_id: 8 }
  expect counted_for(7, [moved, original]).is_empty()
  expect counted_for(8, [moved, original]) == [moved]
}

test "a withdrawn sample doesn't count, until a later revision restores it" {
  withdrawn = LabResult { ..original, revision: 2, is_withdrawn: true }
  restored = LabResult { ..original, revision: 3 }
  expect counted_for(7, [withdrawn, original]).is_empty()
  expect counted_for(7, [restored, withdrawn, original]) == [restored]
}
