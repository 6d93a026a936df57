// The rows that a server will start on. test/other_release.stet tries that on the built server.
import ./batch { made, voided }
import ./case { Approval }
import ./factory { capping, coater }
import ./sample_rows {
  approval_by, assessment, case_at, closed_on, holding, kept_by_max, reset_and_proved,
}

test "a batch or a case that isn't under its own number is invalid" {
  var valid = holding(case_at(:investigating))
  valid.batches.put(1, made(1, 11))
  expect valid.has_valid_rows()

  var batch_twice = copy valid, case_twice = copy valid
  batch_twice.batches.put(2, Batch { ..made(1, 11), number: "Again" })
  case_twice.cases.put(2, case_at(:canceled))
  expect not batch_twice.has_valid_rows() and not case_twice.has_valid_rows()
}

fn is_valid_record(proof_ids: List<Int>, recurrence_ids: List<Int>) -> Bool {
  var db = reset_and_proved()
  db.batches.put(6, made(6, 16, [], coater))
  db.batches.put(7, made(7, 10))
  db.batches.put(8, voided(made(8, 16)))
  db.batches.put(9, made(9, 17, [capping]))
  db.cases.put(1, closed_on(proof_ids, recurrence_ids))
  db.has_valid_rows()
}

test "a closed case is invalid if it's short of a raised number, but needn't have been assessed" {
  var db = reset_and_proved()
  db.cases.put(1, closed_on([3, 4], [2], approval: approval_by("mia")))
  expect db.has_valid_rows()
  raised = Approval { ..kept_by_max, assessments: [assessment([2], 3)] }
  db.cases.put(1, closed_on([3, 4], [2], approval: raised))
  expect not db.has_valid_rows()
}

test is_valid_record {
  [3, 4], [2]     => true
  [8, 9], [2]     => true  // Its proof may since have been voided, or found faulty.
  [3], [2]        => false
  [3, 3], [2]     => false
  [3, 4], [2, 10] => false
  [3, 4], [1, 2]  => false
  [1, 4], [2]     => false
  [3, 6], [2]     => false
  [3, 7], []      => false
  [3, 10], [2]    => false
}
