import ./batch { made, voided }
import ./factory { capping, coater, february, press, specks }

// Gives the ids of the proof and of the recurrences, for capping on the press, fixed on the 10th.
fn weighed(batches: [Batch]) -> (List<Int>, List<Int>) {
  fix = Fix { problem: Problem { machine_id: press, symptom_id: capping }, made_on: february(10) }
  (clean_run(fix, batches).map(it => it.id), recurrences(fix, batches).map(it => it.id))
}

expect weighed([]) == ([], [])

test "only batches from the machine, on a later day than the fix, count" {
  expect weighed([made(1, 9), made(2, 10), made(3, 11), made(4, 11, [], coater)]) == ([3], [])
  expect weighed([made(1, 10, [capping]), made(2, 11), made(3, 12, [capping], coater)]) == ([2], [])
}

test "the same symptom resets the count, and another doesn't" {
  expect weighed([made(1, 11), made(2, 12), made(3, 13, [specks, capping])]) == ([], [3])
  expect weighed([made(1, 11), made(2, 12, [capping]), made(3, 13)]) == ([3], [2])
  expect weighed([made(1, 11), made(2, 12, [specks])]) == ([1, 2], [])
}

test "a clean batch from the day of a recurrence isn't proof, whichever was logged first" {
  expect weighed([made(1, 12), made(2, 12, [capping]), made(3, 12)]) == ([], [2])
}

test "the count goes by the day that a batch was made, and not the order of logging" {
  batches = [made(1, 20), made(2, 15, [capping]), made(3, 14), made(4, 12, [capping])]
  expect weighed(batches) == ([1], [2, 4])
}

test "a voided batch is neither proof nor a recurrence" {
  expect weighed([made(1, 11), voided(made(2, 12)), voided(made(3, 13, [capping]))]) == ([1], [])
}
