import ./batch { made, voided }
import ./factory { capping, coater, february, press, specks }

const capping_on_press = Problem { machine_id: press, symptom_id: capping }

// Gives the figures and the suggestion, for a fix that was made on the 10th.
fn weighed(batches: [Batch]) -> (Int, Int, Int?) {
  found = of(capping_on_press, february(10), batches)
  (found.before.seen, found.before.batches, found.suggested)
}

// A day's batches, of which the first that were logged had capping.
fn day_of(seen: Int, size: Int, day: Int = 9, first_id: Int = 1) -> List<Batch> {
  List.filled_by(size, i => made(first_id + i, day, if i < seen { [capping] } else { [] }))
}

fn suggested_for(seen: Int, size: Int) -> Int? { weighed(day_of(seen, size)).2 }

test suggested_for {
  3, 20 => 20
  7, 50 => 22
  1, 50 => 150
  4, 4  => 3
  0, 20 => none
  0, 0  => none
  1, 51 => none
}

test "the figures are of the machine's own batches, up to and including the day of the fix" {
  batches = [
    made(1, 1, [specks]),
    made(2, 10, [specks, capping]),
    made(3, 11, [capping]),
    made(4, 5, [capping], coater),
    voided(made(5, 5, [capping])),
    made(6, 12),
    voided(made(7, 12, [capping])),
  ]

  expect weighed(batches) == (1, 2, some(6))
  fix = Fix { problem: capping_on_press, made_on: february(10) }
  expect rate_since(fix, batches) == Rate { seen: 1, batches: 2 }
}

test "the last 50 go by the day that they were made, and then by the order of logging" {
  expect weighed(day_of(0, 50) + day_of(1, 1, day: 8, first_id: 51)) == (0, 50, none)
  expect weighed(day_of(1, 1, day: 10) + day_of(0, 50, first_id: 2)) == (1, 50, some(150))
  expect weighed(day_of(2, 51).reversed()) == (1, 50, some(150))
}

test "a batch that's left out doesn't use up one of the 50" {
  others = [voided(made(51, 10)), made(52, 10, [], coater), made(53, 11)]
  expect weighed(day_of(1, 50) + others) == (1, 50, some(150))
}

test "a useless fix passes the suggested number less than one time in twenty" {
  for size in 1..=50 {
    for seen in 1..=size {
      var chance = 1.0
      for _ in 0..(suggestion(Rate { seen, batches: size }) else panic("there's a guide")) {
        chance *= F64(size - seen) / F64(size)
      }

      expect chance < 0.05
    }
  }
}
