// Lemmas for trail.stet's claims.
part of trail

// What `mark_standing` gives towards a true trail.
spec fn is_standing_half(marks: [Mark], saved: Case, fix: Fix, batches: [Batch]) -> Bool {
  are_right = every mark in marks {
    any made in batches {
      is_about(mark, made) and is_fair(mark.verdict, made, saved, fix, batches)
    }
  }

  miss_none = every made in batches {
    if evidence.is_after_fix(fix, made) and has_to_show(made, saved, fix) {
      any mark in marks { is_about(mark, made) }
    }
  }

  add_up = marks.all_distinct(mark => mark.batch.id)
    and marks.count(mark => mark.verdict is :counts) == progress.true_count(saved, batches)
  miss_none
    and (if keeps_its_proof(saved, fix, batches) { are_right })
    and if batches.all_distinct(it => it.id) { add_up }
}

// What `mark_voided` gives.
spec fn is_voided_half(marks: [Mark], db: State, saved: Case) -> Bool {
  are_right = every mark in marks {
    mark.verdict is :lapsed
      and db.batches.row(mark.batch.id) is some(made)
      and is_about(mark, made)
      and made.voiding is not none
      and was_closed_on(saved, made)
  }

  miss_none = every id: Int {
    if db.batches.row(id) is some(made)
        and made.voiding is not none
        and was_closed_on(saved, made) {
      any mark in marks { is_about(mark, made) }
    }
  }

  if db.has_numbered_batches() {
    are_right and miss_none and marks.all_distinct(mark => mark.batch.id)
  }
}

// Until its symptom comes back, each of these batches that a case was closed on is still proof.
spec fn keeps_its_proof(saved: Case, fix: Fix, batches: [Batch]) -> Bool {
  progress.has_come_back(saved, batches) or every made in batches {
    if was_closed_on(saved, made) { evidence.is_proof(fix, made, batches) }
  }
}

// The marks of the batches that stand, with those of the voided proof, make a true trail.
proof fn halves_fit(
  standing: [Mark],
  voided: [Mark],
  db: State,
  saved: Case,
  fix: Fix,
  batches: [Batch],
) {
  require db.holds(saved) and saved.fix() == fix
  require db.has_just(batches, saved.problem.machine_id)
  require is_standing_half(standing, saved, fix, batches)
  require is_voided_half(voided, db, saved)
  claim is_true_of(standing + voided, db, saved, batches)

  prove keeps_its_proof(saved, fix, batches)
  prove are_fair(voided, db, saved, fix, batches)

  // So no batch is in both halves.
  prove every mark in standing { db.batches.row(mark.batch.id)?.voiding is none }
}

proof fn order_is_free(marks: [Mark], sorted: [Mark], db: State, saved: Case, batches: [Batch]) {
  require is_permutation(marks, sorted) and is_true_of(marks, db, saved, batches)
  claim is_true_of(sorted, db, saved, batches)

  permutation_distinct(marks, sorted, mark => mark.batch.id)
}
