// Cases that are built by hand, for the tests that need rows which no call would save.
import ./batch { made, signed_by }
import ./case { Approval, Assessment, Case, Closure, Event, Plan, Stage, Target }
import ./evidence { Problem }
import ./factory { capping, february, press }
import ./state { State }

pub const punches = Plan { cause: "Wear", fix: "New punches", fixed_on: february(10) }

pub fn approval_by(user_id: Str) -> Approval { Approval { target: 2, signed: signed_by(user_id) } }

pub fn assessment(batch_ids: List<Int>, target: Target = 2, user_id: Str = "max") -> Assessment {
  Assessment { batch_ids, target, signed: signed_by(user_id) }
}

pub fn case_at(stage: Stage, authors: List<Text> = []) -> Case {
  problem = Problem { machine_id: press, symptom_id: capping }
  Case {
    number: 1,
    problem,
    description: "Tops split off",
    opened: signed_by("ian"),
    stage,
    authors,
  }
}

pub fn event_by(user_id: Str) -> Event {
  Event { step: :commented("Noted"), signed: signed_by(user_id) }
}

pub fn holding(saved: Case) -> State {
  var db = State {}
  db.cases.put(1, saved)
  db.history.put((1, 0), event_by("ian"))
  db
}

pub const kept_by_max = Approval { ..approval_by("mia"), assessments: [assessment([2])] }

// An approved case whose first batch was lost to a recurrence, and whose last three prove it.
pub fn reset_and_proved(approval: Approval = approval_by("mia")) -> State {
  var db = holding(case_at(:approved(punches, approval)))
  for row in [made(1, 11), made(2, 12, [capping]), made(3, 13), made(4, 14), made(5, 15)] {
    db.batches.put(row.id, row)
  }

  db
}

pub fn closed_on(
  proof_ids: List<Int>,
  recurrence_ids: List<Int>,
  user_id: Str = "mia",
  approval: Approval = kept_by_max,
) -> Case {
  closure = Closure { proof_ids, recurrence_ids, signed: signed_by(user_id) }
  case_at(:closed(punches, approval, closure))
}
