import ./factory { february, press }

pub fn signed_by(user_id: Str) -> Signature { Signature { by: user_id, at: Moment.epoch() } }

// A batch that Olga logged, made on a day in February.
pub fn made(id: Int, day: Int, symptoms: [Int] = [], machine_id: Int = press) -> Batch {
  Batch {
    id,
    number: "B{id}",
    machine_id,
    made_on: february(day),
    sightings: symptoms.map(symptom_id => Sighting { symptom_id, signed: signed_by("olga") }),
    note: "",
    logged: signed_by("olga"),
  }
}

pub fn voided(saved: Batch, user_id: Str = "mia") -> Batch {
  Batch { ..saved, voiding: Voiding { reason: "A mistake", signed: signed_by(user_id) } }
}
