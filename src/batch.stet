// A batch, as it's saved.
import time { Date }
import ./prose { Note, Prose }
import ./signature { Signature }
import ./spelling

// A symptom that someone reported in a batch, when it was logged or later.
pub data Sighting { symptom_id: Int, signed: Signature }

pub data Voiding { reason: Prose, signed: Signature }

pub data Batch {
  id: Int,       // in the order that they were logged
  number: Text,  // the factory's own, from the batch record
  machine_id: Int,
  made_on: Date,
  sightings: List<Sighting>,
  note: Note,
  logged: Signature,
  voiding: Voiding? = none,
}

pub fn Batch.shows(self, symptom_id: Int) -> Bool {
  @sightings.any(sighting => sighting.symptom_id == symptom_id)
}

// One lot passes through several machines, so a number is only unique on its machine.
pub fn number_key(machine_id: Int, number: Str) -> (Int, Text) {
  (machine_id, spelling.key(number))
}
