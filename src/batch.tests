import ./entry
import ./factory { february, press }

pub fn signed_by(user_id: Str) -> Signature { Signature { by: user_id, at: Moment.epoch() } }

// A batch that Olga logged, made on a day in February.
pub fn made(id: Int, day: Int, symptoms: [Int] = [], machine_id: Int = press) -> Batch {
  Batch {
    id,
    number: "B{id}",
    machine_id,
    made_on: february(day),
    sightings: symptoms.map(symptom_id => Sighting { symptom_id, signed: signed_by("olga") }),
    note: "",
    logged: signed_by("olga"),
  }
}

pub fn voided(saved: Batch, user_id: Str = "mia") -> Batch {
  Batch { ..saved, voiding: Voiding { reason: "A mistake", signed: signed_by(user_id) } }
}

// ## When two numbers, or two names, are the same

table Keystroke     | typed: Str | reads: Str {
  b                 | "b"        | "b"
  capital_b         | "B"        | "b"
  e                 | "e"        | "e"
  accented          | "\u{e9}"   | "\u{e9}"
  accented_in_two   | "E\u{301}" | "\u{e9}"
  one               | "1"        | "1"
  dash              | "-"        | "-"
  space             | " "        | " "
  no_break_space    | "\u{a0}"   | " "
  tab               | "\t"       | " "
  zero_width_space  | "\u{200b}" | ""
  direction_mark    | "\u{200e}" | ""
  soft_hyphen       | "\u{ad}"   | ""
  byte_order_mark   | "\u{feff}" | ""
  barcode_separator | "\u{1d}"   | ""
}

fn as_typed(keys: [Keystroke]) -> Text { keys.map(key => key.typed).join("") }

// A page draws a run of spaces as one.
fn as_read(keys: [Keystroke]) -> Text {
  keys.map(key => key.reads).join("").words().list().join(" ")
}

test "two numbers or names are the same exactly when they read the same" (
  first: List<Keystroke>,
  second: List<Keystroke>,
) {
  typed = as_typed(first)
  for (other, is_same) in [
    (as_read(first), true),
    (as_typed(second), as_read(second) == as_read(first)),
    (as_read(first).replace(" ", ""), not as_read(first).has(' ')),
  ] {
    expect (number_key(press, typed) == number_key(press, other)) == is_same
    expect (entry.name_key(:symptom, typed) == entry.name_key(:symptom, other)) == is_same
  }
}
