// The machines and the symptoms that people choose from. They share one run of ids, so a machine's
// id is never mistaken for a symptom's.
import ./spelling

pub type Kind = machine | symptom

pub type EntryName = Text
  where not it.is_blank() and it.char_count() <= 60, "Enter a name of up to 60 characters."

pub data Entry { kind: Kind, name: EntryName, is_retired: Bool = false }

// A machine and a symptom may have the same name.
pub fn name_key(kind: Kind, name: Str) -> (Int, Text) { (Int(kind), spelling.key(name)) }
