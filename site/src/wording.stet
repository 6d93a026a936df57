// What things are called on the screen.
import ../../src/case_list { CaseRow }
import ../../src/progress { Status }
import ../../src/roles { Role }

pub table role(of: Role) -> Str {
  :operator     => "Operator"
  :investigator => "Investigator"
  :manager      => "Quality manager"
  :admin        => "Admin"
}

pub table status(of: Status) -> Str {
  :investigating => "Investigating"
  :canceled      => "Canceled"
}

pub fn title(row: CaseRow) -> Text { "{row.symptom} on {row.machine}" }
