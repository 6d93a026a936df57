// What things are called on the screen.
import ../../src/roles { Role }

pub table role(of: Role) -> Str {
  :operator     => "Operator"
  :investigator => "Investigator"
  :manager      => "Quality manager"
  :admin        => "Admin"
}
