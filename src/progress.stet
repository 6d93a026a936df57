// How far a case has come. This is worked out whenever it's asked for, so it's never out of date.
import ./case { Case }

pub type Status = investigating | canceled

pub data Progress { status: Status }

pub fn of(saved: Case) -> Progress {
  match saved.stage {
    :investigating => Progress { status: :investigating }
    :canceled => Progress { status: :canceled }
  }
}
