// How far a case has come. This is worked out whenever it's asked for, so it's never out of date.
import ./case { Case }

pub type Status = investigating | sent_back | awaiting_approval | awaiting_fix | proving | canceled

pub data Progress { status: Status }

pub fn of(saved: Case) -> Progress {
  match saved.stage {
    :investigating => Progress { status: :investigating }
    :sent_back(_, _) => Progress { status: :sent_back }
    :proposed(_) => Progress { status: :awaiting_approval }
    :approved(plan, _) => Progress {
      status: if plan.fixed_on is none { :awaiting_fix } else { :proving },
    }
    :canceled => Progress { status: :canceled }
  }
}
