// One case, in full.
import server/backend { User }
import ./account { Byline, byline }
import ./case { Step }
import ./case_list { CaseRow }
import ./cases { Review }
import ./state { State }

pub data HistoryLine { step: Step, byline: Byline }

pub data CaseFile {
  row: CaseRow,
  review: Review,
  is_open: Bool,
  description: Text,
  history: List<HistoryLine>,  // oldest first
}

export query get(_user: User, db: State, number: Int) -> CaseFile {
  saved = cases.find(db, number)
  events = db.history.all().under(number).values()
  CaseFile {
    row: case_list.row_of(db, saved),
    review: cases.review(saved),
    is_open: saved.is_open(),
    description: saved.description,
    history: events.map(it => HistoryLine { step: it.step, byline: byline(db, it.signed) }),
  }
}
