// How a case lists a batch that had its symptom but resets nothing. voided.stet and left_out.stet
// each choose the batches for one such list.
import time { Date }
import ./account { Statement, statement }
import ./batch { Batch }
import ./state { State }

// `voiding` says who voided the batch, when and why, if anyone has.
pub data FaultyLine { key id: Int, number: Text, made_on: Date, voiding: Statement? }

pub fn line_of(db: State, made: Batch) -> FaultyLine {
  claim describes(result, db, made)

  voiding = made.voiding.map(it => statement(db, it.reason, it.signed))
  FaultyLine { id: made.id, number: made.number, made_on: made.made_on, voiding }
}

// ## What people have to be shown

pub spec fn describes(line: FaultyLine, db: State, made: Batch) -> Bool {
  line.id == made.id
    and line.number == made.number
    and line.made_on == made.made_on
    and if made.voiding is some(voiding) {
      line.voiding is some(told)
        and told.text == voiding.reason
        and told.byline.name == (db.names.row(voiding.signed.by) else "")
        and told.byline.at == voiding.signed.at
    } else {
      line.voiding is none
    }
}
