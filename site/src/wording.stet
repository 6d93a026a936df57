// What things are called on the screen.
import ../../src/case_list { CaseRow }
import ../../src/guide { Guide, Rate }
import ../../src/progress { Progress, Status }
import ../../src/roles { Role }
import ../../src/trail { Verdict }

pub table role(of: Role) -> Str {
  :operator     => "Operator"
  :investigator => "Investigator"
  :manager      => "Quality manager"
  :admin        => "Admin"
}

pub table status(of: Status) -> Str {
  :investigating     => "Investigating"
  :sent_back         => "Plan sent back"
  :awaiting_approval => "Awaiting approval"
  :awaiting_fix      => "Awaiting the fix"
  :needs_assessment  => "Needs assessment"
  :proving           => "Collecting proof"
  :ready             => "Ready to close"
  :closed            => "Closed"
  :came_back         => "Came back"
  :proof_voided      => "Proof voided"
  :canceled          => "Canceled"
}

pub table headline(of: Status) -> Str {
  :investigating     => "This case needs a plan"
  :sent_back         => "The plan was sent back"
  :awaiting_approval => "The plan needs approval"
  :awaiting_fix      => "The fix is still to be made"
  :needs_assessment  => "Does the fix still stand?"
  :proving           => "Waiting for more batches"
  :ready             => "The proof is in"
  :closed            => "The fix has held"
  :came_back         => "The symptom has come back"
  :proof_voided      => "Part of the proof has been voided"
  :canceled          => "This case was canceled"
}

pub table verdict(of: Verdict) -> Str {
  :counts     => "Counts"
  :recurrence => "Recurrence"
  :discounted => "Lost to a reset"
  :lapsed     => "No longer counts"
}

pub fn count(progress: Progress) -> Text {
  if progress.target is some(target) { "{progress.count} of {target}" } else { "{progress.count}" }
}

pub fn title(row: CaseRow) -> Text { "{row.symptom} on {row.machine}" }

pub fn batches(count: Int) -> Text { count.with_noun("batch", "batches") }

pub fn clean_batches(count: Int) -> Text {
  count.with_noun("trouble-free batch", "trouble-free batches")
}

pub fn rate(of: Rate) -> Text { "{of.seen.with_commas()} of {batches(of.batches)}" }

pub fn rates(before: Rate, since: Rate) -> Text {
  if since.batches == 0 {
    "Seen in {rate(before)} before the fix. No batches have been made since."
  } else {
    "Seen in {rate(before)} before the fix, and in {rate(since)} since."
  }
}

pub fn guide(of: Guide) -> Text {
  advice = of.suggested.map(number => "The log suggests {number}.") else "The log gives no guide."
  "Seen in {rate(of.before)} before the fix. {advice}"
}

pub fn held(proof: Int, recurred: Int) -> Text {
  if recurred == 0 {
    "{clean_batches(proof)} proved it, and the symptom hasn't come back."
  } else {
    "{clean_batches(proof)} proved it, after {recurrences(recurred)}. The symptom hasn't been seen since."
  }
}

pub fn recurrences(number: Int) -> Text { number.with_noun("recurrence", "recurrences") }

pub fn voided(count: Int) -> Text { count.with_noun("voided recurrence", "voided recurrences") }
