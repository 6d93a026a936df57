import tasks
import server/scenarios { kill, start }
import ./factory {
  Factory, capping, coater, february, open_case, plan_with, proved_case, refusal, specks,
}
import ./main { play }
import ./assessing
import ./case_list
import ./corrections
import ./plans
import ./progress { Status }

test "a case closes only with an approval, a fix and enough proof" with scenarios {
  play(() => {
    site = open_case()
    expect refusal(site.mia, site.closing()) == "The plan hasn't been approved."
    site.approve(plan_with("New punches"), 2)
    expect refusal(site.mia, site.closing()) == "The fix hasn't been recorded."

    site.approve(plan_with("New punches", february(10)), 2)
    site.log("same day", february(10))
    site.log("elsewhere", february(11), [], coater)
    site.log("first", february(11))
    expect refusal(site.mia, site.closing()) == "The proof isn't in yet. The count is 1 of 2."

    site.log("second", february(12), [specks])
    expect refusal(site.ian, site.closing()) == "Only a quality manager can do that."
    site.mia.send(site.closing())
    kill()
    start([])
    expect site.status() == :closed
    expect refusal(site.ian, site.writing(plan_with("Other"))) == "CA-001 is no longer open."
  })
}

test "a recurrence stops a close from an old screen, however it's logged" with scenarios {
  way = each(0..3)
  play(() => {
    site = proved_case()
    from_old_screen = site.closing()
    match way {
      0 => site.log("B3", february(20), [capping])
      1 => site.olga.send(Server.corrections.add_symptom(2, capping))
      else => site.log("logged late", february(11), [capping])  // The count is still enough.
    }

    expect refusal(site.mia, from_old_screen).starts_with("The symptom has come back")
    expect site.status() == :needs_assessment
    expect refusal(site.mia, site.closing()) == "A recurrence has to be assessed first."
    site.mia.send(site.keeping())
    expect site.status() == if way == 2 { :ready } else { :proving }
  })
}

test "another clean batch doesn't stop a close, but a voided one can" with scenarios {
  play(() => {
    site = proved_case()
    from_old_screen = site.closing()
    site.olga.send(site.voiding(1))
    expect refusal(site.mia, from_old_screen) == "The proof isn't in yet. The count is 1 of 2."
    site.log("B3", february(20))
    site.mia.send(from_old_screen)
  })
}

// ## The server against a tally on paper
// The proofs take the store on trust, and their rules could be misstated. This relies on neither.

type Day = Int where 10 <= it <= 15  // The fix was made on the 10th.
type Needed = Int where 1 <= it <= 4

type Action =
  | clean(Day)
  | faulty(Day)
  | find_fault(u8)
  | void(u8)
  | look
  | keep(Needed)
  | look_and_keep(Needed)
  | reapprove
  | close

type Actions = List<Action> where 8 <= it.size <= 14

data Line { day: Int, is_faulty: Bool = false, is_void: Bool = false }

data Paper {
  lines: List<Line>,
  faults_seen: List<Int> = [],  // by the manager, who stops looking once the case is closed
  voided_seen: List<Int> = [],
  is_screen_old: Bool = false,  // whether the case has had a step since they looked
  assessed: List<Int> = [],
  needed: Int = 2,
  closed_at: Int? = none,  // the count when it closed
}

fn Paper.faults(self, are_void: Bool = false) -> List<Int> {
  var found = List<Int>()
  for at, line in @lines {
    if line.is_faulty and line.is_void == are_void and line.day > 10 { found.push(at) }
  }

  found
}

fn Paper.standing(self) -> (Status, Int) {
  var count = 0
  for day in 11..=15 {
    made = @lines.filter(line => line.day == day and not line.is_void)
    count = if made.any(line => line.is_faulty) { 0 } else { count + made.size }
  }

  if @closed_at is none and @faults().any(at => not @assessed.has(at)) {
    return (:needs_assessment, count)
  }

  closed_at = @closed_at else return (if count < @needed { :proving } else { :ready }, count)
  if @faults().any(at => not @faults_seen.has(at)) { return (:came_back, 0) }
  (if count < @needed { :proof_voided } else { :closed }, min(count, closed_at))
}

fn log_on_both(site: Factory, edit paper: Paper, line: Line) {
  site.log("N{paper.lines.size}", february(line.day), if line.is_faulty { [capping] } else { [] })
  paper.lines.push(line)
}

test "a case's status and count agree with a tally on paper" (actions: Actions) with scenarios {
  set_time_limit(5m)
  play(() => {
    site = proved_case()
    var paper = Paper { lines: [Line { day: 12 }, Line { day: 13 }] }, closing = site.closing()
    var seen = site.seen()

    // By chance alone, few assessments would come from a fresh screen.
    steps = actions.flat_map(it => if it is :look_and_keep(needed) {
      [Action.look, :keep(needed), :look]
    } else {
      [it]
    })

    for action in steps {
      match action {
        :clean(day) => log_on_both(site, edit paper, Line { day })
        :faulty(day) => log_on_both(site, edit paper, Line { day, is_faulty: true })
        :find_fault(pick) | :void(pick) => {
          at = Int(pick) % paper.lines.size
          call = if action is :void(_) {
            site.voiding(at + 1)
          } else {
            Server.corrections.add_symptom(at + 1, capping)
          }

          edit line = paper.lines[at]
          expect refusal(site.mia, call)
            == if line.is_void { "This batch has been voided." } else { "" }
          if action is :void(_) { line.is_void = true }
          if not line.is_void { line.is_faulty = true }
        }
        :look => if paper.closed_at is none {
          (closing, paper.faults_seen) = (site.closing(), paper.faults())
          paper.voided_seen = paper.faults(are_void: true)
          (seen, paper.is_screen_old) = (site.seen(), false)
        }
        :keep(needed) | :look_and_keep(needed) => {
          is_due = paper.standing().0 == :needs_assessment
            and not paper.is_screen_old
            and paper.faults() == paper.faults_seen
            and needed >= paper.needed
          keeping = Server.assessing.keep_plan(seen, "It stands", needed)
          expect (refusal(site.mia, keeping) == "") == is_due
          if is_due {
            (paper.assessed, paper.needed, paper.is_screen_old) = (paper.faults(), needed, true)
          }
        }
        :reapprove => if paper.closed_at is none {
          site.mia.send(Server.plans.send_back(site.seen(), "Think again"))
          site.approve(plan_with("New punches", february(10)), 2, reason: "A short campaign")
          (paper.assessed, paper.needed, paper.is_screen_old) = ([], 2, true)
        }
        :close => {
          is_due = paper.standing().0 == :ready
            and not paper.is_screen_old
            and paper.faults() == paper.faults_seen
            and paper.faults(are_void: true) == paper.voided_seen
          expect (refusal(site.mia, closing) == "") == is_due
          if is_due { paper.closed_at = paper.standing().1 }
        }
      }

      (file, listed) = (site.file(), site.olga.send(Server.case_list.all()))
      expect (file.row.progress.status, file.row.progress.count) == paper.standing()
      expect file.row.progress.target == paper.needed
      expect file.trail.count(mark => mark.verdict is :counts) == paper.standing().1
      expect file.voided.map(it => it.id - 1).sorted() == paper.faults(are_void: true)
      expect listed == [file.row]
    }
  })
}
