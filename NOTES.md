# Notes

## Open questions
There are none.

## Rules that always hold
1. Only batches made on the case's machine, on a later day than the fix, count as proof. The same symptom on that machine resets the count to zero.
2. No batch counts twice, and no batch or fix is dated in the future.
3. A case closes only with an approved plan, and as many trouble-free batches as its approver asked for, or as an assessment has raised that to. Its closing record lists just those that counted, and the recurrences that were then in the log.
4. Nobody approves a plan that they wrote or edited, whatever their role, and whichever case they wrote it for.
5. An approval is for the plan that the manager saw. A plan that changes has to be approved again.
6. Nobody approves fewer batches than are suggested without a reason on record.
7. No case closes with a recurrence that hasn't been assessed, under its present approval, by a manager or an admin who didn't work on its plan. An assessment never lowers the proof that's needed.
8. A case can't be closed from a screen that didn't show every recurrence, voided or not.
9. Neither voiding a recurrence nor changing the fix's day takes it off a case that isn't canceled.
10. A closed case whose symptom has come back is flagged. While its machine is in use, its symptom can always be reported there.
11. Using a closed case's plan never changes the case that it came from, and never replaces a plan that a case already has.
12. Nothing is erased. A wrong batch is voided, with a reason. A closed case never changes, and each step of a case stays in its history, with who took it and when. Nothing is signed in someone else's name.
13. Midnight never gives a batch or a fix that someone has begun a day that they didn't choose.
14. Every link in the menu opens its screen.
15. No new invitation outlasts its sender's right to send it.
16. Only people who were invited can see anything, and each can do only what their role allows:

| Role | May |
|-|-|
| Operator | See every batch and case. Log a batch, add a symptom to one, void a clean batch that they logged, and comment on a case. |
| Investigator | Also open a case, write its plan or use a closed case's, and record the day of the fix. |
| Quality manager | Also approve a plan or send it back, assess recurrences, close or cancel a case (even one whose plan they wrote), void any batch, keep the lists of machines and symptoms, see email addresses, invite operators, and disable or enable any operator or investigator. |
| Admin | Also give roles, and disable anyone else. |

Rules 6 and 7 don't undo an approval or a closing from before there were suggestions and assessments.

## Other rules

### Batches
- A batch can have several symptoms. One that's found later can be added, and none is ever taken off. A batch with only other symptoms is trouble-free for a case, which lists them beside it.
- A batch number is logged once for each machine, until that batch is voided, and a name is on its list once. Capitals, extra spaces and invisible characters make no difference, but "LOT-41" and "LOT 41" are two batches. Numbers sort as text, with B10 before B2.
- A half-filled batch stays on the device until it's logged or discarded, or its author signs out. It comes back whenever they open Batches, though a second tab waits for "Continue here".

### Days
- "Today" is the date in the server's time zone. The batch form and "Fix made on" suggest it, but ask for the day if they were begun on an earlier one. "Fix made on" counts as begun once it's shown. A day that was typed stays, also through a reload.
- While someone is asked to confirm a day from over 30 days ago, the form keeps what was typed. A fix's day is only asked about when it's entered or changed.
- A recurrence that's logged late resets the count from the day it was made, so clean batches from later days still count.

### Plans and approvals
- A plan can be approved before the fix is made. Whoever rewrites a fix and leaves its day as it was has to confirm that day on the form.
- A manager asks for 1 to 500 trouble-free batches. The suggestion is three times the number of batches before the fix, divided by the number with the symptom, rounded up. Those are the machine's last 50 that aren't voided, up to and including the fix's day, or today if it has none. Within a day, they go by the order of logging. If none had the symptom, there's no suggestion, and no number takes a reason.
- An approval is judged by the log as it is when it reaches the server, so new figures alone don't make a screen out of date, and a refusal keeps what was typed. Its line in the history keeps those figures and any reason, even one that wasn't needed. The figures elsewhere on a case follow the log.
- A case whose fix has a day says "No batches have been made since." until its machine has a batch from a later day that isn't voided.

### Using a closed case's plan
- An open case with no plan lists the closed cases about the same symptom, highest number first, each with its machine, its present status, its cause and its fix. That includes flagged cases, and those on any other machine, even a retired one. A plan that was sent back is still a plan.
- "Use this plan" copies the cause and the fix word for word, with no day, and closes any form in which that person was writing a plan. The plan is approved afresh, by this case's machine. One signed line in the history links to the closed case, and keeps the words as they were taken.
- Whoever uses a plan has worked on it, and so has everyone who had worked on it in the closed case, also after it's revised or used again. Whoever only approved, assessed or closed that case hasn't.

### Assessments
- A case that reads "Needs assessment" lists all the recurrences that are still to be assessed, and its batches count and reset as usual. The overview counts these cases, and each is waiting for whoever may keep its plan.
- A manager either sends the plan back, which its author may do too, or keeps it with a reason why the fix still stands. Keeping it covers just the recurrences that were listed on their screen, and one that's logged or found later needs another assessment, whatever its day. Each is a signed line in the history, with its batches, reason and number, and each of those batches says who assessed it.
- Whoever keeps a plan may raise its number, up to 500. The case then needs that number everywhere, also once it's closed, and whatever is voided. The approval stays as it was signed.
- Approving a plan assesses nothing. Assessments and a raised number lapse when the plan loses its approval, and only then, whatever becomes of the assessor's account. The history keeps them.

### Faulty batches that reset nothing
- A case has two lists of them. Its *voided recurrences* are the voided batches that would otherwise be recurrences. Those that are *left out* had its symptom on its machine after the earliest day in its history for the fix, approved or not, and up to and including the fix's present day if it has one. That list gives the earliest day.
- Both lists follow the log, also once the case is closed. They're in the order of logging, and give each batch's number and day, and for a voided one, who voided it, when and why. These batches flag nothing and need no assessment.
- The closing question says how many voided recurrences there are, and a case whose plan awaits approval says how many batches are left out. Neither list makes a screen out of date, except that a close has to have listed every voided recurrence.

### Closed cases
- A case that reads "Closed" says how many recurrences its proof came after, not counting voided ones. Only if there are none does it say that the symptom hasn't come back.
- A closed case's count stops at the number that it was closed on. If voided batches leave it short, it's flagged until other trouble-free ones make up for them.
- A recurrence that's logged or found after the closing can't be assessed, and sets the count to zero, even if it's from before the proof.
- A flag can't be dismissed by hand. Opening a follow-up case, which needs the machine to be in use, takes it off the overview. The closed case stays flagged, and links to the follow-up.
- A batch that a case was closed on reads "No longer counts" only if it has been voided, or the symptom has come back. Another trouble-free batch is listed only to take a voided one's place.

### Machines and symptoms
- Retiring one takes it off the forms. But on a machine that has a closed case about it, a retired symptom is still offered: on the batch form, for adding to a batch, and for a follow-up case. A canceled case doesn't keep it.
- A symptom that's already ticked stays on the batch form. If it's no longer offered on that machine, the batch is refused until it's restored or unticked.

### People
- Nobody is invited under a name that another account has, be it active, invited or disabled. Names are compared as batch numbers are. An address can be invited again under its own name, and withdrawing an invitation frees the name. Accounts that already share a name keep working.
- Only an admin can send a new invitation to someone who was invited as more than an operator.
- An unused invitation is withdrawn for good when whoever last sent it is disabled, or is given a role that couldn't send it. That goes by the role that the invitee has then. The person leaves the list of people, and can be invited again. Giving an invitee a role doesn't end their invitation, or change its sender.
