# Notes

## Open questions
There are none.

## Rules that always hold
1. Only batches made on the case's machine, on a later day than the fix, count as proof.
2. The same symptom on that machine resets the count to zero.
3. A case closes only with an approved plan, and as many trouble-free batches as its approver asked for, or as an assessment has raised that to. Its closing record lists just those that counted, and the recurrences that were then in the log.
4. Nobody approves a plan that they wrote or edited, whatever their role, and whichever case they wrote it for.
5. An approval is for the plan that the manager saw. A plan that changes has to be approved again.
6. A case can't be closed from a screen that didn't show every recurrence, voided or not. Voiding a recurrence never takes it off its case.
7. A closed case whose symptom has come back is flagged. While its machine is in use, its symptom can always be reported there.
8. No batch counts twice, and none is dated in the future.
9. Nothing is erased. A wrong batch is voided, with a reason. A closed case never changes, and each step of a case stays in its history, with who took it and when. Nothing is signed in someone else's name.
10. No new invitation outlasts its sender's right to send it.
11. No case closes with a recurrence that hasn't been assessed, under its present approval, by a manager or an admin who didn't work on its plan. Cases that were closed before there were assessments stay as they are.
12. An assessment never lowers the proof that's needed.
13. Nobody approves fewer batches than are suggested without a reason on record. Approvals from before there was a guide stand.
14. Using a closed case's plan never changes the case that it came from, and never replaces a plan that a case already has.
15. No change to the fix's day takes a recurrence, voided or not, off a case that isn't canceled.
16. Midnight never gives a batch or a fix that someone has begun a day that they didn't choose.
17. Every link in the menu opens its screen.
18. Only people who were invited can see anything, and each can do only what their role allows:

| Role | May |
|-|-|
| Operator | See every batch and case. Log a batch, add a symptom to one, void a clean batch that they logged, and comment on a case. |
| Investigator | Also open a case, write its plan or use a closed case's, and record the day of the fix. |
| Quality manager | Also approve a plan or send it back, assess recurrences, close or cancel a case, void any batch, keep the lists of machines and symptoms, see email addresses, invite operators, and disable operators and investigators. |
| Admin | Also give roles, and disable anyone else. |

## Other rules
- A batch that's made on the day of the fix is neither proof nor a recurrence, since a batch has a date and no time. In the same way, a clean batch made on the day of a recurrence isn't proof.
- A recurrence that's logged late resets the count from the day it was made, so clean batches made since then still count. It stops a close from an old screen all the same.
- A batch with a different symptom is trouble-free for this case, which lists that symptom beside it.
- A manager may close a case whose plan they wrote, once someone else has approved the plan and assessed any recurrences, and the proof is in.
- A batch can have several symptoms, and one that's found later can be added to it. A symptom is never taken off a batch.
- A batch number is logged once for each machine, and a name is on its list once. Capitals, extra spaces and invisible characters make no difference. Voiding the batch frees the number. A voided batch is neither proof nor a recurrence.
- Batch numbers have no fixed form, so "LOT-41" and "LOT 41" are two batches. They sort as text, with B10 before B2.
- A case lists each voided batch that would otherwise be a recurrence, whenever it was voided, with its number, its day, and who voided it, when and why. Whoever is about to close the case is told how many there are. They reset nothing and flag nothing, and one manager may void them.
- A case lists each batch that a change to its fix's day has left out. That's one from its machine, with its symptom, that was made after the earliest day in its history for the fix, approved or not, and up to and including the fix's present day if it has one. The list gives that earliest day, and each batch's number and day, in the order of logging. A voided one says who voided it, when and why. The list follows the log, and stays once the case is closed.
- While a plan awaits approval, its case says how many batches are left out, beside the approver's form. They reset nothing, flag nothing, need no assessment, and don't make a screen out of date.
- A symptom on a machine has one open case at a time. If it comes back after a case has closed, an investigator opens a follow-up case. The closed one stays flagged, with a count of zero, and links to it.
- An open case with no plan lists the closed cases about the same symptom, highest number first, each with its machine, its present status, and the cause and the fix that it was closed on. That includes flagged cases, and those on any other machine, even a retired one. A plan that was sent back is still a plan.
- "Use this plan" copies a listed case's cause and fix word for word, and asks for approval. The fix has no day, and the number of batches is set afresh, with the guide from this case's machine. It's refused if the case has a plan by then or is no longer open, or if it wouldn't list the other. A listed case that has been flagged since the screen was drawn can still be used.
- Using a plan closes the form in which that person was writing one.
- Whoever uses a plan has worked on it, and so has everyone who had worked on it in the closed case. That holds after it's revised, and if it's later used again. Whoever only approved, assessed or closed the old case hasn't.
- Using a plan is one signed line in the history, which links to the closed case, and keeps the words as they were taken.
- A plan can be approved before the fix is made. The day of the fix is then recorded later, and can't be earlier than the day of the approval. A fix is never dated in the future.
- A day more than 30 days before today is saved only once the person has been told how many days ago it was, and has confirmed that very day. Until then the form keeps what was typed. This is for a batch's day, and for a fix's day when it's entered or changed.
- A case may close on batches from before it was opened.
- Whoever rewrites a fix and leaves its day as it was has to confirm that day on the form.
- A manager asks for 1 to 500 trouble-free batches.
- A plan that awaits approval shows how often the symptom was seen before the fix. That's in the machine's last 50 batches that aren't voided, up to and including the fix's day, or today if it has none. Within a day, they go by the order of logging.
- The suggestion is three times the number of those batches, divided by the number with the symptom, rounded up. If none had it, there's no guide, and no number takes a reason.
- A case whose fix has a day says "No batches have been made since." until its machine has a batch from a later day that isn't voided.
- An approval is judged by the log as it is when it reaches the server, and a refusal keeps what was typed. New figures alone don't make a screen out of date.
- An approval's line in the history keeps its figures, its suggestion and any reason, even one that wasn't needed. The figures elsewhere on a case follow the log.
- An open case with an approved plan reads "Needs assessment" while it has a recurrence that hasn't been assessed. Batches count and reset as usual. The overview counts these cases, and each is waiting for whoever may keep its plan.
- Such a case lists all the recurrences that are still to be assessed. A manager either sends the plan back, which its author may do too, or keeps it with a reason why the fix still stands.
- An assessment covers just the recurrences that were on the assessor's screen and hadn't been assessed. It's refused from a screen that's out of date, or if there are none. One that's logged or found later needs another, whatever its day.
- Whoever keeps a plan may raise its number, up to 500. The case then needs that number everywhere, also once it's closed, and whatever is voided. The approval stays as it was signed.
- Approving a plan assesses nothing. When a plan loses its approval, its assessments and any raised number lapse, and only the history keeps them.
- Each assessment is a signed line in the history, with its batches, reason and number. An assessed recurrence says who assessed it. An assessment stands if its assessor is later disabled or given another role.
- A voided recurrence needs no assessment, and one that's logged or found after a closing can't be given one.
- A case that reads "Closed" says how many recurrences its proof came after, not counting voided ones. Only if there are none does it say that the symptom hasn't come back.
- Any recurrence that's logged after a closing flags the case, even one from before its proof.
- A flag can't be dismissed by hand. Opening a follow-up case takes it off the overview, which needs its machine to be in use.
- A closed case is also flagged if voided batches leave it short of its proof, until other trouble-free ones make up for them.
- A batch that a case was closed on reads "No longer counts" only if it has been voided, or the symptom has come back. Another trouble-free batch is listed only to take a voided one's place.
- A machine or a symptom can be renamed until a batch or a case uses it. After that it can only be retired, which takes it off the forms. It can't be retired while it has an open case.
- On a machine that has a closed case about it, a retired symptom is still offered: on the batch form, for adding to a batch, and for a follow-up case. A canceled case doesn't keep it.
- A symptom that's already ticked stays on the batch form. If it's no longer offered on that machine, the batch is refused until it's restored or unticked.
- A manager may enable an operator or an investigator whom an admin disabled.
- Only an admin can send a new invitation to someone who was invited as more than an operator.
- Nobody is invited under a name that another account has, be it active, invited or disabled. Names are compared as batch numbers are. An address can be invited again under its own name, and withdrawing an invitation frees the name. Accounts that already share a name keep working, and an admin who is added at start-up may have any name.
- One admin may give a manager's role. The program can't tell that two accounts are one person's.
- An unused invitation is withdrawn for good when whoever last sent it is disabled, or is given a role that couldn't send it. That goes by the role that the invitee has then. The person leaves the list of people, and can be invited again. Giving an invitee a role doesn't end their invitation, or change its sender. Accepted invitations aren't affected, and nor are those that were sent before senders were recorded.
- "Today" is the date in the server's time zone. The batch form suggests it, but asks for the day if midnight passes once someone has begun it. "Fix made on" does the same, and counts as begun once it's shown. A day that was typed stays, also through a reload.
- A half-filled batch stays on the device until it's logged or discarded, or its author signs out. It comes back whenever they open Batches, and asks for the day if it was begun on an earlier one and none was typed.
