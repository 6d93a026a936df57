# Notes

## Open questions
None.

## Rules that always hold
1. Only batches made on the case's machine, on a later day than the fix, count as proof.
2. The same symptom on that machine resets the count to zero.
3. A case closes only with an approved plan, and as many trouble-free batches as its approver asked for. Its closing record lists just those that counted, and the recurrences that were then in the log.
4. Nobody approves a plan that they wrote or edited, whatever their role.
5. An approval is for the plan that the manager saw. A plan that changes has to be approved again.
6. A case can't be closed from a screen that didn't show every recurrence, voided or not. Voiding a recurrence never takes it off its case.
7. A closed case whose symptom has come back is flagged. While its machine is in use, its symptom can always be reported there.
8. No batch counts twice, and none is dated in the future.
9. Nothing is erased. A wrong batch is voided, with a reason. A closed case never changes, and each step of a case stays in its history, with who took it and when. Nothing is signed in someone else's name.
10. No new invitation outlasts its sender's right to send it.
11. Only people who were invited can see anything, and each can do only what their role allows:

| Role | May |
|-|-|
| Operator | See every batch and case. Log a batch, add a symptom to one, void a clean batch that they logged, and comment on a case. |
| Investigator | Also open a case, write its plan, and record the day of the fix. |
| Quality manager | Also approve a plan or send it back, close or cancel a case, void any batch, keep the lists of machines and symptoms, see email addresses, invite operators, and disable operators and investigators. |
| Admin | Also give roles, and disable anyone else. |

## Other rules
- A batch that's made on the day of the fix is neither proof nor a recurrence, since a batch has a date and no time. In the same way, a clean batch made on the day of a recurrence isn't proof.
- A recurrence that's logged late resets the count from the day it was made, so clean batches made since then still count. It stops a close from an old screen all the same.
- A batch with a different symptom is trouble-free for this case, which lists that symptom beside it.
- A manager may close a case whose plan they wrote, once someone else has approved the plan and the proof is in.
- A batch can have several symptoms, and one that's found later can be added to it. A symptom is never taken off a batch.
- A batch number is logged once for each machine, and a name is on its list once. Capitals, extra spaces and invisible characters make no difference. Voiding the batch frees the number. A voided batch is neither proof nor a recurrence.
- Batch numbers have no fixed form, so "LOT-41" and "LOT 41" are two batches. They sort as text, with B10 before B2.
- A case lists each voided batch that would otherwise be a recurrence, whenever it was voided, with its number, its day, and who voided it, when and why. Whoever is about to close the case is told how many there are. They reset nothing and flag nothing, and one manager may void them.
- A symptom on a machine has one open case at a time. If it comes back after a case has closed, an investigator opens a follow-up case. The closed one stays flagged, with a count of zero, and links to it.
- A plan can be approved before the fix is made. The day of the fix is then recorded later, and can't be earlier than the day of the approval. A fix is never dated in the future.
- A day more than 30 days before today is saved only once the person has been told how many days ago it was, and has confirmed that very day. Until then the form keeps what was typed. This is for a batch's day, and for a fix's day when it's entered or changed.
- A case may close on batches from before it was opened.
- Whoever rewrites a fix and leaves its day as it was has to confirm that day on the form.
- A manager asks for 1 to 500 trouble-free batches.
- Any recurrence that's logged after a closing flags the case, even one from before its proof.
- A flag can't be dismissed by hand. Opening a follow-up case takes it off the overview, which needs its machine to be in use.
- A closed case is also flagged if voided batches leave it short of its proof, until other trouble-free ones make up for them.
- A batch that a case was closed on reads "No longer counts" only if it has been voided, or the symptom has come back. Another trouble-free batch is listed only to take a voided one's place.
- A machine or a symptom can be renamed until a batch or a case uses it. After that it can only be retired, which takes it off the forms. It can't be retired while it has an open case.
- On a machine that has a closed case about it, a retired symptom is still offered: on the batch form, for adding to a batch, and for a follow-up case. A canceled case doesn't keep it.
- A symptom that's already ticked stays on the batch form. If it's no longer offered on that machine, the batch is refused until it's restored or unticked.
- A manager may enable an operator or an investigator whom an admin disabled.
- Only an admin can send a new invitation to someone who was invited as more than an operator.
- Nobody is invited under a name that another account has, be it active, invited or disabled. Names are compared as batch numbers are. An address can be invited again under its own name, and withdrawing an invitation frees the name. Accounts that already share a name keep working, and an admin who is added at start-up may have any name.
- One admin may give a manager's role. The program can't tell that two accounts are one person's.
- An unused invitation is withdrawn for good when whoever last sent it is disabled, or is given a role that couldn't send it. That goes by the role that the invitee has then. The person leaves the list of people, and can be invited again. Giving an invitee a role doesn't end their invitation, or change its sender. Accepted invitations aren't affected, and nor are those that were sent before senders were recorded.
- "Today" is the date in the server's time zone. The batch form suggests it, but asks for the day if midnight passes while it's being filled in.
