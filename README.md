# Follow-Through

A drug factory's problem log, which closes a case only after enough later batches show that the fix has worked.

Operators log each batch, with any symptoms. An investigator opens a case for a symptom on a machine, and writes down the cause and the fix, or uses those of a closed case about the same symptom. A quality manager approves that plan, and sets how many trouble-free batches will prove it. Each case shows its proof batch by batch. If the symptom recurs, a manager has to send the plan back or say why the fix still stands, and a closed case is flagged. [NOTES.md](NOTES.md) has the rules, and who may do what.

The app suggests how many batches to ask for, from how often the symptom was seen before the fix: 3 of 20 suggests 3 × 20 ÷ 3 = 20. That's a rule of thumb, which assumes that the symptom strikes batches at random. A useless fix would then pass at its first try less than one time in twenty. A symptom that comes in runs, or with a season or a supplier, may need far more.

## Limits

- A voided recurrence needs no assessment, whoever voids it. So a manager who worked on a plan can void its recurrence, and close the case with no second opinion. The case still lists that batch, with their name and reason.
- A batch that's left out by a change to the fix's day needs no assessment. The case lists it, and the next approver is told. A canceled case has no such list, and doesn't list its voided recurrences either.
- Voiding batches from before the fix changes the suggestion, and can lower it or take it away. The case doesn't list those batches. An approval keeps the figures that it was given on.
- A plan's authors go with it when it's taken with "Use this plan". The app can't tell whose words they were if someone retypes them.

## Starting it

    ADMIN_NAME=Ann ADMIN_EMAIL=ann@example.com ADMIN_PASSWORD=… stet run --watch

Sign in at http://127.0.0.1:8081, add your machines and symptoms under Lists, and invite the others under People. Invitations go by mail, which `stet run` prints. A case takes two people, since nobody approves their own plan. To try one in a single sitting, date the fix a few days ago, since only batches from later days count.

To check a change, run `stet prove --thorough` and `stet test --thorough --scripts`. The tests and `--watch` need Node 22.15 or later, and the scripts need Python 3 and Chromium. test/play.sh starts Chromium through scripts/chromium.sh, which says why.

## What's proved

A *recurrence* is a batch that has the case's symptom, was made on its machine on a later day than the fix, and isn't voided. A batch is *proof* if it was made on that machine on a later day than the fix and than every recurrence, and isn't voided. Both go by the day that the plan now gives for the fix. So if that day is moved to a recurrence's day or later, or cleared, that batch is no longer one, and is listed as *left out*. If the case is canceled, the rules below no longer cover it.

Of every change to the saved data, whichever call makes it:

- A case is closed only by a manager or an admin, with an approved plan and at least as many batches of proof as its approver, and each assessor since, asked for. No logged batch counts twice.
- The closing record lists exactly that proof, and exactly the recurrences that were then in the log.
- No case closes with a recurrence that hasn't been assessed under its present approval. This says nothing of cases that an earlier release closed.
- An assessment covers exactly the recurrences that were still to be assessed, and at least one. It never lowers the number that's needed, and leaves the approver's number and signature, and the earlier assessments, as they were. A new approval starts with none.
- An approval's line in the history says how often the symptom was seen before the fix, and how many batches that suggests. It has a reason if the approval is for fewer. If the fix has a day, its figures are the log's.
- Only a manager or an admin approves a plan or keeps it, and never one that they've written or edited in that case. A changed plan loses its approval and its assessments, except that the day of the fix can be filled in once, which doesn't count as editing it.
- When a case's history says "Plan taken from" another, the other is closed and about the same symptom, and the case had no plan. It then awaits approval with the same cause and fix, and no day. Everyone who had worked on the old plan counts as having written the new one.
- No operator opens or changes a case, and only a manager or an admin sends a plan back or cancels a case.
- A closed or canceled case never changes. Each change to an open one adds a signed line to its history that says which step was taken. Each day that its fix is given is in such a line. No line is edited or removed. A comment doesn't count as a change: anyone who is signed in can add one to any case, even a closed one.
- A logged batch is never removed or edited, except that it can gain a symptom or be voided. The batch, each symptom and the voiding are signed by whoever made them. Only a manager or an admin voids one that has a symptom, or that someone else logged.
- Only an admin changes someone's role, whether on the list of people or by inviting them again. But a manager can withdraw an investigator's unused invitation, and then invite them afresh as an operator.

Of the calls that the server has now, so a new one needs claims of its own. A screen is *up to date* if neither the case nor its recurrences have changed since the screen was drawn.

- Using a plan goes through exactly when the caller may write plans, the case is open and has no plan, and the other case is closed and about the same symptom. It adds one line to the history, which names that case and has its words. It bars the caller and the old plan's authors from approving it, and nobody else. It never replaces a plan, or changes the other case or its history.
- Approving goes through exactly when a plan is waiting, the caller may approve it, their screen is up to date, and they give a reason or ask for at least the suggested number. What's approved is the plan that was sent to that screen. The history gets that reason, and the log's figures at that moment, whether or not the fix has a day.
- Keeping a plan goes through exactly when it has a recurrence to assess, the caller may keep it, their screen is up to date, and their number is no lower than the case needs. It covers only recurrences that were sent to that screen, and saves their reason and number.
- Closing goes through exactly when the case has its approval, enough proof and no recurrence to assess, the caller may close it, and their screen is up to date and listed every voided recurrence.
- No batch or fix is dated after the server's today. A fix that's recorded on an approved plan isn't dated before the approval.
- A batch or a fix is only given a day more than 30 days before today if the call confirms that very day.
- A symptom is accepted on a machine, whether in a new batch, in a logged one or for a new case, exactly when it isn't retired or that machine has a closed case about it. Such a call then goes through unless another of its rules stops it, such as a retired machine or a number that's in use.
- A machine or a symptom can't be renamed once a batch or a case uses it, or be retired while it has an open case.

Of what the server sends to a case's screen, the list of cases and the overview:

- Every case is listed, with its true status, count and target. An open case's count is the number of its batches of proof. A closed one's stops at the number that it was closed on, and is zero if the symptom has come back.
- A case reads "Needs assessment" exactly when it's open, its plan is approved, and it has a recurrence that hasn't been assessed. Its screen lists just those.
- The figures from before the fix are of the machine's last 50 batches that aren't voided, up to the fix's day or else today, and the suggestion is worked out from them as NOTES.md says. The figures since are of all its later batches that aren't voided.
- A closed case reads "Came back" exactly when it has a recurrence that isn't on its closing record. One that's logged or found after the closing is never on it.
- Otherwise it reads "Proof voided" exactly when its count is short of its target. That only happens if a batch that it was closed on has been voided.
- An open case with no plan lists exactly the closed cases about its symptom, highest number first, each with its true status, and the cause and the fix that it was closed on. Any other case lists none.
- A case's link to its follow-up leads to a later case about the same symptom and machine, which isn't canceled.
- A case's screen has every recurrence, every batch that it was closed on, and while it's open, every batch from its machine since the fix that isn't voided. None is there twice.
- It also lists, once each, exactly the voided batches that would otherwise be recurrences, with their number and day, and who voided them, when and why. So voiding a recurrence doesn't by itself take it off the screen.
- Unless the case is canceled, it lists, once each, exactly the batches that are left out: those from its machine that have its symptom, and were made after the earliest day that its history gives for the fix, up to the present day of the fix if there is one. It has that earliest day, each batch's number and day, and who voided it, when and why. So a batch that had the symptom after any day in that history is on the screen, as a recurrence, a voided one or one that's left out.
- A batch there reads "Recurrence" exactly when it is one. Those that read "Counts" are proof, and add up to the case's count. One reads "Lost to a reset" only if there's a recurrence on its day or a later one. "No longer counts" is only for a batch that the case was closed on, once it's voided or the symptom has come back.

The proofs take Stet's store, sign-in and time zones on trust, and say nothing of a call that panics or fails one of the checks below, which saves nothing. They go by what reaches the server, so they can't tell that two accounts are one person's, that two batch numbers mean the same batch, or that a letter from another alphabet makes one name look like another. A wrong date within 30 days of today can't be noticed, and nor can an older one that someone confirms.

## What's checked as it runs

- On every save, the store checks that no batch is logged under a number that's in use on its machine, that no symptom has two open cases on a machine, that no name is added to a list twice, that no account is given another's name, apart from an admin who is added at start-up, and that only a manager or an admin sets someone else's name.
- It also checks that no unused invitation is left whose sender is disabled, or has been given a role that couldn't send it. Invitations from before senders were recorded aren't covered, so withdraw any under People that shouldn't stand.
- Some proofs need each batch and case to be saved under its own number, and each closing record to agree with the log. Every change is proved to keep that true. If another release saved the data, the server checks it first, and won't start if it's false.

## What's only tested

- That the other steps go through when they're allowed, and save the words that were typed.
- All that the page draws from the server's answers, and all that it sends, including which flags the overview shows, who a case is waiting for, that a refusal keeps what was typed, how many voided recurrences a closer is told of, how many left-out batches an approver is told of, and that a rewritten fix has its day confirmed.
- That midnight gives no batch or fix a day that nobody chose, also after a reload, Back, a link or a closed tab.
- That every link in the menu opens its screen, for every role.
- That a day is only confirmed by someone who has been told how many days ago it was, and that nobody is asked about a fix's day that's recent or unchanged.
- The names of the machine and the symptoms beside a case or a batch, the order of a case's batches and of those that are left out, which clean ones a closed case leaves out, the batches that led to a case, and that a follow-up is found if there is one.
- That a case's screen is sent its whole history, and the right name beside each signature, apart from whoever voided a recurrence or a left-out batch.
- Who is named as having assessed a recurrence or raised the number, and the numbers and days of the batches that an assessment lists.
- That a useless fix passes the suggested number less than one time in twenty, if the symptom strikes at random and as often as before.
- That cases from before there were assessments still open, with their approvals and closings, and that their plans can be used.
- That capitals, extra spaces and invisible characters don't make a batch number or a name a new one.
- The log's search, each machine's recent run, and which machines and symptoms the forms offer.
- That strangers and disabled people see nothing, that only managers and admins see email addresses, and who may invite or disable people.
- That a withdrawn invitation's link stays dead, and that the sender's other invitations still work.
- Lost replies, restarts, and people acting at once.
- That the whole server agrees with a plain tally, on generated histories.
- That the built server won't start on another release's rows if a closing record counts a batch twice, and will once that's mended.
- The built server, with 15,000 batches and 300 cases, of which 100 are closed and about one symptom, and one has 1,499 batches left out.

This isn't a validated system: a signature is just the signed-in account and the time.

## Reading the code

Start with src/evidence.stet, which decides what counts as proof, and src/guide.stet, which suggests how much. src/case.stet, src/batch.stet and src/state.stet are what's saved, src/rules.stet says how that may change, src/invariants.stet says what stays true of it, and src/access.stet says who may do what. src/closed_plans.stet, src/guide.stet, src/left_out.stet, src/progress.stet, src/trail.stet and src/voided.stet each end with what people have to be shown. Most other files in src/ export what the screens in site/src/ call. No table is private, since everyone who is signed in may read the whole log.

The page uses Stet's look, data tables, dialogs, drafts, menus, toasts, tooltips and icons. It leaves three parts that might fit. Symptoms are checkboxes and machines a plain select, and not a combobox or its MultiSelect, so that an operator sees the whole checklist and types nothing. A case has no tabs, so that a manager sees its plan, proof and history together when deciding. Its voided recurrences and left-out batches are plain lists and not data tables, since each may have a reason to read, and none may be on a later page. Nor may any of the recurrences to assess, which are plain links. The closed cases whose plans can be used are a plain list too, since a cause or a fix can run to paragraphs, and their order is fixed.

## Putting it online
Stet's pages are experimental.

For a hosting service, run `stet release --verify --target x86_64-linux-gnu` and then `stet deploy docker`, which adds a Dockerfile and out/backup. Ship everything in out/, and give it these settings. `stet doc DEPLOY BACKUPS` has the rest.
- HOST=0.0.0.0 serves other machines, and PORT is 8080 by default. HOSTS lists the names that people call it by, separated by commas, such as notes.example.com or a router's nas.lan or nas.fritz.box. The server refuses any other, apart from an address or a local name such as localhost.
- STET_BEHIND_PROXY=https says that a proxy in front of it handles TLS. With no proxy, as on a local network, set it to `none`. Passwords and cookies then travel unencrypted.
- DATA is the folder that it saves in, which has to be on a disk that lasts. After the first start, set DATA_THERE=1, so that it won't start empty if that disk is missing. Back it up with `out/backup --from FOLDER --to NEW_FOLDER`, and never with cp.
- TZ is the factory's time zone, such as Europe/Dublin, which decides what today's date is.
- ADMIN_EMAIL and ADMIN_PASSWORD add an admin, and ADMIN_NAME is the name that they sign with. Use an address that's yours, since its mail can reset the password. If no admin can sign in, a new address adds another.
- SMTP is the mail relay's HOST:PORT, and SMTP_LOGIN is user:password@HOST if it needs a login. MAIL_FROM is the sender's address, and SITE_URL is where a mail's links lead.

Any admin can demote or disable any other.
