# Follow-Through

Follow-Through is a drug factory's problem log. It closes a case only after enough later batches show that the fix has worked. It's a web app with its own server, which people sign in to by invitation.

Operators log each batch, with any symptoms that they saw. An investigator opens a case for a symptom on a machine, and writes a plan, which is the cause and the fix. They can also use the plan of a closed case about the same symptom. A quality manager approves the plan, and sets how many trouble-free batches will prove it. If the symptom recurs, the count goes back to zero, and a manager has to send the plan back or say why the fix still stands. If it recurs after the closing, the case is flagged. [NOTES.md](NOTES.md) has the rules in full, and says who may do what.

## Trying it

This example goes from an empty log to a closed case in about five minutes. It takes two accounts, since nobody approves their own plan. Ann is an admin, who may do all that a quality manager may, and Ian is an investigator.

Start the server from this folder, and wait until it prints `ready 8080`. It saves in the folder data/, and Ctrl-C stops it.

    ADMIN_NAME=Ann ADMIN_EMAIL=ann@example.com ADMIN_PASSWORD=anns-own-password stet run

1. Open http://127.0.0.1:8080, and sign in as `ann@example.com` with the password `anns-own-password`.
2. Under Lists, type `Press` as a machine and press "Add machine". Type `Capping` as a symptom and press "Add symptom".
3. Under People, enter the name `Ian` and the email `ian@example.com`, choose the role Investigator, and press "Invite".
4. No mail is sent, and the server prints it instead. Find "You're invited" in its output, and open the link on the next line, without its quotes. Enter `ians-own-password`, press "Set password" and then "Sign in with it", and sign in as `ian@example.com`.
5. Under Batches, enter the number `B1`, choose Press, change "Date made" to yesterday, tick Capping, and press "Log batch".
6. Under Cases, press "Open a case". Choose Press and Capping, write `Tops split off` as what was seen, and press "Open case".
7. Press "Write the plan". Enter `Worn punches` as the cause, `New punches` as the fix, and yesterday as the day the fix was made. Press "Submit for approval".
8. Sign out, with the icon beside Ian's name, and sign in as Ann again. Under Cases, open CA-001, which says "The log suggests 3." Enter `3` as the trouble-free batches needed, and press "Approve plan".
9. Under Batches, log `B2`, `B3` and `B4` on Press, each with today's date and no symptom. They count because they were made on a later day than the fix.
10. Under Cases, open CA-001, which now reads "Ready to close". Press "Close case…" and then "Close case". The case reads "Closed".

The suggestion in step 8 comes from how often the symptom was seen before the fix, so 3 of 20 would suggest 3 × 20 ÷ 3 = 20. That's a rule of thumb, which assumes that the symptom strikes batches at random. A useless fix would then pass at its first try less than one time in twenty. A symptom that comes in runs, or with a season or a supplier, may need far more.

## What you can rely on

What's *proved* holds for every input, and Stet's prover has checked that. What's *checked on every save* is refused as the server runs. What's *only tested* has been tried on examples. The proofs are all about the server, so whatever the page draws or sends is only tested. They cover the calls that the server has now, and a new call needs claims of its own, except where this says "of any change".

A few words have an exact meaning here:
- A *recurrence* is a batch that has the case's symptom, was made on its machine on a later day than the fix, and isn't voided.
- A batch is *proof* if it was made on that machine on a later day than the fix and than every recurrence, and isn't voided.
- A batch is *left out* if it would have been a recurrence, voided or not, on an earlier day that the fix was given, but that day has since been moved to the batch's own or later, or cleared.
- A screen is *up to date* if neither the case nor its recurrences have changed since it was drawn.
- A *manager* is a quality manager or an admin.

### A case closes only on enough proof
It's proved of any change that only a manager closes a case, with an approved plan, with every recurrence assessed under that approval, and with as many batches of proof as the approver and each assessor asked for. The closing record lists exactly that proof and those recurrences, and no logged batch counts twice. It's also proved that such a close goes through exactly when the manager's screen is up to date and listed every voided recurrence.

It's checked on every save that no batch is logged under a number that's in use on its machine. That capitals, extra spaces and invisible characters don't make a number a new one is only tested.

### Someone else approves each plan
It's proved of any change that only a manager approves a plan or keeps it, and never one who has worked on it. A plan that's taken from a closed case brings that case's authors with it. A changed plan loses its approval and its assessments, except that the day of its fix can be filled in once, which doesn't count as working on it.

It's also proved that an approval goes through exactly when a plan is waiting, the caller may approve it, their screen is up to date, and they ask for at least the suggested number or give a reason. What's approved is the plan that was sent to that screen. The suggestion is worked out as NOTES.md says, and the history keeps its figures and the reason. A plan is only taken from a closed case about the same symptom, word for word, and that never replaces a plan or changes the closed case.

That a useless fix passes the suggested number less than one time in twenty is only tested.

### A recurrence can't be hidden
It's proved that a case reads "Needs assessment" exactly when it's open and approved, and has a recurrence that hasn't been assessed. An assessment covers just those recurrences, is only taken from a screen that's up to date, and never lowers the number that's needed.

It's also proved that a case's screen is sent every recurrence, exactly its voided recurrences, and exactly the batches that are left out, with who voided any of them, when and why. So neither voiding a batch nor moving the fix's day takes it off the screen, unless the case is canceled.

That the closer is told how many are voided, and the approver how many are left out, is only tested. So is the order of these lists.

### A closed case is flagged if its fix fails
It's proved that a closed case reads "Came back" exactly when it has a recurrence that isn't on its closing record, and that one which is logged or found later is never on it. Otherwise it reads "Proof voided" exactly when voided batches leave it short of its proof. Its symptom is still accepted on its machine if that symptom is retired, and no machine or symptom can be retired while it has an open case. A link to a follow-up leads to a later case about the same symptom and machine, which isn't canceled.

Which flags the overview shows, and that a follow-up is found if there is one, are only tested.

### The counts are true
It's proved that the server lists every case, with its true status, count and number needed. An open case's screen is sent every batch from its machine since the fix that isn't voided, and a closed one's every batch that it was closed on. Each that's marked as counting is proof, and those add up to the count. The other marks are true too, and so are the figures from before and since the fix. An open case with no plan is sent exactly the closed cases about its symptom, with the plans that they were closed on.

The names beside cases, batches and most signatures are only tested. So are the order of a case's batches, the batches that led to it, who it's waiting for, each machine's recent run, the log's search, and what the forms offer.

### The record isn't rewritten
It's proved of any change that a logged batch is never removed or edited, except that it can gain a symptom or be voided. A closed or canceled case never changes, though it still takes comments. Each step of a case adds a line to its history, and no line is edited or removed. Each batch, symptom, voiding and line is signed by whoever made it. It's also proved that a machine or a symptom can't be renamed once a batch or a case uses it.

It's checked on every save that no name is on a list twice, and that no symptom has two open cases on a machine. That a case's screen is sent its whole history is only tested, and so is that most steps save the words that were typed.

### Days are the ones that people meant
It's proved that no batch or fix is dated after the server's today, and that a fix which is recorded on an approved plan isn't dated before the approval. A day more than 30 days ago is only saved if the call confirms that very day.

It's only tested that the person is first told how many days ago that was, that a rewritten fix has its day confirmed, and that midnight gives no batch or fix a day that nobody chose.

### People do only what their role allows
It's proved of any change that no operator opens or changes a case. Only a manager sends a plan back, cancels a case, changes the lists, or voids a batch that has a symptom or that someone else logged. It's also proved that only an admin changes someone's role, though a manager can withdraw an investigator's unused invitation, and invite them afresh as an operator.

It's checked on every save that only a manager sets someone else's name, and that no account is given another's, apart from an admin who is added at start-up. Each save also checks that no unused invitation outlasts its sender's right to send it. That doesn't cover those from before senders were recorded, so withdraw any under People that shouldn't stand.

It's only tested that strangers and disabled people see nothing, that only managers see email addresses, who may invite or disable people, and that a withdrawn link stays dead.

### It keeps working
This is all only tested, as is anything else that isn't named above. The tests try every link in the menu, lost replies, restarts, people acting at once, and an older release's cases, and compare the server with a plain tally on generated histories. They also run the built server with 15,000 batches and 300 cases.

### What the proofs take on trust
They trust Stet's store, sign-in and time zones, and say nothing of a call that panics or fails a check, which saves nothing. Some need each batch and case to be saved under its own number, and each closing record to agree with the log. Every change is proved to keep that true, and the server won't start on another release's data if it's false. A case that an earlier release closed may have recurrences that nobody assessed.

## Limits

Some things get past the rules:
- A voided recurrence needs no assessment, whoever voids it. So a manager who worked on a plan can void its recurrence, and close the case with no second opinion. The case still lists that batch, with their name and reason.
- A batch that's left out by a change to the fix's day needs no assessment. The case lists it, and the next approver is told. A canceled case has no such list, and doesn't list its voided recurrences either.
- Recording an approved plan's first fix day as the day of a faulty batch takes no approval, and leaves nothing out.
- A closed case's "hasn't come back" goes by the fix's present day, even if batches were left out.
- Voiding batches from before the fix changes the suggestion, and can lower it or take it away. The case doesn't list those batches. An approval keeps the figures that it was given on.
- A plan's authors go with it when it's taken with "Use this plan". The app can't tell whose words they were if someone retypes them.
- The app can't tell that two accounts are one person's, that two batch numbers mean the same batch, or that a letter from another alphabet makes one name look like another. Nor can it notice a wrong date within 30 days of today, or an older one that someone confirms.

There are also these:
- The log's search reads only batch numbers and notes.
- A printed case has only ten batches in its table.
- Nobody is told on the page if an invitation's address is refused.
- Restoring a backup hasn't been tried.
- This isn't a validated system: a signature is just the signed-in account and the time.

## Reading the code

The server is in src/, and the page is in site/src/. Start with src/evidence.stet, which decides what counts as proof, and src/guide.stet, which suggests how much. src/case.stet, src/batch.stet and src/state.stet are what's saved. src/rules.stet says how that may change, src/invariants.stet what stays true of it, and src/access.stet who may do what. src/reviews.stet refuses a decision from an old screen, and site/src/step_controls.stet says what each status offers to whom. src/routes.stet lists the files that export what the page calls. A file that ends with "What people have to be shown" has there the rule that its code is proved against. No table is private, since everyone who is signed in may read the whole log.

The tests are in src/, in files that are named for the module or the subject that they test, and src/factory.tests has their helpers. The scripts in test/ run the built server. To check a change, run `stet prove --thorough` and `stet test --thorough --scripts`. While you work, `stet run --watch` serves the app at http://127.0.0.1:8081. That and the tests need Node 22.15 or later, and the scripts need Python 3 and Chromium. test/play.sh starts Chromium through scripts/chromium.sh, which says why.

The page uses Stet's look, data tables, dialogs, drafts, menus, toasts, tooltips and icons. It leaves three parts that might fit:
- Symptoms are checkboxes and machines a plain select, and not a combobox or its MultiSelect, so that an operator sees the whole checklist and types nothing.
- A case has no tabs, so that a manager sees its plan, proof and history together when deciding.
- A case's voided recurrences, left-out batches and recurrences to assess aren't data tables, since none may be on a later page. Nor are the closed cases whose plans it can use, since a cause or a fix can run to paragraphs, and their order is fixed.

## Putting it online
Stet's pages are experimental.

For a hosting service, run `stet release --verify --target x86_64-linux-gnu` and then `stet deploy docker`, which adds a Dockerfile and out/backup. Ship everything in out/, and give it these settings. `stet doc DEPLOY BACKUPS` has the rest.
- HOST=0.0.0.0 serves other machines, and PORT is 8080 by default. HOSTS lists the names that people call it by, separated by commas, such as notes.example.com or a router's nas.lan or nas.fritz.box. The server refuses any other, apart from an address or a local name such as localhost.
- STET_BEHIND_PROXY=https says that a proxy in front of it handles TLS. With no proxy, as on a local network, set it to `none`. Passwords and cookies then travel unencrypted.
- DATA is the folder that it saves in, which has to be on a disk that lasts. After the first start, set DATA_THERE=1, so that it won't start empty if that disk is missing. Back it up with `out/backup --from FOLDER --to NEW_FOLDER`, and never with cp.
- TZ is the factory's time zone, such as Europe/Dublin, which decides what today's date is.
- ADMIN_EMAIL and ADMIN_PASSWORD add an admin, and ADMIN_NAME is the name that they sign with. Use an address that's yours, since its mail can reset the password. If no admin can sign in, a new address adds another.
- SMTP is the mail relay's HOST:PORT, and SMTP_LOGIN is user:password@HOST if it needs a login. MAIL_FROM is the sender's address, and SITE_URL is where a mail's links lead.

Any admin can demote or disable any other.
