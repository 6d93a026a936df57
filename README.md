# Follow-Through

A drug factory's problem log, which closes a case only after enough later batches show that the fix has worked.

Operators log each batch, with any symptoms. An investigator opens a case for a symptom on a machine, and writes down the cause and the fix. A quality manager approves that plan, and sets how many trouble-free batches will prove it. Each case shows its proof batch by batch, and a closed one is flagged if its symptom comes back. [NOTES.md](NOTES.md) has the rules, and who may do what.

## Starting it

    ADMIN_NAME=Ann ADMIN_EMAIL=ann@example.com ADMIN_PASSWORD=… stet run --watch

Sign in at http://127.0.0.1:8081, add your machines and symptoms under Lists, and invite the others under People. Invitations go by mail, which `stet run` prints. A case takes two people, since nobody approves their own plan. To try one in a single sitting, date the fix a few days ago, since only batches from later days count.

To check a change, run `stet prove --thorough` and `stet test --thorough --scripts`. The tests and `--watch` need Node 22.15 or later, and the scripts need Python 3 and Chromium.

## What's proved

- The batches that count as proof are exactly those that aren't voided, and were made on the case's machine, on a later day than the fix and than every recurrence.
- A case is closed only by a manager or an admin, with an approved plan and at least as many such batches as were asked for.
- Closing is refused unless the screen that it came from had every recurrence in the log.
- Nobody approves a plan that they've written or edited. A changed plan loses its approval, except that the day of the fix can be filled in once.
- Given its machine's batches, a case is rated "Ready to close" exactly when it's approved and has its proof, and "Came back" exactly when it's closed and has a recurrence that isn't on its closing record.
- A closed or canceled case never changes. Each change to a case adds a signed line to its history, and no line is edited or removed.
- A logged batch is never removed or edited, except that it can gain a symptom or be voided. Only a manager or an admin voids one that has a symptom.

The proofs take Stet's store on trust. They're about accounts, so they can't stop an admin from inviting a second account of their own.

## What's only tested

- That a step which is allowed does go through, and what its line in the history says.
- All that the page shows and sends, and handing each case its machine's batches for the screens.
- The limits on dates, the rules for renaming and retiring, who may open, plan, send back or cancel a case, and that strangers see nothing.
- Lost replies, restarts, and people acting at once.
- The built server, with 15,000 batches and 200 cases.

The store checks on every save that no batch number is logged twice on a machine, and that no symptom has two open cases on one.

This isn't a validated system: a signature is just the signed-in account and the time.

## Reading the code

Start with src/evidence.stet, which decides what counts as proof. src/case.stet, src/batch.stet and src/state.stet are what's saved, src/rules.stet says how that may change, and src/access.stet says who may do what. Most other files in src/ export what the screens in site/src/ call. No table is private, since everyone who is signed in may read the whole log.

The page uses Stet's look, data tables, dialogs, menus, toasts, tooltips and icons. It leaves two parts that might fit. Symptoms are checkboxes and machines a plain select, and not a combobox or its MultiSelect, so that an operator sees the whole checklist and types nothing. A case has no tabs, so that a manager sees its plan, proof and history together when deciding.

## Putting it online
Stet's pages are experimental.

For a hosting service, run `stet release --verify --target x86_64-linux-gnu` and then `stet deploy docker`, which adds a Dockerfile and out/backup. Ship everything in out/, and give it these settings. `stet doc DEPLOY BACKUPS` has the rest.
- HOST=0.0.0.0 serves other machines, and PORT is 8080 by default. HOSTS lists the names that people call it by, separated by commas, such as notes.example.com or a router's nas.lan or nas.fritz.box. The server refuses any other, apart from an address or a local name such as localhost.
- STET_BEHIND_PROXY=https says that a proxy in front of it handles TLS. With no proxy, as on a local network, set it to `none`. Passwords and cookies then travel unencrypted.
- DATA is the folder that it saves in, which has to be on a disk that lasts. After the first start, set DATA_THERE=1, so that it won't start empty if that disk is missing. Back it up with `out/backup --from FOLDER --to NEW_FOLDER`, and never with cp.
- TZ is the factory's time zone, such as Europe/Dublin, which decides what today's date is.
- ADMIN_EMAIL and ADMIN_PASSWORD add an admin, and ADMIN_NAME is the name that they sign with. Use an address that's yours, since its mail can reset the password. If no admin can sign in, a new address adds another.
- SMTP is the mail relay's HOST:PORT, and SMTP_LOGIN is user:password@HOST if it needs a login. MAIL_FROM is the sender's address, and SITE_URL is where a mail's links lead.

Any admin can demote or disable any other.
