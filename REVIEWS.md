# Reviews

## 8 January 2027, of a9011c3

I found one bug, in the batch form, and none in "Use this plan".

### Bug: a half-filled batch comes back after midnight with the next day's date

**Input.** Capping on Press is fixed on 1 March, and approved for 1 batch. At 23:58 that day, an operator opens Batches, types B1 and chooses Press. "Date made" reads 1 March. After midnight they reload the page, and press "Log batch". It's the same if they look at Cases before midnight, and press Back after it.

**Right answer.** The form asks for the day, or still has 1 March, and the case stays at 0 of 1. NOTES.md says that the form "asks for the day if midnight passes while it's being filled in", and by its rule 1 a batch from the day of the fix isn't proof. The form does ask if the operator stays on the screen.

**What it did.** The form came back with B1 and Press, but with 2 March as its day, and with no notice. B1 was saved as made on 2 March, and counted as proof. The case read "Ready to close", and a manager closed it. If the operator had typed 1 March themselves, a reload also gave 2 March, though a notice then quoted the day that they'd typed.

I saw this in Chromium on the built server, and in a scene. Each indented line here gives `(ready, 1, some(1))`, and should give `(proving, 0, some(1))`:

```sh
stet eval src/main.stet <<'END'
site = factory.open_case(); site.approve(factory.plan_with("New punches", factory.march(1)), 1); scenarios.wait(14h + 58m); tab = site.olga.open_tab("/batches"); tab.type("Batch number", "B1"); tab.type("Made on machine", "Press")
  wait(3m); tab.reload(); wait(3s); tab.click("Log batch"); site.standing()
  tab.click("Cases"); wait(3m); tab.back(); wait(3s); tab.click("Log batch"); site.standing()
END
```

### For the owner to decide

I saw each of these. They look deliberate, or the rules allow them, but they could hurt someone.

1. **Moving the fix's day gets around an assessment.** A case needed assessment for a batch made two days after its fix. The investigator changed just the fix's day, to that batch's day. The plan needed approval again, but the approver wasn't warned, and the batch was only under "Seen in". Once approved, the case was "Ready to close" with no assessment. Recording an approved plan's fix as made on the day of a faulty batch takes no approval at all.
2. **A voided recurrence can drop off its case.** If the fix's day is moved up to that batch's day, or the case is canceled, the batch is nowhere on the case's screen, and the guide leaves it out. Rule 6 says that voiding a recurrence never takes it off its case.
3. **A used plan can be left with nobody to approve it** (the open question in NOTES.md). One manager wrote a draft of the old plan, the other replaced all of its words, and the admin used it in a new case. All three were refused there, even after an investigator had rewritten it. The way out is to cancel the case and retype the plan, and the manager who wrote those words can then approve them.
4. **A manager can undo a role that an admin gave to an invitee.** A manager is refused if they invite an invited investigator again, as NOTES.md says. But they can withdraw that invitation, and then invite the same address as an operator. They can also enable someone whom an admin disabled.
5. **The app goes by what's typed.** LOT-41, LOT 41 and LOT41 counted as three batches of proof. A faulty batch that's dated on or before the day of the fix resets and flags nothing. An admin approved their own plan from a second account, and "max" with a Cyrillic "а" was accepted beside "max".
6. **The two limits on voiding that you've accepted are as README.md says.** A plan's author voided its recurrence and closed the case, and voiding one earlier batch took the suggestion away.

### What else I tried

- **On the built server:** a stranger, and calls from too low a role. Dates at 30 and 31 days ago, tomorrow and the year 0. Blank and invisible characters in numbers and names, and a plan of 2,000 emoji, closed and used again. Forty races each of four people giving one case a plan, and of a close with a recurrence. A repeated call, and a kill during eight streams of batches, which lost none that had been acknowledged.
- **In Chromium:** lists that change under a half-filled form, reload and Back, a symptom that's added while its batch is being voided, two people editing one plan, using a plan while writing one, bad addresses, a browser in another time zone, and a real midnight.
- **At size:** with 100,000 batches and 1,050 closed cases about one symptom, each query that I timed took under 0.2 s, and a restart 0.3 s. The overview, a long case and the list of those plans each opened within 2 s. People lists all of 1,100 accounts.

I didn't try a real mail relay, a backup, damaged data files or an earlier release's data.

## 8 January 2027, a second review, of 727e3da

I looked where the review above didn't, and found one more bug. The program hasn't changed since then, so that review's bug is still open too.

### Bug: the menu's "Overview" link doesn't work

**Input.** Sign in, go to Batches or any other screen, and press "Overview", the first item in the menu.

**Right answer.** The overview opens. It's the screen that flags the closed cases whose symptom has come back, and shows each person what's waiting for them.

**What it did.** The screen stayed as it was, with no message, and the page threw an error: "this link has data that doesn't fit in its address, such as an empty part of its path". That happened on every screen that has the menu. Nothing is lost, and pressing the app's name above the menu does open the overview.

I saw this in Chromium on the built server, as an investigator and as an admin, and in a scene as an operator. The indented line here panics, and should give `["Overview"]`:

```sh
stet eval src/main.stet <<'END'
tab = factory.open_case().olga.open_tab("/batches")
  tab.click("Overview"); tab.texts(test_tabs.css("h1"))
END
```

### For the owner to decide

I saw each of these. No rule forbids them, but they could mislead someone.

1. **"Fix made on" moves to the next day at midnight.** An investigator had the form open at 23:58 on 1 March, and pressed "Record the fix" at 00:01. The field had changed to 2 March with no notice, and that was saved. A batch with the symptom on 2 March was then no recurrence, and needed no assessment. A day that they'd typed stayed. NOTES.md promises to ask only on the batch form.
2. **A case that closed with an assessed recurrence says "the symptom hasn't come back".** That's at the top, under "The fix has held". Further down, the same screen says "1 recurrence".
3. **The log's search reads only batch numbers and notes, and doesn't say so.** Searching Batches for "Capping", "Press" or an operator's name found nothing, though the table showed those words. The search on Cases does find a machine or a status. The log's filters are the way to find a machine or a symptom.
4. **A printed case lists only ten of its batches in the table.** One that closed on 14 showed "1–10 of 15" in Chromium's print styles, and its recurrence's row was among those left out.
5. **"Open a follow-up case" is offered on a retired machine.** It leads to a form that has only the other machines, and doesn't say that this one has to be restored first.
6. **Nobody is told on the page if the relay refuses an invitation's address.** The call succeeds, and People lists them as invited.
7. **"0 of 0" is still shown for the time before the fix,** as in "Seen in 0 of 0 batches before the fix". The ticket asked only about the time since.

### What else I tried

- **In Chromium:** each kind of link on the signed-in screens, and the tables' sorting and search. Filtering by machines whose names have commas, colons and percent signs. Back while a close or a cancel is being asked about, typing during a slow save, logging a batch offline, and a reload or Back during the day's second batch. Two people on one device, and a session that ends under a comment. A whole case, an invitation and a change of password, over plain HTTP under a local name. No screen that I tried was too wide for a phone.
- **Mail,** through a small relay on this machine: refused and odd addresses, and an outage with a restart. The waiting invitation then arrived and worked, and a withdrawn one wasn't sent.
- **The first release's data (8f0ad02):** its cases, sessions, invitations and look-alike batch numbers all carried over. Going back to that release afterward was refused, with a reason.
- **Damaged data:** the store's files cut short, emptied, changed by a bit or removed, and a second server on the same folder. The server either had all 200 batches, or wouldn't start and said why.
- **Many screens:** with 50,000 batches and 20 screens open, logging a batch took under 10 ms, and its case showed it within a second.

I couldn't try a backup, since `stet deploy docker`, which writes out/backup, doesn't run on this machine. When someone does, restore one that has an unused invitation, and then log a batch: every save checks those invitations, and Stet's guide to backups in SQL says that a restore ends them. I didn't try a relay that needs TLS or a login.
