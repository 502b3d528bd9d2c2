# Level pay for language teachers

This is an HTTP service, on Postgres, that pays a language department's hourly teachers in even monthly installments. Teachers report what they taught, and administrators record what changed. The service matches the two, decides which missed classes are still paid, and spreads the remaining pay over the months that are left. The department head sees the hours that are still owed, and who is likely to end the term overpaid. It records payments, and moves no money.

[NOTES.md](NOTES.md) has the rules that must always hold, and the finer ones that aren't given here.

## How it works
A teacher has one **contract** in each term. Each **line** of it is one kind of work for one **group** of students, at one hourly rate. A line lists its **sessions**, and a session is a class, an oral exam or a batch of grading.

The teacher sends a **report** of each piece of work once it's over. Their **statement** shows what became of each session, and what they've been paid. Each month an administrator runs the **payroll**, which pays every teacher an **installment**. When the term is over, the **settlement** pays or takes back the difference between those installments and what each teacher earned.

A term seldom goes as planned, so these can be recorded too:
- A **cancellation** calls off one session. It's an **absence** if the teacher is the one who cancels.
- A **holiday** calls off the classes and oral exams of one day. A **closure** calls off a group's sessions from some day on, as when it's merged into another group.
- A **makeup** is taught in place of a missed session, and earns that session's pay. If the department wants to pay for it as extra work too, it enters an **order**, which is an added session that names the missed one.
- A **cover** gives a session to a colleague, its **substitute**, who gets it as a session of their own. It can be **taken back** for its own teacher.
- An **ending** gives a contract a last day before the term is over. The sessions after that day are its **later sessions**, and covering all that are left of a line's is called **handing it on**. An ended contract can be **settled alone**, without waiting for the term's settlement.

## Running it
Build the server with `stet build`. To try it out, start it on a throwaway database. That needs Postgres to be installed, and curl 7.82 or later.

```sh
export ADMIN_TOKEN=$(openssl rand -hex 16)
DATA=$(mktemp -d) kit/bin/with-database tmp/main 2> server.log &
curl -s --retry 60 --retry-connrefused --retry-delay 1 127.0.0.1:8080/healthz
```

Then run a short term in the same shell. Ann is to teach 12 classes that are worth 60.00 each, but her group closes, and she misses one.

```sh
as() { token=$1 route=$2; shift 2; curl -s -w '\n' -H "Authorization: Bearer $token" "127.0.0.1:8080$route" "$@"; }

# Hire Ann, and pay September. That's 240.00, a third of 720.00.
as "$ADMIN_TOKEN" /accounts --json '{"name": "Ann", "role": "teacher"}'
ANN=$(as "$ADMIN_TOKEN" /accounts/2/token -X POST | cut -d'"' -f4)
as "$ADMIN_TOKEN" /terms --json '{"name": "Fall", "starts_on": "2026-09-01", "ends_on": "2026-11-30"}'
as "$ADMIN_TOKEN" /terms/1/contracts --json '{"teacher_id": 2}'
as "$ADMIN_TOKEN" /contracts/1/lines --json '{"group": "FR1", "work": "class", "hourly_rate": 40,
  "sessions": [{"at": "2026-09-07T09:00", "minutes": 90, "weeks": 12}]}'
as "$ADMIN_TOKEN" /terms/1/payrolls --json '{"month": "2026-09"}'

# She reports six classes, but never October 19.
for day in 09-07 09-14 09-21 09-28 10-05 10-12; do
  as "$ANN" /contracts/1/reports --json '{"group": "FR1", "work": "class", "at": "2026-'$day'T09:00", "minutes": 90}'
done

# Her group closes. October 26 is paid for short notice, so 120.00 is planned for each month left.
as "$ADMIN_TOKEN" /terms/1/closures --json '{"group": "FR1", "from": "2026-10-26", "notified_on": "2026-10-22"}'
as "$ANN" /contracts/1

# The overview shows that she owes 1.50 hours, and is likely to be overpaid by 60.00.
as "$ADMIN_TOKEN" /terms/1/overview

# She's paid 480.00 in all and has earned 420.00, so the settlement takes back 60.00.
as "$ADMIN_TOKEN" /terms/1/payrolls --json '{"month": "2026-10"}'
as "$ADMIN_TOKEN" /terms/1/payrolls --json '{"month": "2026-11"}'
as "$ADMIN_TOKEN" /terms/1/settlement -X POST
```

Stop the server with `kill $!`.

For real use, run `tmp/main` itself with these settings. It creates and upgrades its own tables as it starts, and several copies can share one database.

| Setting | What it is |
|-|-|
| `DATABASE_URL` | A database on Postgres 14 or later, which is empty at first, such as `postgres://app@localhost/app` |
| `ADMIN_TOKEN` | The first administrator's bearer token, of at least 16 bytes |
| `TIME_ZONE` | The department's clock, such as `Europe/Berlin`, which all times are on. It's UTC by default |
| `HOST`, `PORT` | Where it listens, which is 127.0.0.1:8080 by default |

**Never run an older release on today's database,** and stop every old copy when you upgrade. An older release may start without complaint, and ignore the records that it doesn't know about. One from before there were holidays would settle a term without the pay for them, and a settlement is final.

## Routes
A `teacher` sees only their own contracts. Staff, who are the `head` and each `administrator`, see everyone's. Fields in brackets are optional. A write that's repeated with the same `Idempotency-Key` header is done once, apart from replacing a token.

| Route | Who | Body, or what it shows |
|-|-|-|
| `POST /accounts` | administrator | `name`, `role` |
| `POST`, `DELETE /accounts/:id/token` | administrator | Replaces or revokes the account's bearer token. Account 1's is ADMIN_TOKEN, so change that and restart |
| `GET /accounts` | staff | |
| `POST /terms` | administrator | `name`, `starts_on`, `ends_on`, [`notice_days`, `report_days`], which are both 7 by default |
| `GET /terms`, `/terms/:id/closures`, `/terms/:id/holidays` | anyone signed in | |
| `POST /terms/:id/contracts` | administrator | `teacher_id` |
| `GET /contracts` | teacher, staff | [`?term_id=`] |
| `GET /contracts/:id` | teacher, staff | The statement |
| `POST /contracts/:id/lines` | administrator | `group`, `work` (`class`, `oral_exam` or `grading`), `hourly_rate`, and `sessions`, each with `at`, `minutes`, [`weeks`]. For grading, `at` is when it's due |
| `POST /contracts/:id/added-work` | administrator | The same. A session with `makeup_for`, the start of a missed one, orders that makeup as extra work. It can't name another order |
| `POST /lines/:id/substitutions` | administrator | `teacher_id`, `hourly_rate`, `session_ids`. It adds a line to the colleague's contract. For an ended contract, leave out `session_ids` to hand on the line's later sessions |
| `DELETE /lines/:id` | administrator | Undoes a line, added work or a substitution |
| `DELETE /sessions/:id/cover` | administrator | Takes back one covered session for its own teacher, as described below |
| `POST`, `DELETE /sessions/:id/cancellation` | administrator | `by` (`department` or `teacher`), [`notified_on`], which is today by default. The department has to give it if the session's day is past. An absence that would lower any session's worked minutes gets 409 `already_reported` |
| `POST /terms/:id/closures`, `DELETE /closures/:id` | administrator | `group`, `from`, [`notified_on`, `merged_into`]. `notified_on` is today by default, and has to be given if `from` is past |
| `POST /terms/:id/holidays`, `DELETE /holidays/:id` | administrator | `day`, [`notified_on`], which is today by default, and has to be given if `day` is past. A day that's already a holiday gets 409 `already_a_holiday` |
| `POST`, `DELETE /contracts/:id/ending` | administrator | `last_day`, `by` (`department` or `teacher`), [`notified_on`], which is today by default. The department has to give it if `last_day` is past |
| `POST /contracts/:id/reports` | teacher | `group`, `work`, `at`, `minutes`, [`makeup_for`], the start of the missed session or of its order |
| `GET /contracts/:id/reports` | teacher, staff | The sessions that each was credited to, and any `problem` |
| `DELETE /reports/:id` | teacher, administrator | |
| `POST /terms/:id/payrolls` | administrator | `month`, such as `2026-09`. It pays every contract that isn't settled, and didn't end in an earlier month |
| `POST /contracts/:id/settlement` | administrator | Settles an ended contract alone, once more than `report_days` have passed since its `last_day`. It gets 409 `hand_on_first` while a later session that its teacher took as a substitute could still be handed on |
| `POST /terms/:id/settlement` | administrator | Settles every other contract, and ends the term |
| `GET /terms/:id/payrolls/:month`, `/terms/:id/settlement` | staff | What was paid. A contract that was settled alone has that in its statement instead |
| `GET /terms/:id/overview` | staff | Each teacher's `hours_owed`, `likely_overpayment` and any `last_day`, largest overpayment first |
| `GET /healthz` | anyone | |

Accounts, terms, closures, holidays and contracts come 100 to a page. Pass a reply's `next` as `?after=`.

## The rules
### Statements
A statement has the `installments` that were paid, those that are `planned`, and at last the `settlement`. The plan pays out `expected`. If overdue sessions are never reported, the teacher ends with `likely`, and the settlement always brings the total to `earned`. A session's `status` is `worked`, or else says what becomes of the minutes that weren't:

| Status | Meaning | `earned` | `likely` | `expected` | Owed |
|-|-|-|-|-|-|
| `due` | It's to come, or within `report_days` | | yes | yes | yes |
| `overdue` | It's past that, and unreported | | | yes | yes |
| `absent` | The teacher canceled it | | | | less its orders |
| `short_notice` | The department called it off with under `notice_days` | yes | yes | yes | |
| `called_off` | It's off, and isn't payable | | | | |
| `covered` | A colleague has it | | | | |

Part of a class is recorded by a short report, with no absence. It earns its minutes, and the rest stays owed.

### Sessions that are called off
A class or an oral exam is still paid if the department called it off with less than `notice_days` of notice, whether by a cancellation, a holiday, a closure or an ending. If it was called off in several ways, the earliest notice counts. Grading that's called off is never paid for short notice, and an absence is never paid, so there's no sick pay.

A class or an oral exam that starts on a holiday is treated as if the department had canceled it with that notice, and shows the `day` and `notified_on` as its `holiday`. An absence on that day becomes `called_off`, a covered session stays `covered`, and grading is left alone. A new session on a holiday gets 409 `double_booked` if it would have without the holiday.

A session that a holiday or a closure called off can still be canceled, by either party, if `notified_on` is before that of each of them. That counts as if it had been entered first. With the same day's notice or later, or if the session is covered or already canceled, it gets 409 `session_is_off`.

### Makeups and orders
A teacher reports a makeup with `makeup_for`, and it fills the session that it replaces. If it carries out an order, it fills the order too, and both are paid.

An absence and its orders are owed only once. So the minutes that are still owed on its orders, and those of its orders that a substitute has, are taken off the absence's unworked minutes, down to zero. A covered order isn't taken off while its last substitute's session is on a holiday, closed, canceled by the department or after their `last_day`, whatever they've reported.

### Covers
A covered session is paid to its substitute, at the rate that was entered for the cover, and not to its own teacher. The substitute's session can be covered in turn.

A session that's taken back is its own teacher's again, as if the substitution had been deleted. The substitute loses it, and its line if that's then empty. Taking back gets 404 if the session isn't covered. It gets 409 if the substitute has worked any of it (`already_reported`), if someone covers it for them (`session_is_off`), or if its own teacher's contract is settled.

### Contracts that end early
An ended contract's statement has its `ending`. If the teacher ended it, its later sessions are `called_off`. If the department did, it's as if their group had closed the next day, so some may be `short_notice`. Covered ones stay `covered`. The plan stops at the month of `last_day`, and if that has been paid, the difference waits for the settlement.

### Settled contracts
Once a contract is settled, its `earned` and `likely` are the earned pay that was settled, in the statement and the overview, and `expected` is no less. Its lines, sessions, minutes owed and reports show today's matching, so if a rule has changed since, the lines may not add up to `earned`. An ended one has no minutes owed or behind, though its sessions keep their statuses. One that's settled alone goes on showing its holidays and its groups' closures as they were then.

If a substitute was settled alone, a session can be taken back from them only if it's a later one that they were paid nothing for, and their statement goes on listing it. Any other gets 409 `contract_settled`. The way round is to give its own teacher added work that starts a minute later, which they report at that time.

## Known limits
These follow from the rules, and an administrator has to watch for them.

- **A makeup needs no approval.** A class that was called off in good time, even by a holiday, is paid if its teacher reports a makeup for it that starts a minute later.
- **A teacher who leaves can claim their later classes as makeups,** on or before their last day. They're paid for them, the overview shows no problem, and those classes can't be handed on.
- **Handing on skips a session that its teacher worked any part of,** and doesn't say so. Nobody owes the rest of it, so the head doesn't see that it has no teacher.
- **Grading that a substitute has begun can't be handed on or taken back** while their report stands. If they leave and are settled, nobody owes the rest, and its own teacher earns nothing for it.
- **Grading that was done before its batch was canceled can go unpaid.** A report doesn't name its batch, so it fills an earlier one first, and the work on that earlier batch then finds it full.
- **Settling alone before handing on can pay two teachers for a class.** The one who left keeps their pay for short notice, and a colleague can then only be given the class as added work, which is paid too.
- **A holiday that's entered late misses a contract that was settled alone.** Its class that day isn't paid for short notice, and nothing warns of that.
- **A teacher can't have the same work for one group twice at one time,** even if one of the two is canceled, or both are grading. That gets 409 `double_booked`. Added work can be moved by a minute, but a cover can't.

## What's proved, checked and tested
### Proved
`stet prove` shows that these hold for every input, in any call that returns.

**Matching reports**
- A class or an oral exam counts as worked for exactly the minutes that were reported for it, up to its length. If it was canceled or is on a holiday, only a makeup counts.
- A makeup fills the session that it replaces, even if it's taught on a holiday. It doesn't if the group closed before both the session and the makeup, or if a cover is in the way, as below.
- An ordered makeup fills the order too, whether it's reported at the order's start or names the order. If the teacher canceled the order, the report has to name it.
- An order that the department canceled, or that's on a holiday, never counts as worked, though short notice of that is still paid. A report that names it fills the missed session instead. So does a report at its start, if only a holiday called it off.
- Apart from orders, no more minutes count as worked than were reported. A report that names a missed session counts toward nothing but that session, and the department's order for that very makeup.
- A covered session never counts as worked or payable for its own teacher. If their makeup overlaps a covered session of that group and work, it fills nothing, unless it carries out a standing order at that order's start.
- A group's grading counts at most once, and all of it counts as long as a batch that isn't canceled, closed or covered has room. Which batch it goes to is only tested, and so is that a batch takes no more once the department has called it off.

These hold for an ended contract too, so earlier work counts toward a later session as it did before. Most of them assume that no two of a contract's sessions have the same group, work and start, that none is its own makeup, and that grading has no makeups. The checks on new sessions and reports are proved to refuse anything else, but the database doesn't, so a new route has to use them.

**A contract's figures**
- A missed class or oral exam is payable exactly when the department called it off at short notice, no colleague covered it, and the teacher hadn't canceled it or ended the contract before its day. A holiday, closing the group and ending the contract all call it off, and the earliest notice counts.
- A class or an oral exam on a holiday is never owed. Unless it has a cancellation of its own, it has the same status as if the department had canceled it with that notice. A holiday doesn't change the status of grading.
- A session after the last day is never owed, and installments count on its unworked minutes only if they're payable. An ending doesn't change the status of a session up to that day.
- Until a contract is settled, `earned`, `likely` and `expected` count each session once, as the table above says, at its own line's rate. Each line is rounded to the nearest cent, and never pays more than its contracted time is worth. The minutes owed and behind count each session once too, less what an absence leaves to its orders.
- A settled statement's installments and settlement add up to the `earned` that it shows, however its reports are matched. Its `likely` is the same, and its `expected` is no less. It plans no installments, and if the contract was ended, it has no minutes owed or behind.
- Planned installments pay exactly what remains, if anything does and a month is left. They differ by at most a cent, and are never negative. If the expected pay doesn't change, paying one doesn't move the others.
- The likely overpayment is what the settlement would take back, if the plan were paid and the teacher earned only what's `likely`.

**What's paid,** by any route, including one that's added later
- An installment is for the first of the term's unpaid months. It's an even share of what's left of that contract's `expected`, over its unpaid months. There's none after the month of its `last_day`, or once it's settled.
- A settlement is saved with that contract's `earned`, and brings its installments to exactly that.
- Both are worked out in the transaction that saves them.

**Where the proofs stop**
- They begin once a contract has been loaded. Finding its term, its unpaid months and each session's holiday, closure, cancellation and cover is only tested. That each session has exactly one line is checked on every load.
- They end with the figures, and the amounts that are to be saved. They can't see inside SQL. That the overview and an unsettled statement show those figures is only tested.
- They see one contract at a time. A covered order that's marked as off is proved not to reduce what's owed, but finding that out from its last substitute's session is only tested. Otherwise a covered session is taken to be the colleague's even if it has been called off since, so it still keeps a makeup at that time from counting.
- A server that refused every request would satisfy them too.

### Checked by the database
These are checked at each commit, whichever route makes it.
- A month is paid once, to just those of its term's contracts that aren't settled by then, and didn't end in an earlier month. Its total, its installments and a settlement are never changed or deleted, and a contract never changes its teacher or its term.
- A contract's installments and settlement add up to the earned pay that's saved with that settlement.
- Only an ended contract is settled alone, and a term is settled for all of its other contracts or for none. No contract is settled twice.
- Once a contract is settled, it gets no installment, and its ending, lines, sessions, reports and any closures and holidays that were saved with it can't be added to, changed or deleted. Once a term is, nor can its contracts, closures, holidays or months.
- A term has at most one holiday on a day.
- No report starts after its contract's last day.
- Each session in a substitution takes over exactly one other, which is marked as covered. The one exception is a session after the last day of a contract that was settled alone, which may have been taken back. A covered session and its cover have the same term, group, work, start and length, and different teachers. Work that's entered as a colleague's own line or added work isn't compared with anyone else's.
- A teacher's reports never overlap in time, apart from minutes that one has freed. A report can still free minutes after its contract is settled, which changes no figure. Where an upgrade has saved the minutes that it was paid for, those are never freed or changed.

### Only tested
`stet test --scripts` tries these on many cases, but nothing proves them.
- That the queries load the right records and unpaid months, that the inserts save what they're given, and that replies show the figures that were worked out.
- Which requests are accepted, including when `notified_on` is needed, and which sessions a report's `credits` and `problem` name.
- Which sessions are handed on, when settling alone waits for that, that an ending changes no colleague's pay, and that a contract that's settled alone keeps its statement when its groups close or reopen, or holidays change.
- That entering an absence takes away no worked minutes. The route checks that on every call, by matching the reports with and without it.
- Which sessions can be taken back, including that a settled substitute was paid nothing for one, and that taking one back changes no settled statement.
- That a holiday changes nothing in another term, and that its sessions can't be covered.
- That a report frees just the minutes that a settled contract didn't pay for, so they can be reported in another term, even if it was settled under earlier rules.
- Who may see and do what. Every route is tried as each kind of caller. The one field that isn't is `makeup_for` on a contract's own line, which is always refused.
- That nothing a teacher is sent depends on a colleague's rate or pay. A term is played twice with different pay for the colleague, and the teacher's replies are compared byte for byte. Their timing isn't, and gaps in ids do show how many records other people have.

Generated terms, with three teachers, every kind of work, short reports, holidays, endings, covers that are taken back, undoing and a moving clock, are compared with a plain model after each step, on every statement and the head's overview. Other tests search for requests that break a rule of the database, inject faults into a payroll, race two copies of the server, race a contract's own settlement and the taking back of a cover with other changes, settle a term while a teacher keeps reporting, and run the example above. slow/full_term.py pays the largest term that the quotas allow, at 5 to 12 s a month, depending on the machine. If none of its reports count, that can take two minutes, and a settlement that takes over 15 s needs a time when nobody is reporting.
