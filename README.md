# Level pay for language teachers

An HTTP service on Postgres that pays a language department's hourly teachers in even monthly installments. Teachers report what they taught. Administrators record cancellations, closed and merged groups, substitutions and added work. The service matches the two, decides which missed sessions are still payable, and spreads what remains over the months left. It records payments, and moves no money.

[NOTES.md](NOTES.md) has the open questions and the finer rules.

## Running it
Build it with `stet build`, and give it an empty database on Postgres 14 or later:

    export ADMIN_TOKEN=$(openssl rand -hex 16)
    DATABASE_URL='postgres://app@localhost/app' TIME_ZONE=Europe/Berlin tmp/main

It listens on 127.0.0.1:8080, unless HOST or PORT says otherwise. Times are on the department's clock, which is UTC without TIME_ZONE. Here's a short term, from another shell with the same ADMIN_TOKEN:

```sh
as() { token=$1 path=$2; shift 2; curl -s -w '\n' -H "Authorization: Bearer $token" "127.0.0.1:8080$path" "$@"; }
as $ADMIN_TOKEN /accounts --json '{"name": "Ann", "role": "teacher"}'
ANN=$(as $ADMIN_TOKEN /accounts/2/token -X POST | cut -d'"' -f4)
as $ADMIN_TOKEN /terms --json '{"name": "Fall", "starts_on": "2026-09-01", "ends_on": "2026-11-30"}'
as $ADMIN_TOKEN /terms/1/contracts --json '{"teacher_id": 2}'
as $ADMIN_TOKEN /contracts/1/lines --json '{"group": "FR1", "work": "class", "hourly_rate": 40,
  "sessions": [{"at": "2026-09-07T09:00", "minutes": 90, "weeks": 12}]}'
as $ANN /contracts/1/reports --json '{"group": "FR1", "work": "class", "at": "2026-09-07T09:00", "minutes": 90}'
as $ADMIN_TOKEN /terms/1/payrolls --json '{"month": "2026-09"}'    # 240.00 of 720.00
as $ADMIN_TOKEN /terms/1/closures --json '{"group": "FR1", "from": "2026-10-26", "notified_on": "2026-10-22"}'
as $ANN /contracts/1    # October 26 is paid for short notice, and 120.00 is planned for each month left
as $ADMIN_TOKEN /terms/1/overview
```

## Routes
A `teacher` sees only their own contracts. Staff, who are the `head` and each `administrator`, see everyone's. Fields in brackets are optional. A write that's repeated with the same `Idempotency-Key` header is done once, apart from replacing a token.

| Route | Who | Body, or what it shows |
|-|-|-|
| `POST /accounts` | administrator | `name`, `role` |
| `POST`, `DELETE /accounts/:id/token` | administrator | Replaces or revokes the account's bearer token |
| `GET /accounts` | staff | |
| `POST /terms` | administrator | `name`, `starts_on`, `ends_on`, [`notice_days`, `report_days`], which are both 7 by default |
| `GET /terms`, `/terms/:id/closures` | anyone signed in | |
| `POST /terms/:id/contracts` | administrator | `teacher_id` |
| `GET /contracts` | teacher, staff | [`?term_id=`] |
| `GET /contracts/:id` | teacher, staff | The statement, described below |
| `POST /contracts/:id/lines` | administrator | `group`, `work` (`class`, `oral_exam` or `grading`), `hourly_rate`, and `sessions`, each with `at`, `minutes`, [`weeks`]. For grading, `at` is when it's due |
| `POST /contracts/:id/added-work` | administrator | The same. A session with `makeup_for`, the start of a missed one, orders that makeup as extra work |
| `POST /lines/:id/substitutions` | administrator | `teacher_id`, `hourly_rate`, `session_ids`. It adds a line to the colleague's contract |
| `DELETE /lines/:id` | administrator | Undoes a line, added work or a substitution |
| `POST`, `DELETE /sessions/:id/cancellation` | administrator | `by` (`department` or `teacher`), [`notified_on`], which is today by default |
| `POST /terms/:id/closures`, `DELETE /closures/:id` | administrator | `group`, `from`, [`notified_on`, `merged_into`] |
| `POST /contracts/:id/reports` | teacher | `group`, `work`, `at`, `minutes`, [`makeup_for`] |
| `GET /contracts/:id/reports` | teacher, staff | The sessions that each was credited to, and any `problem` |
| `DELETE /reports/:id` | teacher, administrator | |
| `POST /terms/:id/payrolls` | administrator | `month`, such as `2026-09`. It pays every contract |
| `POST /terms/:id/settlement` | administrator | Settles every contract, and ends the term |
| `GET /terms/:id/payrolls/:month`, `/terms/:id/settlement` | staff | What was paid |
| `GET /terms/:id/overview` | staff | Each teacher's `hours_owed` and `likely_overpayment`, largest overpayment first |
| `GET /healthz` | anyone | |

Accounts, terms, closures and contracts come 100 to a page. Pass a reply's `next` as `?after=`.

A statement has the `installments` that were paid, those that are `planned`, and at last the `settlement`. The plan pays out `expected`. If overdue sessions are never reported, the teacher ends with `likely`, and the settlement always brings the total to `earned`. A session's `status` is `worked`, or else says what becomes of the minutes that weren't:

| Status | Meaning | `earned` | `likely` | `expected` | Owed |
|-|-|-|-|-|-|
| `due` | It's to come, or within `report_days` | | yes | yes | yes |
| `overdue` | It's past that, and unreported | | | yes | yes |
| `absent` | The teacher canceled it | | | | yes |
| `short_notice` | The department called it off with under `notice_days` | yes | yes | yes | |
| `called_off` | It's off, and isn't payable | | | | |
| `covered` | A colleague has it | | | | |

## What's proved, checked and tested
**Proved,** of the functions that do the sums, for any call that returns:
- Given what was earned and the installments that were paid, the settlement makes them add up exactly.
- Planned installments pay exactly what remains, if anything does, differ by at most a cent, and are never negative. If the expected pay doesn't change, paying one doesn't move the others.
- A missed class or oral exam is payable exactly when the department called it off at short notice, no colleague covered it, and the teacher hadn't canceled it.
- A covered session never counts as worked or payable for its own teacher.
- A report that names a missed session counts toward nothing but that group's session at that time, and the department's order for that very makeup. Apart from such orders, no more minutes count as worked than were reported.
- A line earns its worked and payable minutes, to the nearest cent, and never more than its contracted time is worth.

**Checked by the database** at each write, whichever route makes it:
- A month is paid once, and its installments and a settlement are never changed or deleted.
- A contract's installments and settlement add up to the earned pay that's saved with that settlement.
- A teacher's reports never overlap in time.

**Only tested:** that a report finds the session it should, so that a makeup does fill it; loading a contract's records and passing them to those functions; moving a session to a colleague; the hours owed and the likely pay; that a settled term refuses changes; and who may see and do what. The tests include generated terms against a plain model, faults during a payroll, and two copies of the server racing. slow/full_term.py pays the largest term that the quotas allow, at about 5 s a month.
