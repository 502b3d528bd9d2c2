# Notes
[README.md](README.md) explains the words that are used here, and gives the main rules.

## Rules that must always hold
1. My installments and my final settlement add up exactly to the pay that I earned, however my contract
   ends. My settled statement goes on showing that sum as `earned`, whatever rule changes later.
2. A month that has been paid never changes, and is never paid twice.
3. My remaining installments are even to the cent, and none of them takes money from me.
4. Once my contract is settled, alone or with its term, I'm paid nothing more for that term, and nothing
   that my pay was worked out from changes. Nothing that's recorded later changes my statement, not even
   taking back a cover.
5. A makeup fills the session that it replaces. It's paid as extra only through an order that the
   department hasn't canceled.
6. No session is paid twice: not for two reports, and not to both me and a colleague, however often it's
   covered and taken back.
7. I'm never paid a makeup for time when a colleague was covering that work of mine with that group,
   unless the department's standing order is for that very start.
8. I'm paid for a class that the department called off at short notice, unless it's after the last day
   of a contract that I ended myself, or it's then handed on or taken back.
9. Entering my absence never takes away minutes that I've worked.
10. I never owe a class or an oral exam that falls on a holiday.
11. A holiday changes nothing in another term.
12. Ending my contract changes no colleague's pay, and no month that has been paid.
13. No other teacher sees my pay or reports in my name, and only administrators change contracts or pay.

## Other rules
### Terms and lines
- A term's dates and rules can't be edited.
- A term has up to 24 months and 500 contracts, and a contract up to 1,000 sessions and 2,000 reports. A
  class, an oral exam or a report lasts up to a day, a batch of grading up to 1,000 hours, and a rate is
  at most 1,000,000.
- Names that look alike are different groups. Case, invisible characters and the two ways to encode an
  accent all count. A new line's group can't have any kind of space at either end.
- A new class or oral exam can't overlap one that the teacher still has in that term. A holiday's class
  is only in the way of one that starts on a holiday too. Pay for short notice isn't reduced if they do
  other work in that time.
- Classes in different terms may overlap. So may one that comes back when a cancellation, a holiday, a
  closure or a cover is undone, since that's how a wrong date or rate is corrected. Installments count
  both classes, and only one can be reported.
- Two teachers may be paid for one group at one time, since two examiners may share an exam. So a cover
  that's entered as added work is paid to both.

### Reports
- Work is reported once it's over, from the term's first day until the contract is settled. A report that
  matches nothing is kept, and counts if a session for it is entered later.
- A class or an oral exam is matched by its group's exact name and its exact start. Grading may be done
  on any day, and fills the group's batches in the order that they're due.
- A teacher's reports can't overlap, even in different terms. But a settled contract's report holds only
  as many minutes from its start as it was paid for, by the rules that it was settled under, so the rest
  can be reported in another term. If it's unknown whether those paid a report of a covered order, it
  holds its time.

### Sessions that are called off
- Notice is counted in calendar days, and can't be dated in the future.
- A closure calls off grading that's due from its day on too, and no session can be added for those
  days. Work that was done before that day still counts. So does grading that was done by the day when
  the department gave notice of canceling it.
- A merge pays like a closure of the group that's merged away. If its teacher takes over the other
  group, record that as a cover.
- A holiday calls off sessions that are entered after it too, but not one that starts the day before
  and runs past midnight. A session's own cancellation outlasts a holiday, and can be undone meanwhile.
- A report that a holiday or a closure has set aside doesn't stop an absence with earlier notice, since
  none of its minutes count as worked just then. It counts again only once both are undone.

### Makeups and orders
- A makeup may be taught ahead of time. One that rule 7 leaves unpaid has the problem
  `covered_by_colleague`. Times that only touch don't overlap.
- An order is paid on top even if the teacher caused the absence. It has to name the missed session, so
  a teacher can't turn other added work into a makeup and be paid for both.
- A report carries out an order if it's at the order's start, even without `makeup_for`, or if it names
  the order, on any day. A makeup on another day that names the missed session fills only that session.
- An order is off if the department canceled it, it's on a holiday, or its group had closed by the day
  of both the order and the report. A report of it then fills only the missed session, and has to have
  `makeup_for` unless only a holiday called the order off.
- An order that's older than the rule against naming another order fills that order in place of a
  missed session, or that order's session if it's off.
- A substitute who covers an order is paid for that alone, and it fills no other session, whoever reports
  it. They have to report it without `makeup_for`, or it matches nothing.
- If a covered order's last substitute was settled alone, it's on a holiday or closed just if their
  statement says so, when working out what its own teacher owes.

### Covers
- A session can't be covered or handed on once its own teacher has worked any of it, or while it's on a
  holiday, closed or canceled by the department. One that its teacher was to be absent for can be.
- A substitute gets a contract if they have none. A chain of covers is undone from its end.
- A session stays covered when its substitute's contract ends, and stays handed on when its own
  teacher's ending is undone. It can be handed on from the substitute's line, or taken back.
- A session that's taken back has its own teacher's absence again, if it had one. A cancellation of the
  substitute's session goes with that session, so the department has to enter its own again.

### Contracts that end early
- Work that starts by `last_day` counts, even toward a later session, or if it runs past midnight. An
  ended contract can't be given a later session.
- A later session can still be canceled. An absence among them stays unpaid, whoever ended the contract,
  and the statement doesn't show the department's ending as a `closure`.
- Settling alone takes the place of the contract's unpaid months. After that, no cover of its sessions,
  or by its teacher, can be made or undone, apart from taking back a later session that paid it nothing.
- `hand_on_first` applies to grading too. It doesn't hold up a teacher for their own sessions, or the
  term's settlement.

### Pay
- Every calendar month that has a day of the term has an installment. Months are paid in order, on or
  after their first day, and odd cents go in the earliest. A contract that's added later, or whose ending
  is undone, is spread over the months that the term has left.
- Half a cent goes up when a line is rounded.
- To recover an overpayment, installments fall as far as zero, and the rest is a negative settlement.
  Collecting it is left to the payroll office.
- A term is settled once its months are paid and `report_days` have passed since its end. If changes keep
  coming in meanwhile, they wait for it, for up to 15 s.
