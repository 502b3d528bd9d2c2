# Notes

## Rules that must always hold
1. My installments and my final settlement add up exactly to the pay that I earned, however my
   contract ends.
2. A month that has been paid never changes, and is never paid twice.
3. My remaining installments are even to the cent, and none of them takes money from me.
4. A makeup fills the session that it replaces. It's paid as extra only through an order that the
   department hasn't canceled.
5. No session is paid twice: not for two reports, and not to both me and a colleague, however often it's
   covered and taken back.
6. I'm paid for a class that the department called off at short notice, unless it's after the last day
   of a contract that I ended myself, or it's then handed on or taken back.
7. No other teacher sees my pay or reports in my name, and only administrators change contracts or pay.
8. Once my term is settled, nothing that my pay was worked out from changes.
9. My settled statement's installments and settlement add up to the `earned` that it shows, whatever
   rule changes later.
10. I'm never paid a makeup for time when a colleague was covering that work of mine with that group,
    unless the department's standing order is for that very start.
11. Once my contract is settled, I'm paid nothing more for that term, and nothing that's recorded later
    changes my statement.
12. Ending my contract changes no colleague's pay, and no month that has been paid.
13. I never owe a class or an oral exam that falls on a holiday.
14. A holiday changes nothing in another term.
15. Taking back a cover never changes a settled statement.
16. Entering my absence never takes away minutes that I've worked.

## Other rules
- A missed session is payable if the department called it off with less notice than the term's
  `notice_days`, whether it canceled one session, marked a holiday, closed the group, merged it or ended
  the contract. A teacher's own absence is never paid, so there's no sick pay. Nor is grading that was
  called off.
- Notice is counted in calendar days. If a session was called off in more than one way, the
  earliest notice counts. Notice can't be dated in the future.
- A report that a holiday or a closure has set aside doesn't stop an absence with earlier notice, since
  none of its minutes count as worked just then. It counts again only once both are undone.
- A merge pays like a closure of the group that's merged away. If its teacher takes over the other
  group, record that as a substitution.
- A closure ends every session of the group from that day on, including grading that's due then, and
  none can be added. Work on them that was done before that day still counts.
- A holiday cancels, for the department, every class and oral exam of its term that starts on that day,
  whenever it was entered. That includes an order, which then isn't extra on any day, and leaves its
  absence owed again. One that starts the day before and runs past midnight stays on, as does grading.
- An absence on a holiday is `called_off` and unpaid. A covered session stays `covered`, and shows the
  `holiday` too. A makeup that's taught on a holiday still fills the session that it replaces.
- A session on a holiday can't be covered or handed on. Its own cancellation can be taken back, and
  outlasts the holiday otherwise.
- Sessions after an ended contract's `last_day` aren't owed. If the teacher ended it they're unpaid,
  whatever the department did. If the department did, they're paid as if their group had closed the
  next day, so an absence among them stays unpaid. The statement doesn't show that as a `closure`.
- Work that starts by `last_day` counts, even toward a later session, or if it runs past midnight. An
  ended contract has no report that starts later, and can't be given a later session.
- A later session can still be canceled, which keeps it from being handed on if the department did it.
- Handing on a line leaves out a session that its teacher worked any part of, and takes one that they
  were to be absent for. Undoing the ending doesn't undo it.
- If my substitute's contract ends, my session stays covered. It can be handed on from their line, or
  taken back.
- A session that's taken back has its own teacher's absence again, if it had one. A cancellation of the
  substitute's session goes with that session, so the department has to enter its own again.
- A class or an oral exam is matched by its group's exact name and its exact start. Grading may be
  done on any day, and fills the group's batches in the order that they're due.
- A report of grading doesn't name its batch. So grading for a later batch fills an earlier one first,
  and then the earlier one can't be covered until that report is withdrawn.
- Names that look alike are different groups. Case, invisible characters and the two ways to encode an
  accent all count, so closing one leaves the other's sessions on.
- Work is reported once it's over, from the term's first day until the contract is settled. A report that
  matches nothing is kept, and counts if a session for it is entered later.
- A teacher's reports can't overlap, even in different terms. But a settled contract's report holds
  only as many minutes from its start as it was paid for, so the rest can be reported in another term.
  That goes by the rules that it was settled under. If it's unknown whether those paid a report of a
  covered order, it holds its time.
- A short report earns its minutes, and the rest stays owed. Minutes over the session's aren't paid.
- Teaching a session that was canceled doesn't count, but a makeup for it does, even ahead of time.
  Grading that the department canceled counts up to the day of the notice.
- A makeup needs no approval, and the teacher's word is enough. That includes a class that was canceled
  in good time, even a minute after its start.
- An ordered makeup is paid on top even if the teacher caused the absence. The order has to name the
  missed session, so a teacher can't turn other added work into a makeup and be paid for both.
- If the department ordered a makeup, a report at that time is that makeup, even without `makeup_for`.
- A makeup that was ordered for a holiday and is taught anyway fills the missed session, with or without
  `makeup_for`, and isn't extra. The report of an order that the department canceled singly needs it.
- A session can't be covered once its own teacher has reported any of it, or the department has
  called it off. The colleague gets a contract if they have none. Undo a chain of covers from its end.
- A report with `makeup_for` earns nothing, as `covered_by_colleague`, if it overlaps a covered session
  of that group and work in its contract, unless it carries out a standing order at that order's start.
  Times that only touch don't overlap.
- A colleague who covers an ordered makeup is paid for that alone, and it fills no other session,
  whoever reports it. They have to report it without `makeup_for`, or it matches nothing.
- Orders reduce what's owed only for an `absent` session. One that's `due` or `overdue` is owed in full.
- If a covered order's last substitute was settled alone, it's on a holiday or closed just if their
  statement says so. One that's entered or deleted afterward doesn't change what its own teacher owes.
- A report that names an order fills both it and the session that it was ordered for, on any day. If
  the department canceled the order, or a closure had ended it by then, it fills only that session. A
  makeup on another day that names the missed session fills only that session too.
- A new order can't name another order. An older one that does fills that order in place of a missed
  session, or that order's session if it's off.
- Two teachers may be paid for one group at one time, since two examiners may share an exam, unless it's
  entered as a substitution. A cover that's entered as added work is paid to both.
- A new line's group can't have any kind of space at either end.
- A new class or oral exam can't overlap one that the teacher still has in that term. Pay for short
  notice isn't reduced if they do other work in that time.
- A new class or oral exam on a holiday is checked for overlaps as if there were no holiday. One that
  starts on an ordinary day may still overlap a holiday's, across midnight. Overlaps that are already
  saved stay.
- Taking back a cancellation, a holiday, a closure or a cover isn't checked for overlaps, since that's
  how a wrong date or rate is corrected. Nor are classes in different terms. Installments count both
  classes, and only one can be reported.
- Installments count hours that are past but unreported, so a late report doesn't move anyone's pay. The
  head sees that teacher as likely to be overpaid, and the settlement takes back what was never reported.
- To recover an overpayment, installments fall as far as zero, and the rest is a negative settlement.
  Collecting it is left to the payroll office.
- Each line is rounded to the cent, with half a cent going up. Odd cents go in the earliest months.
- Every calendar month that has a day of the term has an installment. Months are paid in order, on
  or after their first day. A contract that's added later is spread over the months left.
- An ended contract is spread over the unpaid months up to that of `last_day`, and later payrolls leave
  it out. If the ending is undone, it's spread over the months that the term has left.
- An ended contract can be settled alone, once `report_days` have passed since `last_day`. That takes
  the place of its unpaid months. It keeps its holidays and its groups' closures as they were, and no
  cover of its sessions, or by its teacher, can be made or undone, apart from taking back a later
  session that paid it nothing.
- Settling alone gets `hand_on_first` while a later session that its teacher took as a substitute, even
  of grading, could still be handed on. It doesn't wait for their other sessions, which can't be covered
  afterward. The term's settlement waits for neither.
- Once an ended contract is settled, it has no hours owed or behind, though its sessions still show as
  `overdue` or `absent`.
- A term is settled for everyone else at once, when its months are paid and `report_days` have passed
  since its end. If changes keep coming in meanwhile, they wait for it, for up to 15 s.
- A term's dates and rules can't be edited.
- Quotas: a term has 24 months and 500 contracts, and a contract 1,000 sessions and 2,000 reports. A
  class, an oral exam or a report lasts up to a day, a batch of grading up to 1,000 hours, and a rate
  is at most 1,000,000.
