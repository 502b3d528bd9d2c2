# Notes

## Open questions
SPEC.md leaves these to the department. Each says what the service does until it's answered.

- **Which missed sessions are payable?** Those that the department called off with less notice than
  the term's `notice_days`, whether it canceled one session, closed the group or merged it. A
  teacher's own absence is never paid, so there's no sick pay. Nor is grading that was called off.
- **Is an ordered makeup paid on top even if the teacher caused the absence?** Yes. It fills the
  session that it replaces, and the order is paid too. So the order has to name that session, and a
  teacher can't turn other added work into a makeup and be paid for both.
- **Do installments count hours that are past but unreported?** Yes, so that a late report doesn't
  move anyone's pay. The head sees that teacher as likely to be overpaid, and the settlement takes
  back what was never reported.
- **How is an overpayment recovered?** Installments fall as far as zero, and the rest is a negative
  settlement. Collecting it is left to the payroll office.

## Rules that must always hold
1. My installments and my final settlement add up exactly to the pay that I earned.
2. A month that has been paid never changes, and is never paid twice.
3. My remaining installments are even to the cent, and none of them takes money from me.
4. A makeup fills the session that it replaces. It's paid as extra only if the department ordered it.
5. No session is paid twice: not for two reports, and not to both me and the colleague who covered it.
6. I'm paid for a class that the department called off at short notice.
7. No other teacher sees my pay or reports in my name, and only administrators change contracts or pay.
