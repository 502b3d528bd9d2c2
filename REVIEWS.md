# Reviews

## 2027-01-09, at 119599b
One small bug, in the hours owed. None was found in what's paid, in who can see or change what, or in what's saved.

The cases have a term from 2026-09-01 to 2026-12-18 under the default rules. Unless they say otherwise, a class is FR1 at 09:00 for 90 minutes at 40.00 an hour, and notice was given on September 1.

### Bug: an absence drops out of the hours owed when a holiday calls off its covered makeup
**Input.** Ann has one class, on September 7, and is absent. The department orders its makeup for October 12 at 14:00. Bo covers that order. Then October 12 is made a holiday.

**Right answer.** Ann's `minutes_owed` is 90, and the head's `hours_owed` is 1.50. Nobody has taught the class, and now nobody is to. NOTES.md says that a holiday cancels an order "and leaves its absence owed again". Those are the figures if the holiday is entered before the cover, which then gets 409.

**What it did.** Ann's class is `absent` and Bo's session is `called_off`, but both teachers have 0 `minutes_owed` and `minutes_behind`, and the head sees 0.00 hours owed. It's the same if the department cancels Bo's session singly, or closes the group from October 10. Pay isn't affected.

README.md takes off the minutes of orders "that a colleague has". If the owner means that to include one that's been called off since, then NOTES.md is what's wrong.

### For the owner to decide
Each of these was seen, and follows the rules as they're written, but could hurt someone.

1. **A cover can be stranded with a settled substitute.** Bo covers Ann's October 26, and leaves on October 20. October 26 is made a holiday, so Bo is settled alone without `hand_on_first`. Then the holiday is deleted. The class is on again, but nobody owes it, and handing it on, undoing the cover and giving it to Ann as added work all get 409. If Ann teaches it, she earns nothing, as `covered_by_colleague`. So it is with a closure that's taken back.
2. **So can grading that a substitute has begun.** Bo covers a batch of 600 minutes, reports 10, and leaves. Handing it on gets 409, and Bo is settled. Nobody owes the other 590, and Ann's report of them earns nothing.
3. **A makeup on a holiday is unpaid in the hour of a cover that the holiday called off.** Bo was to cover Ann's October 12, which becomes a holiday. Ann makes up October 5 on October 12 at 09:00. She gets `covered_by_colleague` and 0.00, though Bo's session is `called_off`. The ticket says that a makeup on a holiday still fills its session, and NOTES.md that one beside a covered session doesn't.
4. **A leaving substitute's classes can't be handed back to their own teacher.** That gets 409 `double_booked`, though Ann is free, and meanwhile Bo's settlement gets `hand_on_first`. Deleting Bo's line and entering the earlier covers again works, but nothing says so.
5. **A holiday at short notice pays for classes that are entered afterward, even at one time.** With notice on October 9, Ann has FR1 on October 12, and is then given FR2 and FR3 at that same time. Each gets 201, and she has earned 180.00 for those 90 minutes. If a holiday is deleted, such classes overlap, and are all owed.
6. **A holiday's class is paid if it's reported as its own makeup.** A report on October 12 at 09:01 that names 09:00 earns 60.00, however early the notice was. The owner accepted this for canceled classes, and a holiday opens it to every teacher at once.
7. **A holiday that's entered late misses a leaver who was settled alone.** Ann's October 12 stays `overdue` and unpaid, where notice on October 9 would have paid her 60.00. That's rule 11, and nothing warns of it.
8. **Settling first pays two teachers for a class.** The department ends Ann's contract on October 20 with notice that day, and settles it, with 60.00 for October 26. That class can then only go to Bo as added work, which pays 60.00 too. Had it been handed on first, only Bo would have been paid.

The open question in NOTES.md is as it's described. So are these gaps, which the owner has already accepted: names that look alike, a cover that's entered as added work, and grading that fills an earlier batch.

### What was tried
- About 30 cases by hand, where holidays, orders, covers, closures, endings and settling alone meet.
- 160 random terms over HTTP, 60 of them with four callers at once. After each step, installments added up, paid months and settled statements hadn't moved, each covered session had one substitute, no class on a holiday was owed, and the overview agreed with the statements. Another term was unchanged at the end.
- Odd names, times, rates, ids and months, unknown and repeated fields, the years 1900 and 2999, and a zone that's a day ahead. None got a 500.
- A stranger, another teacher and the head on 17 routes, and writes that were repeated with their key.
- Killing the server during and just after a payroll of 500 contracts. A retry left everyone paid once.
- A contract with 1,000 lines and as many closures, settled alone, and a term of 500 contracts of 45 classes. Its payroll took 0.3 s and its settlement 1.4 s. slow/full_term.py wasn't run.
- With 40 teachers reporting without a pause, about 1,000 reports a second, 5% of the reports and a payroll got 503, as the development Postgres ran out of predicate locks. Those reports weren't saved, and that month stayed unpaid. Runs that were paced at up to 800 a second had none, so this isn't counted as a bug.

## 2027-01-09, a second review, at 8217a58
No new bug was found. The code hasn't changed since the review above, and its bug is still there. It also shows when the colleague who covers the order leaves before its day.

The cases have the same term and class as above. Grading is at 40.00 an hour too.

### For the owner to decide
Each of these was seen, and follows the rules as they're written, but could hurt someone. The numbers go on from the list above.

9. **An absence that's entered after a holiday or a closure is refused, and the class is paid.** Ann says on October 1 that she'll miss October 12. That day is made a holiday, with notice on October 9. If her absence was entered first, she earns 0.00. If it's entered second, it gets 409 `session_is_off`, and she earns 60.00. So it is with a closure, and with the department's own cancellation of October 1, though "the earliest notice counts". The way round is to delete the holiday, and enter both again in order.
10. **Missing part of a class can't be recorded.** Ann teaches 30 minutes, goes home ill, and reports them, for 20.00. Installments still count on the other 60, and a cover gets 409 `already_reported`. Entering her absence gets 204, takes away the 20.00, and has her owe all 90 minutes.
11. **Grading that was done before its batch was canceled can go unpaid.** Ann has two batches of 60 minutes, due on October 1 and November 1. She grades the second on September 25, the department cancels it on September 28, and she grades the first on September 30. Her first report fills the first batch, and her second gets `more_than_contracted`. She earns 40.00 for 80.00 of work. The owner accepted that grading fills the earlier batch, but the notes only say that this can hold up a cover.
12. **A leaver can claim the later classes as makeups.** The department ends Ann's contract on October 20, with notice on October 1, so her eight later classes are unpaid. She reports a makeup for each on October 20, and `earned` goes from 0.00 to 480.00. The head sees no problem or overpayment, and handing on gets 409 `nothing_to_hand_on`, though the group still meets.
13. **Handing on skips a class without saying so.** Ann made up 30 minutes of October 26 ahead of time, and leaves on October 20. Handing on gets 201 with seven of her eight classes, and naming the eighth gets 409. Nobody owes its other 60 minutes, so the head doesn't see that it has no teacher.
14. **A dismissed substitute can't be settled alone with their pay for short notice.** Bo covers October 26 at 44.00, and the department ends his contract on October 20 with notice that day, so he has earned 66.00. Settling gets `hand_on_first`, and once the class is handed on, he's settled at 0.00. The tickets ask for both steps, but rule 6 in NOTES.md promises that pay, and has no exception for a class that's handed on.
15. **A teacher can't have the same work for one group twice at one time, even if one is canceled.** An order in the hour of a canceled FR1 class gets 409 `double_booked`, "the teacher has another session at that time". So does more FR1 grading with the same deadline, and covering a colleague's batch that's due with one's own. Added work can be moved by a minute, but a cover can't.
16. **The release before holidays still starts on today's database, and ignores them.** Ann had earned 60.00 for a holiday at short notice. The build of a6b6173 settled her term at 0.00, which is final. README.md doesn't warn against going back, or against leaving an older copy running.

### What was tried
- Upgrades from four earlier releases (b256020, 5e04aa5, 35a27b3 and a6b6173), each with 100 random terms that it had paid, and most of which it had settled. No installment, settlement or settled `earned` moved, and the open terms could be settled. Each of about 3,400 settled reports was then tried in another term. No paid minute could be reported again. Four reports held unpaid time, all from the doubt about covered orders that NOTES.md describes.
- About 35 cases by hand, on grading batches, merges, short and split reports, orders, lines that are deleted and entered again, and records that are entered late.
- Terms around today, in four zones, on each side of `notice_days`, `report_days`, a month's first day and the end of a piece of work.
- 150 races between two copies of the server: two covers, an ending and a report, reports in two terms, a cover and settling alone, and a holiday and the term's settlement.
- Cutting the database's connections during each payroll and the settlement of 300 contracts. Each got 503, and a retry with its key paid everyone once. After a dump and a restore, 200 statements were the same, and an installment still couldn't be changed.
- One idempotency key from two callers, with another body, after a refusal, eight times at once, and with a revoked token. Lists of up to three pages. Odd group names, and 1,000 of the longest, kept with a contract that's settled alone. README.md's example.
- slow/full_term.py passes, in 8 minutes. Its first payroll took 7 s, and its settlement 56 s while a teacher was reporting. With its million reports in the database, a small term's requests still took under 0.1 s each, and covering 1,000 classes took 1.5 s.
