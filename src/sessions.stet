// A session of contracted work, and what becomes of its pay if it isn't worked.
import json { Json }
import sql { Row }
import time { Date }
import zone { LocalTime }
import ./calendar

pub type Work = class | oral_exam | grading
pub Work is Json
pub Work is Row

// A batch of grading is one session, and may take many days.
pub const max_minutes = 60_000
pub type Minutes = Int where 1 <= it <= max_minutes

// A class, an oral exam or a report lasts up to a day.
pub const max_minutes_at_once = 1440

pub type Days = Int where 0 <= it <= 365

// A term's rules. The department has to give `notice_days` of notice to call a session off for
// free, and a teacher has `report_days` after a session's day to report it.
pub data Policy { notice_days: Days, report_days: Days }

pub type Party = department | teacher
pub Party is Json
pub Party is Row

pub data Cancellation is Json { by: Party, notified_on: Date }

// A group has no sessions from this day on. Its students may have joined another.
pub data Closure { from: Date, notified_on: Date, merged_into: Text? = none }
pub Closure is Json { is_saved = true }  // A contract that's settled alone keeps its groups'.

// A term has no classes or oral exams on this day.
pub data Holiday { day: Date, notified_on: Date }
pub Holiday is Json { is_saved = true }  // A contract that's settled alone keeps these too.

// A contract has no work after its last day.
pub data Ending is Json { last_day: Date, by: Party, notified_on: Date }
pub Ending is Row { by as "ended_by" }

// A colleague has the session now, as one of their own. It's off if their last substitute is no
// longer to teach it. That only matters to the hours owed for an order, so it's only looked up for
// those.
pub type Cover = on | off

pub data Session {
  id: Int,
  line_id: Int,
  group: Text,
  work: Work,
  at: LocalTime,  // when it starts, or when grading is due
  minutes: Minutes,
  makeup_for: LocalTime? = none,  // set if the department ordered this makeup as extra work
  cover: Cover? = none,
  cancellation: Cancellation? = none,
  group_closure: Closure? = none,   // which may come after this session
  contract_ending: Ending? = none,  // and so may this
  term_holiday: Holiday? = none,    // the one on its day, even if this is grading
}

// What becomes of the minutes of a session that haven't been worked: whether they're paid anyway,
// whether installments count on them, whether they'll probably be paid, and whether the teacher
// still owes them.
pub table Fate | is_earned: Bool | is_expected: Bool | is_likely: Bool | is_owed: Bool {
  due          | false           | true              | true            | true
  overdue      | false           | true              | false           | true
  absent       | false           | false             | false           | true
  short_notice | true            | true              | true            | false
  called_off   | false           | false             | false           | false
  covered      | false           | false             | false           | false
}

pub Fate is Json

pub fn Session.is_covered(self) -> Bool { @cover is not none }

// The closure that called this session off, if one did.
pub fn Session.closure(self) -> Closure? {
  closure = try @group_closure
  if closure.from <= @at.date { closure } else { none }
}

// The ending of its contract, if this is a later session.
pub fn Session.ending(self) -> Ending? {
  ending = try @contract_ending
  if @is_after(ending.last_day) { ending } else { none }
}

pub fn Session.is_after(self, last_day: Date) -> Bool { last_day < @at.date }

// The holiday that calls this session off, if one does. Grading may be done on any day.
pub fn Session.holiday(self) -> Holiday? {
  if @work == :grading { none } else { @term_holiday }
}

// Times that only touch don't overlap.
pub fn Session.overlaps(self, start: LocalTime, minutes: Minutes) -> Bool {
  gap = calendar.minute(start) - calendar.minute(@at)
  -minutes < gap < @minutes
}

// ## Whether a session is on

// All that can keep a teacher from teaching a session as it was scheduled.
pub data Obstacles {
  is_covered: Bool,
  canceled_by: Party?,  // If that's the teacher, it's an absence.
  is_closed: Bool,
  is_on_holiday: Bool,
  is_after_last_day: Bool,
}

pub fn Session.obstacles(self) -> Obstacles {
  Obstacles {
    is_covered: @is_covered(),
    canceled_by: @cancellation?.by,
    is_closed: @closure() is not none,
    is_on_holiday: @holiday() is not none,
    is_after_last_day: @ending() is not none,
  }
}

// A cover, a closure and the department's cancellation put a session off for every purpose. Each
// rule says which of the other three it overlooks.
pub type Overlooked = absence | holiday | ending

pub fn Obstacles.are_at_most(self, overlooked: [Overlooked]) -> Bool {
  not @is_covered
    and not @is_closed
    and @canceled_by != :department
    and (@canceled_by != :teacher or overlooked.has(:absence))
    and (not @is_on_holiday or overlooked.has(:holiday))
    and (not @is_after_last_day or overlooked.has(:ending))
}

// Whether it's still its teacher's, and to take place as scheduled. An ending doesn't change that,
// since work that's done before one still counts, and the group goes on.
pub fn Session.is_on(self) -> Bool {
  claim result
    == (@cover is none
      and @cancellation is none
      and not is_closed(self)
      and not is_on_holiday(self))

  @obstacles().are_at_most([:ending])
}

pub fn Session.is_on_but_for_holiday(self) -> Bool { @obstacles().are_at_most([:holiday, :ending]) }

// A teacher's absence or leaving is the usual reason for a cover.
pub fn Session.can_be_covered(self) -> Bool { @obstacles().are_at_most([:absence, :ending]) }

// It has to have been on when the notice was given. Paperwork can come in any order, so a holiday
// or a closure with later notice isn't in the way.
pub fn Session.can_be_canceled(self, notified_on: Date) -> Bool {
  Obstacles {
    ..@obstacles(),
    is_closed: @closure() is some(closure) and closure.notified_on <= notified_on,
    is_on_holiday: @holiday() is some(holiday) and holiday.notified_on <= notified_on,
  }.are_at_most([:ending])
}

// ## What becomes of its pay

spec fn is_closed(session: Session) -> Bool {
  session.group_closure is some(closure) and closure.from <= session.at.date
}

pub spec fn is_on_holiday(session: Session) -> Bool {
  session.work is :class | :oral_exam and session.term_holiday is not none
}

// Whether it's after the last day of a contract that this party ended.
spec fn is_dropped_by(party: Party, session: Session) -> Bool {
  session.contract_ending is some(ending)
    and ending.by == party
    and days_ahead(ending.last_day, session) >= 1
}

spec fn is_later(session: Session) -> Bool {
  is_dropped_by(:teacher, session) or is_dropped_by(:department, session)
}

// Whether the teacher heard at least `days` ahead that the session was off.
spec fn was_warned(session: Session, days: Int) -> Bool {
  (session.cancellation is some(canceled) and days_ahead(canceled.notified_on, session) >= days)
    or (is_closed(session)
      and session.group_closure is some(closure)
      and days_ahead(closure.notified_on, session) >= days)
    or (is_on_holiday(session)
      and session.term_holiday is some(holiday)
      and days_ahead(holiday.notified_on, session) >= days)
    or (is_later(session)
      and session.contract_ending is some(ending)
      and days_ahead(ending.notified_on, session) >= days)
}

spec fn days_ahead(day: Date, session: Session) -> Int {
  session.at.date.day_number() - day.day_number()
}

pub fn Session.fate(self, policy: Policy, today: Date) -> Fate {
  // A missed session is payable exactly if the department took it away at short notice.
  claim result.is_earned
    == (@cover is none
      and @work != :grading
      and (@cancellation is not none
        or is_on_holiday(self)
        or is_closed(self)
        or is_dropped_by(:department, self))
      and not is_dropped_by(:teacher, self)
      and not (@cancellation is some(canceled) and canceled.by == :teacher)
      and not was_warned(self, policy.notice_days))

  // Nobody is paid for, or asked to make up, a session that a colleague took.
  claim if @cover is not none { not result.is_expected and not result.is_owed }

  // Nobody owes work after their last day, or has installments that count on any.
  claim if is_later(self) {
    not result.is_owed and result.is_expected == result.is_earned
  }

  // Nor does anyone owe a class or an oral exam on a holiday, whatever else became of it.
  claim if is_on_holiday(self) {
    not result.is_owed and result.is_expected == result.is_earned
  }

  claim (result == :covered) == (@cover is not none)

  // A session that nobody called off stays in the installments, and is owed until it's worked.
  claim if @cover is none
      and @cancellation is none
      and not is_on_holiday(self)
      and not is_closed(self)
      and not is_later(self) {
    result.is_expected and result.is_owed
  }

  // It's overdue once the days for reporting it have passed, and absent if only the teacher is off.
  claim (result is :due | :overdue) == (@is_on() and not is_later(self))
  claim if @is_on() and not is_later(self) {
    (result == :overdue) == (-days_ahead(today, self) > policy.report_days)
  }

  claim (result == :absent)
    == (@cover is none
      and not is_on_holiday(self)
      and not is_closed(self)
      and not is_later(self)
      and @cancellation is some(canceled)
      and canceled.by == :teacher)

  if @is_covered() { return :covered }
  if @ending() is some(ending) {
    if ending.by == :teacher or @is_in_time(ending.notified_on, policy) { return :called_off }
  } else if @is_on() {
    return if time.days_between(@at.date, today) > policy.report_days { :overdue } else { :due }
  }

  if @cancellation is some(canceled) {
    if canceled.by == :teacher {
      is_needed = @holiday() is none and @closure() is none and @ending() is none
      return if is_needed { :absent } else { :called_off }
    }

    if @is_in_time(canceled.notified_on, policy) { return :called_off }
  }

  if @holiday() is some(holiday) and @is_in_time(holiday.notified_on, policy) { return :called_off }
  if @closure() is some(closure) and @is_in_time(closure.notified_on, policy) { return :called_off }

  // Grading keeps no time free, so nothing is lost when it's called off.
  if @work == :grading { :called_off } else { :short_notice }
}

fn Session.is_in_time(self, notified_on: Date, policy: Policy) -> Bool {
  time.days_between(notified_on, @at.date) >= policy.notice_days
}

// Waiting never takes away or adds to what was earned, or moves an installment.
pub proof fn pay_ignores_the_clock(session: Session, policy: Policy, a: Date, b: Date) {
  claim session.fate(policy, a).is_earned == session.fate(policy, b).is_earned
  claim session.fate(policy, a).is_expected == session.fate(policy, b).is_expected
}

// Ending a contract takes nothing from the days up to its last.
pub proof fn ending_spares_earlier_days(
  session: Session,
  ending: Ending,
  policy: Policy,
  today: Date,
) {
  require session.contract_ending is none and session.at.date <= ending.last_day
  claim Session { ..session, contract_ending: ending }.fate(policy, today)
    == session.fate(policy, today)
}

// A holiday is as good as the department's own cancellation, and leaves grading alone.
pub proof fn holiday_is_a_cancellation(
  session: Session,
  holiday: Holiday,
  policy: Policy,
  today: Date,
) {
  require session.term_holiday is none

  spec fate = Session { ..session, term_holiday: holiday }.fate(policy, today)
  spec canceled = Cancellation { by: :department, notified_on: holiday.notified_on }
  claim if session.work == :grading { fate == session.fate(policy, today) }
  claim if session.work != :grading and session.cancellation is none {
    fate == Session { ..session, cancellation: canceled }.fate(policy, today)
  }
}
