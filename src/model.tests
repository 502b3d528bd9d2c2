// A slow, plain model of a term, written from README.md and NOTES.md. It shares no code with the
// server. Days count from March 1, times are minutes from its start, and money is in cents. Each
// change returns the status that the server should answer with.

pub const notice_days = 3

pub type Name = ann | bo | cy
pub type Group = fr1 | fr2
pub type Work = class | oral_exam | grading
pub type Party = department | teacher

// Whose work it is, for which group, and of what kind.
pub data Job { name: Name, group: Group, work: Work }

pub data Line { id: Int, job: Job, rate: Int, is_cover: Bool = false }

pub data Session {
  id: Int,
  line: Line,
  at: Int,
  minutes: Int,
  makeup_for: Int? = none,
  canceled_by: Party? = none,
  notified_on: Int = 0,
  covered_by: Int? = none,  // the colleague's line
}

pub data Report { id: Int, job: Job, at: Int, minutes: Int, makeup_for: Int? = none }
pub data Closure { id: Int, from: Int, notified_on: Int }
pub data Holiday { id: Int, notified_on: Int }
pub data Ending { last_day: Int, by: Party, notified_on: Int }

// What had become of a session when its contract was settled alone.
pub data AsSettled { is_paid: Bool, is_dropped: Bool }

pub data Model {
  today: Int,
  sessions: List<Session> = [],
  reports: List<Report> = [],
  closures: Map<Group, Closure> = Map(),
  holidays: Map<Int, Holiday> = Map(),         // by day
  installments: Map<Name, List<Int>> = Map(),  // for each teacher who has a contract
  months_paid: Int = 0,
  endings: Map<Name, Ending> = Map(),
  settled: Set<Name> = Set(),
  as_settled: Map<Int, AsSettled> = Map(),  // by session
}

const first_days: [Int] = [0, 31, 61]  // of each month

pub fn day_of(at: Int) -> Int { at / 1440 }

fn overlaps(a: Int, a_minutes: Int, b: Int, b_minutes: Int) -> Bool {
  a < b + b_minutes and b < a + a_minutes
}

fn Model.is_closed_by(self, group: Group, at: Int) -> Bool {
  @closures.get(group) is some(closure) and closure.from <= day_of(at)
}

fn Model.is_closed(self, session: Session) -> Bool {
  @is_closed_by(session.line.job.group, session.at)
}

fn Model.is_on_holiday(self, session: Session) -> Bool {
  session.line.job.work != :grading and @holidays.has(day_of(session.at))
}

fn Model.is_canceled_by_department(self, session: Session) -> Bool {
  session.canceled_by == :department or @is_on_holiday(session)
}

fn Model.is_on_but_for_holidays(self, session: Session) -> Bool {
  session.covered_by is none and session.canceled_by is none and not @is_closed(session)
}

fn Model.is_on(self, session: Session) -> Bool {
  @is_on_but_for_holidays(session) and not @is_on_holiday(session)
}

fn Model.is_later(self, name: Name, at: Int) -> Bool {
  @endings.get(name) is some(ending) and day_of(at) > ending.last_day
}

pub fn Model.is_settled(self, session: Session) -> Bool { @settled.has(session.line.job.name) }

// ## What was worked

// The minutes worked of each session, by its id, and the reports that weren't all counted.
pub data Sheet { worked: Map<Int, Int> = Map(), with_problems: List<Report> = [] }

pub fn Sheet.of(self, session: Session) -> Int { @worked.get(session.id) else 0 }

fn Sheet.add(edit self, to: Session?, most: Int) -> Int {
  session = to else return 0
  minutes = min(most, session.minutes - @of(session))
  @worked[session.id] = @of(session) + minutes
  minutes
}

fn Model.is_during_cover(self, report: Report) -> Bool {
  @sessions.any(session => {
    session.covered_by is not none
      and session.line.job == report.job
      and overlaps(session.at, session.minutes, report.at, report.minutes)
  })
}

// The sessions that a report of a class or an oral exam is for, among those that are open to it.
fn Model.filled_by(self, report: Report, open: [Session]) -> List<Session> {
  held = open.filter(session => session.at == report.at and @is_on_but_for_holidays(session)).pop()
  is_standing = held is some(session) and @is_on(session)
  is_ordered = held?.makeup_for is some(missed) and (report.makeup_for else missed) == missed
  if not is_ordered and report.makeup_for is none {
    return open.filter(session => is_standing and held == session)
  }

  if not (is_ordered and is_standing) and @is_during_cover(report) { return [] }

  // It fills an order and that order's session. If an order is off, it fills only the session.
  payable =
    open.filter(session => session.makeup_for is none or not @is_canceled_by_department(session))
  first = if is_ordered { report.at } else { report.makeup_for else panic("it's a makeup") }
  starts =
    [first] + payable.filter(session => session.at == first).filter_map(order => order.makeup_for)
  behind_those = @sessions
    .filter(session => session.line.job == report.job and session.covered_by is none)
    .filter(session => starts.has(session.at) and not payable.has(session))
    .filter_map(order => order.makeup_for)
  payable.filter(session => starts.has(session.at) or behind_those.has(session.at))
}

pub fn Model.sheet(self) -> Sheet {
  var sheet = Sheet {}
  for report in @reports.sorted_by(report => report.at) {
    is_too_late = @is_closed_by(report.job.group, report.at)
    open = @sessions.sorted_by(session => session.at).filter(session => {
      session.line.job == report.job
        and session.covered_by is none
        and not (is_too_late and @is_closed(session))
    })

    var counted = 0
    if report.job.work == :grading {
      for batch in open {
        if batch.canceled_by == :department and day_of(report.at) > batch.notified_on { continue }
        counted += sheet.add(batch, report.minutes - counted)
      }
    } else {
      for session in @filled_by(report, open) {
        counted = max(counted, sheet.add(session, report.minutes))
      }
    }

    if counted < report.minutes { sheet.with_problems.push(report) }
  }

  sheet
}

// What becomes of the minutes that weren't worked.
pub fn Model.status(self, session: Session) -> Str {
  if session.covered_by is not none { return "covered" }
  name = session.line.job.name
  if @is_later(name, session.at) and @endings.get(name) is some(ending) {
    if ending.by == :teacher { return "called_off" }

    // It's as if the group had closed the next day, with the earliest notice.
    var closure = Closure { id: 0, from: ending.last_day + 1, notified_on: ending.notified_on }
    if @is_closed(session) and @closures.get(session.line.job.group) is some(real) {
      closure.notified_on = min(closure.notified_on, real.notified_on)
    }

    return Model {
      today: @today,
      closures: Map.of_pairs([(session.line.job.group, closure)]),
      holidays: @holidays,
    }.status(session)
  }

  if @is_on(session) {
    return if @today - day_of(session.at) > 7 { "overdue" } else { "due" }
  }

  if session.canceled_by == :teacher {
    return if @is_closed(session) or @is_on_holiday(session) { "called_off" } else { "absent" }
  }

  var first_notice = if session.canceled_by is none { 999 } else { session.notified_on }
  if @is_closed(session) and @closures.get(session.line.job.group) is some(closure) {
    first_notice = min(first_notice, closure.notified_on)
  }

  if @is_on_holiday(session) and @holidays.get(day_of(session.at)) is some(holiday) {
    first_notice = min(first_notice, holiday.notified_on)
  }

  is_short = day_of(session.at) - first_notice < notice_days
  if is_short and session.line.job.work != :grading { "short_notice" } else { "called_off" }
}

// ## Pay

// What a teacher's work is worth, with the unworked minutes that have one of these statuses.
fn Model.worth(self, name: Name, statuses: [Str]) -> Int {
  sheet = @sheet()
  var by_line = Map<Int, Int>()
  for session in @sessions.filter(session => session.line.job.name == name) {
    minutes = if statuses.has(@status(session)) { session.minutes } else { sheet.of(session) }
    by_line.get_or_insert(session.line.id, 0) += minutes * session.line.rate
  }

  by_line.values().sum(sixtieths => sixtieths / 60 + if sixtieths % 60 >= 30 { 1 } else { 0 })
}

pub fn Model.earned(self, name: Name) -> Int { @worth(name, ["short_notice"]) }

pub fn Model.likely(self, name: Name) -> Int { @worth(name, ["short_notice", "due"]) }

pub fn Model.expected(self, name: Name) -> Int { @worth(name, ["short_notice", "due", "overdue"]) }

pub fn Model.paid(self, name: Name) -> Int { @installments.get(name).map(all => all.sum()) else 0 }

pub fn Model.planned(self, name: Name) -> List<Int> {
  var left = max(@expected(name) - @paid(name), 0), planned = List<Int>()
  if @settled.has(name) { return [] }
  months = first_days[@months_paid..].count(day => not @is_later(name, day * 1440))
  for months_left in reverse 1..=months {
    amount = left.ceil_div(months_left)
    planned.push(amount)
    left -= amount
  }

  planned
}

// What the settlement would take back, if the plan were paid and nothing overdue were reported.
pub fn Model.likely_overpayment(self, name: Name) -> Int {
  max(@paid(name) + @planned(name).sum() - @likely(name), 0)
}

// The colleague's session that took this one's place.
fn Model.cover_of(self, session: Session) -> Session? {
  @sessions.first_where(other => other.line.id == session.covered_by and other.at == session.at)
}

// Whether the last teacher to have it is no longer to teach it.
fn Model.is_dropped(self, session: Session) -> Bool {
  if @cover_of(session) is some(cover) { return @is_dropped(cover) }
  if @as_settled.get(session.id) is some(then) { return then.is_dropped }
  @is_canceled_by_department(session)
    or @is_closed(session)
    or @is_later(session.line.job.name, session.at)
}

fn Model.minutes_left(self, name: Name, statuses: [Str]) -> Int {
  if @settled.has(name) and @endings.has(name) { return 0 }
  sheet = @sheet()
  @sessions
    .filter(session => session.line.job.name == name and statuses.has(@status(session)))
    .sum(session => {
      left = session.minutes - sheet.of(session)
      if @status(session) != "absent" { return left }
      on_orders = @sessions
        .filter(order => order.line.job == session.line.job and order.makeup_for == session.at)
        .sum(order => match @status(order) {
          "due" | "overdue" | "absent" => order.minutes - sheet.of(order)
          "covered" if not @is_dropped(order) => order.minutes
          else => 0
        })

      max(left - on_orders, 0)
    })
}

pub fn Model.minutes_owed(self, name: Name) -> Int {
  @minutes_left(name, ["due", "overdue", "absent"])
}

pub fn Model.minutes_behind(self, name: Name) -> Int { @minutes_left(name, ["overdue", "absent"]) }

// ## Changes

pub fn Model.pay_month(edit self) -> Int {
  if @today < first_days[@months_paid] { return 409 }
  for name in @installments.keys() {
    amount = @planned(name).first() else continue
    @installments.get_or_insert(name, []).push(amount)
  }

  @months_paid += 1
  201
}

pub fn Model.add_session(edit self, new: Session) -> Int {
  job = new.line.job
  if @is_settled(new) { return 409 }
  if new.makeup_for is some(missed) and (job.work == :grading or missed == new.at) { return 400 }
  if @sessions.any(
    other => other.line.job == job and other.at == new.makeup_for and other.makeup_for is not none
  ) {
    return 400
  }

  if @is_closed(new) or @is_later(job.name, new.at) { return 409 }
  for other in @sessions {
    if other.line.job == job and other.at == new.at { return 409 }
    if other.line.job.name == job.name
        and job.work != :grading
        and other.line.job.work != :grading
        and (if @is_on_holiday(new) { @is_on_but_for_holidays(other) } else { @is_on(other) })
        and not @is_later(job.name, other.at)
        and overlaps(other.at, other.minutes, new.at, new.minutes) {
      return 409
    }
  }

  @sessions.push(new)
  _ = @installments.get_or_insert(job.name, [])
  201
}

pub fn Model.delete_line(edit self, id: Int) -> Int {
  if @sessions.any(session => session.line.id == id and session.covered_by is not none) {
    return 409
  }

  if @sessions.any(
    session => @is_settled(session) and (session.line.id == id or session.covered_by == id)
  ) {
    return 409
  }

  @sessions.retain(session => session.line.id != id)
  for edit session in @sessions {
    if session.covered_by == id { session.covered_by = none }
  }

  204
}

// The colleague's line and session have the ids that the server gave them, if it accepted.
pub fn Model.cover(edit self, index: Int, line: Line, id: Int) -> Int {
  session = @sessions[index]
  if @is_settled(session) { return 409 }
  if line.job.name == session.line.job.name { return 400 }
  if session.covered_by is not none or @is_canceled_by_department(session) { return 409 }
  if @sheet().of(session) > 0 { return 409 }
  status = @add_session(Session { id, line, at: session.at, minutes: session.minutes })
  if status == 201 { @sessions[index].covered_by = line.id }
  status
}

pub fn Model.take_back(edit self, index: Int) -> Int {
  if @is_settled(@sessions[index]) { return 409 }
  cover = @cover_of(@sessions[index]) else return 404
  if cover.covered_by is not none { return 409 }
  if @is_settled(cover) {
    if not @is_later(cover.line.job.name, cover.at) or @as_settled.get(cover.id)?.is_paid == true {
      return 409
    }
  } else if @sheet().of(cover) > 0 {
    return 409
  }

  @sessions[index].covered_by = none
  if not @is_settled(cover) { @sessions.retain(session => session.id != cover.id) }
  204
}

// The positions of the sessions that handing on a line takes.
pub fn Model.left_to_hand_on(self, line: Line) -> List<Int> {
  List.filled_by(@sessions.size, i => i).filter(i => {
    session = @sessions[i]
    session.line == line
      and @is_later(line.job.name, session.at)
      and @sheet().of(session) == 0
      and session.covered_by is none
      and not @is_canceled_by_department(session)
      and not @is_closed(session)
  })
}

pub fn Model.hand_on(edit self, from: Line, to: Line, ids: [Int]) -> Int {
  if @settled.has(from.job.name) { return 409 }
  if from.job.name == to.job.name or not @endings.has(from.job.name) { return 400 }
  (left, before) = (@left_to_hand_on(from), copy self)
  for i, index in left {
    if @cover(index, to, ids[i]) != 201 {
      self = before
      return 409
    }
  }

  if left.is_empty() { 409 } else { 201 }
}

pub fn Model.end(edit self, name: Name, last_day: Int, by: Party, notified_on: Int?) -> Int {
  if @endings.has(name) { return 409 }
  if notified_on is none and by == :department and last_day < @today { return 400 }
  if @reports.any(report => report.job.name == name and day_of(report.at) > last_day) { return 409 }
  @endings[name] = Ending { last_day, by, notified_on: notified_on else @today }
  201
}

pub fn Model.undo_ending(edit self, name: Name) -> Int {
  if @settled.has(name) { return 409 }
  if @endings.swap_remove(name) is none { 404 } else { 204 }
}

pub fn Model.settle_alone(edit self, name: Name) -> Int {
  ending = @endings.get(name) else return 409
  if @settled.has(name) or @today - ending.last_day <= 7 { return 409 }
  covers =
    @sessions.map(session => session.line).filter(line => line.job.name == name and line.is_cover)
  if covers.any(line => not @left_to_hand_on(line).is_empty()) { return 409 }
  for session in @sessions.filter(each => each.line.job.name == name) {
    is_paid = @sheet().of(session) > 0 or @status(session) == "short_notice"
    is_dropped = @is_dropped(session)
    @as_settled[session.id] = AsSettled { is_paid, is_dropped }
  }

  @settled.add(name)
  201
}

pub fn Model.cancel(edit self, index: Int, by: Party, notified_on: Int?) -> Int {
  // It's as if it came before each holiday and closure with later notice.
  var then = copy self
  then.holidays.retain((_, holiday) => holiday.notified_on <= (notified_on else @today))
  then.closures.retain((_, closure) => closure.notified_on <= (notified_on else @today))
  if @is_settled(@sessions[index]) or not then.is_on(@sessions[index]) { return 409 }
  if notified_on is none and by == :department and day_of(@sessions[index].at) < @today {
    return 400
  }

  before = copy self
  @sessions[index].canceled_by = by
  @sessions[index].notified_on = notified_on else @today
  if by == :teacher and @sessions.any(each => @sheet().of(each) < before.sheet().of(each)) {
    self = before
    return 409
  }

  204
}

pub fn Model.restore(edit self, index: Int) -> Int {
  if @is_settled(@sessions[index]) { return 409 }
  if @sessions[index].canceled_by.take() is none { 404 } else { 204 }
}

pub fn Model.close(
  edit self,
  id: Int,
  group: Group,
  from: Int,
  notified_on: Int?,
  merged_into: Group?,
) -> Int {
  groups = @sessions.map(session => session.line.job.group)
  if not groups.has(group) { return 400 }
  if @closures.has(group) { return 409 }
  if merged_into is some(other) {
    if other == group or not groups.has(other) { return 400 }
    if @is_closed_by(other, from * 1440) { return 409 }
  }

  if notified_on is none and from < @today { return 400 }
  @closures[group] = Closure { id, from, notified_on: notified_on else @today }
  201
}

pub fn Model.add_holiday(edit self, id: Int, day: Int, notified_on: Int?) -> Int {
  if @holidays.has(day) { return 409 }
  if notified_on is none and day < @today { return 400 }
  @holidays[day] = Holiday { id, notified_on: notified_on else @today }
  201
}

// It's noon.
pub fn Model.report(edit self, new: Report) -> Int {
  if @settled.has(new.job.name) { return 409 }
  if new.at + new.minutes > @today * 1440 + 720 { return 400 }
  if new.makeup_for is some(missed) and (new.job.work == :grading or missed == new.at) {
    return 400
  }

  if @is_later(new.job.name, new.at) { return 409 }
  for other in @reports {
    if other.job.name == new.job.name and overlaps(other.at, other.minutes, new.at, new.minutes) {
      return 409
    }
  }

  @reports.push(new)
  201
}

pub fn Model.withdraw(edit self, index: Int) -> Int {
  if @settled.has(@reports[index].job.name) { return 409 }
  _ = @reports.remove(index)
  204
}
