// Runs generated terms on the server and on the plain model in model.tests.
import json
import keys
import time
import server/scenarios { Reply }
import ./model { Group, Job, Line, Model, Name, Party, Report, Session, Work, day_of }
import ./scene { Person, admin }

with scenarios
with Keys, keys.KeyChecks = scene.fake_keys()

// One of the sessions or reports that there are by then, counting back from the newest.
type Pick = Int where 0 <= it <= 11
type Length = full | short | long
type Notice = in_time | a_day_late | long_before | just_now | left_out

// One of a few early mornings, or the start, the last minute or the end of a session.
type Morning = Int where 0 <= it <= 5
type When = spare(Morning) | during(Pick) | as_it_ends(Pick) | after(Pick)

type Step =
  | teach(Pick, Length, names_its_session: Bool)
  | make_up(Pick, When, Length)
  | teach_order_on_another_day(Pick, When, Length)
  | grade(Pick, Morning, Length)
  | withdraw(Pick)
  | cancel(Pick, Party, Notice)
  | restore(Pick)
  | cover(Pick, Name)
  | take_back(Pick)
  | add_work(Pick, When)
  | order_makeup(Pick, When)
  | delete_line(Pick)
  | close_from(Pick, Notice, merged_into: Group?)
  | reopen(Group)
  | add_holiday(Pick, Notice)
  | delete_holiday(Pick)
  | pay_month
  | wait

// The teacher of a session leaves on its day or the day before, and the notice is about that
// session.
type Leaving =
  | end(Pick, works_that_day: Bool, Party, Notice)
  | undo_ending(Pick)
  | hand_on(Pick, Name)
  | settle_alone(Pick)

// The clock stops at noon of these days. Classes are on days 7, 14 and 35, so some of these are the
// last day to report one, or the day after. The term can be settled on the last.
const days: [Int] = [14, 15, 21, 36, 43, 63, 99]
type Start = Int where 0 <= it <= 6

const months: [Str] = ["2027-03", "2027-04", "2027-05"]

fn at(day: Int, hour: Int) -> Int { day * 1440 + hour * 60 }

fn date(day: Int) -> Text {
  first = time.Date.of(2027, 3, 1) else panic("that's a date")
  "{first.plus_days(day) else panic("that's this year")}"
}

fn clock(minute: Int) -> Text {
  "{date(day_of(minute))}T{(minute / 60 % 24).zero_pad(2)}:{(minute % 60).zero_pad(2)}"
}

type Amount = Decimal(2)

fn money(cents: Int) -> Text { "{Amount.units(cents)}" }

// An id from the reply to a request that may have been refused.
fn id_in(reply: Reply, path: Str = "id") -> Int {
  if reply.status() == 201 { reply.int_at(path) } else { 0 }
}

// ## The server and the model, side by side

data Run {
  term: Int,
  people: List<Person>,
  head: Person,
  contracts: Map<Name, Int> = Map(),
  model: Model,
  // the model and the statement, when they were settled alone
  settled: Map<Name, (Model, Text)> = Map(),
}

// Nothing that's recorded later counts for a teacher who was settled alone.
fn Run.model_for(self, name: Name) -> Model { @settled.get(name)?.0 else @model }

fn Run.contract(self, name: Name) -> Int { @contracts.get(name) else panic("they have work") }

// The position of a session, among those that the step makes sense for if there are any.
fn Run.pick(self, pick: Pick, suits: fn(Session) -> Bool) -> Int {
  all = List.filled_by(@model.sessions.size, i => i).reversed()
  suitable = all.filter(i => suits(@model.sessions[i]))
  if suitable.is_empty() { all[pick % all.size] } else { suitable[pick % suitable.size] }
}

fn Run.session(self, pick: Pick) -> Session { @model.sessions[@pick(pick, _ => true)] }

fn Run.minute(self, when: When) -> Int {
  match when {
    :spare(morning) => at([2, 6, 7, 13, 34, 36][morning], 6)
    :during(pick) => @session(pick).at
    :as_it_ends(pick) => @minute(:after(pick)) - 1
    :after(pick) => @session(pick).at + @session(pick).minutes
  }
}

fn Run.day_of_notice(self, notice: Notice, session: Session) -> Int? {
  min(@model.today, match notice {
    :in_time => day_of(session.at) - model.notice_days
    :a_day_late => day_of(session.at) - model.notice_days + 1
    :long_before => 0
    :just_now => @model.today
    :left_out => return none
  })
}

fn Run.add_line(
  edit self,
  route: Str,
  job: Job,
  rate: Int,
  slots: [(Int, Int)],
  makeup_for: Int? = none,
) {
  listed = slots.map(((start, minutes)) => {
    json.object()
      .put("at", clock(start))
      .put("minutes", minutes)
      .put("makeup_for", makeup_for.map(missed => clock(missed)))
      .finish()
  })

  reply = admin().post(
    "/contracts/{@contract(job.name)}/{route}",
    """
      \{"group":"{job.group.name}","work":"{job.work.name}","hourly_rate":{money(rate)},"sessions":[{listed.join(",")}]}
      """,
  )
  line = Line { id: id_in(reply), job, rate }
  for i, (start, minutes) in slots {
    id = id_in(reply, "session_ids.{i}")
    expect reply.status()
      == @model.add_session(Session { id, line, at: start, minutes, makeup_for })
  }
}

fn Run.report(edit self, session: Session, start: Int, length: Length, makeup_for: Int? = none) {
  job = session.line.job
  minutes = match length {
    :full => session.minutes
    :short => 17
    :long => session.minutes + 25
  }

  body = json.object()
    .put("group", job.group.name)
    .put("work", job.work.name)
    .put("at", clock(start))
    .put("minutes", minutes)
    .put("makeup_for", makeup_for.map(missed => clock(missed)))
  reply =
    @people[Int(job.name)].client.post("/contracts/{@contract(job.name)}/reports", body.finish())
  expect reply.status()
    == @model.report(Report { id: id_in(reply), job, at: start, minutes, makeup_for })
}

// The minutes worked of each session, as a teacher's statement shows them.
fn Run.worked(self, name: Name) -> List<Int> {
  shown = json.parse(@statement(name).body)
  var worked = List<Int>()
  for line in shown.at("lines").items() {
    for session in line.at("sessions").items() { worked.push(session.at("worked_minutes").int()) }
  }

  worked
}

fn Run.cancel(edit self, index: Int, by: Party, notice: Notice) {
  session = @model.sessions[index]
  (notified_on, before) = (@day_of_notice(notice, session), @worked(session.line.job.name))
  body = json.object().put("by", by.name).put("notified_on", notified_on.map(day => date(day)))
  reply = admin().post("/sessions/{session.id}/cancellation", body.finish())

  // Whatever the model says, an absence never takes away minutes that were worked.
  if by == :teacher {
    for i, minutes in @worked(session.line.job.name) { expect minutes >= before[i] }
  }

  expect reply.status() == @model.cancel(index, by, notified_on)
}

fn Run.cover(edit self, index: Int, name: Name) {
  (session, rate) = (@model.sessions[index], 4701)
  body = json.object()
    .put("teacher_id", @people[Int(name)].id)
    .put("hourly_rate", Amount.units(rate))
    .put("session_ids", [session.id])
  reply = admin().post("/lines/{session.line.id}/substitutions", body.finish())
  line = Line { id: id_in(reply), job: Job { ..session.line.job, name }, rate, is_cover: true }
  expect reply.status() == @model.cover(index, line, id_in(reply, "session_ids.0"))
  if reply.status() == 201 { @contracts[name] = reply.int_at("contract_id") }
}

fn Run.close(edit self, session: Session, notice: Notice, merged_into: Group?) {
  (group, from, notified_on) =
    (session.line.job.group, day_of(session.at), @day_of_notice(notice, session))
  body = json.object()
    .put("group", group.name)
    .put("from", date(from))
    .put("notified_on", notified_on.map(day => date(day)))
    .put("merged_into", merged_into.map(other => other.name))
  reply = scene.close(@term, body.finish())
  expect reply.status() == @model.close(id_in(reply), group, from, notified_on, merged_into)
}

fn Run.add_holiday(edit self, session: Session, notice: Notice) {
  (day, notified_on) = (day_of(session.at), @day_of_notice(notice, session))
  body =
    json.object().put("day", date(day)).put("notified_on", notified_on.map(given => date(given)))
  reply = admin().post("/terms/{@term}/holidays", body.finish())
  expect reply.status() == @model.add_holiday(id_in(reply), day, notified_on)
}

fn Run.take_step(edit self, step: Step) {
  if @model.sessions.is_empty() and step is not :pay_month | :wait { return }
  match step {
    :teach(pick, length, names_its_session) => {
      session = @session(pick)
      @report(
        session,
        session.at,
        length,
        if names_its_session { session.makeup_for } else { none },
      )
    }
    :make_up(pick, when, length) =>
      @report(@session(pick), @minute(when), length, @session(pick).at)
    :teach_order_on_another_day(pick, when, length) => {
      order = @model.sessions[@pick(pick, session => session.makeup_for is not none)]
      @report(order, @minute(when), length, order.at)
    }
    :grade(pick, morning, length) => {
      batch = @model.sessions[@pick(pick, session => session.line.job.work == :grading)]
      @report(batch, @minute(:spare(morning)), length)
    }
    :withdraw(pick) => if not @model.reports.is_empty() {
      index = @model.reports.size - 1 - pick % @model.reports.size
      report = @model.reports[index]
      reply = @people[Int(report.job.name)].client.delete("/reports/{report.id}")
      expect reply.status() == @model.withdraw(index)
    }
    :cancel(pick, by, notice) => @cancel(@pick(pick, _ => true), by, notice)
    :restore(pick) => {
      index = @pick(pick, session => session.canceled_by is not none)
      reply = admin().delete("/sessions/{@model.sessions[index].id}/cancellation")
      expect reply.status() == @model.restore(index)
    }
    :cover(pick, name) => @cover(@pick(pick, _ => true), name)
    :take_back(pick) => {
      index = @pick(pick, session => session.covered_by is not none)
      expect scene.take_back(@model.sessions[index].id).status() == @model.take_back(index)
    }
    :add_work(pick, when) =>
      @add_line("added-work", @session(pick).line.job, 2999, [(@minute(when), 35)])
    :order_makeup(pick, when) => {
      missed = @session(pick)
      @add_line("added-work", missed.line.job, 1303, [(@minute(when), 55)], missed.at)
    }
    :delete_line(pick) => {
      id = @session(pick).line.id
      expect admin().delete("/lines/{id}").status() == @model.delete_line(id)
    }
    :close_from(pick, notice, merged_into) => @close(@session(pick), notice, merged_into)
    :reopen(group) => if @model.closures.swap_remove(group) is some(closure) {
      expect admin().delete("/closures/{closure.id}").status() == 204
    }
    :add_holiday(pick, notice) => @add_holiday(@session(pick), notice)
    :delete_holiday(pick) => if not @model.holidays.is_empty() {
      day = @model.holidays.keys()[pick % @model.holidays.size]
      holiday = @model.holidays.swap_remove(day) else panic("it has that day")
      expect admin().delete("/holidays/{holiday.id}").status() == 204
    }
    :pay_month => if months.get(@model.months_paid) is some(month) {
      expect scene.pay_for(@term, month).status() == @model.pay_month()
    }
    :wait => if days.first_where(day => day > @model.today) is some(day) {
      scene.skip_to(date(day))
      @model.today = day
    }
  }
}

fn Run.take_leaving_step(edit self, step: Leaving) {
  if @model.sessions.is_empty() { return }
  match step {
    :end(pick, works_that_day, by, notice) => {
      session = @session(pick)
      (name, notified_on) = (session.line.job.name, @day_of_notice(notice, session))
      last_day = day_of(session.at) - if works_that_day { 0 } else { 1 }
      body = json.object()
        .put("last_day", date(last_day))
        .put("by", by.name)
        .put("notified_on", notified_on.map(day => date(day)))
      reply = admin().post("/contracts/{@contract(name)}/ending", body.finish())
      expect reply.status() == @model.end(name, last_day, by, notified_on)
    }
    :undo_ending(pick) => {
      name = @session(pick).line.job.name
      expect admin().delete("/contracts/{@contract(name)}/ending").status()
        == @model.undo_ending(name)
    }
    :hand_on(pick, name) => @hand_on(@ended_line(pick), name)
    :settle_alone(pick) => @settle_alone(@ended_line(pick).job.name)
  }
}

fn Run.ended_line(self, pick: Pick) -> Line {
  @model.sessions[@pick(pick, session => @model.endings.has(session.line.job.name))].line
}

// If it's too early, this waits and tries again.
fn Run.settle_alone(edit self, name: Name) {
  for _ in days {
    reply = admin().post("/contracts/{@contract(name)}/settlement", "")
    expect reply.status() == @model.settle_alone(name)
    if reply.status() == 201 { @settled[name] = (copy @model, copy @statement(name).body) }
    if not reply.contains("too_early") { return }
    @take_step(:wait)
  }
}

fn Run.hand_on(edit self, from: Line, name: Name) {
  body =
    json.object().put("teacher_id", @people[Int(name)].id).put("hourly_rate", Amount.units(4403))
  reply = admin().post("/lines/{from.id}/substitutions", body.finish())
  to = Line { id: id_in(reply), job: Job { ..from.job, name }, rate: 4403, is_cover: true }
  ids = List.filled_by(@model.left_to_hand_on(from).size, i => id_in(reply, "session_ids.{i}"))
  expect reply.status() == @model.hand_on(from, to, ids)
  if reply.status() == 201 { @contracts[name] = reply.int_at("contract_id") }
}

fn amounts(shown: Reply, list: Str) -> List<Text> {
  List.filled_by(shown.int_at("{list}.size"), i => shown.json_at("{list}.{i}.amount"))
}

fn Run.statement(self, name: Name) -> Reply {
  @people[Int(name)].client.get("/contracts/{@contract(name)}")
}

fn Run.compare_statements(self) {
  for name, installments in @model.installments {
    (shown, known) = (@statement(name), @model_for(name))
    sheet = known.sheet()
    if @settled.get(name) is some((_, statement)) { expect shown.body == statement }

    var listed = List<Text>()
    for line in 0..shown.int_at("lines.size") {
      expect shown.int_at("lines.{line}.sessions.size") > 0
      for i in 0..shown.int_at("lines.{line}.sessions.size") {
        fields = ["id", "worked_minutes", "status"]
        listed.push(
          fields.map(field => shown.text_at("lines.{line}.sessions.{i}.{field}")).join(" ")
        )
      }
    }

    expect listed
      == known.sessions.filter(session => session.line.job.name == name).map(session => {
        worked = sheet.of(session)
        "{session.id} {worked} {if worked == session.minutes { "worked" } else { known.status(session) }}"
      })

    expect shown.json_at("earned") == money(known.earned(name))
    expect shown.json_at("likely") == money(known.likely(name))
    expect shown.int_at("minutes_owed") == known.minutes_owed(name)
    expect shown.int_at("minutes_behind") == known.minutes_behind(name)
    expect shown.json_at("expected") == money(known.expected(name))
    expect amounts(shown, "installments") == installments.map(cents => money(cents))
    expect amounts(shown, "planned") == known.planned(name).map(cents => money(cents))
  }
}

fn hours(minutes: Int) -> Text { (F64(minutes) / 60.0).to_fixed(2) }

fn Run.compare_overview(self) {
  shown = @head.client.get("/terms/{@term}/overview")
  names = @model.installments.keys()
    .sorted_by(name => (-@model_for(name).likely_overpayment(name), @contract(name)))
  expect shown.json_at("hours_owed")
    == hours(names.sum(name => @model_for(name).minutes_owed(name)))
  expect shown.int_at("likely_overpaid")
    == names.count(name => @model_for(name).likely_overpayment(name) > 0)
  expect shown.int_at("teachers.size") == names.size
  for i, name in names {
    known = @model_for(name)
    for (field, value) in [
      ("name", json.quote(name.name)),
      ("hours_owed", hours(known.minutes_owed(name))),
      ("hours_behind", hours(known.minutes_behind(name))),
      (
        "reports_with_problems",
        "{known.sheet().with_problems.count(report => report.job.name == name)}",
      ),
      ("earned", money(known.earned(name))),
      ("likely", money(known.likely(name))),
      ("expected", money(known.expected(name))),
      ("paid", money(known.paid(name))),
      ("likely_overpayment", money(known.likely_overpayment(name))),
    ] {
      expect (field, shown.json_at("teachers.{i}.{field}")) == (field, value)
    }
  }
}

// Bo is busy during one of Ann's classes, and Cy has no contract until she covers something.
fn start_term(today: Int) -> Run {
  scene.skip_to(date(today))
  people = Name.all.map(name => scene.add_person(name.name))
  head = scene.add_person("hana", "head")
  var run = Run { term: scene.add_term(), people, head, model: Model { today } }
  for name in [Name.ann, :bo] {
    run.contracts[name] = scene.hire(run.term, run.people[Int(name)]).contract
  }

  ann = Job { name: :ann, group: :fr1, work: :class }
  run.add_line("lines", Job { name: :bo, group: :fr2, work: :class }, 3810, [(at(14, 9) + 30, 60)])
  run.add_line("lines", Job { ..ann, work: :grading }, 2333, [(at(13, 8), 100), (at(63, 8), 80)])
  run.add_line("lines", Job { ..ann, work: :oral_exam }, 4750, [(at(14, 11), 45)])
  run.add_line("lines", ann, 6101, [(at(7, 9), 60), (at(14, 9), 90), (at(35, 9), 50)])
  run
}

fn Run.finish(edit self) {
  for _ in days { @take_step(:wait) }
  for _ in months { @take_step(:pay_month) }
  settled = scene.settle(@term)
  expect settled.status() == 201 and settled.int_at("items.size") == @contracts.size - @settled.size
  @model.settled = Set.of(@contracts.keys())
  @compare_statements()
  @compare_overview()
  for name, _ in @model.installments {
    expect @statement(name).json_at("settlement")
      == money(@model_for(name).earned(name) - @model.paid(name))
  }
}

test "whatever happens in a term, each teacher ends up with what the model says" (
  start: Start,
  steps: [Step; 30],
) {
  set_time_limit(5m)
  scene.with_server(() => {
    var run = start_term(days[start])
    for step in steps {
      run.take_step(step)
      run.compare_statements()
      run.compare_overview()
    }

    run.finish()
  })
}

test "however contracts end, each teacher ends up with what the model says" (
  start: Start,
  rounds: [(Step, Step, Leaving); 12],
) {
  set_time_limit(5m)
  scene.with_server(() => {
    var run = start_term(days[start])
    for (first, second, leaving) in rounds {
      for step in [first, second] {
        run.take_step(step)
        run.compare_statements()
      }

      run.take_leaving_step(leaving)
      run.compare_statements()
      run.compare_overview()
    }

    run.finish()
  })
}

// Steps that are drawn freely seldom order a makeup, teach it and make its day a holiday.
test "whatever surrounds an ordered makeup on a holiday, each teacher ends up with what the model says" (
  before: [Step; 4],
  order: (Pick, When, Length, Bool, Notice),
  after: [Step; 4],
) {
  set_time_limit(5m)
  (missed, when, length, names_its_session, notice) = order
  on_holiday: List<Step> = [
    :order_makeup(missed, when),
    :teach(0, length, names_its_session),
    :add_holiday(0, notice),
  ]
  scene.with_server(() => {
    var run = start_term(days[4])
    for step in before[..] + on_holiday + after[..] {
      run.take_step(step)
      run.compare_statements()
    }

    run.finish()
  })
}

test "whatever was reported, no absence takes away minutes that were worked" (
  class: (Pick, Length),
  order: (Pick, When, Length, Bool),
  others: [Step; 6],
) {
  set_time_limit(5m)
  (missed, when, length, names_its_session) = order
  taught: List<Step> = [
    :teach(class.0, class.1, false),
    :order_makeup(missed, when),
    :teach(0, length, names_its_session),
  ]
  scene.with_server(() => {
    var run = start_term(days[4])
    for step in taught + others[..] { run.take_step(step) }
    for index in reverse 0..run.model.sessions.size { run.cancel(index, :teacher, :long_before) }
    run.finish()
  })
}

// ## One session that keeps changing hands
// Steps that are drawn freely seldom stay with one session. These are all about the newest.

type Event =
  | teach
  | make_up
  | cancel(Party, Notice)
  | restore
  | close(Notice)
  | reopen
  | add_holiday(Notice)
  | delete_holiday
  | pass_on(Name)

fn Event.step(self) -> Step {
  match self {
    :teach => :teach(0, :short, false)
    :make_up => :make_up(0, :spare(0), :short)
    :cancel(by, notice) => :cancel(0, by, notice)
    :restore => :restore(0)
    :close(notice) => :close_from(0, notice, none)
    :reopen => :reopen(:fr1)
    :add_holiday(notice) => :add_holiday(0, notice)
    :delete_holiday => :delete_holiday(0)
    :pass_on(name) => :cover(0, name)
  }
}

// Its teacher may leave between the two events, and then be settled alone.
data Exit { works_that_day: Bool, by: Party, notice: Notice, is_settled: Bool }
data Turn { substitute: Name, first: Event, exit: Exit?, second: Event }

// How many teachers' statements pay for a session that starts then. This doesn't ask the model.
fn Run.paid_for(self, start: Int) -> Int {
  @contracts.keys().count(name => {
    lines = json.parse(@statement(name).body)
    lines.at("lines").items().any(line => line.at("sessions").items().any(session => {
      session.at("at").text() == "{clock(start)}:00" and session.at("earned_minutes").int() > 0
    }))
  })
}

// In each turn the newest session is covered, and at last taken back.
fn Run.take_turns(edit self, turns: [Turn]) {
  start = @session(0).at
  for turn in turns {
    for step in [Step.cover(0, turn.substitute), turn.first.step()] {
      @take_step(step)
      @compare_statements()
    }

    if turn.exit is some(exit) {
      @take_leaving_step(:end(0, exit.works_that_day, exit.by, exit.notice))
      if exit.is_settled { @take_leaving_step(:settle_alone(0)) }
      @compare_statements()
    }

    for step in [turn.second.step(), :take_back(0)] {
      @take_step(step)
      @compare_statements()
      expect @paid_for(start) <= 1
    }
  }

  @finish()
  expect @paid_for(start) <= 1
}

// Comparing statements also checks that a settled one never changes.
test "however often a class is covered and taken back, it's paid to at most one teacher" (
  turns: [Turn; 3],
) {
  set_time_limit(5m)
  scene.with_server(() => {
    var run = start_term(days[5])
    run.take_turns(turns)
  })
}

test "whatever becomes of a covered order, its absence is owed as the model says" (
  turns: [Turn; 3],
) {
  set_time_limit(5m)
  scene.with_server(() => {
    var run = start_term(days[5])
    for step in [Step.cancel(2, :teacher, :in_time), :order_makeup(2, :spare(4))] {
      run.take_step(step)
    }

    run.take_turns(turns)
  })
}
