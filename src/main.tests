// Runs generated terms on the server and on a plain model, which shares no code with it.
import json
import keys
import server/scenarios
import ./scene { Teacher, admin, report, statement }

with scenarios
with Keys, keys.KeyChecks = scene.fake_keys()

// Ann has a class at 09:00 on each of these days, for 61.00. Bo covers for 47.00, and the
// department may order an extra makeup of each, for 13.00.
const class_days: [Str] = ["2027-04-05", "2027-04-12", "2027-04-19"]
const months: [Str] = ["2027-03", "2027-04", "2027-05"]

type Week = Int where 0 <= it <= 2
type Notice = early | late

type Step =
  | teach(Week)
  | make_up(Week)
  | be_absent(Week)
  | cancel(Week, Notice)
  | cover(Week, is_taught: Bool)
  | order_makeup(Week)
  | close_from(Week, Notice)
  | pay_month

type Steps = List<Step> where it.size <= 12

data Class {
  is_taught: Bool = false,
  is_made_up: Bool = false,
  is_absent: Bool = false,
  is_covered: Bool = false,
  is_taught_by_bo: Bool = false,
  is_ordered: Bool = false,
  canceled: Notice? = none,
  closed: Notice? = none,
}

fn Class.is_off(self) -> Bool { @is_absent or @canceled is not none or @closed is not none }

// Every makeup is taught in March, before any group closes.
fn Class.is_worked_by_ann(self) -> Bool {
  not @is_covered and (@is_made_up or (@is_taught and not @is_off()))
}

// What Ann has earned, and what she still may, in cents.
fn Class.for_ann(self) -> (Int, Int) {
  extra = if not @is_ordered { (0, 0) } else if @is_made_up { (1300, 0) } else { (0, 1300) }
  is_payable = @is_off() and not @is_absent and @canceled != :early and @closed != :early
  if @is_covered { return extra }
  if @is_worked_by_ann() or is_payable { return (extra.0 + 6100, extra.1) }
  if @is_off() { extra } else { (extra.0, extra.1 + 6100) }
}

fn Class.for_bo(self) -> Int {
  is_paid = if @closed is none { @is_taught_by_bo } else { @closed == :late }
  if @is_covered and is_paid { 4700 } else { 0 }
}

data Model { classes: List<Class> = [Class {}, Class {}, Class {}], paid_to_ann: List<Int> = [] }

fn Model.earned(self) -> Int { @classes.sum(class => class.for_ann().0) }

fn Model.expected(self) -> Int { @earned() + @classes.sum(class => class.for_ann().1) }

fn cents(amount: Str) -> Int {
  amount.replace(".", "").to_int() else panic("that's an amount")
}

fn makeup_time(week: Week) -> Text { "2027-03-1{week}T09:00" }

// Late notice is given after the last class, so it's late for all of them.
fn day_of(notice: Notice) -> Str {
  if notice == :early { "2027-03-20" } else { "2027-04-19" }
}

fn take_step(edit model: Model, step: Step, term: Int, ann: Teacher, bo: Teacher) {
  match step {
    :teach(week) => {
      status = report(ann, "{class_days[week]}T09:00").status()
      expect (status == 201) == not model.classes[week].is_taught
      model.classes[week].is_taught = true
    }
    :make_up(week) => {
      status = report(ann, makeup_time(week), makeup_for: "{class_days[week]}T09:00").status()
      expect (status == 201) == not model.classes[week].is_made_up
      model.classes[week].is_made_up = true
    }
    :be_absent(week) => {
      edit class = model.classes[week]
      is_allowed = not class.is_off() and not class.is_covered
      expect (scene.cancel(ann.sessions[week], "teacher") == 204) == is_allowed
      if is_allowed { class.is_absent = true }
    }
    :cancel(week, notice) => {
      edit class = model.classes[week]
      is_allowed = not class.is_off() and not class.is_covered
      body = json.object().put("by", "department").put("notified_on", day_of(notice)).finish()
      status = admin().post("/sessions/{ann.sessions[week]}/cancellation", body).status()
      expect (status == 204) == is_allowed
      if is_allowed { class.canceled = notice }
    }
    :cover(week, is_taught) => {
      edit class = model.classes[week]
      is_allowed = not class.is_covered
        and not class.is_worked_by_ann()
        and class.canceled is none
        and class.closed is none
      expect (scene.cover(ann, [ann.sessions[week]], bo.id, rate: 47).status() == 201) == is_allowed
      if is_allowed {
        class.is_covered = true
        class.is_taught_by_bo = is_taught
        if is_taught {
          expect report(bo, "{class_days[week]}T09:00").status() == 201
        }
      }
    }
    :order_makeup(week) => {
      order =
        scene.line_json("FR1", makeup_time(week), rate: 13, makeup_for: "{class_days[week]}T09:00")
      status = admin().post("/contracts/{ann.contract}/added-work", order).status()
      expect (status == 201) == not model.classes[week].is_ordered
      model.classes[week].is_ordered = true
    }
    :close_from(week, notice) => {
      is_allowed = model.classes[2].closed is none
      body = json.object()
        .put("group", "FR1")
        .put("from", class_days[week])
        .put("notified_on", day_of(notice))
      expect (scene.close(term, body.finish()).status() == 201) == is_allowed
      if is_allowed {
        for later in week..3 { model.classes[later].closed = notice }
      }
    }
    :pay_month => if months.get(model.paid_to_ann.size) is some(month) {
      left = max(model.expected() - model.paid_to_ann.sum(), 0)
      model.paid_to_ann.push(left.ceil_div(3 - model.paid_to_ann.size))
      expect scene.pay_for(term, month).status() == 201
    }
  }
}

fn installments(teacher: Teacher) -> List<Int> {
  scene.amounts(teacher, "installments").words().map(amount => cents(amount))
}

fn add_teachers(term: Int) -> (Teacher, Teacher) {
  (ann, bo) = (scene.add_person("ann"), scene.add_person("bo"))
  contract = scene.hire(term, ann)
  classes = scene.line_json("FR1", "{class_days[0]}T09:00", weeks: 3, rate: 61)
  (
    scene.with_line(ann, admin().post("/contracts/{contract}/lines", classes)),
    Teacher { id: bo.id, client: bo.client, contract: scene.hire(term, bo), line: 0, sessions: [] },
  )
}

test "whatever happens in a term, each teacher ends up with what the model says" (steps: Steps) {
  set_time_limit(5m)
  scene.with_server(() => {
    scene.skip_to("2027-06-08")
    term = scene.add_term()
    (ann, bo) = add_teachers(term)

    var model = Model {}
    for step in steps {
      take_step(edit model, step, term, ann, bo)
      shown = statement(ann)
      expect cents(shown.json_at("earned")) == model.earned()
      expect cents(shown.json_at("expected")) == model.expected()
    }

    for _ in months { take_step(edit model, :pay_month, term, ann, bo) }
    expect scene.settle(term).status() == 201
    expect installments(ann) == model.paid_to_ann
    expect installments(ann).sum() + cents(statement(ann).json_at("settlement")) == model.earned()
    expect installments(bo).sum() + cents(statement(bo).json_at("settlement"))
      == model.classes.sum(class => class.for_bo())
  })
}
