import keys
import tasks
import server/scenarios
import ./scene {
  add_person, admin, amounts, cancel, pay_for, refusal_of, report, settle, skip_to, statement,
  with_class,
}

with scenarios
with Keys, keys.KeyChecks = scene.fake_keys()

fn pay_every_month(term: Int) {
  for month in ["2027-03", "2027-04", "2027-05"] { expect pay_for(term, month).status() == 201 }
}

test "the settlement takes back what was never taught, and pays what was added late" {
  with_class((term, ann) => {
    skip_to("2027-06-08")
    pay_every_month(term)
    bo = scene.covering(ann, ann.sessions[11..], add_person("bo"), rate: 50)
    _ = report(ann, "2027-03-01T09:00")
    _ = report(bo, "2027-05-17T09:00")

    expect admin().get("/terms/{term}/settlement").status() == 404
    settled = settle(term)
    expect settled.json_at("items.0.earned") == "60.00"
    expect amounts(ann, "installments") == "240.00 240.00 240.00"
    expect statement(ann).json_at("settlement") == "-660.00"
    expect statement(bo).json_at("settlement") == "50.00"
    expect admin().get("/terms/{term}/settlement").body == settled.body
  })
}

test "a term is settled after the days for reporting, once its months are paid" {
  with_class((term, _) => {
    skip_to("2027-06-07")
    expect settle(term).text_at("code") == "too_early"
    skip_to("2027-06-08")
    expect settle(term).text_at("code") == "out_of_order"
    pay_every_month(term)
    expect tasks.map_index(2, _ => settle(term).status()).sorted() == [201, 409]
  })
}

test "a report that races the settlement is either paid or refused" {
  with_class((term, ann) => {
    skip_to("2027-06-08")
    pay_every_month(term)
    delay = 1ms * each(0, 1, 2, 4, 8)
    replies = tasks.map_index(2, i => {
      if i == 0 { return settle(term).status() }
      scenarios.wait(delay)
      report(ann, "2027-03-01T09:00").status()
    })

    shown = statement(ann)
    expect (replies, shown.json_at("earned"), shown.json_at("settlement")) is (
      [201, 201],
      "60.00",
      "-660.00",
    ) | ([201, 409], "0.00", "-720.00")
  })
}

test "nothing in a settled term can be changed" {
  with_class((term, ann) => {
    skip_to("2027-06-08")
    (bo, line) = (add_person("bo"), scene.line_json("FR2", "2027-03-02T09:00"))
    reported = report(ann, "2027-03-01T09:00").int_at("id")
    closure = scene.close(term, `{"group":"FR1","from":"2027-05-17","notified_on":"2027-06-08"}`)
      .int_at("id")
    _ = cancel(ann.sessions[1], "teacher")
    pay_every_month(term)
    _ = settle(term)

    before = statement(ann).body
    for reply in [
      report(ann, "2027-03-15T09:00"),
      ann.client.delete("/reports/{reported}"),
      admin().delete("/reports/{reported}"),
      admin().post("/terms/{term}/contracts", json.object().put("teacher_id", bo.id).finish()),
      admin().post("/contracts/{ann.contract}/lines", line),
      admin().post("/contracts/{ann.contract}/added-work", line),
      admin().delete("/lines/{ann.line}"),
      scene.cover(ann, [ann.sessions[2]], bo.id),
      admin().post("/sessions/{ann.sessions[2]}/cancellation", `{"by":"department"}`),
      admin().delete("/sessions/{ann.sessions[1]}/cancellation"),
      scene.close(term, `{"group":"FR1","from":"2027-04-01"}`),
      admin().delete("/closures/{closure}"),
      pay_for(term, "2027-05"),
      settle(term),
    ] {
      expect reply.text_at("code") == "term_settled"
    }

    skip_to("2027-09-01")
    expect statement(ann).body == before
  })
}

test "the database refuses a settlement that doesn't add up, and any change to one" {
  with_class((term, _) => {
    skip_to("2027-06-08")
    pay_every_month(term)
    expect refusal_of("insert into settlement values (1, 720.01, 0)").contains("settlement_adds_up")

    _ = settle(term)
    expect refusal_of("update settlement set earned = 720, amount = 0")
      .contains("settlement_is_final")
    expect refusal_of("delete from settlement").contains("settlement_stays")
    expect refusal_of("update term set is_settled = false").contains("settled_term_is_final")
  })
}

test "the database refuses to settle a term for only some of its teachers" {
  with_class((term, _) => {
    _ = scene.add_class(term, "bo", "FR2")
    expect refusal_of("insert into settlement values (1, 0, 0)").contains("settled_for_everyone")
    expect refusal_of("""
      with settled as (update term set is_settled = true) insert into settlement values (1, 0, 0)
      """)
      .contains("settled_for_everyone")
  })
}

// Ann has a contract, a line, a report and a closure in each term, and their ids are the term's.
// Her sessions are 1 to 12 in the term that's settled, and 13 to 24 in the one that's open.
test "the database refuses any change to a settled term's records, and allows it in another term" {
  with_class((term, ann) => {
    skip_to("2027-06-08")
    (open, person) = (scene.add_term(), scene.Person { id: ann.id, client: ann.client })
    classes = scene.line_json("FR2", "2027-03-02T09:00", weeks: 12)
    later =
      scene.with_line(person, admin().post("/contracts/{scene.hire(open, person)}/lines", classes))
    _ = report(ann, "2027-03-01T09:00")
    _ = report(later, "2027-03-02T09:00", group: "FR2")
    _ = scene.close(term, `{"group":"FR1","from":"2027-05-17","notified_on":"2027-06-08"}`)
    _ = scene.close(open, `{"group":"FR2","from":"2027-05-17","notified_on":"2027-06-08"}`)
    pay_every_month(term)
    expect settle(term).status() == 201

    refused: List<(Sql, Str)> = [
      ("insert into line values (9, 1, 'contract', 'FR1', 'class', 1)", "line_added"),
      ("update line set hourly_rate = 61 where id = 1", "line_changed"),
      ("update line set contract_id = 2 where id = 1", "line_changed"),
      ("update line set contract_id = 1 where id = 2", "line_changed"),
      ("delete from line where id = 1", "line_deleted"),
      ("insert into session values (99, 1, '2027-03-03 09:00', 60)", "session_added"),
      ("update session set line_id = 2 where id = 1", "session_changed"),
      ("update session set line_id = 1 where id = 13", "session_changed"),
      ("delete from session where id = 1", "session_deleted"),
      (
        "insert into report values (9, 2, 1, 'FR1', 'class', '2027-03-08 09:00', 60)",
        "report_added",
      ),
      ("update report set contract_id = 2 where id = 1", "report_edited"),
      ("update report set contract_id = 1 where id = 2", "report_edited"),
      ("update report set group_name = 'FR2' where id = 1", "report_edited"),
      ("update report set work = 'oral_exam' where id = 1", "report_edited"),
      ("update report set at = '2027-03-08 09:00' where id = 1", "report_edited"),
      ("update report set minutes = 61 where id = 1", "report_edited"),
      ("update report set makeup_for = '2027-03-08 09:00' where id = 1", "report_edited"),
      ("delete from report where id = 1", "report_deleted"),
      ("insert into closure values (9, 1, 'FR3', '2027-03-01', '2027-03-01')", "closure_added"),
      ("update closure set term_id = 2 where id = 1", "closure_changed"),
      ("update closure set term_id = 1 where id = 2", "closure_changed"),
      ("delete from closure where id = 1", "closure_deleted"),
      (
        "with added as (insert into contract values (9, 1, 1)) insert into settlement values (9, 0, 0)",
        "contract_added",
      ),
      ("insert into payroll values (1, '2027-06', 0)", "payroll_added"),
    ]
    for (change, rule) in refused { expect refusal_of(change).contains("{rule}_while_open") }

    allowed: List<Sql> = [
      "update line set hourly_rate = 61 where id = 2",
      "update session set minutes = 61 where id = 13",
      "update report set minutes = 61 where id = 2",
      "update closure set from_day = '2027-05-10' where id = 2",
    ]
    for change in allowed { expect refusal_of(change) == "nothing" }
  })
}

// Today's rules give 60.00 earned and 720.00 expected, and the installments came to 720.00.
test "whatever an earlier rule settled a contract at, that's what the teacher and the head see" {
  earned = each(0, 59, 60, 61, 720, 721)
  with_class((term, ann) => {
    skip_to("2027-06-08")
    _ = report(ann, "2027-03-01T09:00")
    pay_every_month(term)
    expect refusal_of("""
      with settled as (update term set is_settled = true)
      insert into settlement values (1, {earned}::int8, {earned - 720}::int8)
      """)
      == "nothing"

    (shown, overview) = (statement(ann), admin().get("/terms/{term}/overview"))
    for (figure, amount) in [
      ("earned", earned),
      ("likely", earned),
      ("expected", max(earned, 720)),
    ] {
      expect shown.json_at(figure) == "{amount}.00"
      expect overview.json_at("teachers.0.{figure}") == "{amount}.00"
    }

    expect overview.json_at("teachers.0.likely_overpayment") == "{max(720 - earned, 0)}.00"
    expect shown.json_at("lines.0.earned") == "60.00"
  })
}
