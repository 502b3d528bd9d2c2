import json
import keys
import server/access_test { Customer }
import server/request_search
import server/scenarios
import server/test_db
import ./leaving
import ./scene { Teacher, add_line, admin, line_json, report, teaching, with_server }

with scenarios
with Keys, keys.KeyChecks = scene.fake_keys()

// A term that ended in January and has been paid, so that it can be settled.
fn add_past_term(teacher: Teacher, group: Str, at: Str) -> (Int, Teacher) {
  dates = `{"name":"Winter","starts_on":"2027-01-04","ends_on":"2027-01-29","report_days":2}`
  term = admin().post("/terms", dates).int_at("id")
  hired = teaching(scene.hire(term, teacher.person()), line_json(group, at, weeks: 2))
  expect report(hired, at, group: group).status() == 201
  expect scene.pay_for(term, "2027-01").status() == 201
  (term, hired)
}

// A teacher whose contract has one of everything, and who has a settled term behind them, and
// another that's ready to be settled, whole or for them alone.
fn set_up_teacher(name: Str) -> Customer {
  (head, term, group) = (scene.add_person("the head", "head").client, scene.add_term(), "{name} 1")
  teacher = scene.add_teacher(term, name, group)
  for (route, line) in [
    ("added-work", line_json("{name} 2", "2027-03-02T09:00", work: "oral_exam")),
    ("added-work", line_json(group, "2027-03-03T09:00", makeup_for: "2027-03-08T09:00")),
    ("lines", line_json("FR1", "2027-04-01T09:00")),
    ("lines", line_json(group, "2027-04-02T09:00", work: "grading")),
  ] {
    expect add_line(teacher, line, route).status() == 201
  }

  expect scene.cancel(teacher.sessions[1], "department").status() == 204
  expect scene.cover(teacher, teacher.sessions[2..4], scene.add_person("a colleague").id).status()
    == 201
  merge = json.object().put("group", "FR1").put("from", "2027-04-01").put("merged_into", group)
  expect scene.close(term, merge.finish()).status() == 201
  expect admin().post("/terms/{term}/holidays", `{"day":"2027-04-05"}`).status() == 201
  expect scene.pay_for(term, "2027-03").status() == 201
  expect report(teacher, "2027-03-01T04:00", group: group, work: "grading").status() == 201
  for hour in ["05", "06"] {
    expect report(teacher, "2027-03-01T{hour}:00", group: group, makeup_for: "2027-03-08T09:00")
        .status()
      == 201
  }

  expect scene.settle(add_past_term(teacher, group, "2027-01-04T09:00").0).status() == 201
  (_, left) = add_past_term(teacher, group, "2027-01-05T09:00")
  expect leaving.end(left, "teacher", last_day: "2027-01-06").status() == 201
  expect leaving.end(teacher, "department", "2027-03-01", last_day: "2027-05-12").status() == 201

  Customer {
    people: [teacher.client],
    staff: [admin(), copy head],
    staff_only: [
      "/accounts/*",
      "POST /terms",
      "POST /terms/:id/*",
      "/terms/:id/overview",
      "/terms/:id/payrolls/*",
      "/terms/:id/settlement",
      "/contracts/:id/lines",
      "/contracts/:id/added-work",
      "/contracts/:id/ending",
      "/contracts/:id/settlement",
      "/lines/*",
      "/sessions/*",
      "/closures/*",
      "/holidays/*",
    ],
    // This covers a later route too, even if nobody adds it to the list above.
    never_changes: [
      ([teacher.client], "select id, name, role, token_hash::text from account"),
      ([teacher.client], "select * from term left join closure on closure.term_id = term.id"),
      (
        [teacher.client],
        """
          select * from contract
            left join line on line.contract_id = contract.id
            left join session on session.line_id = line.id
          """,
      ),
      ([teacher.client], "select * from holiday"),
      ([teacher.client], "select * from ending"),
      ([teacher.client], "select * from installment"),
    ],
    refused: [(head, "POST PUT PATCH DELETE /*")],
  }
}

// This finds each route by itself, including any that are added later.
test "no route shows a teacher another's records, or lets the head change anything" {
  set_time_limit(5m)
  access_test.run(with_server, set_up_teacher, read_rows: test_db.rows, [
    :shared("GET /terms"),
    :shared("GET /terms/:id/closures"),
    :shared("GET /terms/:id/holidays"),
  ])
}

test "no sequence of requests breaks a rule of the database, or gets a 500" (
  seed: request_search.Seed,
) {
  set_time_limit(5m)
  request_search.run(with_server, seed, set_up_teacher, requests: 200)
}
