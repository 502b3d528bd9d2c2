import keys
import sql
import tasks
import server/scenarios { Reply }
import ./fall
import ./scene { Teacher, admin, pay_for, refusal_of }

with scenarios
with Keys, keys.KeyChecks = scene.fake_keys()

// On 15 Mondays, Ann has FR1 at 09:00, worth 60.00, and Bo has DE1 at 11:00, worth 30.00. September
// has been paid. October 12 is session 5 of each.
fn with_mondays(play: fn(Int, Teacher, Teacher)) {
  fall.with_classes(15, (term, ann) => {
    person = scene.add_person("bo")
    classes = scene.line_json("DE1", "2026-09-07T11:00", weeks: 15, rate: 30)
    bo = scene.with_line(
      person,
      admin().post("/contracts/{scene.hire(term, person)}/lines", classes),
    )
    expect pay_for(term, "2026-09").json_at("total") == "337.50"
    play(term, ann, bo)
  })
}

fn mark(term: Int, notified_on: Str? = "2026-09-01", day: Str = "2026-10-12") -> Reply {
  body = json.object().put("day", day).put("notified_on", notified_on)
  admin().post("/terms/{term}/holidays", body.finish())
}

fn unmark(holiday: Reply) -> Reply { admin().delete("/holidays/{holiday.int_at("id")}") }

fn add_evening_term() -> Int {
  dates = `{"name":"Evenings","starts_on":"2026-09-01","ends_on":"2026-12-18"}`
  admin().post("/terms", dates).int_at("id")
}

// ## Entering one

test "a day is a holiday once in each term, and is listed until it's deleted" {
  with_mondays((term, ann, _) => {
    holiday = mark(term)
    expect holiday.status() == 201 and mark(term, "2026-10-01").status() == 409
    expect mark(add_evening_term()).status() == 201
    expect ann.client.get("/terms/{term}/holidays").json_at("items")
      == `[{"id":1,"term_id":1,"day":"2026-10-12","notified_on":"2026-09-01"}]`

    expect unmark(holiday).status() == 204 and unmark(holiday).status() == 404
    expect ann.client.get("/terms/{term}/holidays").int_at("items.size") == 0
    expect mark(term).status() == 201 and mark(99).status() == 404
  })
}

test "of two holidays for one day that are sent at once, only one is saved" {
  with_mondays((term, _, _) => {
    expect tasks.map_index(2, _ => mark(term).status()).sorted() == [201, 409]
  })
}

test "a holiday is in the term, and its notice is never ahead, and is needed once the day is past" {
  with_mondays((term, _, _) => {
    undated = mark(term, none)
    expect undated.status() == 400 and undated.contains("notified_on")
    expect mark(term, "2027-01-10").status() == 400
    for day in ["2026-08-31", "2026-12-19"] { expect mark(term, day: day).status() == 400 }

    fall.go_to("2026-10-12")
    expect mark(term, none).status() == 201
    expect admin().get("/terms/{term}/holidays").text_at("items.0.notified_on") == "2026-10-12"
    for day in ["2026-09-01", "2026-12-18"] { expect mark(term, day: day).status() == 201 }
  })
}

test "a teacher and the head can list holidays, but can't enter or delete one" {
  with_mondays((term, ann, _) => {
    id = mark(term).int_at("id")
    for client in [copy ann.client, scene.add_person("hana", "head").client] {
      another = `{"day":"2026-10-13","notified_on":"2026-09-01"}`
      expect client.post("/terms/{term}/holidays", another).status() == 403
      expect client.delete("/holidays/{id}").status() == 403
      expect client.get("/terms/{term}/holidays").int_at("items.size") == 1
    }
  })
}

test "holidays come 100 to a page" {
  with_mondays((term, ann, _) => {
    expect refusal_of("""
      insert into holiday (term_id, day, notified_on)
      select 1, date '2026-09-01' + n, '2026-08-01' from generate_series(0, 100) n
      """)
      == "nothing"

    first = ann.client.get("/terms/{term}/holidays")
    rest = ann.client.get("/terms/{term}/holidays?after={first.text_at("next")}")
    expect (first.int_at("items.size"), rest.int_at("items.size")) == (100, 1)
  })
}

test "a settled term's holidays can't be changed, and another term's can" {
  with_mondays((term, _, _) => {
    (holiday, elsewhere) = (mark(term), mark(add_evening_term()))
    for month in ["10", "11", "12"] { expect pay_for(term, "2026-{month}").status() == 201 }
    expect scene.settle(term).status() == 201
    for reply in [mark(term, day: "2026-10-19"), unmark(holiday)] {
      expect reply.text_at("code") == "term_settled"
    }

    refused: List<(Sql, Str)> = [
      ("insert into holiday values (9, 1, '2026-10-19', '2026-09-01')", "holiday_added"),
      ("update holiday set term_id = 2, day = '2026-10-19' where id = 1", "holiday_changed"),
      ("update holiday set term_id = 1, day = '2026-10-19' where id = 2", "holiday_changed"),
      ("delete from holiday where id = 1", "holiday_deleted"),
    ]
    for (change, rule) in refused { expect refusal_of(change).contains("{rule}_while_open") }
    expect unmark(elsewhere).status() == 204
  })
}
