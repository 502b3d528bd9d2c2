import keys
import sql
import server/db { Schema }
import server/scenarios
import server/test_db
import ./fall
import ./main
import ./scene { Teacher, admin, refusal_of, report, teaching }

with scenarios
with Keys, keys.KeyChecks = scene.fake_keys()

// The migrations up to the rule "settlement_adds_up".
const first_release = 22

// In a settled term, Bo covered Ann's class, and Ann reported one of the next term's by mistake.
const old_rows: Sql = """
  update account set token_hash = 'handed out' where id = 1;
  insert into account values (2, 'ann', 'teacher'), (3, 'bo', 'teacher');
  insert into term values
    (1, 'January', '2027-01-01', '2027-01-31', 7, 7, true),
    (2, 'February', '2027-02-01', '2027-02-28', 7, 7, false);
  insert into contract values (1, 1, 2), (2, 1, 3), (3, 2, 2);
  insert into line values
    (1, 1, 'contract', 'FR1', 'class', 60),
    (2, 2, 'substitution', 'FR1', 'class', 50),
    (3, 3, 'contract', 'FR2' || chr(160), 'class', 60);
  insert into session (id, line_id, at, minutes, covered_by) values
    (1, 1, '2027-01-04 09:00', 60, 2),
    (2, 2, '2027-01-04 09:00', 60, null),
    (3, 3, '2027-02-01 09:00', 60, null);
  insert into report (teacher_id, contract_id, group_name, work, at, minutes) values
    (3, 2, 'FR1', 'class', '2027-01-04 09:00', 60),
    (2, 1, 'FR2', 'class', '2027-02-01 09:00', 60);
  with paid as (insert into payroll values (1, '2027-01', 50))
    insert into installment values (1, 1, '2027-01', 0), (2, 1, '2027-01', 50);
  insert into settlement values (1, 0, 0), (2, 50, 0)
  """

test "a database from the first release is migrated with its rows" {
  // Each step takes a fifth of a second on the simulated network, and `autostart` only waits 10 s.
  steps = Migrations.steps[..first_release]
  test_db.run(main.main, steps, autostart: false, inserts: [old_rows], () => {
    scenarios.start([])
    expect scenarios.becomes_true(1m, () => admin().get("/healthz").end is :status(200))
    expect admin().get("/contracts/2").json_at("earned") == "50.00"
    expect test_db.rows("select id from account where token_hash is not null").is_empty()

    client = scene.sign_in("ann", 2)
    ann = Teacher { id: 2, client, contract: 3, line: 3, sessions: [3] }
    expect report(ann, "2027-02-01T09:00", group: "FR2\u{a0}").int_at("credits.0.minutes") == 60
  })
}

// ## Terms that were settled under earlier rules

// The migrations up to "admin_has_no_stored_token".
const before_rules_changed = 47

// Ann missed September 7, and Bo covered a session of hers on the 14th. She reported that time as
// her makeup.
const one_hour_twice: Sql = """
  insert into account values (2, 'ann', 'teacher'), (3, 'bo', 'teacher');
  insert into term values (1, 'Fall', '2026-09-01', '2026-12-18', 7, 7, false);
  insert into contract values (1, 1, 2), (2, 1, 3);
  insert into line values
    (1, 1, 'contract', 'FR1', 'class', 40),
    (2, 2, 'substitution', 'FR1', 'class', 40);
  insert into session (id, line_id, at, minutes, canceled_by, notified_on, covered_by) values
    (1, 1, '2026-09-07 09:00', 90, 'teacher', '2026-09-07', null),
    (2, 1, '2026-09-14 09:00', 90, null, null, 3),
    (3, 2, '2026-09-14 09:00', 90, null, null, null);
  insert into report (teacher_id, contract_id, group_name, work, at, minutes, makeup_for) values
    (2, 1, 'FR1', 'class', '2026-09-14 09:00', 90, '2026-09-07 09:00'),
    (3, 2, 'FR1', 'class', '2026-09-14 09:00', 90, null);
  select setval('term_id_seq', 9), setval('contract_id_seq', 9), setval('line_id_seq', 9),
    setval('session_id_seq', 9)
  """

const paid: Sql = """
  with paid as (
    insert into payroll select 1, unnest(array['2026-09', '2026-10', '2026-11', '2026-12']), 30
    returning month)
  insert into installment select contract.id, 1, month, 15 from contract, paid
  """

const settled: Sql = """
  with settled as (update term set is_settled = true)
  insert into settlement values (1, 60, 0), (2, 60, 0)
  """

// The session that Bo covered was the order for that makeup.
const as_an_order: Sql = "update session set makeup_for = '2026-09-07 09:00' where id = 2"

// Each of them was paid 60.00, in four installments, and the term was settled.
fn with_settled_term(changes: [Sql], play: fn()) {
  rows = [one_hour_twice] + changes + [paid, settled]
  test_db.run(main.main, Migrations.steps[..before_rules_changed], inserts: rows, play)
}

test "a settled contract still shows what it earned, once that makeup no longer counts" {
  changes: List<Sql> = if each(false, true) { [as_an_order] } else { [] }
  with_settled_term(changes, () => {
    expect admin().get("/contracts/1/reports").text_at("items.0.problem") == "covered_by_colleague"
    (shown, overview) = (admin().get("/contracts/1"), admin().get("/terms/1/overview"))
    for figure in ["earned", "likely", "expected", "paid"] {
      expect (shown.json_at(figure), overview.json_at("teachers.0.{figure}")) == ("60.00", "60.00")
    }

    expect overview.json_at("teachers.0.likely_overpayment") == "0.00"
    expect overview.int_at("likely_overpaid") == 0
  })
}

// Ann's contract in a second term on the same days, which has room for any grading.
fn second_contract() -> Teacher {
  ann = scene.Person { id: 2, client: scene.sign_in("ann", 2) }
  hired = scene.hire(fall.add_term("Evenings"), ann)
  batch = scene.line_json("FR2", "2026-12-01T09:00", minutes: 6000, work: "grading")
  teaching(hired, batch)
}

test "time that a settled term paid for isn't paid again, once that makeup no longer counts" {
  with_settled_term([as_an_order], () => {
    again = report(second_contract(), "2026-09-14T09:00", 90, group: "FR2", work: "grading")
    expect again.status() == 409 and again.text_at("code") == "overlaps"

    expect refusal_of("update report set freed_minutes = 1") == "paid_minutes_stay_held"
    expect refusal_of("update report set paid_minutes = 0") == "paid_minutes_are_final"
  })
}

// Ann also missed September 21, and its makeup was ordered for the 22nd.
const another_order: Sql = """
  insert into session (id, line_id, at, minutes, canceled_by, notified_on, makeup_for) values
    (4, 1, '2026-09-21 09:00', 90, 'teacher', '2026-09-21', null),
    (5, 1, '2026-09-22 09:00', 60, null, null, '2026-09-21 09:00')
  """

// A report of 90 minutes, from 09:00 on a day in September.
fn old_report(day: Int, missed: Int?) -> Sql {
  """
    insert into report (teacher_id, contract_id, group_name, work, at, minutes, makeup_for)
    values (2, 1, 'FR1', 'class', timestamp '2026-08-31 09:00' + {day}::int8 * interval '1 day', 90,
      timestamp '2026-08-31 09:00' + {missed}::int8 * interval '1 day')
    """
}

// Then, a makeup counted beside a cover, and one that named an order filled just that order.
test "a settled report holds the minutes that it was paid for then, whichever count today" {
  order_canceled: Sql =
    "update session set canceled_by = 'department', notified_on = '2026-09-01' where id = 5"
  group_closed: Sql = "insert into closure values (1, 1, 'FR1', '2026-09-22', '2026-09-01')"

  // Each report has its day, the day that it names, and the minutes that it was paid for.
  cases: List<(List<Sql>, List<(Int, Int?, Int)>)> = [
    ([], [(15, 7, 0)]),
    ([], [(15, 14, 0), (21, none, 0), (29, none, 0)]),
    ([], [(22, none, 90), (23, 22, 0), (24, 21, 0)]),
    ([], [(23, 22, 60), (24, 21, 90)]),
    ([], [(20, 21, 90), (22, 21, 60)]),
    ([order_canceled], [(22, none, 0), (23, 22, 60), (24, 21, 90)]),
    ([group_closed], [(22, none, 0), (23, 22, 0), (24, 21, 90)]),
    ([group_closed], [(20, 22, 60), (24, 21, 90)]),
    ([as_an_order], [(15, 7, 90)]),  // One release paid the first of these two, and one the second.
  ]

  (changes, reports) = each(cases)
  inserts = reports.map(((day, missed, _)) => old_report(day, missed))
  with_settled_term([another_order] + changes + inserts, () => {
    ann = second_contract()
    for (day, _, paid_minutes) in reports + [(14, 7, 90)] {
      held = ["09:00", "09:30", "10:00"].count(start => {
        report(ann, "2026-09-{day}T{start}", 30, group: "FR2", work: "grading").status() == 409
      })

      expect (day, held * 30) == (day, paid_minutes)
    }
  })
}

// ## Contracts that were settled alone before there were holidays

// The migrations up to the dropping of "settled_for_everyone".
const before_holidays = 62

test "a holiday doesn't reach a contract that an earlier release settled alone" {
  left: Sql = "insert into ending values (1, '2026-10-20', 'teacher', '2026-10-20')"
  alone: Sql = `insert into settlement values (1, 0, 0, true, '{}')`
  test_db.run(
    main.main,
    Migrations.steps[..before_holidays],
    inserts: [one_hour_twice, left, alone],
    () => {
      before = admin().get("/contracts/1").body
      holiday = `{"day":"2026-09-14","notified_on":"2026-09-01"}`
      expect admin().post("/terms/1/holidays", holiday).status() == 201
      expect admin().get("/contracts/2").json_at("earned") == "0.00"
      expect admin().get("/contracts/1").body == before and before.contains("ending")
    },
  )
}
