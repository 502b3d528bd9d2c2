import keys
import sql
import server/db { Schema }
import server/scenarios
import server/test_db
import ./main
import ./scene { Teacher, admin, report }

with scenarios
with Keys, keys.KeyChecks = scene.fake_keys()

// The migrations up to the rule "settlement_adds_up".
const first_release = 22

// In a settled term, Bo covered Ann's class, and Ann reported one of the next term's by mistake.
const old_rows: Sql = """
  update account set token_hash = 'handed out' where id = 1;
  insert into account values (2, 'ann', 'teacher'), (3, 'bo', 'teacher');
  insert into term values
    (1, 'January', '2027-01-01', '2027-01-31', 7, 7, true),
    (2, 'February', '2027-02-01', '2027-02-28', 7, 7, false);
  insert into contract values (1, 1, 2), (2, 1, 3), (3, 2, 2);
  insert into line values
    (1, 1, 'contract', 'FR1', 'class', 60),
    (2, 2, 'substitution', 'FR1', 'class', 50),
    (3, 3, 'contract', 'FR2' || chr(160), 'class', 60);
  insert into session (id, line_id, at, minutes, covered_by) values
    (1, 1, '2027-01-04 09:00', 60, 2),
    (2, 2, '2027-01-04 09:00', 60, null),
    (3, 3, '2027-02-01 09:00', 60, null);
  insert into report (teacher_id, contract_id, group_name, work, at, minutes) values
    (3, 2, 'FR1', 'class', '2027-01-04 09:00', 60),
    (2, 1, 'FR2', 'class', '2027-02-01 09:00', 60);
  with paid as (insert into payroll values (1, '2027-01', 50))
    insert into installment values (1, 1, '2027-01', 0), (2, 1, '2027-01', 50);
  insert into settlement values (1, 0, 0), (2, 50, 0)
  """

test "a database from the first release is migrated with its rows" {
  test_db.run(main.main, Migrations.steps[..first_release], inserts: [old_rows], () => {
    expect admin().get("/contracts/2").json_at("earned") == "50.00"
    expect test_db.rows("select id from account where token_hash is not null").is_empty()

    client = scene.sign_in("ann", 2)
    ann = Teacher { id: 2, client, contract: 3, line: 3, sessions: [3] }
    expect report(ann, "2027-02-01T09:00", group: "FR2\u{a0}").int_at("credits.0.minutes") == 60
  })
}
