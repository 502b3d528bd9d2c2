import keys
import server/scenarios
import server/test_db
import ./scene { add_person, add_term, admin, hire, line_json, with_server }

with scenarios
with Keys, keys.KeyChecks = scene.fake_keys()

fn status_of(contract: Int, line: Str) -> Int {
  admin().post("/contracts/{contract}/lines", line).status()
}

test "a weekly class becomes a session for each week, and goes with its line" {
  with_server(() => {
    contract = hire(add_term(), add_person("ann"))
    added =
      admin().post("/contracts/{contract}/lines", line_json("FR1", "2027-03-25T18:30", weeks: 2))
    expect added.int_at("session_ids.size") == 2
    expect test_db.rows("select at from session order by id").map(row => row[0] else "")
      == ["2027-03-25 18:30:00", "2027-04-01 18:30:00"]

    expect admin().delete("/lines/{added.int_at("id")}").status() == 204
    expect test_db.rows("select id from session").is_empty()
  })
}

test "a line needs sensible sessions, inside its term" {
  with_server(() => {
    contract = hire(add_term(), add_person("ann"))
    for line in [
      line_json("FR1", "2027-02-28T09:00"),
      line_json("FR1", "2027-05-25T09:00", weeks: 2),
      line_json("FR1", "2027-03-01T09:00:30"),
      line_json("FR1", "2027-03-01T09:00", minutes: 1441),
      line_json("FR1", "2027-03-01T09:00", rate: 0),
      line_json("FR1 ", "2027-03-01T09:00"),
      `{"group":"FR1","work":"class","hourly_rate":40,"sessions":[]}`,
    ] {
      expect status_of(contract, line) == 400
    }
  })
}

test "a teacher can't be in two places at once, but grading keeps no time free" {
  with_server(() => {
    contract = hire(add_term(), add_person("ann"))
    expect status_of(contract, line_json("FR1", "2027-03-02T09:00")) == 201
    expect status_of(contract, line_json("FR2", "2027-03-02T09:59")) == 409
    expect status_of(contract, line_json("FR2", "2027-03-02T08:01", work: "oral_exam")) == 409
    expect status_of(contract, line_json("FR2", "2027-03-02T10:00")) == 201
    expect status_of(contract, line_json("FR3", "2027-03-02T08:00")) == 201

    grading = line_json("FR1", "2027-03-02T09:00", minutes: 3000, work: "grading")
    expect status_of(contract, grading) == 201 and status_of(contract, grading) == 409
  })
}
