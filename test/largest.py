#!/usr/bin/env python3
"""Runs the largest contracts that the quotas allow through the routes that read all of one.

slow/full_term.py does the same with as many of them as a term may have.
"""
import sys
import time
from datetime import datetime, timedelta

sys.dont_write_bytecode = True
from service import add_teacher, call, ok, psql, reporting, running

START = datetime(2020, 1, 1)


def at(hours):
    return (START + timedelta(hours=hours)).isoformat(timespec="minutes")


def timed(method, path, body=None, **options):
    began = time.monotonic()
    reply = ok(method, path, body, **options)
    print(f"{time.monotonic() - began:6.2f} s  {method} {path}")
    return reply


def add_longest_term(name):
    """Adds a term of 24 months from START, and returns its id."""
    return ok("POST", "/terms", {"name": name, "starts_on": "2020-01-01", "ends_on": "2021-12-31"})["id"]


def add_reports(term):
    """Gives each contract 1,999 reports of an hour's grading, which would take long by HTTP."""
    statement = f"""
        insert into report (teacher_id, contract_id, group_name, work, at, minutes)
        select teacher_id, id, 'FR1', 'grading', timestamp '{at(0)}' + n * interval '1 hour', 60
        from contract, generate_series(0, 1998) n where term_id = {term};
        analyze report, session"""
    psql(statement)


def run(teacher_count):
    term = add_longest_term("Long")
    batches = [{"at": at(12 * n), "minutes": 60_000} for n in range(1000)]
    line = {"group": "FR1", "work": "grading", "hourly_rate": 1_000_000, "sessions": batches}
    for n in range(teacher_count):
        teacher, token, contract = add_teacher(f"teacher {n}", term)
        (timed if n == 0 else ok)("POST", f"/contracts/{contract}/lines", line)
    add_reports(term)

    def is_over_quota(path, body, **options):
        return call("POST", path, body, **options)[1]["code"] == "over_quota"

    report = {"group": "FR1", "work": "grading", "at": at(1999), "minutes": 60}
    timed("POST", f"/contracts/{contract}/reports", report, token=token)
    assert is_over_quota(f"/contracts/{contract}/reports", dict(report, at=at(2000)), token=token)
    assert is_over_quota(f"/contracts/{contract}/added-work", dict(line, sessions=[{"at": at(1), "minutes": 1}]))
    assert len(timed("GET", f"/contracts/{contract}/reports", token=token)["items"]) == 2000
    assert timed("GET", f"/contracts/{contract}", token=token)["expected"] == 10**12
    assert timed("GET", f"/terms/{term}/overview")["likely_overpaid"] == teacher_count

    for n in range(24):
        month = {"month": f"{2020 + n // 12}-{n % 12 + 1:02}"}
        (timed if n == 0 else ok)("POST", f"/terms/{term}/payrolls", month)

    # Someone goes on reporting in the next term.
    next_term = ok("POST", "/terms", {"name": "Next", "starts_on": "2024-05-01", "ends_on": "2024-05-31"})["id"]
    with reporting(ok("POST", f"/terms/{next_term}/contracts", {"teacher_id": teacher})["id"], token):
        last = timed("POST", f"/terms/{term}/settlement")["items"][-1]
    assert (last["earned"], last["amount"]) == (2 * 10**9, 2 * 10**9 - 10**12), last


def run_makeups():
    """One contract has 400 absences, an order for each, 200 covered classes and 2,000 makeups."""
    term = add_longest_term("Makeups")
    (teacher, token, contract), (colleague, _, _) = add_teacher("absent", term), add_teacher("cover", term)
    line = {"group": "FR1", "work": "class", "hourly_rate": 60}
    classes = [{"at": at(n), "minutes": 60} for n in range(600)]
    added = ok("POST", f"/contracts/{contract}/lines", dict(line, sessions=classes))
    cover = {"teacher_id": colleague, "hourly_rate": 60, "session_ids": added["session_ids"][400:]}
    ok("POST", f"/lines/{added['id']}/substitutions", cover)
    psql(f"""update session set canceled_by = 'teacher', notified_on = '2020-01-01'
        where line_id = {added['id']} and covered_by is null""")
    orders = [{"at": at(600 + n), "minutes": 60, "makeup_for": at(n)} for n in range(400)]
    order_ids = timed("POST", f"/contracts/{contract}/added-work", dict(line, sessions=orders))["session_ids"]
    assert timed("GET", f"/contracts/{contract}", token=token)["minutes_owed"] == 400 * 60

    # Five reports name each order, and each is a minute long.
    psql(f"""
        insert into report (teacher_id, contract_id, group_name, work, at, minutes, makeup_for)
        select {teacher}, {contract}, 'FR1', 'class', timestamp '{at(1000)}' + n * interval '1 hour', 1,
          timestamp '{at(600)}' + n % 400 * interval '1 hour'
        from generate_series(0, 1998) n""")
    report = {"group": "FR1", "work": "class", "at": at(2999), "minutes": 1, "makeup_for": at(999)}
    assert len(timed("POST", f"/contracts/{contract}/reports", report, token=token)["credits"]) == 2
    shown = timed("GET", f"/contracts/{contract}", token=token)
    assert (shown["earned"], shown["minutes_owed"]) == (2 * 2000, 400 * 55), shown["earned"]
    assert timed("GET", f"/terms/{term}/overview")["hours_owed"] > 0
    timed("POST", f"/sessions/{order_ids[-1]}/cancellation", {"by": "teacher"})


def run_ending():
    """A teacher with 1,000 classes and 2,000 reports leaves. All but 20 classes are handed on."""
    term = add_longest_term("Ending")
    (teacher, token, contract), (colleague, _, _) = add_teacher("leaves", term), add_teacher("stays", term)
    classes = [{"at": at(n), "minutes": 60} for n in [*range(20), *range(2400, 3380)]]
    line = {"group": "FR1", "work": "class", "hourly_rate": 60, "sessions": classes}
    added = timed("POST", f"/contracts/{contract}/lines", line)
    line_id = added["id"]
    psql(f"""
        insert into report (teacher_id, contract_id, group_name, work, at, minutes)
        select {teacher}, {contract}, 'FR1', 'class', timestamp '{at(0)}' + n * interval '1 hour', 60
        from generate_series(0, 1999) n""")

    ending, cover = {"last_day": "2020-03-31", "by": "teacher"}, {"teacher_id": colleague, "hourly_rate": 60}
    timed("POST", f"/contracts/{contract}/ending", ending)
    timed("DELETE", f"/lines/{timed('POST', f'/lines/{line_id}/substitutions', cover)['id']}")
    timed("DELETE", f"/contracts/{contract}/ending")
    ok("POST", f"/contracts/{contract}/ending", ending)
    assert len(ok("POST", f"/lines/{line_id}/substitutions", cover)["session_ids"]) == 980
    timed("DELETE", f"/sessions/{added['session_ids'][-1]}/cover")
    assert len(ok("POST", f"/lines/{line_id}/substitutions", cover)["session_ids"]) == 1
    assert timed("POST", f"/terms/{term}/payrolls", {"month": "2020-01"})["total"] == 1200 // 3 + 58_800 // 24
    assert timed("POST", f"/contracts/{contract}/settlement")["amount"] == 800

    before = timed("GET", f"/contracts/{contract}", token=token)
    ok("POST", f"/terms/{term}/closures", {"group": "FR1", "from": "2020-01-01", "notified_on": "2019-12-01"})
    assert ok("GET", f"/contracts/{contract}", token=token) == before


def run_holidays():
    """All 731 days are holidays. A substitute has 500 covers, 500 orders and 2,000 reports, and leaves."""
    term = add_longest_term("Holidays")
    (_, _, first), (teacher, token, contract) = add_teacher("away", term), add_teacher("substitute", term)
    line = {"group": "FR1", "work": "class", "hourly_rate": 60}
    classes = [{"at": at(24 * (231 + n)), "minutes": 60} for n in range(500)]
    added = ok("POST", f"/contracts/{first}/lines", dict(line, sessions=classes))
    cover = {"teacher_id": teacher, "hourly_rate": 60, "session_ids": added["session_ids"]}
    ok("POST", f"/lines/{added['id']}/substitutions", cover)
    orders = [{"at": at(4 * n), "minutes": 60, "makeup_for": classes[n]["at"]} for n in range(500)]
    ok("POST", f"/contracts/{contract}/added-work", dict(line, sessions=orders))

    # Every fourth report is at an order's start, and none names a session.
    psql(f"""
        insert into report (teacher_id, contract_id, group_name, work, at, minutes)
        select {teacher}, {contract}, 'FR1', 'class', timestamp '{at(0)}' + n * interval '1 hour', 60
        from generate_series(0, 1999) n where n <> 1996""")
    ok("POST", f"/contracts/{contract}/ending", {"last_day": "2020-03-31", "by": "teacher"})
    began = time.monotonic()
    assert call("POST", f"/contracts/{contract}/settlement")[1]["code"] == "hand_on_first"
    print(f"{time.monotonic() - began:6.2f} s  refusing to settle")

    for n in range(731):
        holiday = {"day": at(24 * n)[:10], "notified_on": "2019-12-01"}
        last = (timed if n == 730 else ok)("POST", f"/terms/{term}/holidays", holiday)["id"]
    assert len(timed("GET", f"/terms/{term}/holidays", token=token)["items"]) == 100
    report = {"group": "FR1", "work": "class", "at": at(1996), "minutes": 60}
    assert len(timed("POST", f"/contracts/{contract}/reports", report, token=token)["credits"]) == 1
    assert timed("GET", f"/terms/{term}/overview")["hours_owed"] == 0
    assert timed("POST", f"/contracts/{contract}/settlement")["earned"] == 500 * 60

    before = timed("GET", f"/contracts/{contract}", token=token)
    timed("DELETE", f"/holidays/{last}")
    assert call("DELETE", f"/sessions/{added['session_ids'][-1]}/cover")[1]["code"] == "contract_settled"
    assert ok("GET", f"/contracts/{contract}", token=token) == before


def run_covered_orders(substitutes):
    """A teacher has 500 absences and an order for each. The orders go from one substitute to the next."""
    term = add_longest_term("Covers")
    _, token, contract = add_teacher("absent", term)
    line = {"group": "FR1", "work": "class", "hourly_rate": 60}
    classes = [{"at": at(n), "minutes": 60} for n in range(500)]
    added = ok("POST", f"/contracts/{contract}/lines", dict(line, sessions=classes))
    psql(f"update session set canceled_by = 'teacher', notified_on = '2020-01-01' where line_id = {added['id']}")
    orders = [{"at": at(24 * (231 + n)), "minutes": 60, "makeup_for": at(n)} for n in range(500)]
    added = ok("POST", f"/contracts/{contract}/added-work", dict(line, sessions=orders))
    for n in range(substitutes):
        cover = {"teacher_id": add_teacher(f"substitute {n}", term)[0], "hourly_rate": 60, "session_ids": added["session_ids"]}
        covered, added = added, ok("POST", f"/lines/{added['id']}/substitutions", cover)

    def minutes_owed():
        return timed("GET", f"/contracts/{contract}", token=token)["minutes_owed"]

    # The last one leaves before the last 100, which are on holidays, and is settled alone.
    assert minutes_owed() == 0
    ok("POST", f"/contracts/{added['contract_id']}/ending", {"last_day": orders[399]["at"][:10], "by": "teacher"})
    psql(f"""insert into holiday (term_id, day, notified_on)
        select {term}, date '{orders[400]["at"][:10]}' + n, '2019-12-01' from generate_series(0, 99) n""")
    ok("POST", f"/contracts/{added['contract_id']}/settlement")
    psql(f"delete from holiday where term_id = {term}")
    assert minutes_owed() == 100 * 60
    timed("DELETE", f"/sessions/{covered['session_ids'][-1]}/cover")
    assert minutes_owed() == 99 * 60
    assert timed("GET", f"/terms/{term}/overview")["hours_owed"] == 99 + 1


if __name__ == "__main__":
    with running():
        run(teacher_count=3)
        run_makeups()
        run_ending()
        run_holidays()
        run_covered_orders(substitutes=5)
