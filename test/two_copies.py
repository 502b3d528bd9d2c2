#!/usr/bin/env python3
"""Two copies of the server share a database, and race through a term that's long over."""
import sys
from concurrent.futures import ThreadPoolExecutor
from datetime import date, timedelta

sys.dont_write_bytecode = True
from service import PORT, add_teacher, call, ok, running


def at_both(path, body=None, **options):
    """Sends a request to both copies at once. Exactly one of them has to accept it."""
    with ThreadPoolExecutor(2) as pool:
        replies = pool.map(lambda port: call("POST", path, body, port=port, **options), [PORT, PORT + 1])
    statuses = sorted(status for status, _ in replies)
    assert statuses == [201, 409], (path, statuses)


def teach(token, contract, group):
    for week in range(10):
        at = f"{date(2024, 3, 4) + timedelta(weeks=week)}T09:00"
        report = {"group": group, "work": "class", "at": at, "minutes": 50}
        at_both(f"/contracts/{contract}/reports", report, token=token)


def report_until_settled(token, contract, group):
    """Makes up the last class a minute at a time, and returns how many minutes were accepted."""
    for minute in range(50):
        report = {"group": group, "work": "class", "at": f"2024-05-31T09:{minute:02}", "minutes": 1}
        report["makeup_for"] = "2024-05-20T09:00"
        status, reply = call("POST", f"/contracts/{contract}/reports", report, token=token, port=PORT + minute % 2)
        if status != 201:
            assert (status, reply["code"]) == (409, "term_settled"), (status, reply)
            return minute
    return 50


with running(), running(PORT + 1):
    term = ok("POST", "/terms", {"name": "Spring", "starts_on": "2024-03-01", "ends_on": "2024-05-31"})["id"]
    teachers = []
    for group in ["FR1", "FR2", "DE1", "DE2", "ES1", "ES2"]:
        _, token, contract = add_teacher(group, term)
        weekly = [{"at": "2024-03-04T09:00", "minutes": 50, "weeks": 12}]
        line = {"group": group, "work": "class", "hourly_rate": 25, "sessions": weekly}
        ok("POST", f"/contracts/{contract}/lines", line)
        teachers.append((token, contract, group))

    # The months are paid while everyone is reporting ten of their twelve classes.
    with ThreadPoolExecutor(len(teachers)) as pool:
        reporting = [pool.submit(teach, *teacher) for teacher in teachers]
        for month in ["2024-03", "2024-04", "2024-05"]:
            at_both(f"/terms/{term}/payrolls", {"month": month})
        for each in reporting:
            each.result()

    at_both(f"/terms/{term}/settlement")

with running():
    for token, contract, _ in teachers:
        shown = ok("GET", f"/contracts/{contract}", token=token)
        assert [str(each["amount"]) for each in shown["installments"]] == ["83.34", "83.33", "83.33"], shown
        assert (str(shown["earned"]), str(shown["settlement"])) == ("208.33", "-41.67"), shown


# In another term, the settlement races the reports. Each minute is either paid or refused.
with running(), running(PORT + 1):
    term = ok("POST", "/terms", {"name": "May", "starts_on": "2024-05-01", "ends_on": "2024-05-31"})["id"]
    teachers = []
    for group in ["IT1", "IT2", "IT3"]:
        _, token, contract = add_teacher(group, term)
        once = [{"at": "2024-05-20T09:00", "minutes": 50}]
        ok("POST", f"/contracts/{contract}/lines", {"group": group, "work": "class", "hourly_rate": 60, "sessions": once})
        teachers.append((token, contract, group))
    ok("POST", f"/terms/{term}/payrolls", {"month": "2024-05"})

    with ThreadPoolExecutor(len(teachers)) as pool:
        reporting = [pool.submit(report_until_settled, *teacher) for teacher in teachers]
        while not ok("GET", f"/contracts/{contract}/reports")["items"] and not reporting[-1].done():
            pass
        at_both(f"/terms/{term}/settlement")

    for (token, contract, _), accepted in zip(teachers, reporting):
        shown = ok("GET", f"/contracts/{contract}", token=token)
        assert (shown["earned"], shown["settlement"]) == (accepted.result(), accepted.result() - 50), shown
