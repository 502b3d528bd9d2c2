#!/usr/bin/env python3
"""Pays a term of 500 contracts, each as large as the quotas allow. It takes several minutes.

Set PROGRAM to the built server, PORT to a free port and DATABASE_URL to an empty database.
"""
import pathlib
import sys

sys.dont_write_bytecode = True
sys.path.insert(0, str(pathlib.Path(__file__).resolve().parent.parent / "test"))
from largest import run
from service import call, ok, running

with running():
    run(teacher_count=500)

    term = ok("POST", "/terms", {"name": "Full", "starts_on": "2022-01-01", "ends_on": "2022-01-31"})["id"]
    for teacher in range(2, 502):
        ok("POST", f"/terms/{term}/contracts", {"teacher_id": teacher})
    one_more = ok("POST", "/accounts", {"name": "one more", "role": "teacher"})["id"]
    assert call("POST", f"/terms/{term}/contracts", {"teacher_id": one_more})[1]["code"] == "over_quota"
