#!/usr/bin/env python3
"""Pays and settles a large term while its records keep changing.

A trigger makes each run take as long as a large term's. slow/full_term.py uses a real one.
"""
import sys

sys.dont_write_bytecode = True
from service import add_teacher, ok, psql, reporting, running

with running():
    term = ok("POST", "/terms", {"name": "May", "starts_on": "2024-05-01", "ends_on": "2024-05-31"})["id"]
    _, token, contract = add_teacher("ann", term)
    psql("""
        create function take_long() returns trigger language plpgsql as 'begin perform pg_sleep(2.5); return new; end';
        create trigger take_long before insert on installment for each row execute function take_long();
        create trigger take_long before insert on settlement for each row execute function take_long()""")

    with reporting(contract, token):
        ok("POST", f"/terms/{term}/payrolls", {"month": "2024-05"})
        ok("POST", f"/terms/{term}/settlement")
