#!/usr/bin/env python3
"""Runs the term in README.md's example, and checks the amounts that its comments give."""
import json
import os
import pathlib
import re
import subprocess
import sys

sys.dont_write_bytecode = True
from service import ADMIN, PORT, running

readme = (pathlib.Path(__file__).resolve().parent.parent / "README.md").read_text()
_starting_the_server, example = re.findall(r"```sh\n(.*?)```", readme, re.DOTALL)

with running():
    shell = ["sh", "-e", "-c", example.replace(":8080", f":{PORT}")]
    printed = subprocess.check_output(shell, env=dict(os.environ, ADMIN_TOKEN=ADMIN), text=True)

replies = [json.loads(line, parse_float=str) for line in printed.splitlines()]
assert not any("code" in reply or "problem" in reply for reply in replies), printed

statement, overview, *_, settlement = replies[-5:]
assert [reply["total"] for reply in replies if "total" in reply] == ["240.00", "120.00", "120.00"], printed
assert statement["lines"][0]["sessions"][7]["status"] == "short_notice", statement
assert [month["amount"] for month in statement["planned"]] == ["120.00", "120.00"], statement
assert (overview["hours_owed"], overview["teachers"][0]["likely_overpayment"]) == ("1.50", "60.00"), overview
assert [(item["earned"], item["amount"]) for item in settlement["items"]] == [("420.00", "-60.00")], settlement
