#!/usr/bin/env python3
"""Pays a term of 500 contracts, each as large as the quotas allow. It takes several minutes.

Set PROGRAM to the built server, PORT to a free port and DATABASE_URL to an empty database.
"""
import pathlib
import sys

sys.dont_write_bytecode = True
sys.path.insert(0, str(pathlib.Path(__file__).resolve().parent.parent / "test"))
from largest import run
from service import running

with running():
    run(teacher_count=500)
