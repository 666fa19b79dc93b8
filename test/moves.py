#!/usr/bin/env python3
"""Gives a new store the name of one that a session has open, as a nightly import would."""
import os
import sys

sys.dont_write_bytecode = True
sys.path.insert(0, os.path.dirname(__file__))
from driver import fields, run, start_session


def create(folder, size):
    run(folder, "create", "-", input="".join(f"{id} {id} 2027-01-01\n" for id in range(size)))


def put(session, id):
    session.stdin.write(f"put {id} 1 2027-01-01\n")
    session.stdin.flush()
    assert session.stdout.readline() == "added\n"


for is_link in (False, True):
    os.mkdir(f"link-{is_link}")
    os.chdir(f"link-{is_link}")
    create("old" if is_link else "db", 100)
    create("new", 5000)
    if is_link:
        os.symlink("old", "db")

    session = start_session()
    put(session, -1)
    if is_link:
        os.remove("db")
        os.symlink("new", "db")
    else:
        os.rename("db", "old")
        os.rename("new", "db")

    put(session, -2)
    session.stdin.close()
    assert session.wait() == 0
    assert fields(run("db", "check"))["orders"] == "5000"
    assert fields(run("old", "check"))["orders"] == "102"
    os.chdir("..")
