#!/usr/bin/env python3
"""Lends out rooms of a crowded, full-size session, and checks the seats and every reason."""
import random

from support.checks import check_report
from support.files import rows, write_files
from support.program import run
from support.university import write_session


def plan(lent):
    write_files(".", lent=lent)
    code, report = run("in", "--effort", "100", "--lent", "lent.csv")
    assert code == 1
    return report


write_session("in", students=8000, subjects=25, days=5)
assert plan([]) == run("in", "--effort", "100")[1], "a file with just the headings changed the plan"

periods = [period[:2] for period in rows("in", "periods")]
everything = [(room, *period) for room, *_ in rows("in", "rooms") for period in periods]
a_third = random.Random(1).sample(everything, len(everything) // 3)
report = plan(a_third)
check_report("in", report, lent=a_third)
assert "for which one is lent" in report, "no extra time came up against a loan"
assert plan(sorted(a_third * 100)) == report, "the rows' order or repeats changed the plan"

assert plan(everything).endswith("ROOM LISTS\n"), "an exam was seated with every room lent"
