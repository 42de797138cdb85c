#!/usr/bin/env python3
"""Checks that a full-size first run which would leave exams out searches on, as a revision does."""
from support.checks import check_report
from support.printed import figure
from support.program import run
from support.university import write_session

# Without that search, some 25 exams are left out here.
write_session("in", students=6000, subjects=25, days=8)
_, report = run("in", "--effort", "500")
assert figure(report, "Exams not placed") <= 15
check_report("in", report)
