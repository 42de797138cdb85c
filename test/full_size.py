#!/usr/bin/env python3
"""Runs the built program on full-size sessions, and checks what it prints against the CSV files."""
from support.checks import check_report
from support.printed import figure
from support.program import run
from support.university import add_exam, write_packed_session, write_session

write_session("roomy", students=6000, subjects=25)
code, spread = run("roomy")
assert code == 0
check_report("roomy", spread)
_, unspread = run("roomy", "--effort", "0", "--hardest", "6000")
check_report("roomy", unspread, listed=6000)
in_a_row = "two or more back to back"
assert figure(spread, in_a_row) * 2 < figure(unspread, in_a_row)
assert figure(spread, "three or more back to back") <= 10

add_exam("roomy", "Thesis", minutes=14 * 24 * 60, student="u000000")
_, report = run("roomy", "--effort", "200")
assert figure(report, "Exams not placed") == 1, "an impossible exam cost others their place"
check_report("roomy", report)

write_session("crowded", students=8000, subjects=25, days=5)
code, report = run("crowded", "--effort", "100")
assert code == 1
check_report("crowded", report)
assert run("crowded", "--effort", "100") == (code, report), "one seed gave two timetables"
assert run("crowded", "--effort", "100", "--seed", "2")[1] != report
for rest in [0, 1440]:
    _, report = run("crowded", "--effort", "100", "--break", str(rest))
    check_report("crowded", report, rest=rest)

write_packed_session("packed", share=0.95)
code, report = run("packed", "--effort", "500")
assert code == 0, "an exam was left out, though all of them fit"
check_report("packed", report)
