#!/usr/bin/env python3
"""Checks that a tight, full-size revision places all that a first run does, and moves far less."""
from pathlib import Path

from full_size import check_report, room_lists, rows, run, timed, write_loans
from university import write_session


def publish(days):
    write_session("in", students=6000, subjects=25, days=days)
    code, published = run("in", "--csv")
    assert code == 0
    Path("published.csv").write_text(published)


def revise(lent=()):
    """Returns how many papers left their periods."""
    write_loans(lent)
    code, _, afresh = timed("in", "--lent", "lent.csv")
    assert code == 0, "the session is too tight for a first run"
    code, report, seconds = timed("in", "--lent", "lent.csv", "--keep", "published.csv")
    assert code == 0, "the revision left out an exam that a first run places"
    assert seconds <= 3 * afresh, f"revising took {seconds} s, and planning {afresh} s"
    check_report("in", report, lent=lent)
    was = {paper[:4] for paper in rows(".", "published")}
    now = {(*seat[:2], *start) for *start, _, seats in room_lists(report) for seat in seats}
    return len(was - now)


if __name__ == "__main__":
    publish(days=9)
    periods = Path("in/periods.csv")
    headings, _, *rest = periods.read_text().splitlines(keepends=True)
    periods.write_text("".join([headings, *rest]))

    # Starting afresh moves over 28,000 of the 29,941 papers.
    moved = revise()
    assert moved <= 8000, moved
