"""Publishes a full-size session in the folder "in", and revises it."""
from pathlib import Path

from .checks import check_report
from .files import rows, write_files
from .printed import room_lists
from .program import run, timed
from .university import write_session


def publish(days):
    write_session("in", students=6000, subjects=25, days=days)
    code, published = run("in", "--csv")
    assert code == 0
    Path("published.csv").write_text(published)


def revise(lent=()):
    """Returns how many papers left their periods."""
    write_files(".", lent=lent)
    code, _, afresh = timed("in", "--lent", "lent.csv")
    assert code == 0, "the session is too tight for a first run"
    code, report, seconds = timed("in", "--lent", "lent.csv", "--keep", "published.csv")
    assert code == 0, "the revision left out an exam that a first run places"
    assert seconds <= 3 * afresh, f"revising took {seconds} s, and planning {afresh} s"
    check_report("in", report, lent=lent)
    was = {paper[:4] for paper in rows(".", "published")}
    now = {(*seat[:2], *start) for *start, _, seats in room_lists(report) for seat in seats}
    return len(was - now)
