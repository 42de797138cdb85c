"""Publishes a full-size session in the folder "in", and revises it.

A paper is a student and an exam, and its place is a date, a start and a room.
"""
from pathlib import Path

from .checks import check_report
from .files import write_files
from .printed import places_in_csv, places_in_report
from .program import timed
from .university import write_session


def publish(days):
    """Writes published.csv. Returns each paper's place, and the seconds that planning took."""
    write_session("in", students=6000, subjects=25, days=days)
    code, published, seconds = timed("in", "--csv")
    assert code == 0
    Path("published.csv").write_text(published)
    return places_in_csv(published), seconds


def revise(*options, seconds_allowed, lent=()):
    """Returns the checked report of a revision, which has to place every exam in time."""
    code, report, seconds = timed("in", "--keep", "published.csv", *options)
    assert code == 0, "the revision left an exam out"
    assert seconds <= seconds_allowed, f"revising took {seconds} s, and had {seconds_allowed} s"
    check_report("in", report, lent=lent)
    return report


def revise_against_a_first_run(lent=()):
    """The revision has to place all that a first run does, in three times as long."""
    write_files(".", lent=lent)
    code, _, afresh = timed("in", "--lent", "lent.csv")
    assert code == 0, "the session is too tight for a first run"
    return revise("--lent", "lent.csv", seconds_allowed=3 * afresh, lent=lent)


def disturbance(was, report):
    """How many papers left their periods, and how many of the rest got another room."""
    now = places_in_report(report)
    both = [(was[paper], now[paper]) for paper in was if paper in now]
    return sum(a[:2] != b[:2] for a, b in both), sum(a[:2] == b[:2] and a != b for a, b in both)
