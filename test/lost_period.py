#!/usr/bin/env python3
"""Checks that a tight, full-size revision places all that a first run does, and moves far less."""
from pathlib import Path

from support.revisions import publish, revise

publish(days=9)
periods = Path("in/periods.csv")
headings, _, *rest = periods.read_text().splitlines(keepends=True)
periods.write_text("".join([headings, *rest]))

# Starting afresh moves over 28,000 of the 29,941 papers.
moved = revise()
assert moved <= 8000, moved
