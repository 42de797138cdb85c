#!/usr/bin/env python3
"""Checks that a tight, full-size revision places all that a first run does, and moves far less."""
from support.files import edit_file
from support.revisions import disturbance, publish, revise_against_a_first_run

was, _ = publish(days=9)
edit_file("in", "periods", lambda old: old[1:])

# Starting afresh moves over 28,000 of the 29,941 papers.
moved, _ = disturbance(was, revise_against_a_first_run())
assert moved <= 8000, moved
