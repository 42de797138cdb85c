#!/usr/bin/env python3
"""Like lost_period.py, with every hall lent for the last five periods of ten days."""
from support.files import rows
from support.revisions import disturbance, publish, revise_against_a_first_run

was, _ = publish(days=10)
last_five = [period[:2] for period in rows("in", "periods")[-5:]]
lent = [(room, *period) for room, *_ in rows("in", "rooms") for period in last_five]

# Some 5,000 papers lose their period, and starting afresh moves over 27,000.
moved, _ = disturbance(was, revise_against_a_first_run(lent))
assert moved <= 16000, moved
