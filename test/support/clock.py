"""Turns the dates and times of the files and the report into minutes."""
from datetime import date as Date


def minute(clock):
    return int(clock[:2]) * 60 + int(clock[3:])


def moment(date, clock):
    return Date.fromisoformat(date).toordinal() * 24 * 60 + minute(clock)
