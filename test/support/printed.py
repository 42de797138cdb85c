"""Reads back what the program printed."""
import csv
import re


def figure(report, label):
    return int(re.search(label + r" +([\d,]+)", report)[1].replace(",", ""))


def section(report, heading):
    """The words of each row of a table, without its headings."""
    table = report.split(heading + "\n")[1].split("\n\n")[0]
    return [line.split() for line in table.splitlines()[1:]]


def room_lists(report):
    """Yields each list's date, start and room, and its (student, exam, end) rows."""
    for block in report.split("ROOM LISTS\n\n")[1].split("\n\n"):
        heading, _, *lines = block.splitlines()
        date, start, room = re.match(r"\w+ (\S+) (\S+), (\S+)", heading).groups()
        yield date, start, room, [tuple(line.split()[1:4]) for line in lines]


def places_in_csv(printed):
    papers = csv.reader(printed.splitlines()[1:])
    return {(student, exam): (date, start, room) for student, exam, date, start, _, room in papers}


def places_in_report(report):
    return {seat[:2]: tuple(place) for *place, seats in room_lists(report) for seat in seats}


def timetable(report):
    """The seats of each part of an exam, by its date, start, exam and room."""
    parts = re.findall(r"^\w{3} (\S+) (\S+)  \S+ +(\S+) +(\S+) +(\d+)", report, re.M)
    return {part[:4]: int(part[4]) for part in parts}


def unplaced(report):
    """For each exam that wasn't placed, the date, start and reasons of each period that has any."""
    found = {}
    for exam, block in re.findall(r"^(\S+) \(.*minutes\)\n((?:  .*\n)+)", report, re.M):
        periods = re.findall(r"^  \w{3} (\S+) (\S+)\n((?:    \w.*\n)(?:    .*\n)*)", block, re.M)
        found[exam] = [
            (date, start, [line.strip() for line in lines.splitlines()])
            for date, start, lines in periods
        ]
    return found
