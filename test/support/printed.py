"""Reads back what the program printed."""
import re


def figure(report, label):
    return int(re.search(label + r" +([\d,]+)", report)[1].replace(",", ""))


def section(report, heading):
    """The words of each row of a table, without its headings."""
    table = report.split(heading + "\n")[1].split("\n\n")[0]
    return [line.split() for line in table.splitlines()[1:]]


def room_lists(report):
    """Yields each list's date, start and room, and its (student, exam, end) rows."""
    for block in report.split("ROOM LISTS\n\n")[1].split("\n\n"):
        heading, _, *lines = block.splitlines()
        date, start, room = re.match(r"\w+ (\S+) (\S+), (\S+)", heading).groups()
        yield date, start, room, [tuple(line.split()[1:4]) for line in lines]
