"""What the program was given, read again from the files."""
from collections import defaultdict

from .clock import moment
from .files import rows


class Session:
    """`rest` is the break in minutes, and `lent` has each loan's room, date and start."""

    def __init__(self, folder, rest=30, lent=()):
        self.rest = rest
        self.rooms = {room: (int(seats), site) for room, seats, site in rows(folder, "rooms")}
        self.lengths = {exam: int(minutes) for exam, minutes in rows(folder, "exams")}
        self.grants = {student: int(percent) for student, percent in rows(folder, "extra_time")}
        self.enrollments = rows(folder, "enrollments")

        # Each period's end, by its date and start.
        periods = rows(folder, "periods")
        self.ends = {(date, start): moment(date, end) for date, start, end in periods}

        # Each loan's room, start and end.
        self.loans = [(room, moment(*period), self.ends[tuple(period)]) for room, *period in lent]

        # Each exam's students, in the order that the report names them.
        self.students = defaultdict(list)
        in_order = sorted(self.enrollments, key=lambda row: (-self.grant(row[0]), row[0]))
        for student, exam in in_order:
            self.students[exam].append(student)

    def grant(self, student):
        return self.grants.get(student, 0)

    def allowed(self, exam, student):
        """The student's minutes for the exam, rounded up."""
        return -(-self.lengths[exam] * (100 + self.grant(student)) // 100)
