"""Works out what the report should say against each period."""
from collections import Counter, defaultdict, namedtuple

from .clock import moment

Use = namedtuple("Use", "start end length seats")


def names(students):
    more = f" and {len(students) - 3:,} more" if len(students) > 3 else ""
    return ", ".join(students[:3]) + more


class Judge:
    """Knows the files and the printed room lists. Nothing on those lists passes midnight."""

    def __init__(self, rooms, lengths, grants, enrollments, room_lists, rest, loans=()):
        self.rooms, self.lengths, self.grants, self.rest = rooms, lengths, grants, rest
        self.loans = loans  # The room, start and end of each.
        self.students, self.papers, self.uses = (defaultdict(list) for _ in range(3))
        for student, exam in sorted(enrollments, key=lambda row: (-grants.get(row[0], 0), row[0])):
            self.students[exam].append(student)
        for date, start, room, seats in room_lists:
            last_end = max(moment(date, end) for *_, end in seats)
            use = Use(moment(date, start), last_end, lengths[seats[0][1]], len(seats))
            self.uses[room].append(use)
            for student, exam, end in seats:
                self.papers[student].append((exam, moment(date, start), moment(date, end)))

    def allowed(self, exam, student):
        return -(-self.lengths[exam] * (100 + self.grants.get(student, 0)) // 100)

    def reasons(self, exam, start, end):
        """Each reason is a line, or the two lines about one exam, which have to stay together."""
        found = [*self.student_reasons(exam, start), *self.room_reasons(exam, start)]
        if start + self.lengths[exam] > end:
            found.append(f"the period lasts only {end - start} minutes")
        return found

    def student_reasons(self, exam, start):
        caught = defaultdict(lambda: ([], []))
        for student in self.students[exam]:
            for other, other_start, other_end in self.papers[student]:
                end = start + self.allowed(exam, student)
                between = max(start, other_start) - min(end, other_end)
                if between < self.rest:
                    overlapping, hurried = caught[other, other_start - start]
                    (overlapping if between < 0 else hurried).append(student)
        for (other, gap), (overlapping, hurried) in caught.items():
            if gap == 0:
                overlap = f"clashes with {other}"
            elif 0 < gap < self.lengths[exam]:
                overlap = f"would run into {other}"
            else:
                overlap = f"overlaps {other} through extra time"
            side = "before" if gap > 0 else "after"
            hurry = f"leaves less than {self.rest:,} minutes {side} {other}"
            lines = [(overlap, overlapping), (hurry, hurried)]
            yield "\n".join(f"{why} for {names(students)}" for why, students in lines if students)

    def free_seats(self, exam, start, stay):
        """The seats at each site that the exam could have for this many minutes."""
        free = Counter()
        lent = {room for room, since, until in self.loans if since < start + stay and start < until}
        for room, (seats, site) in self.rooms.items():
            if room in lent:
                continue
            uses = [u for u in self.uses[room] if u.start < start + stay and start < u.end]
            if all(use.start == start and use.length == self.lengths[exam] for use in uses):
                free[site] += seats - sum(use.seats for use in uses)
        return free

    def room_reasons(self, exam, start):
        def most(at, stay):
            return max(self.free_seats(exam, at, stay).values(), default=0)

        def later_uses(stay):
            is_lent = any(start < since < start + stay for _, since, _ in self.loans)
            loans = ", or into a period for which one is lent" if is_lent else ""
            return f"later exams in the free rooms{loans}"

        size = len(self.students[exam])
        needs = f"needs {size:,} seat{'s' * (size > 1)}"
        stays = [self.allowed(exam, student) for student in self.students[exam]]
        sites = {site for _, site in self.rooms.values()}
        for stay in set(stays):
            free, staying = self.free_seats(exam, start, stay), sum(s >= stay for s in stays)
            sites = {site for site in sites if free[site] >= staying}

        when_empty = most(0, 1)  # Long before any exam.
        if when_empty < size:
            yield f"{needs}, and the largest site has {when_empty:,}"
        elif most(start, 1) < size:
            yield f"{needs}, and the most that it can get at one site is {most(start, 1):,}"
        elif most(start, self.lengths[exam]) < size:
            yield f"it would run into {later_uses(self.lengths[exam])}"
        elif not sites:
            yield f"its extra time would run into {later_uses(max(stays))}"
