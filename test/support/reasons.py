"""Works out what the report should say against each period."""
from collections import Counter, defaultdict, namedtuple

from .clock import moment

Use = namedtuple("Use", "start end length seats")


def names(students):
    more = f" and {len(students) - 3:,} more" if len(students) > 3 else ""
    return ", ".join(students[:3]) + more


class Judge:
    """Knows the files and the printed room lists. Nothing on those lists passes midnight."""

    def __init__(self, session, room_lists):
        self.session = session
        self.papers, self.uses = defaultdict(list), defaultdict(list)
        for date, start, room, seats in room_lists:
            last_end = max(moment(date, end) for *_, end in seats)
            use = Use(moment(date, start), last_end, session.lengths[seats[0][1]], len(seats))
            self.uses[room].append(use)
            for student, exam, end in seats:
                self.papers[student].append((exam, moment(date, start), moment(date, end)))

    def reasons(self, exam, start, end):
        """Each reason is a line, or the two lines about one exam, which have to stay together."""
        found = [*self.student_reasons(exam, start), *self.room_reasons(exam, start)]
        if start + self.session.lengths[exam] > end:
            found.append(f"the period lasts only {end - start} minutes")
        return found

    def student_reasons(self, exam, start):
        caught = defaultdict(lambda: ([], []))
        for student in self.session.students[exam]:
            for other, other_start, other_end in self.papers[student]:
                end = start + self.session.allowed(exam, student)
                between = max(start, other_start) - min(end, other_end)
                if between < self.session.rest:
                    overlapping, hurried = caught[other, other_start - start]
                    (overlapping if between < 0 else hurried).append(student)
        for (other, gap), (overlapping, hurried) in caught.items():
            if gap == 0:
                overlap = f"clashes with {other}"
            elif 0 < gap < self.session.lengths[exam]:
                overlap = f"would run into {other}"
            else:
                overlap = f"overlaps {other} through extra time"
            side = "before" if gap > 0 else "after"
            hurry = f"leaves less than {self.session.rest:,} minutes {side} {other}"
            lines = [(overlap, overlapping), (hurry, hurried)]
            yield "\n".join(f"{why} for {names(students)}" for why, students in lines if students)

    def free_seats(self, exam, start, stay):
        """The seats at each site that the exam could have for this many minutes."""
        free = Counter()
        end, length = start + stay, self.session.lengths[exam]
        lent = {room for room, since, until in self.session.loans if since < end and start < until}
        for room, (seats, site) in self.session.rooms.items():
            if room in lent:
                continue
            uses = [u for u in self.uses[room] if u.start < end and start < u.end]
            if all(use.start == start and use.length == length for use in uses):
                free[site] += seats - sum(use.seats for use in uses)
        return free

    def room_reasons(self, exam, start):
        def most(at, stay):
            return max(self.free_seats(exam, at, stay).values(), default=0)

        def later_uses(stay):
            is_lent = any(start < since < start + stay for _, since, _ in self.session.loans)
            loans = ", or into a period for which one is lent" if is_lent else ""
            return f"later exams in the free rooms{loans}"

        students, length = self.session.students[exam], self.session.lengths[exam]
        size = len(students)
        needs = f"needs {size:,} seat{'s' * (size > 1)}"
        stays = [self.session.allowed(exam, student) for student in students]
        sites = {site for _, site in self.session.rooms.values()}
        for stay in set(stays):
            free, staying = self.free_seats(exam, start, stay), sum(s >= stay for s in stays)
            sites = {site for site in sites if free[site] >= staying}

        when_empty = most(0, 1)  # Long before any exam.
        if when_empty < size:
            yield f"{needs}, and the largest site has {when_empty:,}"
        elif most(start, 1) < size:
            yield f"{needs}, and the most that it can get at one site is {most(start, 1):,}"
        elif most(start, length) < size:
            yield f"it would run into {later_uses(length)}"
        elif not sites:
            yield f"its extra time would run into {later_uses(max(stays))}"
