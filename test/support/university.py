"""Makes up a university's exam session."""
import random
from collections import Counter
from itertools import product

from .clock import minute
from .files import edit_file, write_files

HALLS = [420, 260, 180, 120, 300, 200, 90, 60, 240, 150, 80, 40]
DATES = [f"2027-05-{day}" for day in [10, 11, 12, 13, 14, 17, 18, 19, 20, 21]]
TIMES = [("09:00", "12:00"), ("13:00", "16:00"), ("16:30", "18:30")]


def write_session(folder, students, subjects, days=10, hall_scale=1.0):
    """Each subject has 20 exams. A student takes four from their year's ten, and one elective."""
    rng = random.Random(1)
    exams = [f"S{subject:02}-{course:02}" for subject in range(subjects) for course in range(20)]
    years = [exams[at:at + 10] for at in range(0, len(exams), 10)]
    popularity = [1 / (8 + at) for at in range(len(years))]
    enrollments, grants = [], []
    for number in range(students):
        student = f"u{number:06}"
        core, *options = rng.choices(years, popularity)[0]
        taken = {core, *rng.sample(options, 3), rng.choice(exams)}
        enrollments += [(student, exam) for exam in sorted(taken)]
        if rng.random() < 0.06:
            grants.append((student, rng.choice([25, 25, 25, 50, 100])))

    lengths = [(exam, rng.choice([90, 120, 120, 180])) for exam in exams]
    write_in_halls(folder, lengths, enrollments, grants, days, hall_scale)


def add_exam(folder, exam, minutes, student):
    edit_file(folder, "exams", lambda old: [*old, (exam, minutes)])
    edit_file(folder, "enrollments", lambda old: [*old, (student, exam)])


def write_packed_session(folder, share):
    """Cuts the exams out of a timetable that fills this share of every hall, so they all fit."""
    rng = random.Random(1)
    exams = []
    for _, (start, end) in product(DATES, TIMES):
        fitting = [length for length in [90, 120, 180] if length <= minute(end) - minute(start)]
        seats = Counter()
        for at, size in enumerate(HALLS):
            seats[at // 4, rng.choice(fitting)] += int(size * share)
        for (_, length), left in seats.items():
            while left:
                size = min(left, rng.randint(10, 300))
                exams.append((f"E{len(exams)}", length, size))
                left -= size

    rng.shuffle(exams)
    enrollments = [(f"{exam}.{at}", exam) for exam, _, size in exams for at in range(size)]
    write_in_halls(folder, [exam[:2] for exam in exams], enrollments)


def write_in_halls(folder, lengths, enrollments, grants=(), days=10, hall_scale=1.0):
    """Writes a session of these exams, with the university's halls and periods."""
    write_files(
        folder,
        periods=[(date, *time) for date in DATES[:days] for time in TIMES],
        rooms=[
            (f"Hall{at}", int(seats * hall_scale), f"Site{at // 4}")
            for at, seats in enumerate(HALLS)
        ],
        exams=lengths,
        enrollments=enrollments,
        extra_time=grants,
    )
