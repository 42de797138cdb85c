"""Reads and writes the CSV files that the program is given."""
import csv
import os

HEADINGS = {
    "periods": ("date", "start", "end"),
    "rooms": ("room", "seats", "site"),
    "exams": ("exam", "minutes"),
    "enrollments": ("student", "exam"),
    "extra_time": ("student", "percent"),
    "pins": ("exam", "date", "start"),
    "lent": ("room", "date", "start"),
}


def rows(folder, name):
    with open(f"{folder}/{name}.csv", newline="") as file:
        return [tuple(row) for row in csv.reader(file)][1:]


def write_files(folder, **files):
    """Writes each file's rows under its headings, as `write_files(".", lent=loans)` does."""
    os.makedirs(folder, exist_ok=True)
    for name, body in files.items():
        with open(f"{folder}/{name}.csv", "w", newline="") as file:
            csv.writer(file).writerows([HEADINGS[name], *body])


def edit_file(folder, name, change):
    """`change` takes the file's rows, and returns the new ones."""
    write_files(folder, **{name: change(rows(folder, name))})
