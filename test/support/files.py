"""Reads and writes the CSV files that the program is given."""
import csv


def rows(folder, name):
    with open(f"{folder}/{name}.csv", newline="") as file:
        return [tuple(row) for row in csv.reader(file)][1:]


def write_loans(lent):
    with open("lent.csv", "w", newline="") as file:
        csv.writer(file).writerows([("room", "date", "start"), *lent])
