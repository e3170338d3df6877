#!/usr/bin/env python3
"""Runs the built program on forty rearranged copies of a long list, and checks every row it writes."""
import csv
import os
import random
import string
import subprocess
import sys

sys.dont_write_bytecode = True
from fods_writer import write

SCHOOLS = 40
ITEM_COUNT = int(sys.argv[1]) if len(sys.argv) > 1 else 300
FIELDS = ["On hand", "To order", "Damaged", "Borrowed", "Expired", "Donated"]
rng = random.Random(1)


def word():
    return "".join(rng.choices(string.ascii_lowercase, k=7))


def address(row, column):
    letters = ""
    while column >= 0:
        letters = chr(ord("A") + column % 26) + letters
        column = column // 26 - 1
    return f"{letters}{row + 1}"


def write_return(school, items, expected):
    is_transposed = rng.random() < 0.3
    fields = rng.sample(FIELDS + ["Shelf"], len(FIELDS) + 1)
    rows = [[school], [], ["Item", *fields]]

    def place(row, column):
        return address(column, row) if is_transposed else address(row, column)

    for index, item in enumerate(rng.sample(items, len(items))):
        counts = [rng.choice([None, 0, rng.randrange(500)]) for _ in fields]
        for column, (field, count) in enumerate(zip(fields, counts), 1):
            if field in FIELDS:
                expected[school, item, field] = ("" if count is None else str(count), place(len(rows), column))
        rows.append([rng.choice([item, item.upper(), item + ":"]), *counts])
        if index % 25 == 24:
            first, last = len(rows) - 25, len(rows) - 1
            sums = [
                (sum(row[column] or 0 for row in rows[first:]), f"SUM([.{place(first, column)}:.{place(last, column)}])")
                for column in range(1, len(fields) + 1)
            ]
            rows.append([f"All {item}", *sums])
            rows.append([f"Extra {word()}", 1])

    if is_transposed:
        rows = [[row[column] if column < len(row) else None for row in rows] for column in range(len(fields) + 1)]
    write(f"{school}.fods", "Ours", rows)


def main():
    items = [f"{word()} {rng.choice(['paper', 'pens', 'tape', 'folders'])}" for _ in range(ITEM_COUNT)]
    write("blank.fods", "Count", [["Item", *FIELDS], *([item] for item in items)])
    schools, expected = [f"school{number}" for number in range(SCHOOLS)], {}
    for school in schools:
        write_return(school, items, expected)

    totals = [["table", "item", "field", "total", "schools"]]
    for item in items:
        for field in FIELDS:
            values = [int(value) for school in schools if (value := expected[school, item, field][0])]
            totals.append(["Count", item, field, str(sum(values)), str(len(values))])

    files = [f"{school}.fods" for school in schools]
    subprocess.run([os.environ["PROGRAM"], "blank.fods", *files, "--out", "out"], check=True, stdout=subprocess.DEVNULL)

    with open("out/combined.csv", encoding="utf-8-sig", newline="") as file:
        for row in csv.DictReader(file):
            value, cell = expected.pop((row["school"], row["item"], row["field"]))
            found = (row["value"], row["unconfirmed value"], row["status"], row["file"], row["sheet"], row["cell"])
            assert found == (value, "", "collected" if value else "blank", f"{row['school']}.fods", "Ours", cell), row
    assert not expected, f"{len(expected)} answers are missing"
    assert len(os.listdir("out/questions")) == SCHOOLS
    with open("out/totals.csv", encoding="utf-8-sig", newline="") as file:
        assert list(csv.reader(file)) == totals


main()
