#!/usr/bin/env python3
"""Runs the built program on forty long returns that have a reply for every label, change and blank."""
import csv
import os
import random
import string
import subprocess
import sys

sys.dont_write_bytecode = True
from fods_writer import write

SCHOOLS = [f"school{number}" for number in range(40)]
ITEM_COUNT = int(sys.argv[1]) if len(sys.argv) > 1 else 150
FIELDS = ["On hand", "To order", "Damaged", "Borrowed", "Expired", "Donated"]
rng = random.Random(1)


def read(path):
    with open(path, encoding="utf-8-sig", newline="") as file:
        return list(csv.reader(file))


def collect(out, *options):
    files = [f"{school}.fods" for school in SCHOOLS]
    command = [os.environ["PROGRAM"], "blank.fods", *files, "--out", out, *options]
    return subprocess.run(command, check=True, capture_output=True, text=True).stdout.splitlines()


def main():
    items = ["".join(rng.choices(string.ascii_lowercase, k=9)) for _ in range(ITEM_COUNT)]
    headings = ["Item", "Unit", *FIELDS]
    write("blank.fods", "Count", [headings, *([item, "box"] for item in items)])
    counts = {}
    for school in SCHOOLS:
        rows = [headings]
        for item in items:
            counts[school, item] = [rng.choice([None, rng.randrange(10_000, 20_000)]) for _ in FIELDS]
            rows.append([f"{item} (ours)", "case", *counts[school, item]])
        write(f"{school}.fods", "Ours", [*rows, ["Easels", None, 3]])

    collect("first")
    form = read("first/replies.csv")
    for number, row in enumerate(form[1:], 2):
        _, _, item, field, _, _, found, _ = row
        row[7] = "no" if not item else "yes" if field not in FIELDS else "" if found else str(number)
    with open("typed.csv", "w", encoding="utf-8", newline="") as file:
        csv.writer(file).writerows(form)

    summary = collect("second", "--replies", "typed.csv")
    replied = [row for row in form[1:] if row[7]]
    total = ITEM_COUNT * len(FIELDS)
    assert summary[1:-1] == [f"{school}: {total} of {total} collected, 0 questions" for school in SCHOOLS]
    assert summary[-1] == f"Replies: {len(replied)} used, 0 out of date"
    assert read("second/replies.csv")[1:] == replied

    for school, _, item, field, value, _, status, file, sheet, cell in read("second/combined.csv")[1:]:
        count = counts[school, item][FIELDS.index(field)]
        if count is None:
            assert (status, file, sheet, cell) == ("replied", "typed.csv", "", f"H{value}")
            assert form[int(value) - 1][:4] == [school, "Count", item, field]
        else:
            assert (value, status, file, sheet) == (str(count), "collected", f"{school}.fods", "Ours")


main()
