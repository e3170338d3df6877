#!/usr/bin/env python3
"""Runs the built program on numbers of every size, and checks its totals with Python's decimals."""
import csv
import decimal
import os
import random
import subprocess
import sys

sys.dont_write_bytecode = True
from fods_writer import write

SCHOOLS = [f"school{number}" for number in range(40)]
DIGIT_COUNT = int(sys.argv[1]) if len(sys.argv) > 1 else 1_000_000
ITEMS = [f"Item {number}" for number in range(50)]
rng = random.Random(1)
decimal.setcontext(decimal.Context(prec=decimal.MAX_PREC, Emax=decimal.MAX_EMAX))


def number():
    scale = rng.choice([0, 0, 2, rng.randrange(-300, 300)])
    return rng.choice([rng.randrange(500), round(rng.uniform(-9, 99), 2), rng.uniform(-1, 1) * 10.0**scale])


def main():
    write("blank.fods", "Count", [["Item", "On hand"], *([item] for item in ITEMS)])
    counts = {school: [number() for _ in ITEMS] for school in SCHOOLS}
    counts[SCHOOLS[0]][0] = "9" * DIGIT_COUNT
    for school in SCHOOLS:
        write(f"{school}.fods", "Count", [["Item", "On hand"], *zip(ITEMS, counts[school])])

    command = [os.environ["PROGRAM"], "blank.fods", *(f"{school}.fods" for school in SCHOOLS), "--out", "out", "--totals"]
    printed = subprocess.run(command, check=True, capture_output=True, text=True).stdout.splitlines()
    sums = [f"{sum(decimal.Decimal(str(count)) for count in column).normalize():f}" for column in zip(*counts.values())]
    assert printed[1 + len(SCHOOLS):] == [f"Count, {item}, On hand: {total} from 40 schools" for item, total in zip(ITEMS, sums)]

    csv.field_size_limit(sys.maxsize)
    with open("out/totals.csv", encoding="utf-8-sig", newline="") as file:
        assert [row["total"] for row in csv.DictReader(file)] == sums


main()
