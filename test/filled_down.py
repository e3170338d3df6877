#!/usr/bin/env python3
"""Runs the built program on a short list, beside which a school has filled a cell far down the sheet."""
import csv
import os
import subprocess
import sys

sys.dont_write_bytecode = True
from fods_writer import write

ROWS = 65_536  # The whole of an older sheet.
FILLINGS = {
    "formula": lambda row: (0, f"[.B{row}]*2"),
    "one": lambda row: 1,
    "series": lambda row: row,
    "sparse": lambda row: 0 if row % 1000 else 7,
    "words": lambda row: "n/a",
}


def main():
    write("blank.fods", "Count", [["Item", "On hand"], ["Pens"], ["Glue"]])
    for name, filling in FILLINGS.items():
        top = [["Item", "On hand", "Ours"], ["Pens", 4], ["Glue", 9]]
        below = [filling(row) for row in range(4, ROWS + 1)]
        assert values(name, top + [[None, None, cell] for cell in below]) == ["4", "9"], name

        # Under the counts, each number is another part of Glue.
        glue = "9" if name == "words" else ""
        assert values(f"{name}-under", top + [[None, cell] for cell in below]) == ["4", glue], name


def values(name, rows):
    write(f"{name}.fods", "Count", rows)

    # It takes a second or two. Comparing each row with all the others takes minutes.
    command = [os.environ["PROGRAM"], "blank.fods", f"{name}.fods", "--out", name]
    subprocess.run(command, check=True, stdout=subprocess.DEVNULL, timeout=40)
    with open(f"{name}/combined.csv", encoding="utf-8-sig", newline="") as file:
        return [row["value"] for row in csv.DictReader(file)]


main()
