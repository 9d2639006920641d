#!/usr/bin/env python3
# Counts the most ballots that are allowed, at the most decimal places, with the built program,
# $PROGRAM. The printed figures of every round have to add up, whatever the order of the file.
import os
import random
import re
import subprocess

BALLOTS, LINES, CANDIDATES, SEATS = 1_000_000_000, 200_000, 30, 9

rng = random.Random(1)
numbers = range(1, CANDIDATES + 1)
popularity = [1 / number for number in numbers]
lines = []
for _ in range(LINES):
    ranks = rng.choices(numbers, popularity, k=rng.randint(1, 15))
    lines.append(" ".join(map(str, [BALLOTS // LINES, *ranks, 0])))


def count(lines, method, rounding, places="9", more=(), candidates=CANDIDATES):
    names = [f'"Candidate{number}"' for number in range(1, candidates + 1)]
    text = "\n".join([f"{candidates} {SEATS}", *lines, "0", *names, '"Largest"'])
    options = ["--method", method, "--places", places, "--rounding", rounding, "--seed", "1"]
    command = [os.environ["PROGRAM"], *options, *more, "-"]
    return subprocess.run(command, input=text, stdout=subprocess.PIPE, text=True, check=True).stdout


def last_figure(row):
    return int(re.findall(r"-?\d+\.\d{9}", row)[-1].replace(".", ""))


def check_sums(sheet):
    blocks = sheet.split("\n\n")
    tables = [block.splitlines()[1:] for block in blocks if block.startswith("  Candidate ")]
    valid = int(re.search(r"Valid ballots +(\d+)", sheet)[1])
    assert len(tables) > SEATS
    for *rows, total in tables:
        assert sum(map(last_figure, rows)) == last_figure(total) == valid * 10**9
    assert blocks[-1].count(" in round ") == SEATS
    return valid


def winners(sheet):
    return {int(number) for number in re.findall(r"Candidate(\d+) +in round", sheet)}


shuffled = rng.sample(lines, len(lines))
for method in ["gregory", "meek"]:
    for rounding in ["down", "up", "nearest"]:
        sheet = count(lines, method, rounding)
        assert check_sums(sheet) == BALLOTS
        assert count(shuffled, method, rounding) == sheet

for method in ["Gregory", "Meek"]:
    sheet = count(lines, method.lower(), "up", places="8")
    assert sheet.endswith(f"A {method} count of {BALLOTS} valid ballots needs --places 9 or more.\n")

# The favorite resigns, and the two least popular candidates are among the sitting members.
for method in ["gregory", "meek"]:
    sheet = count(lines, method, "up", more=["--withdraw", "1", "--sitting", "30,2,3,29"])
    only_for_favorite = sum(set(line.split()[1:-1]) == {"1"} for line in lines)
    assert check_sums(sheet) == BALLOTS - only_for_favorite * (BALLOTS // LINES)
    assert winners(sheet) == {2, 3, 4, 5, 6, 7, 8, 29, 30}

# A thousand more candidates stand, whom nobody ranks. They take one round, and change no winner.
for method in ["gregory", "meek"]:
    sheet = count(lines, method, "up", more=["--drop-zeros"], candidates=CANDIDATES + 1000)
    without_them = count(lines, method, "up")
    assert check_sums(sheet) == BALLOTS
    assert sheet.count("\nRound ") == without_them.count("\nRound ") + 1
    assert winners(sheet) == winners(without_them)
