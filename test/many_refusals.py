#!/usr/bin/env python3
"""Runs the built program with --refused-as on a large survey that has refusals in every column."""
import os
import random

from program import read, run, write

FORMS = 20_000
QUESTIONS = [f"q{n}" for n in range(60)]
HOUSEHOLD = ["age", "years", "days", "visits"]
REFUSALS = ["999", "R", "refused"]
rng = random.Random(1)


def draw(fields):
    """None stands for a refusal."""
    return rng.choices([None, "0", "1", "7", "25", "99"], k=len(fields))


def typed(answers):
    return [answer or rng.choice(REFUSALS) for answer in answers]


def coded(answers):
    return [answer or "-99" for answer in answers]


write(
    "codebook.csv",
    [["field", "section", "allowed", "refused"]]
    + [[name, "form", "0..99", "999|R"] for name in QUESTIONS]
    + [[name, "household", "0..99", "999|R"] for name in HOUSEHOLD],
)
papers = [
    (f"B{serial // 50}", str(100_000 + serial), draw(QUESTIONS), [draw(HOUSEHOLD) for _ in range(5)])
    for serial in range(FORMS)
]
papers[-1][3][-1][-1] = "88"  # The very last answer is the only one of these.
for path in ["first.csv", "second.csv"]:
    lines = [["bundle", "form"] + QUESTIONS + HOUSEHOLD]
    for bundle, number, answers, rows in papers:
        lines.append([bundle, number] + typed(answers))
        lines += [[""] * (2 + len(QUESTIONS)) + typed(row) for row in rows]
    write(path, lines)

message = run(2, "--out", "out", "--refused-as", "88")
assert f"in form {papers[-1][1]}, visits is 88" in message, message
assert not os.path.exists("out")

run(0, "--out", "out", "--refused-as", "-99")
assert read("out/forms.csv")[1:] == [[b, n, "complete"] + coded(cells) for b, n, cells, _ in papers]
assert read("out/household.csv")[1:] == [[n] + coded(r) for _, n, _, rows in papers for r in rows]
