#!/usr/bin/env python3
"""Runs the built program on a large survey whose household is in the middle of the paper.

On a third of the forms, the second clerk misses, jumps or types again up to three fields of one line.
Each has to be one incident, and ruling for the first clerk has to give exactly what's on the papers.
"""
import random

from program import read, run, write

FORMS = 20_000
BEFORE = [f"q{n}" for n in range(30)]
HOUSEHOLD = ["name", "sex", "age", "sick", "days"]
AFTER = [f"q{n}" for n in range(30, 60)]
HEADER = ["bundle", "form"] + BEFORE + HOUSEHOLD + AFTER
ALLOWED = {"name": "text", "sex": "F|M", "age": "15..110", "sick": "0|1", "days": "2..14"}
rng = random.Random(1)


def make_person(name):
    age, days = rng.randrange(15, 90), rng.randrange(2, 15)
    return [name, rng.choice("FM"), str(age), rng.choice("01"), str(days)]


def slip(cells, last_at):
    """The line after a slip at or before `last_at`, so that a moved answer stays in its section."""
    at, size = rng.randrange(5, last_at + 1), rng.randrange(1, 4)
    missed = cells[:at] + cells[at + size:]
    jumped = cells[:at] + [""] * size + cells[at:]
    repeated = cells[:at] + cells[at - size:]
    return rng.choice([missed, jumped, repeated])


first, second, forms, people, slid = [HEADER], [HEADER], [], [], []
for serial in range(FORMS):
    identity = [f"B{serial // 50}", str(100_000 + serial)]
    answers = [str(rng.randrange(9)) for _ in BEFORE + AFTER]
    rows = [make_person(f"P{serial}-{n}") for n in range(rng.randrange(1, 9))]
    forms.append(identity + ["complete"] + answers)
    people += [[identity[1]] + row for row in rows]

    lines = [identity + answers[:len(BEFORE)] + [""] * len(HOUSEHOLD) + answers[len(BEFORE):]]
    lines += [[""] * (2 + len(BEFORE)) + row for row in rows]
    first += lines
    if serial % 3 == 0:
        at = rng.choice([0, len(lines) - 1])
        lines[at] = slip(lines[at], len(HEADER) - 12 if at == 0 else HEADER.index("sex"))
        slid.append(identity[1])
    second += lines

write(
    "codebook.csv",
    [["field", "section", "allowed"]]
    + [[name, "household" if name in ALLOWED else "form", ALLOWED.get(name, "0..8")] for name in HEADER[2:]],
)
write("first.csv", first)
write("second.csv", second)

run(1, "--out", "round1")
header, *lines = read("round1/checklist.csv")
form, problem, check = (header.index(name) for name in ["form", "problem", "check"])
incidents = [line for line in lines if line[problem]]
assert [(line[form], line[problem]) for line in incidents] == [(n, "shifted run") for n in slid]

write("rulings.csv", [["check", "ruling"]] + [[line[check], "first"] for line in incidents])
run(0, "--out", "round2", "--rulings", "rulings.csv")
assert read("round2/forms.csv")[1:] == forms
assert read("round2/household.csv")[1:] == people
