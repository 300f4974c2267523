#!/usr/bin/env python3
"""Runs the built program on a large survey in which the second clerk makes known slips.

Each slip has to be one incident, in bundle order, and ruling for the first clerk has to give
exactly what's on the papers. Then the codebook is made stricter, and --validate has to list just
the answers that it rules out. Pass a number of forms to try another size.
"""
import random
import sys

from program import read, run, write

FORMS = int(sys.argv[1]) if len(sys.argv) > 1 else 20_000
QUESTIONS = [f"q{n}" for n in range(60)]
HOUSEHOLD = ["name", "sex", "age", "sick"]
rng = random.Random(1)


class EarlyRow(list):
    """A row that's begun one column early."""


def write_entries(path, forms):
    rows = [["bundle", "form"] + QUESTIONS + HOUSEHOLD]
    for bundle, number, answers, household in forms:
        rows.append([bundle, number] + answers)
        for row in household:
            rows.append([""] * (2 + len(QUESTIONS) - isinstance(row, EarlyRow)) + row)
    write(path, rows)


def make_paper(serial):
    answers = [str(rng.randrange(2 if n % 3 else 9)) for n in range(len(QUESTIONS))]
    household = [
        [f"P{rng.randrange(300)}-{n}", rng.choice("FM"), str(rng.randrange(90)), rng.choice("01")]
        for n in range(rng.randrange(1, 9))
    ]
    return f"B{serial // 50}", str(100_000 + serial), answers, household


def mistype(paper):
    """Returns the second clerk's entry, and the incidents that it should cause."""
    bundle, number, answers, household = paper
    typed, household, incidents = list(answers), rng.sample(household, len(household)), []
    if rng.random() < 0.1:
        number = str(100_000 + rng.randrange(FORMS))
        if number != paper[1]:
            incidents.append(("form numbers differ", ["form"]))
    if rng.random() < 0.3:
        at = rng.randrange(10)
        typed[at] = "77"
        incidents.append(("answers differ", [QUESTIONS[at]]))
    if rng.random() < 0.2:
        missed = rng.randrange(20, 58)
        typed = typed[:missed] + typed[missed + 1:] + [""]
        start = next(at for at in range(missed, len(typed)) if typed[at] != answers[at])
        if start < len(typed) - 1:
            incidents.append(("shifted run", ["(all)"] + QUESTIONS[start:]))
        else:
            incidents.append(("answers differ", QUESTIONS[start:]))
    if rng.random() < 0.05:
        household.pop()
        incidents.append(("row typed once", ["(all)"] + HOUSEHOLD))
    elif rng.random() < 0.05:
        household[0] = EarlyRow(household[0])
        incidents.append(("shifted run", ["(all)"] + HOUSEHOLD))
    elif rng.random() < 0.05:
        name, sex, age, sick = household[0]
        household[0] = [name, "", sex, age, "stray"]
        incidents.append(("shifted run", ["(all)"] + HOUSEHOLD[1:3 if age == sick else 4]))
    return (bundle, number, typed, household), incidents


write(
    "codebook.csv",
    [["field", "section", "allowed"]]
    + [[name, "form", "0|1" if n % 3 else "0..8"] for n, name in enumerate(QUESTIONS)]
    + [[name, "household", "text"] for name in HOUSEHOLD],
)
papers = [make_paper(serial) for serial in range(FORMS)]
mistyped = [mistype(paper) for paper in papers]
write_entries("first.csv", papers)
write_entries("second.csv", sorted((entry for entry, _ in mistyped), key=lambda entry: entry[0]))

run(1, "--out", "round1")
header, *lines = read("round1/checklist.csv")
problem, field, ruling = (header.index(name) for name in ["problem", "field", "ruling"])
found = []
for line in lines:
    if line[problem]:
        serial = int(line[header.index("bundle")][1:]) * 50 + int(line[header.index("sheet")]) - 1
        found.append((serial, line[problem], []))
        line[ruling] = "keep" if line[problem] == "row typed once" else "first"
    found[-1][2].append(line[field])

planted = [(serial, *each) for serial, (_, incidents) in enumerate(mistyped) for each in incidents]
for got, expected in zip(found, planted):
    assert got == expected, (got, expected)
assert len(found) == len(planted)
strays = sum("stray" in row for (*_, household), _ in mistyped for row in household)
assert sum('"stray"' in line[header.index("note")] for line in lines) == strays

write("rulings.csv", [header] + lines)
run(0, "--out", "round2", "--rulings", "rulings.csv")
assert read("round2/forms.csv")[1:] == [[b, n, "complete"] + answers for b, n, answers, _ in papers]
assert read("round2/household.csv")[1:] == [[n] + row for _, n, _, rows in papers for row in rows]

stricter = {"q57": "0..7", "sex": "F"}
fields = read("codebook.csv")
write("codebook.csv", [[name, part, stricter.get(name, allowed)] for name, part, allowed in fields])
run(1, "--out", "round3", "--rulings", "rulings.csv", "--validate")
_, *lines = read("round3/checklist.csv")
at_fault = [line for line in lines if line[header.index("note")].endswith("doesn't allow")]
assert [(line[header.index("form")], line[field]) for line in at_fault] == [
    (number, name)
    for _, number, answers, rows in papers
    for name in ["q57"] * (answers[57] == "8") + ["sex" for row in rows if row[1] == "M"]
]

# In a run that was ruled on as a whole, the clerks may differ.
for line in at_fault:
    line[ruling] = "keep" if line[header.index("first")] == line[header.index("second")] else "first"
write("faults.csv", [header] + lines)
run(0, "--out", "round4", "--rulings", "rulings.csv", "--rulings", "faults.csv", "--validate")
for name in ["forms.csv", "household.csv"]:
    assert read(f"round4/{name}") == read(f"round2/{name}")
