"""What the scripts here share: writing and reading CSV files, and running the built program."""
import csv
import os
import subprocess
import time


def write(path, rows):
    with open(path, "w", newline="") as file:
        csv.writer(file).writerows(rows)


def read(path):
    # Of the program's files, only a checking list may begin with a byte-order mark.
    encoding = "utf-8-sig" if path.endswith("checklist.csv") else "utf-8"
    with open(path, newline="", encoding=encoding) as file:
        return list(csv.reader(file))


def run(expected_code, *arguments):
    """Runs it on codebook.csv, first.csv and second.csv. Returns its message, if it had to stop."""
    started = time.time()
    command = [os.environ["PROGRAM"], "codebook.csv", "first.csv", "second.csv", *arguments]
    result = subprocess.run(command, capture_output=True, text=True)
    assert result.returncode == expected_code, result
    assert expected_code == 2 or result.stderr == "", result
    print(f"{' '.join(arguments)}: {time.time() - started:.1f} s")
    return result.stderr
