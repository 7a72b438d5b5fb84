#!/usr/bin/env python3
"""Loses each output of the built program, $PROGRAM, for every mix of the options in its help.

A run that had something to write there has to exit with 3, or with 141 if it's a closed pipe. Any
other still exits with 0.
"""
import itertools
import json
import os
import pathlib
import re
import subprocess

PROGRAM = os.environ["PROGRAM"]

# The advance gives --to-send something to hold back.
books = json.loads((pathlib.Path(__file__).parent / "../examples/first-year.json").read_text())
books["invoices"].append({"id": "ahead", "award": "TUNDRA", "amount": 1, "fiscal_year": 2030})
pathlib.Path("books.json").write_text(json.dumps(books))

usage = subprocess.check_output([PROGRAM, "--help"], text=True)
options = [word.replace(" ID", "=TUNDRA") for word in re.findall(r"--[a-z-]+(?: ID)?", usage)]
assert options, "the help lists no options"

reader, closed_pipe = os.pipe()
os.close(reader)
sinks = [(closed_pipe, 141)]
if os.path.exists("/dev/full"):
    sinks.append((os.open("/dev/full", os.O_WRONLY), 3))

for count in range(len(options) + 1):
    for chosen in itertools.combinations(options, count):
        command = [PROGRAM, "books.json", *chosen]
        whole = subprocess.run(command, capture_output=True, check=True, timeout=60)
        for stream, (sink, code) in itertools.product(["stdout", "stderr"], sinks):
            streams = {"stdout": subprocess.DEVNULL, "stderr": subprocess.DEVNULL, stream: sink}
            found = subprocess.run(command, timeout=60, **streams).returncode
            # A shell reports an end by signal N as 128 + N.
            found = 128 - found if found < 0 else found
            expected = code if getattr(whole, stream) else 0
            assert found == expected, f"{chosen} lost its {stream}: expected {expected}, but got {found}"
