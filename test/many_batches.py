#!/usr/bin/env python3
"""Checks that each of thousands of batches gets its own verdict, and that none is left out."""
import os
import sys

sys.dont_write_bytecode = True
from deliveries import check, row, run, write, write_manifest

# Every file is sampled. The first batch is large, and only the last is damaged.
TERMS = ["--damage", "0%", "--risk", "0%", "--seed", "1"]
COUNT = 3000
rows = [("large", f"large{page}") for page in range(COUNT)]
rows += [(f"b{batch}", f"{batch}") for batch in range(COUNT)]

os.mkdir("delivery")
write_manifest(row(batch, path, b"x") for batch, path in rows)
for _, path in rows:
    write(path, b"x")
write(f"{COUNT - 1}", b"y")

selection = run("select", "manifest.csv", *TERMS).stdout.splitlines()[1:]
assert sorted(selection) == sorted(f"{batch},{path}" for batch, path in rows)

result = check(*TERMS)
assert result.returncode == 1, result.stderr
assert result.stdout.splitlines()[3:] == [
    "ACCEPTED large (3,000 files): the sample of 3,000 passed",
    *(f"ACCEPTED b{batch} (1 file): the sample of 1 passed" for batch in range(COUNT - 1)),
    "REJECTED b2999 (1 file): the sample of 1 failed at read 1",
    "  2999: CRC-32 is fbdb2615, not 8cdc1683",
    "",
    "Batches: 3,000 accepted, 1 rejected",
    "Unlisted names: 0",
    "Files read: 6,000 for samples, 0 for follow-up",
    "After a repair, check a rejected batch with its full manifest and a new seed.",
]
