#!/usr/bin/env python3
"""Puts pipes, links and odd names in a delivery on a real disk, which must stay as it was."""
import os
import sys

sys.dont_write_bytecode = True
from deliveries import check, deliver, snapshot

deliver(batches=4, reels=1, pages=2)
os.remove("delivery/b0/reel0/0.tif")
os.mkfifo("delivery/b0/reel0/0.tif")

# These links lead to sound files, but those are outside the delivery.
os.rename("delivery/b1/reel0/0.tif", "outside.tif")
os.symlink("../../../outside.tif", "delivery/b1/reel0/0.tif")
os.rename("delivery/b2/reel0", "outside")
os.symlink("../../outside", "delivery/b2/reel0")

open(b"delivery/b3/caf\xe9", "w").close()

before = snapshot()
result = check("--damage", "0%", "--risk", "0%", "--seed", "1")
print(result.stdout)
assert result.returncode == 1, result.stderr
for line in [
    "b0/reel0/0.tif: not a regular file",
    "b1/reel0/0.tif: not a regular file",
    "REJECTED b2 (2 files): 2 files failed on name or size",
    "UNSEARCHED b2/reel0/",
    "ACCEPTED b3 (2 files): the sample of 2 passed",
    "UNLISTED b3/caf\ufffd",
    "Batches: 1 accepted, 3 rejected",
]:
    assert line in result.stdout, line
assert snapshot() == before

# A seed that isn't UTF-8 couldn't be read back from the report, to repeat the draw.
result = check("--damage", "0%", "--risk", "0%", "--seed", b"caf\xe9")
assert (result.returncode, result.stdout) == (2, "")
assert result.stderr == "spotcheck: --seed: must be UTF-8 (see --help)\n"
