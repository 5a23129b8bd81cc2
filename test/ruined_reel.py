#!/usr/bin/env python3
"""Checks 10 reels of 250 issue folders: with one reel ruined, and with the same damage spread."""
import os
import random
import re
import sys

sys.dont_write_bytecode = True
from deliveries import check, row, write, write_manifest

PATHS = [
    f"g/reel{reel:02}/issue{issue:03}/{page}.tif"
    for reel in range(10) for issue in range(250) for page in range(4)
]


def list_as_damaged(damaged):
    """Writes the manifest, with the wrong checksum for these paths."""
    write_manifest(row("g", path, b"y" if path in damaged else b"x") for path in PATHS)


def higher_clusters(seed):
    result = check("--damage", "1%", "--risk", "5%", "--seed", str(seed))
    assert result.returncode == 1, result
    share = r"(\d+) of (\d+) failed"
    line = rf"^    CLUSTER below (\S+): {share} there, {share} elsewhere$"
    return re.findall(line, result.stdout, re.MULTILINE)


for path in PATHS:
    os.makedirs(f"delivery/{os.path.dirname(path)}", exist_ok=True)
    write(path, b"x")

list_as_damaged({path for path in PATHS if path.startswith("g/reel07/")})
for seed in range(40):
    [(folder, failed, reads, failed_elsewhere, reads_elsewhere)] = higher_clusters(seed)
    assert (folder, failed, failed_elsewhere) == ("g/reel07/", reads, "0")
    assert int(reads) + int(reads_elsewhere) == 294

list_as_damaged(set(random.Random(2027).sample(PATHS, 1000)))
false_alarms = sum(bool(higher_clusters(seed)) for seed in range(200))
print(f"{false_alarms} false alarms in 200 checks")
assert false_alarms <= 10
