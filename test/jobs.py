#!/usr/bin/env python3
"""Watches which files the program has open, to see that it keeps to --jobs 1."""
import os
import subprocess
import sys
import zlib

sys.dont_write_bytecode = True
from deliveries import write_manifest

BATCHES, SIZE = 8, 100_000_000

# The files are all holes, so they take a while to read but no room.
os.mkdir("delivery")
checksum = zlib.crc32(bytes(SIZE))
write_manifest((f"b{batch}", f"{batch}.tif", SIZE, checksum) for batch in range(BATCHES))
for batch in range(BATCHES):
    with open(f"delivery/{batch}.tif", "wb") as file:
        file.truncate(SIZE)


def open_scans(process):
    """Returns each descriptor that names a scan, with the scan's path."""
    found = set()
    for descriptor in os.listdir(f"/proc/{process.pid}/fd"):
        path = os.readlink(f"/proc/{process.pid}/fd/{descriptor}")
        if path.endswith(".tif"):
            found.add((descriptor, path))
    return found


arguments = "check manifest.csv delivery --damage 1% --risk 5% --seed 1 --jobs 1".split()
process = subprocess.Popen([os.environ["PROGRAM"], *arguments])
most_open = 0
while process.poll() is None:
    try:
        # Files that are seen in both looks were all open between them.
        most_open = max(most_open, len(open_scans(process) & open_scans(process)))
    except OSError:
        pass  # A file was closed, or the program ended, during a look.

assert process.returncode == 0
assert most_open == 1, most_open
