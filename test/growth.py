#!/usr/bin/env python3
"""Gives the program inputs on which time or output that grew with their square would show."""
import os
import sys

sys.dont_write_bytecode = True
from deliveries import check, write, write_manifest

TERMS = ["--damage", "0%", "--risk", "0%", "--seed", "1"]


def check_rejected(paths, *options):
    """Lists the paths as one batch, with a checksum that no empty file has."""
    write_manifest(("b", path, 0, 1) for path in paths)

    # Each of these takes a few seconds at most.
    result = check(*TERMS, *options, timeout=30)
    assert result.returncode == 1, result.stderr
    assert len(result.stdout) < 10 * os.path.getsize("manifest.csv")
    return result.stdout


# A path almost as long as a row may be, below each thing that can stand in a folder's place.
os.makedirs("delivery/folder")
write("file", b"")
os.symlink(".", "delivery/link")
for top in ["absent", "folder", "file", "link"]:
    assert "1 file failed on name or size" in check_rejected([top + "/link" * 200_000])

# Every folder has failures, and all of them are followed up.
FOLDERS = 50_000
paths = [f"reels/{folder}/{page}.tif" for folder in range(FOLDERS) for page in range(2)]
for folder in range(FOLDERS):
    os.makedirs(f"delivery/reels/{folder}")
for path in paths:
    write(path, b"")
assert check_rejected(paths, "--folders", str(FOLDERS)).count("No clear cluster") == FOLDERS

# Higher folders are judged: one at the end of a very long path, and then very many.
deep = "absent" + "/link" * 200_000
assert "0 of 0 failed elsewhere" in check_rejected([f"{deep}/a/1", f"{deep}/b/1", "file"])
absent = [f"absent/{folder}/{side}/1" for folder in range(FOLDERS) for side in "ab"]
assert "100,000 of 100,000 failed\n" in check_rejected(paths + absent)
