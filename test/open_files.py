#!/usr/bin/env python3
"""Lowers the limit on open files. A check must give its usual report, or stop with part of it."""
import glob
import os
import re
import resource
import sys
import zlib

sys.dont_write_bytecode = True
from deliveries import ADVICE, check_with_limit, deliver, write, write_manifest

EVERY_FILE = ["--damage", "0%", "--risk", "0%"]


def check_uncached(limit, options):
    # A read that isn't in the cache has to wait, and a core needs open files of its own for that.
    for path in glob.glob("delivery/*.tif"):
        with open(path, "rb") as file:
            os.posix_fadvise(file.fileno(), 0, 0, os.POSIX_FADV_DONTNEED)

    return check_with_limit(resource.RLIMIT_NOFILE, limit, "--seed", "2027", *options)


def try_each_limit(exit_code, *options):
    usual = check_uncached(resource.getrlimit(resource.RLIMIT_NOFILE)[0], options)
    assert (usual.returncode, usual.stderr) == (exit_code, ""), usual

    # It may stop before it has printed anything, or after the heading or a whole batch.
    ends = re.finditer(r"^(?=ACCEPTED|REJECTED)", usual.stdout, re.MULTILINE)
    starts = ["", *(usual.stdout[:end.start()] for end in ends)]
    exit_codes = set()
    for limit in range(32, 0, -1):
        result = check_uncached(limit, options)
        exit_codes.add(result.returncode)
        if result.returncode == 2:
            assert result.stdout in starts, (limit, result)
            assert result.stderr.endswith(f"spotcheck: {ADVICE}"), (limit, result)
        else:
            assert (result.returncode, result.stdout) == (exit_code, usual.stdout), (limit, result)
    assert exit_codes == {2, exit_code}


# With many folders, it runs out while it confirms names and sizes.
deliver(batches=3, reels=20, pages=20)
for page in range(20):
    write(f"b1/reel7/{page}.tif", b"a damaged page")
os.remove("delivery/b2/reel12/4.tif")
write("b0/reel3/Thumbs.db", b"")
for jobs in "1", "4":
    try_each_limit(1, "--damage", "1%", "--risk", "5%", "--jobs", jobs)

# With large files in one folder, it runs out while it reads. Only their starts take room.
START, SIZE = b"x" * 500_000, 20_000_000
checksum = zlib.crc32(START.ljust(SIZE, b"\0"))
os.makedirs("flat/delivery")
os.chdir("flat")
write_manifest((f"b{number // 3}", f"{number}.tif", SIZE, checksum) for number in range(8 * 3))
for number in range(8 * 3):
    with open(f"delivery/{number}.tif", "wb") as file:
        file.write(START)
        file.truncate(SIZE)
        os.fsync(file)
for jobs in "2", "4":
    try_each_limit(0, *EVERY_FILE, "--jobs", jobs)

# One batch in one folder has work for one core, so it needs no open files for the others.
write_manifest([("b", "0.tif", SIZE, checksum)])
for limit in range(1, 16):
    one, four = (check_uncached(limit, [*EVERY_FILE, "--jobs", jobs]) for jobs in "14")
    assert (four.returncode, four.stdout) == (one.returncode, one.stdout), (limit, four)
