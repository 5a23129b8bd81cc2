#!/usr/bin/env python3
"""Compares the verdicts for many seeds with a model of README.md, and with the stated risk."""
import hashlib
import math
import sys

sys.dont_write_bytecode = True
from deliveries import check, deliver, run, write

BATCHES, FILES, SEEDS = 10, 200, 200
TERMS = ["--damage", "5%", "--risk", "10%"]

# Each batch has exactly the intolerable share of damage, all of it in a row.
deliver(BATCHES, reels=1, pages=FILES)
batches = [[f"b{batch}/reel0/{page}.tif" for page in range(FILES)] for batch in range(BATCHES)]
damaged = {path for paths in batches for path in paths[:10]}
for path in damaged:
    write(path, b"A SCANNED PAGE")

size = next(n for n in range(FILES) if 10 * math.comb(FILES - 10, n) <= math.comb(FILES, n))
accepted = 0
for seed in map(str, range(SEEDS)):
    selection, verdicts = ["batch,path"], []
    for number, paths in enumerate(batches):
        drawn = sorted(paths, key=lambda path: hashlib.sha256(f"{seed}\n{path}".encode()).digest())
        selection += [f"b{number},{path}" for path in drawn[:size]]
        failed = [read for read, path in enumerate(drawn[:size], 1) if path in damaged]
        title = f"b{number} ({FILES} files): the sample of {size}"
        if failed:
            verdicts.append(f"REJECTED {title} failed at read {failed[0]}")
        else:
            verdicts.append(f"ACCEPTED {title} passed")
            accepted += 1

    assert run("select", "manifest.csv", *TERMS, "--seed", seed).stdout.splitlines() == selection
    printed = check(*TERMS, "--seed", seed).stdout
    assert [line for line in printed.splitlines() if line[:8] in ("ACCEPTED", "REJECTED")] == verdicts
    assert check(*TERMS, "--seed", seed, "--jobs", "1").stdout == printed

chance = math.comb(FILES - 10, size) / math.comb(FILES, size)
trials = BATCHES * SEEDS
print(f"accepted {accepted} of {trials}, and expected {chance * trials:.0f}")
assert abs(accepted - chance * trials) <= 3 * math.sqrt(trials * chance * (1 - chance))
