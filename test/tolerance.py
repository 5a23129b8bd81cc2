#!/usr/bin/env python3
"""Compares plans and verdicts under --tolerate with a model of README.md, and with both risks."""
import hashlib
import itertools
import math
import random
import sys
from fractions import Fraction

sys.dont_write_bytecode = True
from deliveries import check, deliver, row, run, write, write_manifest


def options(*percents):
    names = ["--damage", "--risk", "--tolerate", "--supplier-risk"]
    return [word for name, percent in zip(names, percents) for word in (name, f"{percent}%")]


def pass_chances(files, damaged, size):
    """Gives the number of samples that pass with each allowance from 0 up."""
    return itertools.accumulate(
        math.comb(damaged, failed) * math.comb(files - damaged, size - failed)
        for failed in range(size + 1)
    )


def model_plan(files, damage, risk, tolerate, supplier_risk):
    """Tries every allowance of every size, with no limit."""
    bad, good = math.ceil(Fraction(files * damage, 100)), files * tolerate // 100
    for size in range(files + 1):
        samples = math.comb(files, size)
        chances = zip(pass_chances(files, bad, size), pass_chances(files, good, size))
        for allowance, (bad_passes, good_passes) in enumerate(chances):
            if 100 * bad_passes <= risk * samples:
                if 100 * (samples - good_passes) <= supplier_risk * samples:
                    return size, allowance


rng = random.Random(2027)
too_close = 0
for _ in range(300):
    files, damage = rng.randint(1, 200), rng.randint(1, 100)
    tolerate = max(damage - rng.choice([1, 5, 20, 50]), 0)
    risk, supplier_risk = (rng.choice([0, 1, 5, 10, 50, 99]) for _ in range(2))
    terms = damage, risk, tolerate, supplier_risk
    write_manifest(row("b", page) for page in range(files))

    size, allowance = model_plan(files, *terms)
    result = run("plan", "manifest.csv", *options(*terms))
    if allowance > 50:
        too_close += 1
        assert (result.returncode, result.stdout) == (2, ""), (files, terms)
        assert "too close" in result.stderr
    else:
        assert result.stdout.startswith(f"b: sample {size} of {files} file"), (files, terms)
        assert f", allow {allowance} to fail\n" in result.stdout, (files, terms)
assert 0 < too_close < 150

# Half of the batches have exactly the tolerated damage, and half exactly the intolerable damage.
BATCHES, FILES, SEEDS, GOOD, BAD = 10, 200, 200, 6, 20
TERMS = 10, 10, 3, 10
deliver(BATCHES, reels=1, pages=FILES)
batches = [[f"b{batch}/reel0/{page}.tif" for page in range(FILES)] for batch in range(BATCHES)]
counts = [GOOD, BAD] * (BATCHES // 2)
damaged = {path for paths, count in zip(batches, counts) for path in paths[:count]}
for path in damaged:
    write(path, b"A SCANNED PAGE")

size, allowance = model_plan(FILES, *TERMS)
accepted = {GOOD: 0, BAD: 0}
for seed in map(str, range(SEEDS)):
    selection, lines, failed_in_accepted = ["batch,path"], [], 0
    for number, paths in enumerate(batches):
        drawn = sorted(paths, key=lambda path: hashlib.sha256(f"{seed}\n{path}".encode()).digest())
        selection += [f"b{number},{path}" for path in drawn[:size]]
        for reads in range(1, size + 1):
            failed = [path for path in drawn[:reads] if path in damaged]
            if len(failed) > allowance or reads - len(failed) == size - allowance:
                break

        word = "ACCEPTED" if len(damaged.intersection(drawn[:size])) <= allowance else "REJECTED"
        tally = f"{len(failed)} of {reads} failed, and the sample of {size} allows {allowance}"
        lines += [f"{word} b{number} ({FILES} files): {tally}", *(f"  {path}" for path in failed)]
        if word == "ACCEPTED":
            accepted[counts[number]] += 1
            failed_in_accepted += len(failed)

    arguments = *options(*TERMS), "--seed", seed
    assert run("select", "manifest.csv", *arguments).stdout.splitlines() == selection
    printed = check(*arguments, "--follow-up", "0").stdout.splitlines()
    assert [line.split(": CRC-32")[0] for line in printed[4:-6]] == lines
    assert printed[-4] == f"Failed files in accepted batches: {failed_in_accepted}"

trials = BATCHES // 2 * SEEDS
for count, times in accepted.items():
    chance = list(pass_chances(FILES, count, size))[allowance] / math.comb(FILES, size)
    print(f"with {count} damaged, accepted {times} of {trials}, and expected {chance * trials:.0f}")
    assert abs(times - chance * trials) <= 3 * math.sqrt(trials * chance * (1 - chance))
