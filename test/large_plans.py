#!/usr/bin/env python3
"""Plans a million files on the terms that take the most work. Each takes a second or two."""
import sys

sys.dont_write_bytecode = True
from deliveries import row, run, write_manifest


def list_batches(sizes):
    write_manifest(
        row(f"b{batch}", f"{batch}/{page}")
        for batch, size in enumerate(sizes) for page in range(size)
    )


def plan(damage, risk, tolerate, supplier_risk):
    terms = "--damage", damage, "--risk", risk, "--tolerate", tolerate
    result = run("plan", "manifest.csv", *terms, "--supplier-risk", supplier_risk, timeout=20)
    return (result.stdout or result.stderr).splitlines()


# The answers were worked out apart from this program, with exact fractions.
TOO_CLOSE = ["spotcheck: the rates are too close: batch b0 would need an allowance over 50"]
list_batches([1_000_000])
assert plan("1%", "5%", "0.99%", "5%") == TOO_CLOSE
assert plan("0.01%", "5%", "0.009%", "5%") == TOO_CLOSE
assert plan("50%", "0%", "40%", "99.999999999%") == TOO_CLOSE
for terms, size, allowance in [
    (("1%", "0.000000001%", "0.29%", "50%"), 6_379, 18),
    (("0.005%", "0.000000001%", "0.0049%", "5%"), 1_000_000, 49),
    (("50%", "0%", "0.005%", "5%"), 500_032, 31),
]:
    assert plan(*terms)[0] == f"b0: sample {size:,} of 1,000,000 files, allow {allowance} to fail"

# No two of these batches have the same size, and nearly all of each is sampled.
list_batches(range(1, 1415))
assert plan("4%", "1%", "3.5%", "1%")[-2] == "b1413: sample 1,338 of 1,414 files, allow 49 to fail"
