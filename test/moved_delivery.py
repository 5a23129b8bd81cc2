#!/usr/bin/env python3
"""Moves or removes the delivery during a check, which must still save its list."""
import itertools
import os
import subprocess
import sys
import tempfile

sys.dont_write_bytecode = True
from deliveries import paused_check, write_manifest

TOP = os.getcwd()
LIST = 'batch,path,size,crc32,problem\nx,a,0,00000001,"CRC-32 is 00000000, not 00000001"\n'


def check_during(change, manifest):
    """Runs the shell line `change` before the report ends. Returns the exit code and the errors."""
    os.chdir(tempfile.mkdtemp(dir=TOP))
    os.makedirs("in/d")
    write_manifest([("x", "a", 0, 1)], manifest)
    open("in/d/a", "w").close()
    terms = ["--damage", "1%", "--risk", "5%", "--seed", "1"]
    with paused_check(manifest, "in/d", *terms, "--resend", "again.csv") as (running, report):
        subprocess.run(change, shell=True, check=True)
        assert "Batches: 0 accepted, 1 rejected\n" in report.read()
    _, errors = running.communicate(timeout=60)
    return running.returncode, errors


CHANGES = [
    "mv in done",
    "rm -r in",
    "rm -r in && echo > again.csv",  # This file mustn't be given the manifest's inode.
    "mv in done && ln -s in in",
    "mv in/d done && ln -s .. in/d",
]
for change, manifest in itertools.product(CHANGES, ["m.csv", "in/m.csv"]):
    result = check_during(change, manifest)
    assert result == (1, ""), (change, manifest, result)
    with open("again.csv") as saved:
        assert saved.read() == LIST

exit_code, errors = check_during("ln -s in/d/new.csv again.csv", "m.csv")
assert exit_code == 2 and '"again.csv" is in the delivery' in errors, errors
assert not os.path.exists("in/d/new.csv")
