#!/usr/bin/env python3
"""Moves or removes the delivery during a check, which must still save its list."""
import itertools
import os
import socket
import subprocess
import sys
import tempfile

sys.dont_write_bytecode = True
from deliveries import write_manifest

TOP = os.getcwd()
LIST = 'batch,path,size,crc32,problem\nx,a,0,00000001,"CRC-32 is 00000000, not 00000001"\n'


def check_during(change, manifest):
    """Runs the shell line `change` before the report ends. Returns the exit code and the errors."""
    os.chdir(tempfile.mkdtemp(dir=TOP))
    os.makedirs("in/d")
    write_manifest([("x", "a", 0, 1)], manifest)

    # The long names make the report's last part too long for the socket, so the check waits there.
    for name in ["a", *(f"{number:0200}" for number in range(2000))]:
        open(f"in/d/{name}", "w").close()
    ours, theirs = socket.socketpair()
    theirs.setsockopt(socket.SOL_SOCKET, socket.SO_SNDBUF, 4096)
    terms = ["--damage", "1%", "--risk", "5%", "--seed", "1"]
    command = [os.environ["PROGRAM"], "check", manifest, "in/d", *terms, "--resend", "again.csv"]
    with theirs:
        running = subprocess.Popen(command, stdout=theirs, stderr=subprocess.PIPE, text=True)
    with ours, ours.makefile() as report:
        assert any(line.startswith("UNLISTED") for line in report)
        subprocess.run(change, shell=True, check=True)
        assert "Batches: 0 accepted, 1 rejected\n" in report.read()
    _, errors = running.communicate(timeout=60)
    return running.returncode, errors


CHANGES = [
    "mv in done",
    "rm -r in",
    "rm -r in && echo > again.csv",  # This file mustn't be given the manifest's inode.
    "mv in done && ln -s in in",
    "mv in/d done && ln -s .. in/d",
]
for change, manifest in itertools.product(CHANGES, ["m.csv", "in/m.csv"]):
    result = check_during(change, manifest)
    assert result == (1, ""), (change, manifest, result)
    with open("again.csv") as saved:
        assert saved.read() == LIST

exit_code, errors = check_during("ln -s in/d/new.csv again.csv", "m.csv")
assert exit_code == 2 and '"again.csv" is in the delivery' in errors, errors
assert not os.path.exists("in/d/new.csv")
