#!/usr/bin/env python3
"""Moves or removes the delivery during a check, which must still save its list."""
import os
import socket
import subprocess
import tempfile

TOP = os.getcwd()
LIST = 'batch,path,size,crc32,problem\nx,a,0,00000001,"CRC-32 is 00000000, not 00000001"\n'


def check_during(change, manifest="m.csv", file="again.csv"):
    """Runs the shell line `change` before the report ends. Returns the exit code and the errors."""
    os.chdir(tempfile.mkdtemp(dir=TOP))
    os.makedirs("in/d")
    os.mkdir("lists")
    with open(manifest, "w") as rows:
        rows.write("batch,path,size,crc32\nx,a,0,00000001\n")

    # The long names make the report's last part too long for the socket, so the check waits there.
    for name in ["a", *(f"{number:0200}" for number in range(2000))]:
        open(f"in/d/{name}", "w").close()
    ours, theirs = socket.socketpair()
    theirs.setsockopt(socket.SOL_SOCKET, socket.SO_SNDBUF, 4096)
    terms = ["--damage", "1%", "--risk", "5%", "--seed", "1"]
    command = [os.environ["PROGRAM"], "check", manifest, "in/d", *terms, "--resend", file]
    with theirs:
        running = subprocess.Popen(command, stdout=theirs, stderr=subprocess.PIPE, text=True)
    with ours, ours.makefile() as report:
        assert any(line.startswith("UNLISTED") for line in report)
        subprocess.run(change, shell=True, check=True)
        assert "Batches: 0 accepted, 1 rejected\n" in report.read()
    _, errors = running.communicate(timeout=60)
    return running.returncode, errors


for change in ["mv in done", "rm -r in"]:
    result = check_during(change)
    assert result == (1, ""), (change, result)
    with open("again.csv") as saved:
        assert saved.read() == LIST
