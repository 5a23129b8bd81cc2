#!/usr/bin/env python3
"""Runs every command on a terminal, with names that would take control of it."""
import os
import pty
import subprocess
import sys
import tty

sys.dont_write_bytecode = True
from deliveries import row, write, write_manifest

# This sets the clipboard, clears the screen, starts a line and reverses the text.
NAME = "a\x1b]52;c;eA==\x07\x9b2J\f\v\u202ez"
SHOWN = "a\ufffd]52;c;eA==\ufffd\ufffd2J\ufffd\ufffd\ufffdz"


def on_terminal(command):
    screen, device = pty.openpty()
    tty.setraw(device)
    arguments = [os.environ["PROGRAM"], *command.split(), "--damage", "1%", "--risk", "5%"]
    subprocess.run(arguments, stdout=device, stderr=device, timeout=60)
    os.close(device)
    printed = b""
    try:
        while chunk := os.read(screen, 4096):
            printed += chunk
    except OSError:
        pass  # That's how a terminal says that there's no more.
    return printed.decode()


os.mkdir("delivery")
write(NAME + "\r\nunlisted", b"")
quoted = row(f'"{NAME}"', f'"{NAME}"')
write_manifest([quoted], "once.csv")
write_manifest([quoted, quoted], "twice.csv")

assert on_terminal("select once.csv --seed 1") == f"batch,path\n{SHOWN},{SHOWN}\n"
for manifest in ["once.csv", "twice.csv"]:
    for command in ["plan {}", "select {} --seed 1", "check {} delivery --seed 1"]:
        printed = on_terminal(command.format(manifest))
        assert "]52;c;" in printed and printed.replace("\n", "").isprintable(), repr(printed)
