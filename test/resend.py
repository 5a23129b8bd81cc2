#!/usr/bin/env python3
"""Saves the list of files to send again on a real disk, with real links, limits and signals."""
import itertools
import os
import resource
import signal
import sys

sys.dont_write_bytecode = True
from deliveries import ADVICE, check, check_with_limit, deliver, paused_check, snapshot

TERMS = ["--damage", "0%", "--risk", "0%", "--seed", "1"]
HEADER = "batch,path,size,crc32,problem\n"
LIST = HEADER + "b1,b1/reel0/1.tif,14,38741097,missing\n"
OLDER = "an older list\n" * 20


def read(path):
    with open(path, newline="") as file:
        return file.read()


def put_older_list():
    with open("lists/again.csv", "w") as file:
        file.write(OLDER)


def expect_list(contents):
    """Expects this list and no hidden file beside it, or with None no file at all."""
    found = {name: read(f"lists/{name}") for name in os.listdir("lists")}
    assert found == ({} if contents is None else {"again.csv": contents}), found


deliver(batches=3, reels=4, pages=2)
os.remove("delivery/b1/reel0/1.tif")
os.mkdir("lists")
os.symlink("lists/again.csv", "to_list")
os.symlink("delivery/b1/reel0/1.tif", "to_lost_page")
os.symlink("delivery/b0", "to_batch")
os.mkfifo("pipe")
before = snapshot()
usual = check(*TERMS)
assert usual.returncode == 1, usual

for file in ["lists/again.csv", os.path.abspath("lists/again.csv"), "delivery/../to_list"]:
    put_older_list()
    os.chmod("lists/again.csv", 0o640)
    result = check(*TERMS, "--resend", file)
    assert (result.returncode, result.stdout, result.stderr) == (1, usual.stdout, ""), result
    expect_list(LIST)
    assert os.stat("lists/again.csv").st_mode & 0o777 == 0o640

in_delivery = ["delivery/new.csv", "delivery/b0/reel0/0.tif", "to_lost_page", "to_batch/../new.csv"]
for file in [*in_delivery, "no/such/folder.csv", "lists", "pipe", "/dev/stdout"]:
    result = check(*TERMS, "--resend", file)
    assert (result.returncode, result.stdout) == (2, "") and f'"{file}"' in result.stderr, result
    assert ("is in the delivery" in result.stderr) == (file in in_delivery), result
assert snapshot() == before

os.symlink("manifest.csv", "to_manifest")
os.link("manifest.csv", "second_name")
rows = read("manifest.csv")
for file in ["manifest.csv", os.path.abspath("manifest.csv"), "to_manifest", "second_name"]:
    result = check(*TERMS, "--resend", file)
    assert (result.returncode, result.stdout) == (2, ""), result
    assert f'"{file}" is the manifest' in result.stderr and read(file) == rows, result

# There's no room for the whole list.
put_older_list()
result = check_with_limit(resource.RLIMIT_FSIZE, len(HEADER), *TERMS, "--resend", "to_list")
assert (result.returncode, result.stdout) == (2, usual.stdout), result
assert '"to_list"' in result.stderr, result
expect_list(OLDER)

# A limit on open files that leaves no room for the list never lets the totals be printed.
for file, jobs, older in itertools.product(["lists/again.csv", "to_list"], "14", [OLDER, None]):
    exit_codes = set()
    for limit in range(32, 0, -1):
        put_older_list()
        if older is None:
            os.remove("lists/again.csv")
        options = *TERMS, "--resend", file, "--jobs", jobs
        result = check_with_limit(resource.RLIMIT_NOFILE, limit, *options)
        exit_codes.add(result.returncode)
        if result.returncode == 2:
            assert usual.stdout.startswith(result.stdout), (limit, result)
            assert "Batches:" not in result.stdout, (limit, result)
            assert result.stderr.endswith(ADVICE), (limit, result)
            expect_list(older)
        else:
            assert (result.returncode, result.stdout) == (1, usual.stdout), (limit, result)
            expect_list(LIST)
    assert exit_codes == {1, 2}

# A check that's killed, or whose reader leaves, before its report ends saves nothing.
for is_killed in True, False:
    put_older_list()
    options = *TERMS, "--resend", "lists/again.csv"
    with paused_check("manifest.csv", "delivery", *options) as (running, _):
        if is_killed:
            running.kill()
    assert running.wait(timeout=60) == (-signal.SIGKILL if is_killed else 2)
    expect_list(OLDER)
