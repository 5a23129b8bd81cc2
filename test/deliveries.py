"""Helpers for the scripts that run the built program, which $PROGRAM names."""
import contextlib
import itertools
import os
import re
import resource
import signal
import socket
import subprocess
import time
import zlib

ADVICE = "too many files are open: try a lower --jobs, or a higher limit (ulimit -n)\n"


def run(*arguments, timeout=60, **settings):
    command = [os.environ["PROGRAM"], *arguments]
    return subprocess.run(command, capture_output=True, text=True, timeout=timeout, **settings)


def check(*options, **settings):
    return run("check", "manifest.csv", "delivery", *options, **settings)


def check_with_limit(kind, limit, *options):
    """`kind` is a limit of the module `resource`. A write past it fails, and sends no signal."""
    def set_limit():
        signal.signal(signal.SIGXFSZ, signal.SIG_IGN)
        resource.setrlimit(kind, (limit, limit))

    return check(*options, preexec_fn=set_limit)


@contextlib.contextmanager
def paused_check(manifest, delivery, *options):
    """Starts a check that waits in its report's last part. Gives the process and the rest to read.

    It adds unlisted names to the delivery, which make that part too long for a socket. A pipe
    wouldn't do, since the runtime enlarges one. Leaving the block closes the socket.
    """
    for number in range(2000):
        open(f"{delivery}/{number:0200}", "w").close()
    ours, theirs = socket.socketpair()
    theirs.setsockopt(socket.SOL_SOCKET, socket.SO_SNDBUF, 4096)
    command = [os.environ["PROGRAM"], "check", manifest, delivery, *options]
    with theirs:
        running = subprocess.Popen(command, stdout=theirs, stderr=subprocess.PIPE, text=True)
    with ours, ours.makefile() as report:
        assert any(line.startswith("UNLISTED") for line in report)
        yield running, report


def snapshot():
    """Returns what would show a change to the delivery's folder, or to anything below it."""
    paths = [os.path.join(top, name) for top, folders, files in os.walk("delivery")
             for name in folders + files]
    stats = {path: os.lstat(path) for path in ["delivery", *paths]}
    return {path: (stat.st_size, stat.st_ctime_ns) for path, stat in stats.items()}


def write(path, contents):
    with open(f"delivery/{path}", "wb") as file:
        file.write(contents)


def row(batch, path, contents=b""):
    """Returns a manifest's row for a file with these contents."""
    return batch, path, len(contents), zlib.crc32(contents)


def write_manifest(rows, name="manifest.csv"):
    """Each row is a batch, a path, a size and a checksum. Nothing is quoted."""
    with open(name, "w", encoding="utf-8", newline="") as manifest:
        manifest.write("batch,path,size,crc32\n")
        manifest.writelines(f"{batch},{path},{size},{crc:08x}\n" for batch, path, size, crc in rows)


def deliver(batches, reels, pages, contents=b"a scanned page"):
    """Writes manifest.csv and a sound delivery, with paths such as b0/reel0/0.tif."""
    def write_files():
        for batch, reel in itertools.product(range(batches), range(reels)):
            os.makedirs(f"delivery/b{batch}/reel{reel}")
            for page in range(pages):
                path = f"b{batch}/reel{reel}/{page}.tif"
                write(path, contents)
                yield row(f"b{batch}", path, contents)

    write_manifest(write_files())


def listed_paths(manifest):
    with open(manifest) as rows:
        return [line.split(",")[1] for line in rows][1:]


def check_at_scale(batches):
    """Checks batches of 10,000 files, in which one file is lost and 5% of one batch is ruined."""
    deliver(batches, reels=20, pages=500, contents=b"")
    os.remove("delivery/b0/reel3/7.tif")
    with open("manifest.csv") as sound, open("changed.csv", "w") as changed:
        for line in sound:
            changed.write(line.replace(",00000000", ",00000001") if ",b1/reel5/" in line else line)
    os.rename("changed.csv", "manifest.csv")

    start = time.monotonic()
    result = check("--damage", "1%", "--risk", "5%", "--seed", "1", timeout=3600)
    print(f"checked {batches * 10_000:,} files in {time.monotonic() - start:.1f} s")
    assert result.returncode == 1, result.stderr
    assert result.stdout.count("(10,000 files): the sample of 294 passed") == batches - 2
    assert "b0/reel3/7.tif: missing" in result.stdout
    assert result.stdout.count("CLUSTER") == 1 and "CLUSTER in b1/reel5/" in result.stdout

    # The lost file comes first in the list, and then those that were read in the ruined reel.
    options = ["--damage", "1%", "--risk", "5%", "--seed", "1", "--resend", "again.csv"]
    saving = check(*options, timeout=3600)
    assert (saving.returncode, saving.stdout) == (1, result.stdout), saving.stderr
    ruined = sorted(re.findall(r"(\S+): CRC-32 is", result.stdout))
    assert listed_paths("again.csv") == ["b0/reel3/7.tif", *ruined]

    # The longest list is that of a delivery in which every file is missing.
    os.mkdir("empty")
    start = time.monotonic()
    saving = run("check", "manifest.csv", "empty", *options, timeout=3600)
    print(f"listed them all as missing in {time.monotonic() - start:.1f} s")
    assert saving.returncode == 1, saving.stderr
    in_order = sorted(
        listed_paths("manifest.csv"), key=lambda path: (int(path[1:path.index("/")]), path)
    )
    assert listed_paths("again.csv") == in_order
