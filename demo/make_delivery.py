"""Writes a small delivery to try spotcheck on: DIR/manifest.csv and DIR/delivery.

Of its three batches, one is sound, one has a damaged reel, and one has lost a page.
"""
import random
import sys
import zlib
from pathlib import Path

top = Path(sys.argv[1])
top.mkdir(parents=True)
scanner = random.Random(1)
with open(top / "manifest.csv", "w") as manifest:
    print("batch,path,size,crc32", file=manifest)
    for batch in ["courier", "gazette", "herald"]:
        for reel in range(1, 21):
            folder = f"{batch}/reel{reel:02}"
            (top / "delivery" / folder).mkdir(parents=True)
            for page in range(1, 101):
                path = f"{folder}/{page:03}.tif"
                scan = scanner.randbytes(1000)
                print(f"{batch},{path},{len(scan)},{zlib.crc32(scan):08x}", file=manifest)
                if folder == "gazette/reel07" and page > 70:
                    scan = bytes(len(scan))
                if path != "herald/reel12/040.tif":
                    (top / "delivery" / path).write_bytes(scan)
