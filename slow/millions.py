#!/usr/bin/env python3
"""Checks a delivery of 5 million empty files, which it makes in the working folder.

Run it in an empty folder, with the built program's full path in PROGRAM.
"""
import sys
from pathlib import Path

sys.dont_write_bytecode = True
sys.path.append(str(Path(__file__).resolve().parent.parent / "test"))
from deliveries import check_at_scale

check_at_scale(batches=500)
