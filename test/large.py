#!/usr/bin/env python3
"""Checks a delivery of 100,000 files. slow/millions.py does the same with 5 million."""
import sys

sys.dont_write_bytecode = True
from deliveries import check_at_scale

check_at_scale(batches=10)
