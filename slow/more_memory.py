#!/usr/bin/env python3
"""Runs test/memory.py's checks under higher limits and with small events, which take too long for the gate.

Start it in an empty folder, with the built program's path in PROGRAM and a free port in PORT.
"""
import sys
from pathlib import Path

sys.path.insert(0, str(Path(__file__).resolve().parent.parent / "test"))
from memory import CHAT, SMALL_CHURN, check_closing, check_full_store, check_restarting

for limit in ["128M", "192M"]:
    check_full_store(limit)
check_restarting("128M", CHAT, too_low="64M")

# Closing these frees the least memory for the most work.
check_closing("64M", SMALL_CHURN)
