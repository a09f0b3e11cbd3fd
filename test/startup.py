#!/usr/bin/env python3
"""Starts the built server with bad settings, beside another, and on an earlier release's data."""
import tarfile
from pathlib import Path

from relay import PORT, Client, failed_start, introduce, serving

# An earlier release was killed with this in its data folder. In the introduction c, the company's
# referee had vouched for a = 1 and b = 2, and retracted a. The inventor had confirmed all six
# events, and joined again with ALONE.
EARLIER_DATA = Path(__file__).resolve().parent / "earlier_data.tar.gz"
INVENTOR_KEY = "fc3c977f08ad3d6714a0876a2ffcf9c9"
COMPANY_KEY = "0de2955edf83842512322a72145194a4"
REFEREE_PASS = "8408a549fe836e9e2abb624f0413378a"
EARLIER_EVENTS = [
    "EVENT 1 JOINED inventor",
    "EVENT 2 JOINED company",
    "EVENT 3 OFFERED company a! FREE",
    "EVENT 4 REVEALED company a! = 1",
    "EVENT 5 RETRACTED company a!",
    "EVENT 6 OFFERED inventor r FOR b!",
]


def check_exit_codes():
    assert failed_start(token=None).returncode == 2
    assert failed_start("--cert", "chain.pem").returncode == 2
    with serving("--data", "first"):
        assert failed_start("--data", "first", port=PORT + 1).returncode == 3
        assert failed_start("--data", "second").returncode == 1


def check_private_files():
    with serving("--data", "private"):
        introduce("c")
        files = list(Path("private").rglob("*"))
        assert files and not any(path.stat().st_mode & 0o077 for path in [Path("private"), *files])


def check_earlier_data():
    with tarfile.open(EARLIER_DATA) as archive:
        archive.extractall("earlier")
    with serving("--data", "earlier"):
        inventor = Client().join(f"{INVENTOR_KEY} ALONE")
        assert inventor.transcript(6) == EARLIER_EVENTS

        referee = Client()
        assert referee.ask(f"REFEREE {REFEREE_PASS}") == "OK c company"
        assert referee.ask("VOUCH a = 1") == referee.ask("RETRACT a") == "OK"
        assert Client().join(COMPANY_KEY).ask("OFFER b! FOR r = 2") == "OK"
        assert inventor.transcript(9)[6:] == [
            "EVENT 7 OFFERED company b! FOR r",
            "EVENT 8 REVEALED company b! = 2",
            "EVENT 9 REVEALED inventor r = 3",
        ]


check_exit_codes()
check_private_files()
check_earlier_data()
