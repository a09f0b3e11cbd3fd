#!/usr/bin/env python3
"""Fills the built server's memory, which a scene can't, and then takes things out of it."""
import itertools
import re
import tempfile
from concurrent.futures import ThreadPoolExecutor

from relay import (
    Client, engage, failed_start, introduce, long_name, serving, sign_in_office, slowest_offer,
)

CHAT = [f"SAY {'m' * 2000}"]
CHURN = [slowest_offer(0, 1, "", "!"), f"WITHDRAW {long_name(0)}"]
SMALL_CHURN = ["OFFER a FOR b = c", "WITHDRAW a"]


def new_folder():
    return tempfile.mkdtemp(dir=".")


def fill_memory(post):
    """Has one caller after another make all their posts. Returns the introductions' names."""
    names = []
    for number in itertools.count():
        names.append(long_name(f"filler-{number}"))
        for caller in introduce(names[-1]):
            for request in post * 2000:
                if (reply := caller.ask(request)) != "OK":
                    assert reply == "ERR down"
                    return names


def close_all(names):
    office = sign_in_office()
    for name in names:
        assert office.ask(f"CLOSE {name} ANYWAY") == "OK"
    assert office.ask("OPEN next").startswith("OK ")


def check_closing(limit, post):
    with serving("--data", new_folder(), memory=limit):
        close_all(fill_memory(post))


def fill_vault(name, withdrawals=0):
    """Gives each caller 64 hidden facts of the largest size. The company's are vouched for."""
    inventor, company = introduce(name)
    for caller in (inventor, company):
        for request in SMALL_CHURN * withdrawals:
            assert caller.ask(request) == "OK"
    referee = engage(name, "company")
    for number in range(64):
        assert referee.ask(f"VOUCH {long_name(number)} = {'V' * 2000}") == "OK"
        assert inventor.ask(slowest_offer(number, number + 1, "", "!")) == "OK"
        assert company.ask(slowest_offer(number, number + 1, "!", "!")) == "OK"
    return inventor, referee


def check_retracting(limit):
    with serving("--data", new_folder(), memory=limit):
        inventor, referee = fill_vault("largest")
        fill_memory(CHAT)
        assert referee.ask(f"RETRACT {long_name(0)}") == "OK"
        assert inventor.transcript(131)[-1] == f"EVENT 131 WITHDREW company {long_name(0)}!"


def check_every_removal(limit):
    """Takes apart the longest transcript with the largest vault, while idlers use more memory."""
    with serving("--data", new_folder(), memory=limit):
        inventor, referee = fill_vault("largest", withdrawals=2000 - 64)
        names = fill_memory(CHAT)
        idlers = [sign_in_office() for _ in range(int(limit[:-1]) * 2)]

        alone = Client().join(f"{inventor.key} ALONE")
        with ThreadPoolExecutor(2) as pool:
            asked = [(alone, f"WITHDRAW {long_name(0)}"), (referee, f"RETRACT {long_name(0)}")]
            assert list(pool.map(lambda it: it[0].ask(it[1]), asked)) == ["OK", "OK"]
        assert idlers[0].ask("CLOSE largest") == "OK"
        close_all(names)


def advised_limit(too_low, folder):
    refusal = failed_start("--data", folder, memory=too_low)
    assert refusal.returncode == 2
    return re.search(r"^error: STET_MEMORY: .* at least (\d+M)$", refusal.stderr, re.MULTILINE)[1]


def check_restarting(limit, post, too_low=None):
    """A full store restarts under its own limit, or under the one that a refusal advises."""
    folder = new_folder()
    with serving("--data", folder, memory=limit):
        names = fill_memory(post)
    with serving("--data", folder, memory=advised_limit(too_low, folder) if too_low else limit):
        close_all(names)


def check_full_store(limit):
    check_closing(limit, CHAT)
    check_closing(limit, CHURN)
    check_retracting(limit)
    check_every_removal(limit)


if __name__ == "__main__":
    for too_low in ["16M", "63M"]:
        assert advised_limit(too_low, new_folder()) == "64M"
    check_restarting("64M", CHURN)
    check_restarting("88M", CHAT, too_low="68M")
    check_full_store("64M")
