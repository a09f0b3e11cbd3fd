#!/usr/bin/env python3
"""Fills the built server's memory, which a scene can't, and then takes things out of it."""
import contextlib
import itertools
import os
import tempfile

from relay import engage, introduce, long_name, sign_in_office, slowest_offer, start_server

CHAT = [f"SAY {'m' * 2000}"]
CHURN = [slowest_offer(0, 1, "", "!"), f"WITHDRAW {long_name(0)}"]


@contextlib.contextmanager
def serving(limit, folder):
    os.environ["STET_MEMORY"] = limit
    server = start_server("--data", folder)
    try:
        yield
    finally:
        server.kill()
        server.wait()


def new_folder():
    return tempfile.mkdtemp(dir=".")


def fill_memory(post):
    """Has one caller after another make all their posts. Returns the introductions' names."""
    names = []
    for number in itertools.count():
        names.append(long_name(f"filler-{number}"))
        for caller in introduce(names[-1]):
            for request in post * 2000:
                if (reply := caller.ask(request)) != "OK":
                    assert reply == "ERR down"
                    return names


def close_all(names):
    office = sign_in_office()
    for name in names:
        assert office.ask(f"CLOSE {name} ANYWAY") == "OK"
    assert office.ask("OPEN next").startswith("OK ")


def check_closing(limit, post):
    with serving(limit, new_folder()):
        close_all(fill_memory(post))


def fill_vault(name):
    """Gives each caller 64 hidden facts of the largest size. The company's are vouched for."""
    inventor, company = introduce(name)
    referee = engage(name, "company")
    for number in range(64):
        assert referee.ask(f"VOUCH {long_name(number)} = {'V' * 2000}") == "OK"
        assert inventor.ask(slowest_offer(number, number + 1, "", "!")) == "OK"
        assert company.ask(slowest_offer(number, number + 1, "!", "!")) == "OK"
    return inventor, referee


def check_retracting(limit):
    with serving(limit, new_folder()):
        inventor, referee = fill_vault("largest")
        fill_memory(CHAT)
        assert referee.ask(f"RETRACT {long_name(0)}") == "OK"
        assert inventor.transcript(131)[-1] == f"EVENT 131 WITHDREW company {long_name(0)}!"


for limit in ["64M", "128M"]:
    check_closing(limit, CHAT)
    check_closing(limit, CHURN)
    check_retracting(limit)
