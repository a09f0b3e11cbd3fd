#!/usr/bin/env python3
"""Runs the built server with the largest requests, many callers at once, a kill and TLS."""
import contextlib
import ssl
import subprocess
from concurrent.futures import ThreadPoolExecutor

from relay import (
    TOKEN, Client, engage, introduce, long_name, serving, sign_in_office, slowest_offer,
)


def fill_an_introduction(name, mark="", wanted_mark=""):
    """Builds one long chain of conditions, whose last link reveals all of it.

    `mark` ends each fact's name, and `wanted_mark` each name in a condition.
    """
    inventor, company = introduce(name)
    if mark:
        for referee in (engage(name, "inventor"), engage(name, "company")):
            for number in range(64):
                assert referee.ask(f"VOUCH {long_name(number)} = {'V' * 2000}") == "OK"
            assert referee.ask("VOUCH more = x") == "ERR too_many_facts"

    def offer(caller, number, wanted):
        assert caller.ask(slowest_offer(number, wanted, mark, wanted_mark)) == "OK"

    for caller in (inventor, company):
        offer(caller, 0, 0)
    for number in range(1, 63):
        offer(inventor, number, number)
        offer(company, number, number + 1)
    offer(inventor, 63, 63)

    assert inventor.ask("WHY") == "OK 125"
    reasons = [inventor.read() for _ in range(125)]
    assert reasons[0].startswith(f"MISSING inventor {long_name(63)}{mark} NEEDS ")
    assert not any("VV" in reason for reason in reasons)

    # Only the last byte is wrong. The count of posts below shows that a refusal spends none.
    assert company.ask(f"OFFER {long_name(63)}! FREE = {'V' * 1999}v") == "ERR unvouched"
    offer(company, 63, 1)
    assert company.ask("OFFER more FREE = x") == "ERR too_many_facts"
    for _ in range(2000 - 64):
        assert company.ask(f"SAY {'m' * 2000}") == "OK"
    assert company.ask("SAY more") == "ERR too_many_posts"

    # The inventor read none of that as it came, and held nobody up.
    transcript = inventor.transcript(2 + 128 + 128 + 2000 - 64)
    assert transcript == company.events
    assert sum(" REVEALED " in event for event in transcript) == 128
    return inventor


def swap_names(number):
    inventor, company = introduce(f"case-{number}")
    assert inventor.ask(f"OFFER name FOR name = inventor {number}") == "OK"
    assert company.ask(f"OFFER name FOR name = company {number}") == "OK"
    for caller in (inventor, company):
        assert caller.transcript(6)[4:] == [
            f"EVENT 5 REVEALED company name = company {number}",
            f"EVENT 6 REVEALED inventor name = inventor {number}",
        ]


def check_load_and_restart():
    with serving():
        before = fill_an_introduction("largest")
        with ThreadPoolExecutor(50) as pool:
            list(pool.map(swap_names, range(200)))

    with serving() as server:
        after = Client().join(before.key)
        assert after.transcript(len(before.events)) == before.events
        office = sign_in_office()
        assert office.ask("CLOSE largest") == "ERR unread inventor company"
        assert after.ask(f"GOT {len(after.events)}") == "OK"
        assert office.ask("CLOSE largest") == "ERR unread company"
        assert office.ask("CLOSE largest ANYWAY") == "OK"
        assert after.read() == "BYE closed"

        server.terminate()
        assert server.wait(10) == 0


def check_largest_vouched():
    with serving():
        for name, wanted_mark in [("plain-demands", ""), ("vouched-demands", "!")]:
            fill_an_introduction(name, "!", wanted_mark)
            assert sign_in_office().ask(f"CLOSE {name} ANYWAY") == "OK"


def check_largest_retraction():
    """Both referees retract all of the largest vault at once, and then the server is killed."""
    with serving():
        callers = introduce("retracted")
        sides = ["inventor", "company"]
        referees = [engage("retracted", side) for side in sides]
        for number in range(64):
            for caller, referee in zip(callers, referees):
                assert referee.ask(f"VOUCH {long_name(number)} = {'V' * 2000}") == "OK"
                assert caller.ask(slowest_offer(number, number + 1, "!", "!")) == "OK"

        def retract_all(referee):
            for number in range(64):
                assert referee.ask(f"RETRACT {long_name(number)}") == "OK"
            assert not referee.events

        with ThreadPoolExecutor(2) as pool:
            list(pool.map(retract_all, referees))

    with serving():
        after = Client().join(callers[0].key)
        assert after.ask("WHY") == "OK 0"
        assert sorted(event.split(" ", 2)[2] for event in after.events[2 + 128:]) == sorted(
            f"WITHDREW {side} {long_name(number)}!" for side in sides for number in range(64)
        )


def check_greedy_caller():
    """One party connects as often as they can, on a server that has room for a few hundred."""
    with serving(max_files=512):
        greedy, _ = introduce("greedy")
        bystander, _ = introduce("bystander")
        invitation = sign_in_office().ask("OPEN unjoined").split()[2]
        held = []
        for greeting in (f"JOIN {greedy.key}", f"ACCEPT {invitation}"):
            held.append(Client())
            while (reply := held[-1].ask(greeting)).startswith("OK "):
                held.append(Client())
            assert reply == "ERR too_many_joins"

        Client().join(bystander.key)
        assert sign_in_office().ask("CLOSE greedy") == "OK"


def check_stuck_offer():
    """An offer waits behind unread chat, while its caller joins alone and changes their mind."""
    with serving():
        inventor, company = introduce("stuck")
        stuck = Client(receive_buffer=4096).join(inventor.key)
        for _ in range(200):
            assert company.ask(f"SAY {'m' * 2000}") == "OK"
        offer = "OFFER results FOR budget = 91%"
        stuck.socket.sendall(f"{offer}\n".encode())

        alone = Client().join(f"{inventor.key} ALONE")
        assert alone.ask(offer) == alone.ask("WITHDRAW results") == "OK"
        assert company.ask("OFFER budget FOR results = $1") == "OK"
        assert stuck.lines.read().endswith("\nBYE replaced\n")
        assert company.ask("WHY") == "OK 1" and len(company.events) == 205
        assert company.read() == "MISSING company budget NEEDS results"


def check_tls():
    make_certificate = (
        "openssl req -x509 -newkey rsa:2048 -nodes -keyout key.pem -out cert.pem"
        " -subj /CN=localhost -addext subjectAltName=DNS:localhost"
    )
    subprocess.run(make_certificate.split(), check=True, capture_output=True)
    with serving("--cert", "cert.pem", "--key", "key.pem"):
        tls = ssl.create_default_context(cafile="cert.pem")
        office, caller, watcher = Client(tls), Client(tls), Client(tls)
        assert office.ask(f"OFFICE {TOKEN}") == "OK"
        invitation = office.ask("OPEN secure").split()[2]
        key = caller.ask(f"ACCEPT {invitation}").split()[1]
        watcher.join(key)
        assert caller.join(key).ask("SAY hello") == "OK"
        assert watcher.transcript(2)[1] == "EVENT 2 SAID inventor hello"

        plain = Client().socket
        plain.sendall(f"OFFICE {TOKEN}\n".encode())
        with contextlib.suppress(ConnectionResetError):
            assert not plain.recv(100).startswith(b"OK")


check_load_and_restart()
check_largest_vouched()
check_largest_retraction()
check_greedy_caller()
check_stuck_offer()
check_tls()
