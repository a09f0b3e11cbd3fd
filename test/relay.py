"""Starts the built server and talks to it, for the scripts in this folder.

The test runner starts each script in an empty folder, and sets PROGRAM and PORT.
"""
import contextlib
import os
import resource
import secrets
import socket
import subprocess

PORT = int(os.environ["PORT"])
TOKEN = secrets.token_hex(16)


def command_line(flags, port=PORT):
    return [os.environ["PROGRAM"], "--listen", f"127.0.0.1:{port}", *flags]


def environment(memory=None, token=TOKEN):
    settings = {**os.environ, "OFFICE_TOKEN": token, "STET_MEMORY": memory}
    return {name: value for name, value in settings.items() if value is not None}


@contextlib.contextmanager
def serving(*flags, memory=None, max_files=None):
    """Runs the server for as long as the block does, and then kills it."""
    def limit_files():
        if max_files:
            resource.setrlimit(resource.RLIMIT_NOFILE, (max_files, max_files))

    server = subprocess.Popen(
        command_line(flags), env=environment(memory), stdout=subprocess.PIPE, text=True,
        preexec_fn=limit_files,
    )
    try:
        assert server.stdout.readline().startswith("listening on")
        yield server
    finally:
        server.kill()
        server.wait()


def failed_start(*flags, port=PORT, **settings):
    """Runs a server that should refuse to start, and returns how it ended."""
    return subprocess.run(
        command_line(flags, port), env=environment(**settings), capture_output=True, text=True,
        timeout=60,
    )


class Client:
    def __init__(self, tls=None, receive_buffer=None):
        self.socket = socket.socket()
        self.socket.settimeout(60)
        if receive_buffer:
            self.socket.setsockopt(socket.SOL_SOCKET, socket.SO_RCVBUF, receive_buffer)
        self.socket.connect(("127.0.0.1", PORT))
        if tls:
            self.socket = tls.wrap_socket(self.socket, server_hostname="localhost")
        self.lines = self.socket.makefile(encoding="utf-8")
        self.events = []

    def read(self):
        line = self.lines.readline()
        assert line, "the server closed the connection"
        if line.startswith("EVENT "):
            self.events.append(line.rstrip("\n"))
        return line.rstrip("\n")

    def ask(self, request):
        self.socket.sendall(f"{request}\n".encode())
        while (line := self.read()).startswith("EVENT "):
            pass
        return line

    def transcript(self, size):
        while len(self.events) < size:
            self.read()
        return self.events

    def join(self, key):
        self.key = key
        assert self.ask(f"JOIN {key}").startswith("OK ")
        return self


def sign_in_office():
    office = Client()
    assert office.ask(f"OFFICE {TOKEN}") == "OK"
    return office


def introduce(name):
    _, _, for_inventor, _, for_company = sign_in_office().ask(f"OPEN {name}").split()
    keys = [Client().ask(f"ACCEPT {each}").split()[1] for each in (for_inventor, for_company)]
    return [Client().join(key) for key in keys]


def engage(name, side):
    referee = Client()
    secret = sign_in_office().ask(f"APPOINT {name} {side}").split()[1]
    assert referee.ask(f"REFEREE {secret}") == f"OK {name} {side}"
    return referee


def long_name(name):
    return str(name).rjust(32, "x")


def slowest_offer(number, wanted, mark, wanted_mark):
    """An offer of the largest size, in which each condition is met only by its last alternative."""
    absent = [long_name(f"absent-{n}") + wanted_mark for n in range(3)]
    present = [long_name(name) + wanted_mark for name in [0] * 15 + [wanted]]
    conditions = ["|".join([*absent, name]) for name in present]
    return f"OFFER {long_name(number)}{mark} FOR {' '.join(conditions)} = {'V' * 2000}"
