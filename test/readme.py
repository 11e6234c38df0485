#!/usr/bin/env python3
# Types README.md's examples into client.py, and checks that the built server replies as they show.
import pathlib
import re
import subprocess
import sys
import textwrap

from server import PORT, running

PROJECT = pathlib.Path(__file__).resolve().parent.parent

# An indented request after its connection's prompt, and the indented lines of its reply.
EXCHANGE = re.compile(r"^    (2?>) (.*\n)((?:    (?!2?> ).*\n)+)", re.MULTILINE)


def connect():
    command = [sys.executable, PROJECT / "client.py", "127.0.0.1", str(PORT)]
    return subprocess.Popen(command, stdin=subprocess.PIPE, stdout=subprocess.PIPE, text=True)


with running(["ann"]):
    clients = {">": connect(), "2>": connect()}
    exchanges = EXCHANGE.findall((PROJECT / "README.md").read_text(encoding="utf-8"))
    assert {prompt for prompt, _, _ in exchanges} == set(clients)
    for prompt, request, reply in exchanges:
        print(request, end="", file=clients[prompt].stdin, flush=True)
        for expected in textwrap.dedent(reply).splitlines(keepends=True):
            line = clients[prompt].stdout.readline()
            assert line == expected, (request, line)

    for client in clients.values():
        assert client.communicate(timeout=30)[0] == "" and client.returncode == 0
