#!/usr/bin/env python3
# Ann's cursors use up the built server's memory while Bob has uncommitted marks. His requests may be
# refused then, but he mustn't lose his session. The test runner sets PROGRAM and PORT.
import os
import socket
import subprocess
import time

PORT = int(os.environ["PORT"])
SAMPLES, FINDS = 100, 500  # per well and per sample


def name(prefix, number):
    return f"{prefix}{number:05}".ljust(64, "_")


class Session:
    def __init__(self, specialist):
        self.socket = socket.create_connection(("127.0.0.1", PORT), timeout=120)
        self.file = self.socket.makefile("rw")
        assert self.send(f"AUTH {specialist}-0123456789abcdef") == f"OK {specialist}"

    def send(self, request):
        print(request, file=self.file, flush=True)
        return self.file.readline().rstrip("\n")

    def run_all(self, requests):
        print("\n".join(requests), file=self.file, flush=True)
        assert all(self.file.readline() == "OK\n" for _ in requests)

    def close(self):
        self.file.close()
        self.socket.close()


# Each find has an older range than the one before, so the well's ages take a lot of memory.
def load_well(session):
    session.run_all(["WELL w 1000"])
    for sample in range(SAMPLES):
        numbers = range(sample * FINDS, (sample + 1) * FINDS)
        session.run_all([f"SPECIES {name('x', n)} {n / 100:.2f} 4600" for n in numbers])
        finds = " ".join(name("x", n) for n in numbers)
        session.run_all([f"SAMPLE w {name('s', sample)} {sample} core {finds}"])


# Opens cursors on new sessions until one is refused.
def use_up_memory():
    sessions = []
    while len(sessions) < 500:
        sessions.append(Session("ann"))
        reply = sessions[-1].send("LIST SPECIES")
        if not reply.startswith("OK "):
            assert reply.startswith("ERR down "), reply
            return sessions
    raise AssertionError("the memory never ran short")


server = subprocess.Popen(
    [os.environ["PROGRAM"], "--listen", f"127.0.0.1:{PORT}"],
    env={
        **os.environ,
        "TOKENS": "ann:ann-0123456789abcdef,bob:bob-0123456789abcdef",
        "STET_MEMORY": "200M",
    },
    stdout=subprocess.PIPE,
)
try:
    assert server.stdout.readline().startswith(b"listening on ")
    ann, bob = Session("ann"), Session("bob")
    for first in range(0, 20_000, 500):
        ann.run_all([f"SPECIES {name('x', n)} 1 2" for n in range(first, first + 500)])
    load_well(bob)
    bob.run_all(["FAULT w 50"])

    hoarders = use_up_memory()
    for request in ["AGE w 5", "PROFILE w", "CONTRADICTIONS", "MATCH w 5 5", "COMMIT w"]:
        reply = bob.send(request)
        assert reply.startswith("ERR down "), (request, reply)

    for session in hoarders:
        session.close()
    deadline = time.monotonic() + 30
    while (reply := bob.send("COMMIT w")).startswith("ERR down ") and time.monotonic() < deadline:
        time.sleep(0.1)
    assert reply == "OK 1", reply
    assert bob.send("LIST MARKS w COMMITTED") == "OK 1 1"
    assert bob.send("FETCH 1 1") == "OK 1 0" and bob.file.readline() == "fault 50.00\n"
finally:
    server.kill()
