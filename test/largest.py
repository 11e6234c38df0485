#!/usr/bin/env python3
# Fills a specialist's quota of finds in the built server, runs each query on it, and then checks
# that it all survives a kill. The test runner sets PROGRAM and PORT.
import os
import socket
import subprocess
import threading
import time

PORT = int(os.environ["PORT"])
TOKEN = "0123456789abcdef"
WELLS, SAMPLES, FINDS = 20, 100, 500  # per specialist, per well and per sample
A_FEW_SECONDS = 5


def name(prefix, number):
    return f"{prefix}{number}".ljust(64, "_")


def start_server():
    server = subprocess.Popen(
        [os.environ["PROGRAM"], "--listen", f"127.0.0.1:{PORT}"],
        env={**os.environ, "TOKENS": f"ann:{TOKEN}"},
        stdout=subprocess.PIPE,
    )
    assert server.stdout.readline().startswith(b"listening on ")
    return server


class Session:
    def __init__(self):
        self.file = socket.create_connection(("127.0.0.1", PORT), timeout=120).makefile("rw")
        self.expect(f"AUTH {TOKEN}", "OK ann")

    def write(self, request):
        print(request, file=self.file, flush=True)

    def send(self, request):
        self.write(request)
        return self.file.readline().rstrip("\n")

    def expect(self, request, expected="OK"):
        reply = self.send(request)
        assert reply == expected, (request[:200], reply)

    def rows(self, request):
        began = time.monotonic()
        reply = self.send(request).split()
        assert reply[0] == "OK", (request, reply)
        rows, left = [], None
        while left != "0":
            _, count, left = self.send(f"FETCH {reply[1]} 10000").split()
            rows += [self.file.readline().rstrip("\n") for _ in range(int(count))]
        assert len(rows) == int(reply[2])
        print(f"{request[:20]}: {len(rows)} rows in {time.monotonic() - began:.2f} s")
        return rows


# Each find in a well has a range of its own, which is older than those in the samples above. The
# first three wells are upside down.
def load(session):
    loaders = [Session() for _ in range(25)]  # Writes that overlap share a sync of the disk.
    for first in range(0, SAMPLES * FINDS, len(loaders)):
        for number, loader in enumerate(loaders, first):
            sample, offset = divmod(number, FINDS)
            youngest = sample * 10 + offset / 1000
            loader.write(f"SPECIES {name('x', number)} {youngest:.3f} {youngest + 5:.3f}")
        assert all(loader.file.readline() == "OK\n" for loader in loaders)

    for well in range(WELLS):
        session.expect(f"WELL {name('w', well)} 20000")
        for sample in range(SAMPLES):
            depth = 100 * (SAMPLES - sample if well < 3 else sample + 1)
            finds = " ".join(name("x", sample * FINDS + i) for i in range(FINDS))
            session.expect(f"SAMPLE {name('w', well)} {name('s', sample)} {depth} core {finds}")


def check_quotas(session):
    find = f"extra 1 core {name('x', 0)}"
    session.expect(f"SAMPLE {name('w', 0)} {find}", "ERR full a well can have 50000 finds")
    session.expect("WELL extra 1")
    session.expect(f"SAMPLE extra {find}", "ERR full a specialist can have 1000000 finds")
    session.expect("CONTRADICTIONS", "ERR full a session's cursors can hold 250000 rows")


def check_queries(session):
    upside_down, upright = name("w", 0), name("w", 3)
    assert len(session.rows("LIST SPECIES")) == SAMPLES * FINDS
    assert len(session.rows(f"LIST SAMPLES {upright}")) == SAMPLES
    assert len(session.rows(f"CONTRADICTIONS {upside_down}")) == 2 * (SAMPLES - 1) * FINDS - 1
    assert len(session.rows(f"PROFILE {upright}")) == 2 * SAMPLES + 2

    for sample in range(SAMPLES):
        session.expect(f"FAULT {upside_down} {100 * (sample + 1)}")
    for well in [upside_down, upright]:
        session.expect(f"COMMIT {well}", "OK 1")


# Another session has to be answered while a search of every well runs.
def check_search(session):
    other, found, answers = Session(), [], 0
    search = threading.Thread(
        target=lambda: found.extend(session.rows(f"MATCH {name('w', 3)} 5000 5000"))
    )
    search.start()
    while search.is_alive():
        other.expect("CLOSE 1", "ERR missing no cursor 1")
        answers += 1
        time.sleep(0.01)

    assert answers > 5, answers
    upright = [row.split()[2:4] for row in found if row.startswith(f"match {name('w', 19)} ")]
    assert upright == [["4900.01", "5099.99"]], upright
    assert sum(row.startswith("contradictory ") for row in found) == 2


# A search of commits looks at every find, to see whether one contradicts its well's commit.
def check_search_of_commits(session):
    for well in set(range(WELLS)) - {0, 3}:
        for sample in range(SAMPLES):
            session.expect(f"FAULT {name('w', well)} {100 * (sample + 1)}")
        session.expect(f"COMMIT {name('w', well)}", "OK 1")

    began = time.monotonic()
    found = session.rows(f"MATCH {name('w', 3)} 5000 5000 COMMITTED")
    assert time.monotonic() - began < A_FEW_SECONDS
    matches = {("match", name("w", well)) for well in range(WELLS) if well != 3}
    assert {tuple(row.split()[:2]) for row in found} == matches | {("uncommitted", "extra")}


server = start_server()
try:
    session = Session()
    load(session)
    check_quotas(session)
    check_queries(session)
    check_search(session)
    check_search_of_commits(session)
    profile = session.rows(f"PROFILE {name('w', 0)}")

    server.kill()
    server.wait()
    server = start_server()
    session = Session()
    for view in ["", "COMMITTED"]:
        assert session.rows(f"PROFILE {name('w', 0)} {view}") == profile

    server.terminate()
    assert server.wait(30) == 0
finally:
    server.kill()
