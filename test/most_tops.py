#!/usr/bin/env python3
# Lists, picks and commits the tops of a well with 50,000 finds in the built server. Each is a top
# at a depth of its own, and sets both bounds once it's picked, so no commit can be larger.
import time

from small_server import Session, name, running

FINDS, FAULTS = 50_000, 100
A_FEW_SECONDS = 5


# Writes that overlap share a sync of the disk.
def load(loaders, requests):
    for first in range(0, len(requests), len(loaders)):
        for loader, request in zip(loaders, requests[first:]):
            loader.write(request)
        assert all(loader.read() == "OK" for loader in loaders)


def expect_soon(session, request, expected):
    began = time.monotonic()
    session.expect(request, expected)
    seconds = time.monotonic() - began
    print(f"{request}: {seconds:.2f} s")
    assert seconds < A_FEW_SECONDS, request


def expect_tops(session, cursor, state):
    expect_soon(session, "LIST TOPS w", f"OK {cursor} {FINDS}")
    rows = [row for _ in range(FINDS // 10_000) for row in session.fetch(cursor, 10_000)]
    assert rows == [f"{n / 10:.2f} {name('s', n)} {name('x', n)} {state}" for n in range(FINDS)]


with running(["ann"], memory="1G"):
    session, loaders = Session("ann"), [Session("ann") for _ in range(25)]
    session.run_all(["WELL w 5000"])
    numbers = range(FINDS)
    load(loaders, [f"SPECIES {name('x', n)} {n / 100:.2f} {n / 100 + 1:.2f}" for n in numbers])
    load(loaders, [f"SAMPLE w {name('s', n)} {n / 10} cuttings {name('x', n)}" for n in numbers])
    session.run_all([f"FAULT w {50 * (n + 1)}" for n in range(FAULTS)])

    expect_tops(session, 1, "open")
    expect_soon(session, "PICKTOPS w 0 5000", f"OK {FINDS} 0")
    expect_tops(session, 2, "picked")
    expect_soon(session, "PICKTOPS w 0 5000", "OK 0 0")
    session.expect("COMMIT w", "OK 1")

    other, find = loaders[0], f"{name('s', 1000)}:{name('x', 1000)}"
    other.expect("AGE w 100 COMMITTED", f"OK 10:{find} 11:{find} consistent")
    other.expect("LIST MARKS w", f"OK 1 {FAULTS + FINDS}")
