#!/usr/bin/env python3
# Lists, picks and commits the tops of a well with 50,000 finds in the built server. Each is a top
# at a depth of its own, and sets both bounds once it's picked, so no commit can be larger.
# Other sessions, which have marked every find too, then merge it.
import time

from server import Session, run_side_by_side, running
from workloads import name

FINDS, FAULTS = 50_000, 100
A_FEW_SECONDS = 5


def expect_soon(session, request, expected):
    began = time.monotonic()
    session.expect(request, expected)
    seconds = time.monotonic() - began
    print(f"{request}: {seconds:.2f} s")
    assert seconds < A_FEW_SECONDS, request


def expect_tops(session, cursor, state):
    expect_soon(session, "LIST TOPS w", f"OK {cursor} {FINDS}")
    rows = [row for _ in range(FINDS // 10_000) for row in session.fetch(cursor, 10_000)]
    assert rows == [f"{n / 10:.2f} {name('s', n)} {name('x', n)} {state}" for n in range(FINDS)]


def displace_all(session):
    session.run_all([f"DISPLACE w {name('s', n)} {name('x', n)}" for n in range(FINDS)])


with running(["ann"], memory="1G"):
    session, loaders = Session("ann"), [Session("ann") for _ in range(25)]
    session.run_all(["WELL w 5000"])
    numbers = range(FINDS)
    species = [f"SPECIES {name('x', n)} {n / 100:.2f} {n / 100 + 1:.2f}" for n in numbers]
    samples = [f"SAMPLE w {name('s', n)} {n / 10} cuttings {name('x', n)}" for n in numbers]
    run_side_by_side(loaders, species)
    run_side_by_side(loaders, samples)
    session.run_all([f"FAULT w {50 * (n + 1)}" for n in range(FAULTS)])

    expect_tops(session, 1, "open")
    expect_soon(session, "PICKTOPS w 0 5000", f"OK {FINDS} 0")
    expect_tops(session, 2, "picked")
    expect_soon(session, "PICKTOPS w 0 5000", "OK 0 0")

    agreeing, disagreeing = loaders[1:3]
    agreeing.expect("PICKTOPS w 0 5000", f"OK {FINDS} 0")
    displace_all(disagreeing)
    session.expect("COMMIT w", "OK 1")

    other, find = loaders[0], f"{name('s', 1000)}:{name('x', 1000)}"
    other.expect("AGE w 100 COMMITTED", f"OK 10:{find} 11:{find} consistent")
    other.expect("LIST MARKS w", f"OK 1 {FAULTS + FINDS}")

    refusal = f"ERR conflict {name('s', 0)} {name('x', 0)} would be both picked and displaced"
    expect_soon(disagreeing, "MERGE w", refusal)
    expect_soon(agreeing, "MERGE w", "OK 1")
    expect_tops(agreeing, 1, "picked")

    # This takes back 50,000 marks, and adds as many.
    displace_all(other)
    agreeing.run_all(["UNFAULT w 50"])
    agreeing.expect("COMMIT w", "OK 2")
    expect_soon(other, "MERGE w", "OK 2")
    other.expect("LIST MARKS w", f"OK 2 {FAULTS - 1 + FINDS}")
    other.expect("LIST TOPS w", "OK 3 0")
    other.expect("COMMIT w", "OK 3")
