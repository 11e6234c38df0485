#!/usr/bin/env python3
# Drops connections to the built server that have sent it minutes of work, on a million finds.
import time

from server import TOO_MANY_ROWS, Session, running, wait_for
from workloads import reach_row_limit

SEARCHES = [f"MATCH w0 {depth} {depth}" for depth in range(1_000)]


def load_million_finds(session):
    session.run_all([f"SPECIES x{n} 10 20" for n in range(20_000)])
    finds = " ".join(f"x{n}" for n in range(50))
    for well in range(20):
        session.run_all([f"WELL w{well} 1000"])
        session.run_all([f"SAMPLE w{well} s{n} {n} cuttings {finds}" for n in range(1_000)])
    session.close()


def its_rows_stop_counting(requests, drop):
    a, b, c = (Session("ann") for _ in range(3))
    reach_row_limit(a, b, c)
    b.write("\n".join(requests))
    time.sleep(1)
    c.expect("LIST WELLS", TOO_MANY_ROWS)
    drop(b)
    assert wait_for(lambda: c.send("LIST WELLS"), despite=TOO_MANY_ROWS, seconds=10) == "OK 2 20"
    a.leave()
    c.leave()


def its_session_stops_counting(requests, drop):
    sessions = [Session("ann") for _ in range(32)]
    for session in sessions:
        session.write("\n".join(requests))
    time.sleep(1)
    for session in sessions:
        drop(session)

    deadline = time.monotonic() + 20
    for session in [Session("ann", patience=deadline - time.monotonic()) for _ in range(32)]:
        session.leave()


with running(["ann"], memory="4G"):
    load_million_finds(Session("ann"))
    for drop in [Session.reset, Session.close]:
        its_rows_stop_counting(SEARCHES, drop)
        its_session_stops_counting(SEARCHES[:50], drop)
        for request in ["CONTRADICTIONS", "AGE w0 5", "PICKTOPS w0 1 1", "COMMIT w0"]:
            its_rows_stop_counting([request] * 10_000, drop)
