#!/usr/bin/env python3
# Fills a specialist's quota of finds in the built server, runs each query on it, and then checks
# that it all survives a kill.
import threading
import time

from server import Session, run_side_by_side, running
from workloads import FINDS, SAMPLES, name

WELLS = 20
A_FEW_SECONDS = 5


# Opens a cursor, fetches all of its rows, and prints how long that took.
def all_rows(session, request):
    began = time.monotonic()
    reply = session.send(request).split()
    assert reply[0] == "OK", (request, reply)
    rows, left = [], None
    while left != "0":
        _, count, left = session.send(f"FETCH {reply[1]} 10000").split()
        rows += [session.read() for _ in range(int(count))]
    assert len(rows) == int(reply[2])
    print(f"{request[:20]}: {len(rows)} rows in {time.monotonic() - began:.2f} s")
    return rows


# Each find in a well has a range of its own, which is older than those in the samples above. The
# first three wells are upside down.
def load_full_quota(session):
    species = []
    for number in range(SAMPLES * FINDS):
        sample, offset = divmod(number, FINDS)
        youngest = sample * 10 + offset / 1000
        species.append(f"SPECIES {name('x', number)} {youngest:.3f} {youngest + 5:.3f}")
    loaders = [Session("ann") for _ in range(25)]
    run_side_by_side(loaders, species)

    for well in range(WELLS):
        session.expect(f"WELL {name('w', well)} 20000")
        for sample in range(SAMPLES):
            depth = 100 * (SAMPLES - sample if well < 3 else sample + 1)
            finds = " ".join(name("x", sample * FINDS + i) for i in range(FINDS))
            session.expect(f"SAMPLE {name('w', well)} {name('s', sample)} {depth} core {finds}")


def check_quotas(session):
    find = f"extra 1 core {name('x', 0)}"
    session.expect(f"SAMPLE {name('w', 0)} {find}", "ERR full a well can have 50000 finds")
    session.expect("WELL extra 1")
    session.expect(f"SAMPLE extra {find}", "ERR full a specialist can have 1000000 finds")
    session.expect("CONTRADICTIONS", "ERR full a session's cursors can hold 250000 rows")


def check_queries(session):
    upside_down, upright = name("w", 0), name("w", 3)
    assert len(all_rows(session, "LIST SPECIES")) == SAMPLES * FINDS
    assert len(all_rows(session, f"LIST SAMPLES {upright}")) == SAMPLES
    assert len(all_rows(session, f"CONTRADICTIONS {upside_down}")) == 2 * (SAMPLES - 1) * FINDS - 1
    assert len(all_rows(session, f"PROFILE {upright}")) == 2 * SAMPLES + 2

    for sample in range(SAMPLES):
        session.expect(f"FAULT {upside_down} {100 * (sample + 1)}")
    for well in [upside_down, upright]:
        session.expect(f"COMMIT {well}", "OK 1")


# Another session has to be answered while a search of every well runs.
def check_search(session):
    other, found, answers = Session("ann"), [], 0
    search = threading.Thread(
        target=lambda: found.extend(all_rows(session, f"MATCH {name('w', 3)} 5000 5000"))
    )
    search.start()
    while search.is_alive():
        other.expect("CLOSE 1", "ERR missing no cursor 1")
        answers += 1
        time.sleep(0.01)

    assert answers > 5, answers
    upright = [row.split()[2:4] for row in found if row.startswith(f"match {name('w', 19)} ")]
    assert upright == [["4900.01", "5099.99"]], upright
    assert sum(row.startswith("contradictory ") for row in found) == 2


# A search of commits looks at every find, to see whether one contradicts its well's commit.
def check_search_of_commits(session):
    for well in set(range(WELLS)) - {0, 3}:
        for sample in range(SAMPLES):
            session.expect(f"FAULT {name('w', well)} {100 * (sample + 1)}")
        session.expect(f"COMMIT {name('w', well)}", "OK 1")

    began = time.monotonic()
    found = all_rows(session, f"MATCH {name('w', 3)} 5000 5000 COMMITTED")
    assert time.monotonic() - began < A_FEW_SECONDS
    matches = {("match", name("w", well)) for well in range(WELLS) if well != 3}
    assert {tuple(row.split()[:2]) for row in found} == matches | {("uncommitted", "extra")}


with running(["ann"], keeps_data=True):
    session = Session("ann")
    load_full_quota(session)
    check_quotas(session)
    check_queries(session)
    check_search(session)
    check_search_of_commits(session)
    profile = all_rows(session, f"PROFILE {name('w', 0)}")

with running(["ann"], keeps_data=True) as process:
    session = Session("ann")
    for view in ["", "COMMITTED"]:
        assert all_rows(session, f"PROFILE {name('w', 0)} {view}") == profile

    process.terminate()
    assert process.wait(30) == 0
