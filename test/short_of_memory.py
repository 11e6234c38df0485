#!/usr/bin/env python3
# The built server is too small for its specialists. Each keeps within their limits, but together
# their cursors use up its memory while Bob has uncommitted marks. His requests may be refused then,
# but he mustn't lose his session. Nor must Ann, who is at her limit, and needs to give rows back.
from server import DOWN, TOO_MANY_ROWS, Session, running, wait_for
from workloads import load_cored_well, load_species, reach_row_limit, use_up_memory

HOARDERS = ["cat", "dan", "eve"]

with running(HOARDERS + ["ann", "bob"], memory="200M"):
    for specialist in HOARDERS + ["ann"]:
        load_species(Session(specialist))
    bob = Session("bob")
    load_cored_well(bob)
    bob.run_all(["FAULT w 50"])
    anns = [Session("ann") for _ in range(3)]
    anns[0].run_all(["WELL w 1000"])
    reach_row_limit(*anns)

    hoarders = use_up_memory(HOARDERS)
    for request in ["AGE w 5", "PROFILE w", "CONTRADICTIONS", "MATCH w 5 5", "COMMIT w"]:
        reply = bob.send(request)
        assert reply.startswith(DOWN), (request, reply)

    anns[0].expect("LIST WELLS", TOO_MANY_ROWS)
    assert len(anns[0].fetch(1, 10_000)) == 10_000
    anns[0].expect("CLOSE 2", "OK")

    for session in hoarders + anns:
        session.close()
    reply = wait_for(lambda: bob.send("COMMIT w"), despite=DOWN, seconds=30)
    assert reply == "OK 1", reply
    assert bob.send("LIST MARKS w COMMITTED") == "OK 1 1"
    assert bob.send("FETCH 1 1") == "OK 1 0" and bob.read() == "fault 50.00"
