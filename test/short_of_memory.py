#!/usr/bin/env python3
# Ann's cursors use up the built server's memory while Bob has uncommitted marks. His requests may be
# refused then, but he mustn't lose his session.
import time

from small_server import Session, load_species, load_well, running


# Opens cursors on new sessions until one is refused.
def use_up_memory():
    sessions = []
    while len(sessions) < 500:
        sessions.append(Session("ann"))
        reply = sessions[-1].send("LIST SPECIES")
        if not reply.startswith("OK "):
            assert reply.startswith("ERR down "), reply
            return sessions
    raise AssertionError("the memory never ran short")


with running(["ann", "bob"]):
    ann, bob = Session("ann"), Session("bob")
    load_species(ann)
    load_well(bob)
    bob.run_all(["FAULT w 50"])

    hoarders = use_up_memory()
    for request in ["AGE w 5", "PROFILE w", "CONTRADICTIONS", "MATCH w 5 5", "COMMIT w"]:
        reply = bob.send(request)
        assert reply.startswith("ERR down "), (request, reply)

    for session in hoarders:
        session.close()
    deadline = time.monotonic() + 30
    while (reply := bob.send("COMMIT w")).startswith("ERR down ") and time.monotonic() < deadline:
        time.sleep(0.1)
    assert reply == "OK 1", reply
    assert bob.send("LIST MARKS w COMMITTED") == "OK 1 1"
    assert bob.send("FETCH 1 1") == "OK 1 0" and bob.file.readline() == "fault 50.00\n"
