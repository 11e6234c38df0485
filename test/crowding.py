#!/usr/bin/env python3
# Ann takes all that her limits allow from the built server, and Bob's work goes on.
from server import TOO_MANY_ROWS, Session, running, wait_for
from workloads import load_cored_well, load_species, reach_row_limit


def fetched_rows_stop_counting(a):
    b, c = Session("ann"), Session("ann")
    reach_row_limit(a, b, c)
    for _ in range(2):
        c.expect("LIST SPECIES", TOO_MANY_ROWS)
        assert len(a.fetch(1, 10_000)) == 10_000
    c.expect("LIST SPECIES", "OK 2 20000")


def work_goes_on_and_a_lost_session_stops_counting(a):
    b, c = Session("ann"), Session("ann")
    reach_row_limit(a, b, c)
    c.run_all(["FAULT w 50", "WELL other 10", "SAMPLE other s 5 core"])
    c.expect("LIST SPECIES", TOO_MANY_ROWS)
    c.expect("AGE w 60", "OK - - consistent")
    c.expect("COMMIT w", "OK 1")

    b.reset()
    reply = wait_for(lambda: c.send("LIST MARKS w COMMITTED"), despite=TOO_MANY_ROWS, seconds=30)
    assert reply == "OK 2 1", reply
    assert c.fetch(2, 1) == ["fault 50.00"]


def start_bob():
    bob = Session("bob")
    load_cored_well(bob)
    bob.run_all(["FAULT w 50"])
    return bob


def check_work_goes_on(bob):
    for request in ["AGE w 5", "PROFILE w", "CONTRADICTIONS", "MATCH w 5 5"]:
        reply = bob.send(request)
        assert reply.startswith("OK "), (request, reply)
    bob.expect("COMMIT w", "OK 1")


def unread_rows_leave_room_for_bob(ann):
    bob = start_bob()
    sessions = [ann] + [Session("ann") for _ in range(31)]
    replies = [session.send("LIST SPECIES") for session in sessions]
    assert replies == ["OK 1 20000"] * 25 + [TOO_MANY_ROWS] * 7, replies
    check_work_goes_on(bob)


def sessions_that_ask_at_once_share_the_limit(ann):
    bob = start_bob()
    sessions = [ann] + [Session("ann") for _ in range(31)]
    for session in sessions:
        session.write("LIST SPECIES\nLIST SPECIES")
    replies = [session.read() for session in sessions for _ in range(2)]
    opened = [reply for reply in replies if reply != TOO_MANY_ROWS]
    assert len(opened) == 25 and set(opened) <= {"OK 1 20000", "OK 2 20000"}, replies
    check_work_goes_on(bob)


# Each session in turn holds all that it may, and then fetches all but one row of each cursor.
def fetched_rows_give_their_memory_back(ann):
    bob = start_bob()
    sessions = [ann] + [Session("ann") for _ in range(31)]
    for session in sessions:
        for cursor in range(1, 13):
            session.expect("LIST SPECIES", f"OK {cursor} 20000")
        for cursor in range(1, 13):
            assert len(session.fetch(cursor, 10_000) + session.fetch(cursor, 9_999)) == 19_999
    check_work_goes_on(bob)


for case in [
    fetched_rows_stop_counting,
    work_goes_on_and_a_lost_session_stops_counting,
    unread_rows_leave_room_for_bob,
    sessions_that_ask_at_once_share_the_limit,
    fetched_rows_give_their_memory_back,
]:
    with running(["ann", "bob"], memory="200M"):
        ann = Session("ann")
        load_species(ann)
        ann.run_all(["WELL w 1000"])
        case(ann)
