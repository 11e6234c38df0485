#!/usr/bin/env python3
# Marks large wells in a built server that's short of memory. A request may be refused, but its session
# has to be left as it was.
import time

from server import DOWN, Session, running, wait_for
from workloads import load_picked_well, load_species, name, use_up_memory

HOARDERS = ["cat", "dan", "eve", "fay", "gus"]


def find(number):
    return f"{name('s', number // 500)} {name('x', number)}"


def is_accepted(reply, expected="OK"):
    assert reply == expected or reply.startswith(DOWN), reply
    return reply == expected


def refused_among(session, requests, expected="OK"):
    answered = zip(requests, session.send_all(requests))
    return [request for request, reply in answered if not is_accepted(reply, expected)]


def anns_marks_do_not_cost_bob_his(bob):
    load_picked_well(ann := Session("ann"))
    bob.run_all(["FAULT v 9"])
    anns = [Session("ann") for _ in range(31)]
    for session in anns:
        is_accepted(session.send("FAULT w 7"))
    for request in ["FAULT w 50", f"DISPLACE w {find(0)}", f"UNPICK w {find(1)}"]:
        is_accepted(bob.send(request))

    for session in anns + [ann]:
        session.leave()
    assert bob.send("LIST MARKS v") == "OK 1 1" and bob.fetch(1, 1) == ["fault 9.00"]
    assert wait_for(lambda: bob.send("FAULT w 50"), despite=DOWN, seconds=10) == "OK"


# A session with a mark and a cursor to lose, and requests that it repeats until they're accepted.
class Marker(Session):
    def __init__(self, requests, marks_after, before=(), reply="OK"):
        super().__init__("bob")
        self.requests, self.marks_after, self.reply = requests, marks_after, reply
        self.run_all(["FAULT v 9"])
        self.expect("LIST MARKS v", "OK 1 1")
        assert not refused_among(self, before)

    def try_again(self):
        self.requests = refused_among(self, self.requests, self.reply)

    def check(self):
        assert self.fetch(1, 1) == ["fault 9.00"]
        counts = [self.send(f"LIST MARKS {well}").split()[2] for well in "vw"]
        assert counts == ["1", str(self.marks_after)], counts


# The memory is given back a little at a time, so each request is also tried when it almost fits.
def no_request_costs_a_session_its_marks(bob):
    merger = Marker(["MERGE w"], 50_002, before=["FAULT w 8"], reply="OK 2")
    bob.run_all(["FAULT w 7", f"DISPLACE w {find(0)}"])
    bob.expect("COMMIT w", "OK 2")
    unpicks = [f"UNPICK w {find(n)}" for n in range(1, 1_001)]
    displacements = [f"DISPLACE w {find(n)}" for n in range(1, 33_001)]
    markers = [
        merger,
        Marker(["FAULT w 50"], 50_002),
        Marker(["UNFAULT w 7"], 50_000),
        Marker([f"RESTORE w {find(0)}"], 50_000),
        Marker(unpicks, 49_001),
        Marker([each.removeprefix("UN") for each in unpicks], 50_001, before=unpicks),
        Marker(["PICKTOPS w 0 1000"], 50_001, before=unpicks, reply="OK 1000 0"),
        Marker(displacements[32_000:], 50_001, before=displacements[:32_000]),
    ]

    hoarders = use_up_memory(HOARDERS)
    while any(marker.requests for marker in markers):
        for marker in markers:
            marker.try_again()
        hoarders.pop().leave()
        time.sleep(0.05)

    for session in hoarders:
        session.leave()
    for marker in markers:
        marker.check()
        marker.leave()


def small_marks_are_refused_before_they_stop_a_session(bob):
    wells = [name("w", n) for n in range(998)]
    bob.run_all([f"WELL {well} 10" for well in wells])
    for cursor in [1, 2]:
        bob.expect("LIST SPECIES", f"OK {cursor} 50000")
    others = [Session("bob") for _ in range(31)]
    hoarders = use_up_memory(HOARDERS)

    refused = refused_among(bob, [f"FAULT {well} 5" for well in wells])
    bob.run_all(["CLOSE 1", "CLOSE 2"])
    displacements = [f"DISPLACE w {find(n)}" for n in range(8_000)]
    assert any([refused_among(session, displacements) for session in others])

    # Bob hasn't begun to mark a well whose mark was refused, so he sees another session's commit.
    for session in hoarders + others[1:]:
        session.leave()
    well = refused[0].split()[1]
    assert wait_for(lambda: others[0].send(f"FAULT {well} 7"), despite=DOWN, seconds=10) == "OK"
    others[0].expect(f"COMMIT {well}", "OK 1")
    bob.expect(f"COMMIT {well}", "OK 2")


with running(HOARDERS + ["ann", "bob"], memory="400M"):
    load_picked_well(bob := Session("bob"))
    anns_marks_do_not_cost_bob_his(bob)
    for specialist in HOARDERS:
        load_species(Session(specialist))
    for case in [
        no_request_costs_a_session_its_marks,
        small_marks_are_refused_before_they_stop_a_session,
    ]:
        bob.leave()
        case(bob := Session("bob"))
