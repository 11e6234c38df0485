#!/usr/bin/env python3
# Marks large wells in a built server that's short of memory. A request may be refused, but its session
# has to be left as it was.
from small_server import Session, load_picked_well, name, running, wait_for

DOWN = "ERR down "


def find(number):
    return f"{name('s', number // 500)} {name('x', number)}"


def is_accepted(reply, expected="OK"):
    assert reply == expected or reply.startswith(DOWN), reply
    return reply == expected


def anns_marks_do_not_cost_bob_his(bob):
    load_picked_well(ann := Session("ann"))
    bob.run_all(["FAULT v 9"])
    anns = [Session("ann") for _ in range(31)]
    for session in anns:
        is_accepted(session.send("FAULT w 7"))
    for request in ["FAULT w 50", f"DISPLACE w {find(0)}", f"UNPICK w {find(1)}"]:
        is_accepted(bob.send(request))

    for session in anns + [ann]:
        session.leave()
    assert bob.send("LIST MARKS v") == "OK 1 1" and bob.fetch(1, 1) == ["fault 9.00"]
    assert wait_for(lambda: bob.send("FAULT w 50"), despite=DOWN, seconds=10) == "OK"


for case in [anns_marks_do_not_cost_bob_his]:
    with running(["ann", "bob"], memory="400M"):
        load_picked_well(bob := Session("bob"))
        case(bob)
