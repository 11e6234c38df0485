#!/usr/bin/env python3
# Sends the built server many requests in one write, and reads their replies.
import socket
import time

from server import Session, running
from workloads import load_picked_well


def a_reply_does_not_wait_for_later_requests(ann):
    age = ann.send("AGE w 5")
    began = time.monotonic()
    ann.expect("COMMIT v" + "\nAGE w 5" * 300, "OK 1")
    seconds = time.monotonic() - began
    assert seconds < 2, seconds
    assert age.startswith("OK ") and all(ann.read() == age for _ in range(300))


def a_client_that_has_finished_sending_gets_every_reply(ann):
    ann.write("\n".join(f"SPECIES y{n} 1 2" for n in range(3_000)))
    ann.socket.shutdown(socket.SHUT_WR)
    assert ann.file.read() == "OK\n" * 3_000


# Each of these queries has to wait for the others, so the server has time to look at its connection.
def nor_is_its_slow_request_given_up(sessions):
    for session in sessions:
        session.write("PICKTOPS w 0 1000\nPICKTOPS w 0 1000")
        session.socket.shutdown(socket.SHUT_WR)
    for session in sessions:
        assert session.file.read() == "OK 0 0\nOK 0 0\n"


with running(["ann"], memory="2G"):
    load_picked_well(Session("ann"))
    a_reply_does_not_wait_for_later_requests(Session("ann"))
    a_client_that_has_finished_sending_gets_every_reply(Session("ann"))
    nor_is_its_slow_request_given_up([Session("ann") for _ in range(28)])
