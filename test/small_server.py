# Helpers for the scripts that run the built server with little memory. The test runner sets PROGRAM
# and PORT.
import contextlib
import os
import socket
import struct
import subprocess
import tempfile
import time

PORT = int(os.environ["PORT"])
SAMPLES, FINDS = 100, 500  # per well and per sample
TOO_MANY_ROWS = "ERR full a specialist's cursors can hold 500000 rows"
TOO_MANY_SESSIONS = "ERR full a specialist can have 32 sessions"
CURSORS = 25  # as many as one specialist may leave unread


def name(prefix, number):
    return f"{prefix}{number:05}".ljust(64, "_")


# Asks again while the reply begins with `despite`, and returns the last one.
def wait_for(ask, despite, seconds):
    deadline = time.monotonic() + seconds
    while (reply := ask()).startswith(despite) and time.monotonic() < deadline:
        time.sleep(0.1)
    return reply


class Session:
    def __init__(self, specialist, patience=0):
        reply = wait_for(lambda: self.sign_in(specialist), TOO_MANY_SESSIONS, patience)
        assert reply == f"OK {specialist}", reply

    def sign_in(self, specialist):
        self.socket = socket.create_connection(("127.0.0.1", PORT), timeout=120)
        self.file = self.socket.makefile("rw")
        return self.send(f"AUTH {specialist}-0123456789abcdef")

    def write(self, request):
        print(request, file=self.file, flush=True)

    def read(self):
        return self.file.readline().rstrip("\n")

    def send(self, request):
        self.write(request)
        return self.read()

    def expect(self, request, expected):
        reply = self.send(request)
        assert reply == expected, (request, reply)

    def fetch(self, cursor, size):
        reply = self.send(f"FETCH {cursor} {size}")
        assert reply.startswith("OK "), reply
        return [self.read() for _ in range(int(reply.split()[1]))]

    def run_all(self, requests):
        self.write("\n".join(requests))
        assert all(self.read() == "OK" for _ in requests)

    def close(self):
        self.file.close()
        self.socket.close()

    # Closes the connection, and waits until the server has ended the session.
    def leave(self):
        self.socket.shutdown(socket.SHUT_WR)
        assert self.file.read() == ""
        self.close()

    def reset(self):
        self.socket.setsockopt(socket.SOL_SOCKET, socket.SO_LINGER, struct.pack("ii", 1, 0))
        self.close()


# Each find has an older range than the one before, so the well's ages take a lot of memory.
def load_well(session):
    session.run_all(["WELL w 1000"])
    for sample in range(SAMPLES):
        numbers = range(sample * FINDS, (sample + 1) * FINDS)
        session.run_all([f"SPECIES {name('x', n)} {n / 100:.2f} 4600" for n in numbers])
        finds = " ".join(name("x", n) for n in numbers)
        session.run_all([f"SAMPLE w {name('s', sample)} {sample} core {finds}"])


# Commits a well w with 50,000 picks, beside an empty well v.
def load_picked_well(session):
    session.run_all(["WELL v 1000", "WELL w 1000"])
    for sample in range(SAMPLES):
        species = [name("x", n) for n in range(sample * FINDS, (sample + 1) * FINDS)]
        session.run_all([f"SPECIES {each} 10 20" for each in species])
        session.run_all([f"SAMPLE w {name('s', sample)} {sample} cuttings {' '.join(species)}"])
    session.expect("PICKTOPS w 0 1000", f"OK {SAMPLES * FINDS} 0")
    session.expect("COMMIT w", "OK 1")


# A row of LIST SPECIES then has 68 bytes.
def load_species(session):
    for first in range(0, 20_000, 500):
        session.run_all([f"SPECIES {name('x', n)} 1 2" for n in range(first, first + 500)])


# Leaves 500,000 rows unread.
def fill(a, b, c):
    for session, count in [(a, 12), (b, 12), (c, 1)]:
        for cursor in range(1, count + 1):
            session.expect("LIST SPECIES", f"OK {cursor} 20000")


# Opens cursors on new sessions until one is refused.
def use_up_memory(specialists):
    sessions = []
    for specialist in specialists * CURSORS:
        sessions.append(Session(specialist))
        reply = sessions[-1].send("LIST SPECIES")
        if not reply.startswith("OK "):
            assert reply.startswith("ERR down "), reply
            return sessions
    raise AssertionError("the memory never ran short")


# Each server starts with no data.
@contextlib.contextmanager
def running(specialists, memory="200M"):
    tokens = ",".join(f"{each}:{each}-0123456789abcdef" for each in specialists)
    folder = tempfile.mkdtemp(dir=".")
    server = subprocess.Popen(
        [os.environ["PROGRAM"], "--listen", f"127.0.0.1:{PORT}", "--data", folder],
        env={**os.environ, "TOKENS": tokens, "STET_MEMORY": memory},
        stdout=subprocess.PIPE,
    )
    try:
        assert server.stdout.readline().startswith(b"listening on ")
        yield
    finally:
        server.kill()
        server.wait()
