# Starts the built server for a script, and talks to it. The test runner sets PROGRAM and PORT.
import contextlib
import os
import socket
import struct
import subprocess
import tempfile
import time

PORT = int(os.environ["PORT"])
BATCH_SIZE = 500
DOWN = "ERR down "
TOO_MANY_ROWS = "ERR full a specialist's cursors can hold 500000 rows"
TOO_MANY_SESSIONS = "ERR full a specialist can have 32 sessions"


def token(specialist):
    return f"{specialist}-0123456789abcdef"


# Asks again while the reply begins with `despite`, and returns the last one.
def wait_for(ask, despite, seconds):
    deadline = time.monotonic() + seconds
    while (reply := ask()).startswith(despite) and time.monotonic() < deadline:
        time.sleep(0.1)
    return reply


class Session:
    def __init__(self, specialist, patience=0):
        reply = wait_for(lambda: self.sign_in(specialist), TOO_MANY_SESSIONS, patience)
        assert reply == f"OK {specialist}", reply

    def sign_in(self, specialist):
        self.socket = socket.create_connection(("127.0.0.1", PORT), timeout=120)
        self.file = self.socket.makefile("rw")
        return self.send(f"AUTH {token(specialist)}")

    def write(self, request):
        print(request, file=self.file, flush=True)

    def read(self):
        return self.file.readline().rstrip("\n")

    def send(self, request):
        self.write(request)
        return self.read()

    def expect(self, request, expected="OK"):
        reply = self.send(request)
        assert reply == expected, (request[:200], reply)

    def fetch(self, cursor, size):
        reply = self.send(f"FETCH {cursor} {size}")
        assert reply.startswith("OK "), reply
        return [self.read() for _ in range(int(reply.split()[1]))]

    # Returns the replies. They're read after each batch, or the connection would stall.
    def send_all(self, requests):
        replies = []
        for first in range(0, len(requests), BATCH_SIZE):
            batch = requests[first : first + BATCH_SIZE]
            self.write("\n".join(batch))
            replies += [self.read() for _ in batch]
        return replies

    def run_all(self, requests):
        for request, reply in zip(requests, self.send_all(requests)):
            assert reply == "OK", (request[:200], reply)

    def close(self):
        self.file.close()
        self.socket.close()

    # Closes the connection, and waits until the server has ended the session.
    def leave(self):
        self.socket.shutdown(socket.SHUT_WR)
        assert self.file.read() == ""
        self.close()

    def reset(self):
        self.socket.setsockopt(socket.SOL_SOCKET, socket.SO_LINGER, struct.pack("ii", 1, 0))
        self.close()


# Does the same as `run_all`, but faster, since writes that overlap share a sync of the disk.
def run_side_by_side(sessions, requests):
    for first in range(0, len(requests), len(sessions)):
        turn = list(zip(sessions, requests[first : first + len(sessions)]))
        for session, request in turn:
            session.write(request)
        assert all(session.read() == "OK" for session, _ in turn)


# Yields the server's process, and kills it at the end. It starts with no data, unless `keeps_data`
# has it use its default folder.
@contextlib.contextmanager
def running(specialists, memory=None, keeps_data=False):
    command = [os.environ["PROGRAM"], "--listen", f"127.0.0.1:{PORT}"]
    if not keeps_data:
        command += ["--data", tempfile.mkdtemp(dir=".")]
    settings = {"TOKENS": ",".join(f"{each}:{token(each)}" for each in specialists)}
    if memory:
        settings["STET_MEMORY"] = memory

    process = subprocess.Popen(command, env=os.environ | settings, stdout=subprocess.PIPE)
    try:
        assert process.stdout.readline().startswith(b"listening on ")
        yield process
    finally:
        process.kill()
        process.wait()
