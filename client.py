#!/usr/bin/env python3
# Sends each line of its input to the server, and prints the replies.
import socket
import sys
import threading


def send_input(connection):
    # The server may close first, and Python can't exit while a thread is reading `sys.stdin`.
    for line in open(sys.stdin.fileno(), "rb", closefd=False):
        connection.sendall(line.rstrip(b"\n") + b"\n")
    connection.shutdown(socket.SHUT_WR)


if len(sys.argv) != 3:
    sys.exit("usage: client.py HOST PORT")

with socket.create_connection((sys.argv[1], int(sys.argv[2]))) as connection:
    threading.Thread(target=send_input, args=[connection], daemon=True).start()
    for reply in connection.makefile():
        print(reply, end="", flush=True)
