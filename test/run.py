#!/usr/bin/env python3
"""Drives the built server over real sockets. PROGRAM is its path, and PORT is a free port."""
import os
import socket
import subprocess

PORT = int(os.environ["PORT"])


class Player:
    def __init__(self):
        self.socket = socket.create_connection(("127.0.0.1", PORT), timeout=60)
        self.lines = self.socket.makefile("r")
        self.read_until("Welcome")

    def read_until(self, start):
        """Returns the lines up to and including the first that begins with `start`."""
        seen = []
        for line in self.lines:
            seen.append(line.rstrip("\n"))
            if line.startswith(start):
                return seen
        raise AssertionError(f"the connection closed before {start!r}: {seen[-5:]}")

    def send(self, line):
        self.socket.sendall(f"{line}\n".encode())

    def quit(self):
        self.send("quit")
        self.read_until("Goodbye.")
        self.lines.close()
        self.socket.close()


def main():
    command = [os.environ["PROGRAM"], "--listen", f"127.0.0.1:{PORT}"]
    with subprocess.Popen(command, stdout=subprocess.PIPE, text=True) as server:
        try:
            assert server.stdout.readline().startswith("listening on")
            Player().quit()
            server.terminate()
            assert server.wait(timeout=20) == 0
        finally:
            server.kill()


main()
