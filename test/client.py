"""Starts the built server, and plays on it. PROGRAM is its path, and PORT is a free port."""
import os
import re
import socket
import subprocess
from contextlib import contextmanager

from referee import SIDE

PORT = int(os.environ["PORT"])
GIANTS = ["Surt", "Thrym", "Wade", "Ymir"]


@contextmanager
def serving(*options):
    command = [os.environ["PROGRAM"], "--listen", f"127.0.0.1:{PORT}", *options]
    with subprocess.Popen(command, stdout=subprocess.PIPE, text=True) as server:
        try:
            assert server.stdout.readline().startswith("listening on")
            yield
            server.terminate()
            assert server.wait(timeout=20) == 0
        finally:
            server.kill()


class Player:
    def __init__(self):
        self.socket = socket.create_connection(("127.0.0.1", PORT), timeout=60)
        self.socket.setsockopt(socket.IPPROTO_TCP, socket.TCP_NODELAY, 1)
        self.lines = self.socket.makefile("r")
        self.read_until("Welcome")

    def read_until(self, start):
        """Returns the lines up to and including the first that begins with `start`."""
        seen = []
        for line in self.lines:
            seen.append(line.rstrip("\n"))
            if line.startswith(start):
                return seen
        raise AssertionError(f"the connection closed before {start!r}: {seen[-5:]}")

    def send(self, line):
        self.socket.sendall(f"{line}\n".encode())

    def ask(self, command):
        """Returns a reply of any length, by following the command with one that's refused."""
        self.send(f"{command}\n?")
        return self.read_until("Sorry: that isn't a command")[:-1]

    def board(self, command):
        rows = [line.split()[1:] for line in self.ask(command)[1 : SIDE + 1]]
        return {(x, y): cell for y, row in enumerate(rows) for x, cell in enumerate(row)}

    def quit(self):
        self.send("quit")
        self.read_until("Goodbye.")
        self.hang_up()

    def hang_up(self, last_words=""):
        """Sends them in one write, and closes without reading."""
        self.socket.sendall(last_words.encode())
        self.lines.close()
        self.socket.close()


def read_ground(player):
    cells = player.board("ground").items()
    return {at: int(cell.rstrip("stwy*").replace(".", "0")) for at, cell in cells}


def read_depths(player):
    cells = player.board("map").items()
    return {at: int(re.sub(r"\D", "", cell)) if cell[0] == "~" else 0 for at, cell in cells}
