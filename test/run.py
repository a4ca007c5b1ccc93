#!/usr/bin/env python3
"""Drives the built server over real sockets. PROGRAM is its path, and PORT is a free port."""
import os
import random
import re
import socket
import subprocess
from concurrent.futures import ThreadPoolExecutor

PORT = int(os.environ["PORT"])
SIDE = 14
GIANTS = ["Surt", "Thrym", "Wade", "Ymir"]


class Player:
    def __init__(self):
        self.socket = socket.create_connection(("127.0.0.1", PORT), timeout=60)
        self.lines = self.socket.makefile("r")
        self.read_until("Welcome")

    def read_until(self, start):
        """Returns the lines up to and including the first that begins with `start`."""
        seen = []
        for line in self.lines:
            seen.append(line.rstrip("\n"))
            if line.startswith(start):
                return seen
        raise AssertionError(f"the connection closed before {start!r}: {seen[-5:]}")

    def send(self, line):
        self.socket.sendall(f"{line}\n".encode())

    def ask(self, command):
        """Returns a reply of any length, by following the command with one that's refused."""
        self.send(f"{command}\n?")
        return self.read_until("Sorry: that isn't a command")[:-1]

    def board(self, command):
        rows = [line.split()[1:] for line in self.ask(command)[1 : SIDE + 1]]
        return {(x, y): cell for y, row in enumerate(rows) for x, cell in enumerate(row)}

    def quit(self):
        self.send("quit")
        self.read_until("Goodbye.")
        self.lines.close()
        self.socket.close()


def read_ground(player):
    cells = player.board("ground").items()
    return {at: int(cell.rstrip("stwy*").replace(".", "0")) for at, cell in cells}


def read_depths(player):
    cells = player.board("map").items()
    return {at: int(re.sub(r"\D", "", cell)) if cell[0] == "~" else 0 for at, cell in cells}


def flood(ground):
    """Works out the depths by letting the sea in over the lowest shore, a square at a time."""
    shore = {at: height for at, height in ground.items() if 0 in at or SIDE - 1 in at}
    depths = {}
    while shore:
        x, y = min(shore, key=shore.get)
        level = shore.pop((x, y))
        depths[x, y] = level - ground[x, y]
        for at in [(x - 1, y), (x + 1, y), (x, y - 1), (x, y + 1)]:
            if at in ground and at not in depths:
                shore.setdefault(at, max(level, ground[at]))
    return depths


def play_game(number):
    """Plays random steps to the end, and checks the earth, water and score that players see."""
    rng = random.Random(number)
    players = {giant: Player() for giant in GIANTS[: 2 + number % 3]}
    for player in players.values():
        player.ask(f"join room-{number}")
    heard = players["Surt"].ask("start")
    earth = sum(read_ground(players["Surt"]).values())

    while not any(line.startswith("Game over") for line in heard):
        mover = players[[line for line in heard if line.startswith("Round")][-1].split()[4]]
        mover.ask("")
        ground = read_ground(mover)
        assert sum(ground.values()) == earth
        assert read_depths(mover) == flood(ground)

        offers = [line.split(":") for line in mover.ask("moves") if ":" in line]
        steps = [f"step {heel} {way}" for way, heels in offers for heel in heels.split()]
        reply = mover.ask(rng.choice(steps or ["pass"]))
        assert not reply[0].startswith("Sorry"), reply
        heard += reply if mover is players["Surt"] else players["Surt"].ask("")

    assert sum(line.startswith("Storm") for line in heard) == 12
    parties = "\n".join(line for line in heard if re.search("paddlers|swimmers|divers", line))
    gains = {giant: re.findall(giant + r" \+(\d+)", parties) for giant in players}
    totals = [f"{giant} {sum(map(int, gains[giant]))}" for giant in players]
    assert [line for line in heard if line.startswith("Score")][-1] == f"Score: {', '.join(totals)}"
    for player in players.values():
        player.quit()


def send_too_much():
    player = Player()
    assert player.ask("x" * 10_000_000)[-1] == "Sorry: that line is too long."
    assert player.ask("rules\n" * 1000).count("LAKES IN GIANT FOOTPRINTS") == 1000
    player.quit()


def main():
    command = [os.environ["PROGRAM"], "--listen", f"127.0.0.1:{PORT}"]
    with subprocess.Popen(command, stdout=subprocess.PIPE, text=True) as server:
        try:
            assert server.stdout.readline().startswith("listening on")
            with ThreadPoolExecutor(30) as pool:
                list(pool.map(play_game, range(30)))
            send_too_much()
            server.terminate()
            assert server.wait(timeout=20) == 0
        finally:
            server.kill()


main()
