#!/usr/bin/env python3
"""Drives the built server over real sockets. PROGRAM is its path, and PORT is a free port."""
import os
import random
import re
import socket
import subprocess
from concurrent.futures import ThreadPoolExecutor
from itertools import zip_longest

from referee import SIDE, WAYS, Referee, flood, name

PORT = int(os.environ["PORT"])
GIANTS = ["Surt", "Thrym", "Wade", "Ymir"]


class Player:
    def __init__(self):
        self.socket = socket.create_connection(("127.0.0.1", PORT), timeout=60)
        self.lines = self.socket.makefile("r")
        self.read_until("Welcome")

    def read_until(self, start):
        """Returns the lines up to and including the first that begins with `start`."""
        seen = []
        for line in self.lines:
            seen.append(line.rstrip("\n"))
            if line.startswith(start):
                return seen
        raise AssertionError(f"the connection closed before {start!r}: {seen[-5:]}")

    def send(self, line):
        self.socket.sendall(f"{line}\n".encode())

    def ask(self, command):
        """Returns a reply of any length, by following the command with one that's refused."""
        self.send(f"{command}\n?")
        return self.read_until("Sorry: that isn't a command")[:-1]

    def board(self, command):
        rows = [line.split()[1:] for line in self.ask(command)[1 : SIDE + 1]]
        return {(x, y): cell for y, row in enumerate(rows) for x, cell in enumerate(row)}

    def quit(self):
        self.send("quit")
        self.read_until("Goodbye.")
        self.lines.close()
        self.socket.close()


def read_ground(player):
    cells = player.board("ground").items()
    return {at: int(cell.rstrip("stwy*").replace(".", "0")) for at, cell in cells}


def read_depths(player):
    cells = player.board("map").items()
    return {at: int(re.sub(r"\D", "", cell)) if cell[0] == "~" else 0 for at, cell in cells}


def take_turn(rng, mover, referee, may_pass):
    """Checks the board and the steps that the mover is shown, and returns the reply to a move."""
    assert read_ground(mover) == referee.ground
    assert read_depths(mover) == flood(referee.ground)

    steps = referee.legal_steps()
    offers = [line.split(":") for line in mover.ask("moves") if ":" in line]
    offered = [(heel, way.strip()) for way, heels in offers for heel in heels.split()]
    assert offered == [(name(heel), way) for heel, way in steps]

    # The referee isn't told of a step that's tried or refused, so neither may change anything.
    heel, way = rng.choice(list(referee.ground)), rng.choice(list(WAYS))
    if (heel, way) in steps:
        assert mover.ask(f"try {name(heel)} {way}")[0] == "If you stepped there:"
    else:
        assert mover.ask(f"step {name(heel)} {way}")[0].startswith("Sorry")

    if not steps or (may_pass and rng.random() < 0.2):
        referee.end_turn()
        return mover.ask("pass")
    heel, way = rng.choice(steps)
    referee.step(heel, way)
    return mover.ask(f"step {name(heel)} {way}")


def play_game(number, is_restless):
    """Plays random steps to the end, beside a referee. Restless players also pass and leave."""
    rng = random.Random(number)
    players = {giant: Player() for giant in GIANTS[: 2 + number % 3]}
    for player in players.values():
        player.ask(f"join room-{number}")
    witness = rng.choice(list(players.values()))  # stays to the end
    players["Surt"].ask("start")
    witness.ask("")
    heard = witness.ask("score")[-1:]
    referee = Referee(list(players), read_ground(witness))
    earth = sum(referee.ground.values())

    while not referee.is_over():
        turn = [line for line in heard if line.startswith("Round")][-1]
        assert turn == f"Round {referee.round} of 12: {referee.mover()} to step."
        leaver = rng.choice(referee.stayers)
        if is_restless and players[leaver] is not witness and rng.random() < 0.08:
            players[leaver].ask("leave")
            referee.leave(leaver)
            heard += witness.ask("")
            continue

        mover = players[referee.mover()]
        mover.ask("")
        assert sum(read_ground(mover).values()) == earth
        reply = take_turn(rng, mover, referee, is_restless)
        assert not reply[0].startswith("Sorry"), reply
        heard += reply if mover is witness else witness.ask("")

    reports = [line for line in heard if re.match(r"Storm|Lake|Score|  \d+ [a-z]+ers", line)]
    for shown, expected in zip_longest(reports, referee.reports):
        assert shown == expected, f"game {number} showed {shown!r}, and not {expected!r}"
    assert [line for line in heard if line.startswith("Game over")] == [referee.outcome()]
    assert is_restless or sum(line.startswith("Storm") for line in heard) == 12
    for player in players.values():
        player.quit()


def send_too_much():
    player = Player()
    assert player.ask("x" * 10_000_000)[-1] == "Sorry: that line is too long."
    assert player.ask("rules\n" * 1000).count("LAKES IN GIANT FOOTPRINTS") == 1000
    player.quit()


def flood_a_room():
    host, stranger = Player(), Player()
    host.ask("join flooded")
    with ThreadPoolExecutor(1) as pool:  # Read while sending, since the replies fill any buffer.
        pool.submit(stranger.send, "join flooded\nstart\nleave\n" * 4000 + "?")
        replies = stranger.read_until("Sorry: that isn't a command")
    assert sum(line.startswith("Sorry: too many have joined") for line in replies) == 4000 - 9
    assert host.ask("").count("Thrym joins.") == 9
    host.quit()
    stranger.quit()


def main():
    command = [os.environ["PROGRAM"], "--listen", f"127.0.0.1:{PORT}"]
    with subprocess.Popen(command, stdout=subprocess.PIPE, text=True) as server:
        try:
            assert server.stdout.readline().startswith("listening on")
            with ThreadPoolExecutor(30) as pool:
                list(pool.map(play_game, range(48), [False] * 30 + [True] * 18))
            send_too_much()
            flood_a_room()
            server.terminate()
            assert server.wait(timeout=20) == 0
        finally:
            server.kill()


main()
