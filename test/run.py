#!/usr/bin/env python3
"""Drives the built server over real sockets. PROGRAM is its path, and PORT is a free port."""
import fcntl
import os
import random
import re
import socket
import struct
import subprocess
import time
from concurrent.futures import ThreadPoolExecutor
from contextlib import contextmanager
from itertools import count, zip_longest

from referee import SIDE, WAYS, Referee, flood, name

PORT = int(os.environ["PORT"])
GIANTS = ["Surt", "Thrym", "Wade", "Ymir"]
SIOCOUTQNSD = 0x894B  # asks Linux how much a socket has yet to send
duels = count()


class Player:
    def __init__(self):
        self.socket = socket.create_connection(("127.0.0.1", PORT), timeout=60)
        self.socket.setsockopt(socket.IPPROTO_TCP, socket.TCP_NODELAY, 1)
        self.lines = self.socket.makefile("r")
        self.read_until("Welcome")

    def read_until(self, start):
        """Returns the lines up to and including the first that begins with `start`."""
        seen = []
        for line in self.lines:
            seen.append(line.rstrip("\n"))
            if line.startswith(start):
                return seen
        raise AssertionError(f"the connection closed before {start!r}: {seen[-5:]}")

    def send(self, line):
        self.socket.sendall(f"{line}\n".encode())

    def ask(self, command):
        """Returns a reply of any length, by following the command with one that's refused."""
        self.send(f"{command}\n?")
        return self.read_until("Sorry: that isn't a command")[:-1]

    def board(self, command):
        rows = [line.split()[1:] for line in self.ask(command)[1 : SIDE + 1]]
        return {(x, y): cell for y, row in enumerate(rows) for x, cell in enumerate(row)}

    def quit(self):
        self.send("quit")
        self.read_until("Goodbye.")
        self.hang_up()

    def hang_up(self, last_words=""):
        """Sends them in one write, and closes without reading."""
        self.socket.sendall(last_words.encode())
        self.lines.close()
        self.socket.close()


def read_ground(player):
    cells = player.board("ground").items()
    return {at: int(cell.rstrip("stwy*").replace(".", "0")) for at, cell in cells}


def read_depths(player):
    cells = player.board("map").items()
    return {at: int(re.sub(r"\D", "", cell)) if cell[0] == "~" else 0 for at, cell in cells}


def take_turn(rng, mover, referee, may_pass):
    """Checks the board and the steps that the mover is shown, and returns the reply to a move."""
    assert read_ground(mover) == referee.ground
    assert read_depths(mover) == flood(referee.ground)

    steps = referee.legal_steps()
    offers = [line.split(":") for line in mover.ask("moves") if ":" in line]
    offered = [(heel, way.strip()) for way, heels in offers for heel in heels.split()]
    assert offered == [(name(heel), way) for heel, way in steps]

    # The referee isn't told of a step that's tried or refused, so neither may change anything.
    heel, way = rng.choice(list(referee.ground)), rng.choice(list(WAYS))
    if (heel, way) in steps:
        assert mover.ask(f"try {name(heel)} {way}")[0] == "If you stepped there:"
    else:
        assert mover.ask(f"step {name(heel)} {way}")[0].startswith("Sorry")

    if not steps or (may_pass and rng.random() < 0.2):
        referee.end_turn()
        return mover.ask("pass")
    heel, way = rng.choice(steps)
    referee.step(heel, way)
    return mover.ask(f"step {name(heel)} {way}")


def check_reports(number, heard, referee):
    reports = [line for line in heard if re.match(r"Storm|Lake|Score|  \d+ [a-z]+ers", line)]
    for shown, expected in zip_longest(reports, referee.reports):
        assert shown == expected, f"game {number} showed {shown!r}, and not {expected!r}"
    assert [line for line in heard if line.startswith("Game over")] == [referee.outcome()]


def play_game(number, is_restless):
    """Plays random steps to the end, beside a referee. Restless players also pass and leave."""
    rng = random.Random(number)
    players = {giant: Player() for giant in GIANTS[: 2 + number % 3]}
    for player in players.values():
        player.ask(f"join room-{number}")
    witness = rng.choice(list(players.values()))  # stays to the end
    players["Surt"].ask("start")
    witness.ask("")
    heard = witness.ask("score")[-1:]
    referee = Referee(list(players), read_ground(witness))
    earth = sum(referee.ground.values())

    while not referee.is_over():
        turn = [line for line in heard if line.startswith("Round")][-1]
        assert turn == f"Round {referee.round} of 12: {referee.mover()} to step."
        leaver = rng.choice(referee.stayers)
        if is_restless and players[leaver] is not witness and rng.random() < 0.08:
            players[leaver].ask("leave")
            referee.leave(leaver)
            heard += witness.ask("")
            continue

        mover = players[referee.mover()]
        mover.ask("")
        assert sum(read_ground(mover).values()) == earth
        reply = take_turn(rng, mover, referee, is_restless)
        assert not reply[0].startswith("Sorry"), reply
        heard += reply if mover is witness else witness.ask("")

    check_reports(number, heard, referee)
    assert is_restless or sum(line.startswith("Storm") for line in heard) == 12
    for player in players.values():
        player.quit()


def play_computers(number, levels, handover=None):
    """Plays random steps against computer giants, while the referee judges each of their moves.

    `handover` is a round and a mover. Until that turn, Thrym is a person too.
    """
    rng, person = random.Random(number), Player()
    people = {"Surt": person, "Thrym": Player()} if handover else {"Surt": person}
    for one in people.values():
        one.ask(f"join solo-{number}")
    for command in [*(f"summon {level}" for level in levels[len(people) - 1 :]), "start"]:
        person.ask(command)
    referee = Referee(GIANTS[: 1 + len(levels)], read_ground(person))
    heard = []

    while not referee.is_over():
        giant = referee.mover()
        if (referee.round, giant) == handover:  # The referee isn't told, so nothing may change.
            leaver = people.pop("Thrym")
            assert leaver.ask(f"handover {levels[0]}")[-1] == "You leave the room."
            leaver.quit()

        if giant in people:
            moves = [rng.choice(referee.legal_steps() or [None])]
            people[giant].send(f"step {name(moves[0][0])} {moves[0][1]}" if moves[0] else "pass")
        else:
            moves = referee.computer_moves(levels[GIANTS.index(giant) - 1])

        heard += person.read_until(tuple(f"{one} st" for one in GIANTS))
        step = re.fullmatch(rf"{giant} stamps: \w+ heel on (\w)(\d+), toes (\w+)\.", heard[-1])
        move = step and ((ord(step[1]) - ord("a"), int(step[2]) - 1), step[3])
        assert move in moves, f"game {number} showed {heard[-1]!r}, and not one of {moves}"
        if move:
            referee.step(*move)
        else:
            assert heard[-1] == f"{giant} stands still."
            referee.end_turn()

    check_reports(number, heard + person.read_until("Game over"), referee)
    person.quit()


def pass_to_the_end(person):
    """Returns the longest that a computer giant took over a move."""
    storms, slowest, began = 0, 0, None
    for line in person.lines:
        assert "runs out of time" not in line and not line.startswith("Sorry"), line
        storms += line.startswith("Storm")
        if re.match(r"(Thrym|Wade|Ymir) st", line):
            slowest = max(slowest, time.monotonic() - began)
        if line.startswith("Your turn"):
            person.send("pass")

        # A turn begins with the move before it, so any wait for the server is counted too.
        if re.match(r"Your turn|(Thrym|Wade|Ymir) st", line):
            began = time.monotonic()
        if line.startswith("Game over"):
            break
    assert storms == 12
    return slowest


def crowd_with_hard_giants():
    people, onlooker = [Player() for _ in range(50)], Player()
    for number, person in enumerate(people):
        person.ask(f"join crowd-{number}" + "\nsummon hard" * 3)
    with ThreadPoolExecutor(len(people)) as pool:
        games = [pool.submit(pass_to_the_end, person) for person in people]
        for person in people:
            person.send("start")
        slowest_reply = 0
        while not all(game.done() for game in games):
            asked = time.monotonic()
            onlooker.ask("rooms")
            slowest_reply = max(slowest_reply, time.monotonic() - asked)
            time.sleep(0.01)
    slowest_move = max(game.result() for game in games)
    print(f"slowest move {slowest_move:.3f} s, slowest reply {slowest_reply:.3f} s")
    assert slowest_move < 1 and slowest_reply < 1
    for person in [*people, onlooker]:
        person.quit()


def send_too_much():
    player = Player()
    assert player.ask("x" * 10_000_000)[-1] == "Sorry: that line is too long."
    assert player.ask("rules\n" * 1000).count("LAKES IN GIANT FOOTPRINTS") == 1000
    player.quit()


def flood_a_room():
    host, stranger = Player(), Player()
    host.ask("join flooded")
    with ThreadPoolExecutor(1) as pool:  # Read while sending, since the replies fill any buffer.
        pool.submit(stranger.send, "join flooded\nstart\nleave\n" * 4000 + "?")
        replies = stranger.read_until("Sorry: that isn't a command")
    assert sum(line.startswith("Sorry: too many have joined") for line in replies) == 4000 - 9
    assert host.ask("").count("Thrym joins.") == 9
    host.quit()
    stranger.quit()


def start_duel():
    room, surt, thrym = f"duel-{next(duels)}", Player(), Player()
    for player in surt, thrym:
        player.ask(f"join {room}")
    surt.ask("start")
    thrym.ask("")
    return surt, thrym


def pass_turns(surt, thrym, turns):
    """Counts the game's turns from 0. Only the mover reads what has been said."""
    for turn in turns:
        (surt if turn % 4 in (0, 3) else thrym).ask("pass")


def hang_up_in_round_3(last_words):
    """Returns Thrym, who has yet to read what came of Surt's last words."""
    surt, thrym = start_duel()
    pass_turns(surt, thrym, range(4))
    thrym.ask("")
    surt.hang_up(last_words)
    return thrym


def hang_up_after_handing_over():
    for times in 35, 500:
        thrym = hang_up_in_round_3("rules\n" * times + "handover hard\n")
        heard = thrym.read_until(("Surt stamps", "Surt leaves."))
        assert heard[:-1] == ["Surt (hard computer) takes over."], heard
        assert heard[-1].startswith("Surt stamps") and "Surt leaves." not in thrym.ask("")
        thrym.quit()


def hang_up_without_handing_over():
    for last_words in "handover", "quit\nhandover\n":
        thrym = hang_up_in_round_3(last_words)
        assert thrym.read_until("Surt") == ["Surt leaves."]
        assert "Game over: Thrym wins!" in thrym.ask("")
        thrym.quit()


def start_level_duel():
    """Tries until the swells leave g8 north worth what it is on level ground."""
    while True:
        surt, thrym = start_duel()
        if Referee(GIANTS[:2], read_ground(surt)).merit("medium", ((6, 7), "north")) == 4:
            return surt, thrym
        surt.quit()
        thrym.quit()


def hang_up_after_the_last_move():
    surt, thrym = start_level_duel()
    surt.ask("step g8 north")
    pass_turns(surt, thrym, range(1, 23))
    surt.hang_up("rules\n" * 500 + "pass\n")
    heard = thrym.read_until("Surt leaves.")
    assert [line for line in heard if re.match("Surt|Storm|Score|Game|Here", line)] == [
        "Surt stands still.",
        "Storm 12 of 12: Surt +4, Thrym +0",
        "Score: Surt 48, Thrym 0",
        "Game over: Surt wins!",
        "Here: Surt, Thrym. Type start to play.",
        "Surt leaves.",
    ], heard
    thrym.quit()


def hang_up_before_the_rivals_last_turn():
    surt, thrym = start_level_duel()
    surt.ask("pass")
    thrym.ask("step g8 north")
    pass_turns(surt, thrym, range(2, 22))
    thrym.hang_up("pass\n")
    heard = surt.read_until(("Thrym (", "Thrym leaves."))
    assert heard[-1] == "Thrym (medium computer) takes over."
    assert surt.ask("pass")[-4:] == [
        "Score: Surt 0, Thrym 48",
        "",
        "Game over: Thrym wins!",
        "Here: Surt, Thrym (medium computer). Type start to play.",
    ]
    surt.quit()


def hang_up_as_a_rival_passes():
    surt, thrym = start_duel()
    pass_turns(surt, thrym, range(4))
    surt.send("pass")
    thrym.hang_up("handover\n")
    heard = surt.read_until(("Thrym stamps", "Thrym leaves."))
    assert {"Surt stands still.", "Thrym (medium computer) takes over."} <= set(heard), heard
    assert heard[-1].startswith("Thrym stamps")
    surt.quit()


def draw_last_words(rng, room):
    """Commands that a rival would notice, among others with long, short or no replies."""
    orders = ["start", "start", "pass", "summon easy", "dismiss Wade", "handover easy", "leave"]
    orders += [f"join {room}"] * 2
    filler = ["rules", "help", "map", "dance", "", "x" * 300]
    words = ""
    for _ in range(rng.randrange(8)):
        line = rng.choice(filler) + "\n"
        words += line * (rng.choice([0, 10, 300, 6000]) // len(line))
        words += "quit" if rng.random() < 0.05 else rng.choice(orders)
        words += rng.choice(["\n", "\r\n"])
    return words + rng.choice(["", *orders])


def is_news(line):
    """Leaves out what depends on the swells, or on how soon a computer giant moves."""
    return re.search("joins|leaves|takes over|stands still|^Here|^The giants|^Game over", line)


def say_last_words(number, way):
    """Returns the rival of someone who sent their last words, and then went in this way."""
    rng, room, rival = random.Random(number), f"{way}-{number}", Player()
    words = draw_last_words(rng, room)
    if rng.random() < 0.7:
        player = Player()
        player.ask(f"join {room}")
        rival.ask(f"join {room}")
        if rng.random() < 0.5:
            player.ask("")  # With nothing unread, a close isn't a reset.
        leaver = player.socket
        player.lines.close()
    else:  # They don't even wait for the greeting.
        rival.ask(f"join {room}")
        leaver = socket.create_connection(("127.0.0.1", PORT), timeout=60)
        words = f"join {room}\n{words}"

    with leaver:
        leaver.sendall(words.encode())
        while fcntl.ioctl(leaver, SIOCOUTQNSD, bytes(4)) != bytes(4):
            time.sleep(0.001)
        if way == "stay":
            leaver.shutdown(socket.SHUT_WR)
            while leaver.recv(1 << 20):
                pass
        elif way == "linger":
            time.sleep(0.02)
        elif way == "reset":
            leaver.setsockopt(socket.SOL_SOCKET, socket.SO_LINGER, struct.pack("ii", 1, 0))
    return rival


def hang_up_in_every_way(number):
    """However someone hangs up, their rival hears the same as if they had read every reply."""
    rival = say_last_words(number, "stay")
    expected = list(filter(is_news, rival.ask("")))
    rival.quit()
    for way in "close", "linger", "reset":
        rival = say_last_words(number, way)
        heard, deadline = [], time.monotonic() + 10
        while len(heard) < len(expected) and time.monotonic() < deadline:
            heard += filter(is_news, rival.ask(""))
        assert heard == expected, f"draw {number}, {way}: {heard}, and not {expected}"
        rival.quit()


@contextmanager
def serving(*options):
    command = [os.environ["PROGRAM"], "--listen", f"127.0.0.1:{PORT}", *options]
    with subprocess.Popen(command, stdout=subprocess.PIPE, text=True) as server:
        try:
            assert server.stdout.readline().startswith("listening on")
            yield
            server.terminate()
            assert server.wait(timeout=20) == 0
        finally:
            server.kill()


def main():
    with serving():
        with ThreadPoolExecutor(30) as pool:
            list(pool.map(play_game, range(48), [False] * 30 + [True] * 18))
        for number, levels in enumerate(["medium", "hard", "easy medium hard", "hard hard"]):
            play_computers(number, levels.split())
        play_computers(4, ["medium"], handover=(3, "Surt"))
        play_computers(5, ["hard", "easy"], handover=(6, "Thrym"))
        send_too_much()
        flood_a_room()
        for _ in range(20):
            hang_up_after_handing_over()
            hang_up_without_handing_over()
            hang_up_after_the_last_move()
            hang_up_before_the_rivals_last_turn()
        for number in range(300):
            hang_up_as_a_rival_passes()
            hang_up_in_every_way(number)
    with serving("--turn-time", "2s"):
        crowd_with_hard_giants()


main()
