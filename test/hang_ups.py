"""Sends lines just before a hang-up. A scene can't, since a simulated reset throws them away."""
import fcntl
import random
import re
import socket
import struct
import time
from itertools import count

from client import GIANTS, PORT, Player, read_ground, serving
from referee import Referee

SIOCOUTQNSD = 0x894B  # asks Linux how much a socket has yet to send
duels = count()


def start_duel():
    room, surt, thrym = f"duel-{next(duels)}", Player(), Player()
    for player in surt, thrym:
        player.ask(f"join {room}")
    surt.ask("start")
    thrym.ask("")
    return surt, thrym


def pass_turns(surt, thrym, turns):
    """Counts the game's turns from 0. Only the mover reads what has been said."""
    for turn in turns:
        rounds_done, place_in_round = divmod(turn, 2)  # They take it in turns to open a round.
        (surt, thrym)[(rounds_done + place_in_round) % 2].ask("pass")


def hang_up_in_round_3(last_words):
    """Returns Thrym, who has yet to read what came of Surt's last words."""
    surt, thrym = start_duel()
    pass_turns(surt, thrym, range(4))
    thrym.ask("")
    surt.hang_up(last_words)
    return thrym


def hang_up_after_handing_over():
    for times in 35, 500:
        thrym = hang_up_in_round_3("rules\n" * times + "handover hard\n")
        heard = thrym.read_until(("Surt stamps", "Surt leaves."))
        assert heard[:-1] == ["Surt (hard computer) takes over."], heard
        assert heard[-1].startswith("Surt stamps") and "Surt leaves." not in thrym.ask("")
        thrym.quit()


def hang_up_without_handing_over():
    for last_words in "handover", "quit\nhandover\n":
        thrym = hang_up_in_round_3(last_words)
        assert thrym.read_until("Surt") == ["Surt leaves."]
        assert "Game over: Thrym wins!" in thrym.ask("")
        thrym.quit()


def start_duel_where_g8_pays_4():
    """The swells are random, so this tries until a step to g8 north would pay 4 in each storm."""
    while True:
        surt, thrym = start_duel()
        if Referee(GIANTS[:2], read_ground(surt)).merit("medium", ((6, 7), "north")) == 4:
            return surt, thrym
        surt.quit()
        thrym.quit()


def hang_up_after_the_last_move():
    surt, thrym = start_duel_where_g8_pays_4()
    surt.ask("step g8 north")
    pass_turns(surt, thrym, range(1, 23))
    surt.hang_up("rules\n" * 500 + "pass\n")
    heard = thrym.read_until("Surt leaves.")
    assert [line for line in heard if re.match("Surt|Storm|Score|Game|Here", line)] == [
        "Surt stands still.",
        "Storm 12 of 12: Surt +4, Thrym +0",
        "Score: Surt 48, Thrym 0",
        "Game over: Surt wins!",
        "Here: Surt, Thrym. Type start to play.",
        "Surt leaves.",
    ], heard
    thrym.quit()


def hang_up_before_the_rivals_last_turn():
    surt, thrym = start_duel_where_g8_pays_4()
    surt.ask("pass")
    thrym.ask("step g8 north")
    pass_turns(surt, thrym, range(2, 22))
    thrym.hang_up("pass\n")
    heard = surt.read_until(("Thrym (", "Thrym leaves."))
    assert heard[-1] == "Thrym (medium computer) takes over."
    assert surt.ask("pass")[-4:] == [
        "Score: Surt 0, Thrym 48",
        "",
        "Game over: Thrym wins!",
        "Here: Surt, Thrym (medium computer). Type start to play.",
    ]
    surt.quit()


def hang_up_as_a_rival_passes():
    surt, thrym = start_duel()
    pass_turns(surt, thrym, range(4))
    surt.send("pass")
    thrym.hang_up("handover\n")
    heard = surt.read_until(("Thrym stamps", "Thrym leaves."))
    assert {"Surt stands still.", "Thrym (medium computer) takes over."} <= set(heard), heard
    assert heard[-1].startswith("Thrym stamps")
    surt.quit()


def draw_last_words(rng, room):
    """Commands that a rival would notice, among others with long, short or no replies."""
    orders = ["start", "start", "pass", "summon easy", "dismiss Wade", "handover easy", "leave"]
    orders += [f"join {room}"] * 2
    filler = ["rules", "help", "map", "dance", "", "x" * 300]
    words = ""
    for _ in range(rng.randrange(8)):
        line = rng.choice(filler) + "\n"
        words += line * (rng.choice([0, 10, 300, 6000]) // len(line))
        words += "quit" if rng.random() < 0.05 else rng.choice(orders)
        words += rng.choice(["\n", "\r\n"])
    return words + rng.choice(["", *orders])


def is_news(line):
    """Leaves out what depends on the swells, or on how soon a computer giant moves."""
    return re.search("joins|leaves|takes over|stands still|^Here|^The giants|^Game over", line)


def wait_until_sent(connection):
    """A reset throws away what the client has yet to send, and the server can't obey that."""
    while fcntl.ioctl(connection, SIOCOUTQNSD, bytes(4)) != bytes(4):
        time.sleep(0.001)


def say_last_words(number, manner):
    """Returns the rival of someone who sent their last words, and then went in this manner."""
    rng, room, rival = random.Random(number), f"{manner}-{number}", Player()
    words = draw_last_words(rng, room)
    if rng.random() < 0.7:
        player = Player()
        player.ask(f"join {room}")
        rival.ask(f"join {room}")
        if rng.random() < 0.5:
            player.ask("")  # With nothing unread, a close isn't a reset.
        leaver = player.socket
        player.lines.close()
    else:  # They don't even wait for the greeting.
        rival.ask(f"join {room}")
        leaver = socket.create_connection(("127.0.0.1", PORT), timeout=60)
        words = f"join {room}\n{words}"

    with leaver:
        leaver.sendall(words.encode())
        wait_until_sent(leaver)
        if manner == "stay":
            leaver.shutdown(socket.SHUT_WR)
            while leaver.recv(1 << 20):
                pass
        elif manner == "linger":
            time.sleep(0.02)
        elif manner == "reset":
            leaver.setsockopt(socket.SOL_SOCKET, socket.SO_LINGER, struct.pack("ii", 1, 0))
    return rival


def hang_up_in_every_manner(number):
    """However someone hangs up, their rival hears the same as if they had read every reply."""
    rival = say_last_words(number, "stay")
    expected = list(filter(is_news, rival.ask("")))
    rival.quit()
    for manner in "close", "linger", "reset":
        rival = say_last_words(number, manner)
        heard, deadline = [], time.monotonic() + 10
        while len(heard) < len(expected) and time.monotonic() < deadline:
            heard += filter(is_news, rival.ask(""))
        assert heard == expected, f"draw {number}, {manner}: {heard}, and not {expected}"
        rival.quit()


def run():
    with serving():
        for _ in range(20):
            hang_up_after_handing_over()
            hang_up_without_handing_over()
            hang_up_after_the_last_move()
            hang_up_before_the_rivals_last_turn()
        for number in range(300):
            hang_up_as_a_rival_passes()
            hang_up_in_every_manner(number)
