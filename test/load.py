"""Gives the server more than it's used to: many rooms, long input and a flood of joins."""
import re
import time
from concurrent.futures import ThreadPoolExecutor

from client import Player, serving


def pass_to_the_end(person):
    """Returns the longest that a computer giant took over a move."""
    storms, slowest, began = 0, 0, None
    for line in person.lines:
        assert "runs out of time" not in line and not line.startswith("Sorry"), line
        storms += line.startswith("Storm")
        if re.match(r"(Thrym|Wade|Ymir) st", line):
            slowest = max(slowest, time.monotonic() - began)
        if line.startswith("Your turn"):
            person.send("pass")

        # A turn begins with the move before it, so any wait for the server is counted too.
        if re.match(r"Your turn|(Thrym|Wade|Ymir) st", line):
            began = time.monotonic()
        if line.startswith("Game over"):
            break
    assert storms == 12
    return slowest


def crowd_with_hard_giants():
    people, onlooker = [Player() for _ in range(50)], Player()
    for number, person in enumerate(people):
        person.ask(f"join crowd-{number}" + "\nsummon hard" * 3)
    with ThreadPoolExecutor(len(people)) as pool:
        games = [pool.submit(pass_to_the_end, person) for person in people]
        for person in people:
            person.send("start")
        slowest_reply = 0
        while not all(game.done() for game in games):
            asked = time.monotonic()
            onlooker.ask("rooms")
            slowest_reply = max(slowest_reply, time.monotonic() - asked)
            time.sleep(0.01)
    slowest_move = max(game.result() for game in games)
    print(f"slowest move {slowest_move:.3f} s, slowest reply {slowest_reply:.3f} s")
    assert slowest_move < 1 and slowest_reply < 1
    for person in [*people, onlooker]:
        person.quit()


def send_too_much():
    player = Player()
    assert player.ask("x" * 10_000_000)[-1] == "Sorry: that line is too long."
    assert player.ask("rules\n" * 1000).count("LAKES IN GIANT FOOTPRINTS") == 1000
    player.quit()


def flood_a_room():
    host, stranger = Player(), Player()
    host.ask("join flooded")
    with ThreadPoolExecutor(1) as pool:  # Read while sending, since the replies fill any buffer.
        pool.submit(stranger.send, "join flooded\nstart\nleave\n" * 4000 + "?")
        replies = stranger.read_until("Sorry: that isn't a command")
    assert sum(line.startswith("Sorry: too many have joined") for line in replies) == 4000 - 9
    assert host.ask("").count("Thrym joins.") == 9
    host.quit()
    stranger.quit()


def run():
    with serving():
        send_too_much()
        flood_a_room()
    with serving("--turn-time", "2s"):
        crowd_with_hard_giants()
