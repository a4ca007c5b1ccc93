"""Plays whole games, and compares all that the players are shown with the referee."""
import random
import re
from concurrent.futures import ThreadPoolExecutor
from itertools import zip_longest

from client import GIANTS, Player, read_depths, read_ground, serving
from referee import WAYS, Referee, flood, name


def take_turn(rng, mover, referee, may_pass):
    """Checks the board and the steps that the mover is shown, and returns the reply to a move."""
    assert read_ground(mover) == referee.ground
    assert read_depths(mover) == flood(referee.ground)

    steps = referee.legal_steps()
    offers = [line.split(":") for line in mover.ask("moves") if ":" in line]
    offered = [(heel, way.strip()) for way, heels in offers for heel in heels.split()]
    assert offered == [(name(heel), way) for heel, way in steps]

    # The referee isn't told of a step that's tried or refused, so neither may change anything.
    heel, way = rng.choice(list(referee.ground)), rng.choice(list(WAYS))
    if (heel, way) in steps:
        assert mover.ask(f"try {name(heel)} {way}")[0] == "If you stepped there:"
    else:
        assert mover.ask(f"step {name(heel)} {way}")[0].startswith("Sorry")

    if not steps or (may_pass and rng.random() < 0.2):
        referee.end_turn()
        return mover.ask("pass")
    heel, way = rng.choice(steps)
    referee.step(heel, way)
    return mover.ask(f"step {name(heel)} {way}")


def check_reports(number, heard, referee):
    reports = [line for line in heard if re.match(r"Storm|Lake|Score|  \d+ [a-z]+ers", line)]
    for shown, expected in zip_longest(reports, referee.reports):
        assert shown == expected, f"game {number} showed {shown!r}, and not {expected!r}"
    assert [line for line in heard if line.startswith("Game over")] == [referee.outcome()]


def play_game(number, is_restless):
    """Plays random steps to the end, beside a referee. Restless players also pass and leave."""
    rng = random.Random(number)
    players = {giant: Player() for giant in GIANTS[: 2 + number % 3]}
    for player in players.values():
        player.ask(f"join room-{number}")
    witness = rng.choice(list(players.values()))  # stays to the end
    players["Surt"].ask("start")
    witness.ask("")
    heard = witness.ask("score")[-1:]
    referee = Referee(list(players), read_ground(witness))
    earth = sum(referee.ground.values())

    while not referee.is_over():
        turn = [line for line in heard if line.startswith("Round")][-1]
        assert turn == f"Round {referee.round} of 12: {referee.mover()} to step."
        leaver = rng.choice(referee.stayers)
        if is_restless and players[leaver] is not witness and rng.random() < 0.08:
            players[leaver].ask("leave")
            referee.leave(leaver)
            heard += witness.ask("")
            continue

        mover = players[referee.mover()]
        mover.ask("")
        assert sum(read_ground(mover).values()) == earth
        reply = take_turn(rng, mover, referee, is_restless)
        assert not reply[0].startswith("Sorry"), reply
        heard += reply if mover is witness else witness.ask("")

    check_reports(number, heard, referee)
    assert is_restless or sum(line.startswith("Storm") for line in heard) == 12
    for player in players.values():
        player.quit()


def play_computers(number, levels, handover=None):
    """Plays random steps against computer giants, while the referee judges each of their moves.

    `handover` is a round and a mover. Until that turn, Thrym is a person too.
    """
    rng, person = random.Random(number), Player()
    people = {"Surt": person, "Thrym": Player()} if handover else {"Surt": person}
    for one in people.values():
        one.ask(f"join solo-{number}")
    for command in [*(f"summon {level}" for level in levels[len(people) - 1 :]), "start"]:
        person.ask(command)
    referee = Referee(GIANTS[: 1 + len(levels)], read_ground(person))
    heard = []

    while not referee.is_over():
        giant = referee.mover()
        if (referee.round, giant) == handover:  # The referee isn't told, so nothing may change.
            leaver = people.pop("Thrym")
            assert leaver.ask(f"handover {levels[0]}")[-1] == "You leave the room."
            leaver.quit()

        if giant in people:
            moves = [rng.choice(referee.legal_steps() or [None])]
            people[giant].send(f"step {name(moves[0][0])} {moves[0][1]}" if moves[0] else "pass")
        else:
            moves = referee.computer_moves(levels[GIANTS.index(giant) - 1])

        heard += person.read_until(tuple(f"{one} st" for one in GIANTS))
        step = re.fullmatch(rf"{giant} stamps: \w+ heel on (\w)(\d+), toes (\w+)\.", heard[-1])
        move = step and ((ord(step[1]) - ord("a"), int(step[2]) - 1), step[3])
        assert move in moves, f"game {number} showed {heard[-1]!r}, and not one of {moves}"
        if move:
            referee.step(*move)
        else:
            assert heard[-1] == f"{giant} stands still."
            referee.end_turn()

    check_reports(number, heard + person.read_until("Game over"), referee)
    person.quit()


def run():
    with serving():
        with ThreadPoolExecutor(30) as pool:
            list(pool.map(play_game, range(48), [False] * 30 + [True] * 18))
        for number, levels in enumerate(["medium", "hard", "easy medium hard", "hard hard"]):
            play_computers(number, levels.split())
        play_computers(4, ["medium"], handover=(3, "Surt"))
        play_computers(5, ["hard", "easy"], handover=(6, "Thrym"))
