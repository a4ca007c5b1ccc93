"""A slow second version of the game, written from src/rules.txt and NOTES.md.

It's given the first ground and the moves that were made, and nothing else that the server says.
"""
SIDE = 14
ROUNDS = 12
WAYS = {"north": (0, -1), "east": (1, 0), "south": (0, 1), "west": (-1, 0)}  # clockwise
LEFT_FOOT_NORTH = {(0, -2): 1, (1, -2): 1, (0, -1): 2, (1, -1): 2, (0, 0): 3}

# The depths that each kind likes, the squares that it needs, and its fare.
BATHERS = {
    "paddlers": (lambda depth: depth in (1, 2), 2, 1),
    "swimmers": (lambda depth: depth in (3, 4), 5, 2),
    "divers": (lambda depth: depth >= 5, 2, 4),
}


def name(at):
    return f"{chr(ord('a') + at[0])}{at[1] + 1}"


def in_reading_order(squares):
    return sorted(squares, key=lambda at: (at[1], at[0]))


def beside(squares):
    return {(x + dx, y + dy) for x, y in squares for dx, dy in WAYS.values()} - set(squares)


def turned(x, y, quarters):
    """Turns an offset clockwise."""
    for _ in range(quarters % 4):
        x, y = -y, x
    return x, y


def flood(ground):
    """Works out the depths by letting the sea in over the lowest shore, a square at a time."""
    shore = {at: height for at, height in ground.items() if 0 in at or SIDE - 1 in at}
    depths = {}
    while shore:
        x, y = min(shore, key=shore.get)
        level = shore.pop((x, y))
        depths[x, y] = level - ground[x, y]
        for at in [(x - 1, y), (x + 1, y), (x, y - 1), (x, y + 1)]:
            if at in ground and at not in depths:
                shore.setdefault(at, max(level, ground[at]))
    return depths


def find_lakes(depths):
    wet = {at for at in depths if depths[at] > 0}
    while wet:
        lake = {in_reading_order(wet)[0]}
        while more := beside(lake) & wet:
            lake |= more
        wet -= lake
        yield in_reading_order(lake)


class Foot:
    def __init__(self, is_left, heel, way):
        self.is_left, self.heel, self.quarters = is_left, heel, list(WAYS).index(way)
        self.hollow = {}
        for (x, y), sinking in LEFT_FOOT_NORTH.items():
            dx, dy = turned(x if is_left else -x, y, self.quarters)
            self.hollow[heel[0] + dx, heel[1] + dy] = sinking

    def can_follow(self, other):
        dx, dy = self.heel[0] - other.heel[0], self.heel[1] - other.heel[1]
        rightward, _ = turned(dx, dy, -other.quarters)
        is_crossed = rightward > 0 if self.is_left else rightward < 0
        is_opposite = abs(self.quarters - other.quarters) == 2
        return abs(dx) <= 3 and abs(dy) <= 3 and not is_crossed and not is_opposite


class Referee:
    def __init__(self, giants, ground):
        self.ground = dict(ground)
        self.feet = {giant: [] for giant in giants}
        self.scores = {giant: 0 for giant in giants}
        self.stayers = list(giants)
        self.round = 1
        self.opener = giants[0]  # who had the turn when this round began
        self.waiting = list(giants)  # who has yet to move in this round
        self.reports = []  # the storms and scores that should have been printed so far

    def is_over(self):
        return self.round > ROUNDS or len(self.stayers) < 2

    def mover(self):
        return self.waiting[0]

    def next_foot(self, heel, way):
        return Foot(len(self.feet[self.mover()]) % 2 == 0, heel, way)

    def legal_steps(self):
        free = set(self.ground)
        for giant in self.stayers:
            for foot in self.feet[giant][-1 if giant == self.mover() else -2 :]:
                free -= set(foot.hollow)

        def is_legal(foot):
            standing = self.feet[self.mover()][-1:]
            return free.issuperset(foot.hollow) and all(map(foot.can_follow, standing))

        steps = [(heel, way) for way in WAYS for heel in in_reading_order(self.ground)]
        return [step for step in steps if is_legal(self.next_foot(*step))]

    def step(self, heel, way):
        self.stamp(heel, way)
        self.end_turn()

    def stamp(self, heel, way):
        foot = self.next_foot(heel, way)
        self.feet[self.mover()].append(foot)
        for at, sinking in foot.hollow.items():
            self.ground[at] -= sinking
        rim = in_reading_order(beside(foot.hollow) & set(self.ground))
        share, extra = divmod(9, len(rim))
        for i, at in enumerate(rim):
            self.ground[at] += share + (i < extra)

    def merit(self, level, step):
        """A medium or hard giant's measure of a step, or of None, which is standing still."""
        trial = Referee(list(self.feet), self.ground)
        trial.feet = {giant: list(feet) for giant, feet in self.feet.items()}
        trial.waiting = [self.mover()]
        if step:
            trial.stamp(*step)
        trial.storm()
        rivals = [trial.scores[giant] for giant in self.stayers if giant != self.mover()]
        return trial.scores[self.mover()] - (max(rivals) if level == "hard" else 0)

    def computer_moves(self, level):
        """The moves that a computer giant may make, with None for a pass."""
        steps = self.legal_steps()
        if level == "easy":
            return steps or [None]
        return [max([*steps, None], key=lambda step: self.merit(level, step))]

    def leave(self, giant):
        if self.round == ROUNDS and giant not in self.waiting:
            return  # The computer takes over, and has no move to make.
        self.stayers.remove(giant)
        if self.is_over():
            self.report_scores()
        elif giant == self.mover():
            self.end_turn()
        elif giant in self.waiting:
            self.waiting.remove(giant)

    def end_turn(self):
        self.waiting.pop(0)
        if not self.waiting:
            self.storm()
            giants = list(self.scores)
            after = giants.index(self.opener) + 1
            order = giants[after:] + giants[:after]
            self.waiting = [giant for giant in order if giant in self.stayers]
            self.opener = self.waiting[0]
            self.round += 1

    def storm(self):
        depths = flood(self.ground)
        lakes = list(find_lakes(depths))
        gains, lines = dict.fromkeys(self.scores, 0), []
        for lake in lakes:
            parties = []
            for kind, (likes, room, fare) in BATHERS.items():
                spots = {at for at in lake if likes(depths[at])}
                if len(spots) < room:
                    continue
                is_best = len(spots) == max(sum(likes(depths[at]) for at in one) for one in lakes)
                shares = []
                for giant, feet in self.feet.items():
                    own = spots & {at for foot in feet for at in foot.hollow}
                    if points := len(own) * fare * (2 if is_best else 1):
                        gains[giant] += points
                        shares.append(f"{giant} +{points}")
                paid = ", ".join(shares) or "nobody scores"
                parties.append(f"  {len(spots)} {kind}{' (best lake)' * is_best}: {paid}")
            if parties:
                lines += [f"Lake {name(lake[0])}, {len(lake)} squares", *parties]

        for giant, gain in gains.items():
            self.scores[giant] += gain
        gained = ", ".join(f"{giant} +{gain}" for giant, gain in gains.items())
        self.reports += [f"Storm {self.round} of {ROUNDS}: {gained}", *lines]
        self.report_scores()

    def report_scores(self):
        totals = ", ".join(
            f"{giant} {score}{' (left)' * (giant not in self.stayers)}"
            for giant, score in self.scores.items()
        )
        self.reports.append(f"Score: {totals}")

    def outcome(self):
        best = max(self.scores[giant] for giant in self.stayers)
        winners = [giant for giant in self.stayers if self.scores[giant] == best]
        verdict = "wins!" if len(winners) == 1 else "share the win."
        return f"Game over: {' and '.join(winners)} {verdict}"
