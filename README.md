# Lakes in Giant Footprints

This is a server for a board game that you play by typing. Two to four giants stamp hollows into a muddy plain, and rain decides whose footprints become the best swimming lakes. You can play against friends, the computer, or both.

## Try a game

Build the server, and start it:

    stet build
    tmp/main --listen 127.0.0.1:4000

In another terminal, connect with any line-by-line client, such as `nc 127.0.0.1 4000`, and type these lines:

    join
    summon
    start
    try g8 north
    step g8 north

You join as Surt, and summon Thrym, a computer giant, to play against. `try` previews a step, and `step` puts your heel on g8 with your toes to the north. Here is part of the map that followed in one game:

         e    f    g    h    i    j
     5  +1   +1   +2   +2   +1    .
     6   .   +2  ~~1S ~~1S  +2   +1
     7   .   +1  ~~3S ~~2S  +2   +1
     8   .   +1  ~~4S  +2   +1   +2
     9   .    .   +1   +1   +1   +2

`~~4S` is water four deep under Surt's foot, `+1` is raised ground, and a dot is level ground. Your foot will cover the same five squares. But each plain begins with four low swells at random places, so the heights, the depths, Thrym's steps and the scores vary from game to game.

Thrym moves next, and you're told when it's your turn again. Type `moves` to see where you can step, `help` for the other commands, and `rules` for [the full rules](src/rules.txt).

## How to play

Everyone steps or passes once in each of 12 rounds, and a storm ends each round. Paddlers, swimmers and divers then go to the lakes that have enough water of their depth, and score for the giants whose footprints they're in. You can join hollows to draw swimmers, tread twice to draw divers, or break a rival's rim to drain their lake. The highest total wins.

**With friends.** Everyone connects and joins the same room, as in `join fen`, and then anyone types `start`. Each room has its own game. A turn is passed after five minutes, unless the server has another limit, such as `--turn-time 90s`.

**With the computer.** Between games, anyone seated can `summon easy`, `summon medium` or `summon hard`, or send a computer giant away, as in `dismiss Thrym`. The level is medium if you don't name one.

- An easy giant steps at random.
- A medium giant takes the step that leaves it the most points per storm, as `try` would show them.
- A hard giant takes the step that leaves it the greatest lead per storm over its best rival.

**If you have to go.** Until your turn in round 12 is over, `leave`, `quit` and a dropped connection all forfeit. To have the computer finish for you, type `handover` at any point in the game, with a level if you don't want medium. You leave the room, but your giant plays on and can still win. After your last turn, any way of going counts as a plain `handover`. When a room's last person goes, its game ends and its computer giants go too.

## Limits

- Games are kept in memory only, and anyone who can reach the port can play.
- Rooms aren't private. Anyone can list those that are waiting, take a free seat and start the game.
- So that a stranger can't flood you, a room admits at most 10 joins in any 60 seconds, counting each `summon`. But one machine can use up a room's joins, crowd the list of rooms or fill the server.
- A command needs its line end, and only the reply shows that it arrived. You may be dropped if you stay connected and never read.
- A move counts for whichever of your turns it arrives in, so a late or repeated one can spend your next turn.

## What's proved

`stet prove` shows that these hold for every input.

- **Water** stands exactly as high as its lowest route to the edge allows, and waters that meet are one lake.
- **A step** is accepted just when the rules allow it. It presses the hollow and raises the rim that they describe, and no earth is made or lost. `moves`, `try` and the first-step hint follow the same rules.
- **Bathers** come to just the lakes that suit them, with one on each square of their depth.
- **Scores** change only in a storm, by what the bathers in a giant's own footprints pay. A footprint never changes hands. The winners are the highest scorers who stayed.
- **Turns** go round in order. Everyone who stays has one in each round, nobody moves out of turn, and each finished round brings one storm.
- **The timer** passes only a person's turn, and only when it's overdue. Each new turn restarts the clock.
- **Computer giants** make legal moves, on their own turns. A medium or hard giant never has a better move by its own measure.
- **Going** forfeits only your own giant, and only before your last turn is over. A handover leaves the game as it was. The exception is the last person, whose going empties the room.
- **A room** keeps to its limit on joins. Within that limit, it turns a person away only if it has four people or is in a game. Nothing that it refuses changes it.

The proofs cover one room and its game, once a command has reached that room. They don't rule out a crash or a hang, and they say nothing of the text that players type or see.

## What's only tested

- **A game's result.** A room is proved to end its game at the right moment. It's only tested that it carries out the very last move, time-out or departure correctly, and announces the right score and winners.
- **What the proofs take on trust.** That's the squares' names, rows, columns and edges, the points that each bather brings, and how many squares each kind needs.
- **The server around the rooms.** It has to read commands, get each to the right room with the right time, list the rooms, forget empty ones, run the timer with the limit that was set, and let each computer giant think. It also has to cope with players who act at once, go silent, quit, hang up or join again.
- **What players see.** That covers the maps, the reports, and which reason a refusal gives.
- **Some smaller rules.** These are the first swells, that there's always a step to hint at, that an easy giant's steps are equally likely, and which of equally good steps the others take.

`stet test --scripts` runs the tests. Some play whole games on the built server, and compare what the players see with test/referee.py, a second version of the rules. Others check that lines sent just before a hang-up are obeyed, which relies on the system keeping a connection's input after a reset, as Linux does. Another requires every move within a second while 50 rooms each have three hard giants. The slowest takes about 0.2 s on four cores, and 0.6 s on one.

Indexes and arithmetic that aren't proved are checked as the server runs, and so is that nobody takes two seats in one room. A failed check in a command ends only that player's connection, and one in a computer giant's turn holds up only its own game.
