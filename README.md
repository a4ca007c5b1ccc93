# Lakes in Giant Footprints

A board game for two to four players, served over TCP. Giants stamp hollows into soft ground, and rain decides whose footprints become the best swimming lakes.

## Playing

    stet build
    tmp/main --listen 127.0.0.1:4000

Each player connects with any line-by-line client, such as `nc 127.0.0.1 4000`, and types `join`. When everyone is there, the first to have joined can begin like this:

    start
    try g8 north
    step g8 north

`try` previews a step, and `step` puts your heel on g8 with your toes to the north. On level ground, that leaves a lake two to four deep, inside a rim:

     .   +1   +1    .
    +1  ~~2S ~~2S  +1
    +1  ~~3S ~~3S  +1
    +1  ~~4S  +1    .
     .   +1    .    .

Everyone steps once in each of 12 rounds, and a storm ends each round. Paddlers, swimmers and divers then go to the lakes that have enough water of their depth, and score for the giants whose footprints they're in. Join hollows to draw swimmers, tread twice to draw divers, or break a rival's rim and drain their lake.

Type `rules` for [the full rules](src/rules.txt), and `help` for the commands. `join ROOM` lets several games run at once. A turn is passed after five minutes, which `--turn-time 90s` changes. Games are kept in memory only, and anyone who can reach the port can play.

## What's proved

- **Water** on every square stands exactly as high as the lowest escape route to the edge allows, on any ground.
- **A step** leaves the total amount of earth unchanged. Ground sinks only under the foot, and rises only beside it. The foot's shape, and how far each square moves, are only tested.
- **Footprints** are never removed or given to another giant by a later step. Each group of bathers is worth to a giant just the fares of those in that giant's own footprints, whoever shares the lake. Adding those up into the score is only tested.
- **Bathers** are only put in water of their own depth, in groups that are large enough. Finding the lakes, sending bathers to every one that suits them, and choosing the best are only tested.
- **Feet** alternate: a step is never made with the foot that the giant planted last.
- **A room** takes a step or a pass only from the player whose turn it is. A refused move or a `try` leaves the game as it was. The order of turns, the reach of a stride, and that legal steps are accepted are only tested.

## What's only tested

The commands, the maps and reports, joining and leaving, the turn timer, and players who act at the same moment. test/run.py also plays 30 whole games at once against the built server, and checks the earth, the water and the scores that the players are shown.

Indexes and arithmetic are checked at run time where they aren't proved. A failed check in a command ends only that player's connection.
