# Lakes in Giant Footprints

A board game for two to four players, served over TCP, where computer giants can take the other seats. Giants stamp hollows into soft ground, and rain decides whose footprints become the best swimming lakes.

## Playing

    stet build
    tmp/main --listen 127.0.0.1:4000

Each player connects with any line-by-line client, such as `nc 127.0.0.1 4000`, and types `join`. When everyone is there, the first to have joined can begin like this:

    start
    try g8 north
    step g8 north

`try` previews a step, and `step` puts your heel on g8 with your toes to the north. On level ground, that leaves a lake two to four deep, inside a rim:

     .   +1   +1    .
    +1  ~~2S ~~2S  +1
    +1  ~~3S ~~3S  +1
    +1  ~~4S  +1    .
     .   +1    .    .

Everyone steps once in each of 12 rounds, and a storm ends each round. Paddlers, swimmers and divers then go to the lakes that have enough water of their depth, and score for the giants whose footprints they're in. Join hollows to draw swimmers, tread twice to draw divers, or break a rival's rim and drain their lake.

Type `rules` for [the full rules](src/rules.txt), and `help` for the commands. `join ROOM` lets several games run at once. A turn is passed after five minutes, which `--turn-time 90s` changes. Games are kept in memory only, and anyone who can reach the port can play.

A command needs its line end, and only the reply shows that it arrived. Every whole line that reaches the server before you hang up is obeyed, whether or not you read the replies, though you may be dropped if you stay connected and never read. A move counts for whichever of your turns it arrives in, so a late or repeated one can spend your next turn.

Rooms aren't private. Anyone can list those that are waiting, take a free seat and start the game. So that a stranger can't flood you, a room admits at most 10 joins in any 60 seconds. But one machine can use up a room's joins, crowd the list of rooms or fill the server.

## Playing alone

Connect, and summon up to three computer giants:

    join fen
    summon hard
    start

They move by themselves, and stay for the next game. Plain `summon` means medium, and `dismiss Thrym` sends Thrym away between games.

- **Easy** steps at random.
- **Medium** takes the step that leaves it the most points per storm, as `try` would show them.
- **Hard** takes the step that leaves it the greatest lead per storm over its best rival.

Each `summon` counts as one of the room's 10 joins. A person who joins a full room between games takes the seat of the computer giant that's last in joining order. When the last person leaves, the computer giants go too.

## Going partway through a game

Until your turn in round 12 is over, `leave`, `quit` and a dropped connection all forfeit. To have the computer finish for you instead, type this, on your turn or off it:

    handover hard

The level is easy, medium or hard, and plain `handover` means medium. You leave the room, and your giant plays on as a computer giant, with its name, feet, footprints, score and place in the order. It can win, and stays seated after the game. A handover doesn't count as a join.

Once you've had your last turn, going forfeits nothing. `leave`, `quit` and a dropped connection then do just what plain `handover` does, so your giant gets the last storm and can win.

If you're the room's last person, in any round, there's nobody to play on for, so the room empties and its game ends.

## What's proved

- **Water** on every square stands exactly as high as the lowest escape route to the edge allows, on any ground.
- **A step** leaves the total amount of earth unchanged. It presses exactly the hollow that the rules draw, where the player aimed it. The rim shares that earth as evenly as it can, and no other square moves.
- **Lakes.** Each wet square is in exactly one lake. A lake is in one piece, and has all the water that touches it, so waters that meet are one lake.
- **Bathers.** Each lake gets one group of every kind that it suits, and no other. A group takes just that lake's squares of its depth, and no square has two bathers. A lake is the best for a kind just when no lake has more room for them.
- **Footprints** are never removed or given to another giant.
- **Scores** start at 0, and only a storm changes one. It adds just the points for the bathers in that giant's own footprints, doubled at a best lake, whoever shares the lake. The winners are the highest scorers who stayed.
- **Legal steps.** The mover's step is accepted just when it keeps the rules of the stride, is wholly on the board and misses every standing foot. Feet alternate, beginning with the left. `moves`, `try` and the first-step hint are worked out by the same rules. The hinted step keeps off the edge, and is g8 north whenever that's legal. It's only tested that there's always a step to hint at.
- **Turns.** It's always the turn of a player who's still there. Everyone who stays has one turn in each round, and each round that's finished brings exactly one storm. Players take it in turns to open a round, in joining order and skipping any who have left, so nobody opens two running. The others follow in the same order. A game ends after 12 rounds, or at once if only one player is left.
- **A room** takes a step or a pass only from the player whose turn it is, never refuses their pass or legal step, and makes just that move in the game. A refused move or a `try` leaves the game as it was. The players in a game are just those who are seated, with one giant each. One who leaves before their last turn is over takes only their own giant out. But when the last person leaves or hands over, no computer giant or game remains.
- **Computer giants** move only on their own turn, and a move does to the game just what a person's would. Their steps are legal. An easy giant passes only if it has no legal step. A medium or hard giant has no better move by its own measure, in the game as it stands when it moves, and passes only if every step is worse. Which of equally good steps it takes, and that easy's steps are equally likely, are only tested.
- **A handover** that reaches a room is accepted just when there's a game. It doesn't count as a join, and isn't refused for too many. Unless it's the last person's, it makes their giant a computer giant of the level that they asked for, in the same seat, so all that's proved of computer giants holds for it. The other seats, the ground, feet, scores, turn and clock stay as they were. A refused handover leaves the room as it was.
- **Going after your last turn** does just what a plain handover does, once it reaches a room. Nothing that a room does puts your giant out of that game, so long as a person stays.
- **Joins.** A room admits at most 10 joins in any 60 seconds, counting each summons. Within that limit, it refuses a person only if it has four people or is in a game. A join unseats nobody, except, in a full room, the computer giant that's last in joining order. A dismissal unseats just the computer giant that it names, and only between games. A refused join, summons or dismissal leaves the room as it was.
- **Time.** When the timer looks at a room, it passes one turn if that turn is a person's and is overdue, and otherwise changes nothing. Each new turn restarts the clock. Looking around, a refused move and another player's leaving don't.

### Where the proofs stop

They cover one room and its game, once a command has reached that room. They don't rule out a crash or a hang, and they say nothing of the text that players type or see.

They stop just short of a game's result. A room is proved to end its game at the right moment. But it's only tested that the room carries out the very last move or departure correctly, and so gives the right final score and winners. That goes for computer giants' moves and time-outs too.

The proofs take a few things on trust, so these are only tested: the squares' names, rows, columns and edges, the points that each bather brings, and how many squares each kind needs.

## What's only tested

Reading commands, getting each one to its sender's room, giving a room the time of each join, which refusal a join, a summons, a dismissal or a handover gets, that someone who hands over is free to join again, that `quit` and the end of a connection count as leaving, the list of rooms, forgetting a room once it's empty, that each computer giant gets to think and how soon it moves, the maps and reports, announcing the final score and the winners, the first swells, noticing a dropped or silent connection, obeying the lines that came before a hang-up, that the timer looks at every room and allows the time that was set, and players who act at the same moment.

test/run.py plays 48 games against the built server, 30 at a time, with passes and departures in some. test/referee.py, a second version of the rules, is given only the first ground and the moves. The ground, depths, legal steps, turns, bathers, scores and winners that players are shown have to match its own. It also judges every move that computer giants make in six more games, two of them with a handover.

It also has players send drawn lines and hang up in several ways, and their rivals have to hear the same as if every reply had been read. That relies on the system keeping a connection's input after a reset, as Linux does.

The same script starts 50 rooms together, each with three hard giants, and requires every move, and every answer to `rooms`, within a second. Computer giants think on all the machine's cores. The slowest move takes about 0.2 s on four cores, and about 0.6 s on one.

## What's checked at run time

Indexes and arithmetic are checked where they aren't proved, and so is that a player doesn't take two seats in one room. A failed check in a command ends only that player's connection, and one in a computer giant's turn holds up only its own game.
