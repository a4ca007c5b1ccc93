# Reviews

## 2027-01-08, at 1c1721b

### Bug: a handover can become a forfeit, if the player hangs up without waiting for the reply

**Input.** Surt and Thrym join a room and start. Surt types `step g8 north`, Thrym passes twice, and Surt passes, so it's Surt's turn in round 3. Thrym's client hasn't read that last pass yet. Then, with no pause between them:

    surt.sendall(b"pass\n")
    thrym.sendall(b"handover\n")
    thrym.close()

**Right answer.** Surt sees `Thrym (medium computer) takes over.`, and the game plays on. The whole line was sent before the connection closed. By NOTES.md, a person may hand over on their turn or off it, and their giant isn't marked `(left)`. Hanging up is the natural next thing for someone who has to go.

**What it did.** In 40 of 300 tries on the built server, the handover was ignored. Thrym was announced as leaving, which forfeits, and gives Surt the game. With `handover\nquit\n` it was 47 of 300.

It's a narrow race, which a script will meet far sooner than a typist. These tries were over loopback, with TCP_NODELAY:
- It needs no other person to move. With two easy giants next in order and a second person seated, `step g8 n`, then `handover` within a millisecond and a close, forfeited in 119 of 300.
- The line isn't stuck in the client. With its socket checked for unsent bytes before the close, and none there, 29 of 300 forfeited.
- I never saw it when nobody else was moving, or when the client waited for `You leave the room.`

### For the owner to decide

Each of these follows the written rules, but could hurt a player. I saw each on the built server.

1. **The last person's handover throws the game away, without saying so.** They see `You leave the room.`, as after any handover. This is the open question in NOTES.md.
2. **A stranger can take over a waiting room.** After their `join`, `start` and `handover`, the host is in a game against the computer. `dismiss` and a friend's `join` are refused until the host plays it out or leaves. A stranger can also dismiss the host's computer giants.
3. **A stranger can lock a room for a minute at a time.** One `join`, eight rounds of `summon` and `dismiss`, and `leave` use up its joins. The host's friends can't join, and the host can't summon.
4. **A late or repeated move can spend the next turn.** With two players, each moves twice running. A step that arrives just after a time-out is taken as the next round's, and `pass` sent twice gives up both turns.
5. **One machine can fill or slow the server.** One address held all of its 14,936 connections, and its next one got `The server is full.` With 1,000 rooms moving together, the last hard giant's move was seen after about 1.6 s, where NOTES.md promises a second for 50 rooms.

### A gap in the proofs

Nothing proves what a room does with the move or the departure that ends a game, except that the game is then gone. In a scratch copy, I made a room replace the game's last step with a pass. In another, a departure that ended the game named the leaver as the winner. Both times, all 192 claims were still proved. The committed program gets both right, and README.md now says that they're only tested.

The prover did refuse four other slips: a handover that keeps the person seated, and wrong answers from `Seat.is_person`, `Seat.belongs_to` and `Game.mover`.

### Tried, with no fault found

- 200 games beside test/referee.py, with the steps crowded into a corner, an edge or the middle, random departures, and 245 handovers.
- 24 clients sending 400,000 random commands to eight rooms at once, and hanging up at random. Nothing panicked, and no room was left behind.
- Lines of 255 to 257 bytes, a CRLF split in two, NUL, telnet bytes, room names at their limit, first lines that resemble HTTP, real posts with long URLs, and half a command before a hang-up.
- 3,000 games on one pair of connections, and 20,000 rooms abandoned in mid-game to a hard giant. Memory stayed at about 4 MB. With nearly 15,000 rooms, `rooms` took 6 ms.
- Shutdowns during a game, which name no false winner, and odd values of `--turn-time`.
- In simulation, a game that starts and ends at once still restarts the hour of silence.

## 2027-01-08, a second review, at e7ac4a1

I found no bug of a new kind, but the one above is wider than it says.

### Bug: a hang-up can also lose a game's last move, and it needs nobody else to be moving

**Input.** Surt and Thrym join a room and start. Surt types `step g8 north`, and both pass until the game's last turn, which is Surt's. Surt's client hasn't read Thrym's last two passes. Thrym does nothing more. Then, over loopback with TCP_NODELAY:

    surt.sendall(b"score\n")
    # a random pause of up to 0.2 ms
    surt.sendall(b"pass\n")
    surt.close()

**Right answer.** Thrym sees the pass, storm 12 and `Game over: Surt wins!`, or a shared win if the swells left Surt no points. The whole line was sent on Surt's turn, before the close, and by rule 8 in NOTES.md such a pass is accepted.

**What it did.** In 45 of 1,000 tries on the built server, Thrym saw `Surt leaves.` and `Game over: Thrym wins!`, without ever having stepped. Without the `score`, it was 0 of 300.

- With `handover` for that pass, on Surt's turn in round 3, Surt forfeited in 59 of 1,000.
- **This form failed every time, so it should suit a test.** Surt reads everything up to the prompt, sends `b"rules\n" * 35 + b"handover\n"` in one write, and closes. That forfeited in 100 of 100, and so did the same with the game's last `pass`. With 34 `rules`, neither ever did.

As before, a script will meet this far sooner than a typist.

### For the owner to decide

I saw each of these on the built server.

1. **A leader who has made all 12 moves can still lose by going.** Thrym led 88 to 0, took their turn in round 12, and typed `quit` while Surt had the last turn. That gave `Score: Surt 0, Thrym 88 (left)` and `Game over: Surt wins!`, with no warning. The loser can sit out five minutes in hope of it.
2. **A last command with no newline is dropped without a word.** So `handover` with no newline, and then the end of input, forfeits.
3. **A stranger can hide every room from `rooms`.** It lists the first 50 by name, so 50 connections in rooms `-0` to `-49` push all ordinary names into `and N more`. Joining by name isn't affected.
4. **A newcomer can be sent in a circle.** The greeting leads to the room `plain`, and README.md leads to `fen`. With a game in each, `join` and `join fen` both end with `Join another, as in: join fen.`

### Seen only in a test: `rooms` runs out of memory at about 53,000 waiting rooms

In a scratch test, I ran the hall's `rooms` command under a connection's own limits, with 20-letter room names. It worked with 52,000 rooms, and went over the 4 MiB limit with 53,000. On a server, that should end the asker's connection, and so forfeit their game. I don't count it as a bug, since the built server admitted only 14,936 connections here. By the listener's documentation, 53,000 need about 26 GiB and 71,000 file descriptors.

### Tried, with no fault found

- 150 games, in 50 different seatings left by leaving and rejoining. At each of 4,867 steps, the whole text of `map`, `ground`, `lakes` and `try` matched text drawn from test/referee.py's state, with makers' marks, feet, puddles and forecasts. So did the final scores and winners. Digging or piling on one square took the ground to -18 and +30, and water to 25 deep.
- Every foot near an edge or a corner: on an empty board, a giant always has at least three next steps.
- 12,480 first steps of an easy giant, which were evenly spread over all 624.
- 14,935 games at once, each with three easy giants and a person who timed out twice. Every room had just two time-outs and two storms. The server used under 300 MB, and answered an onlooker within 5 ms.
- Up to 50 connections flooding endless lines, blank lines, `moves` or `try`. Another room's hard giants still moved within 0.1 s.
- A player who stops reading in mid-game. The others' clocks kept time, and the player was dropped after a minute.
- The server suspended for over three turns' time. Steps that were sent in time were all taken.
- Typing a byte at a time, closing only the sending side after 3,000 commands, input after `quit`, and web posts with URLs of up to 2 MB that arrive in pieces.
