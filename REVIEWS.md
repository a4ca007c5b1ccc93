# Reviews

## 2027-01-08, at 1c1721b

### Bug: a handover can become a forfeit, if the player hangs up without waiting for the reply

**Input.** Surt and Thrym join a room and start. Surt types `step g8 north`, Thrym passes twice, and Surt passes, so it's Surt's turn in round 3. Thrym's client hasn't read that last pass yet. Then, with no pause between them:

    surt.sendall(b"pass\n")
    thrym.sendall(b"handover\n")
    thrym.close()

**Right answer.** Surt sees `Thrym (medium computer) takes over.`, and the game plays on. The whole line was sent before the connection closed. By NOTES.md, a person may hand over on their turn or off it, and their giant isn't marked `(left)`. Hanging up is the natural next thing for someone who has to go.

**What it did.** In 40 of 300 tries on the built server, the handover was ignored. Thrym was announced as leaving, which forfeits, and gives Surt the game. With `handover\nquit\n` it was 47 of 300.

It's a narrow race, which a script will meet far sooner than a typist. These tries were over loopback, with TCP_NODELAY:
- It needs no other person to move. With two easy giants next in order and a second person seated, `step g8 n`, then `handover` within a millisecond and a close, forfeited in 119 of 300.
- The line isn't stuck in the client. With its socket checked for unsent bytes before the close, and none there, 29 of 300 forfeited.
- I never saw it when nobody else was moving, or when the client waited for `You leave the room.`

### For the owner to decide

Each of these follows the written rules, but could hurt a player. I saw each on the built server.

1. **The last person's handover throws the game away, without saying so.** They see `You leave the room.`, as after any handover. This is the open question in NOTES.md.
2. **A stranger can take over a waiting room.** After their `join`, `start` and `handover`, the host is in a game against the computer. `dismiss` and a friend's `join` are refused until the host plays it out or leaves. A stranger can also dismiss the host's computer giants.
3. **A stranger can lock a room for a minute at a time.** One `join`, eight rounds of `summon` and `dismiss`, and `leave` use up its joins. The host's friends can't join, and the host can't summon.
4. **A late or repeated move can spend the next turn.** With two players, each moves twice running. A step that arrives just after a time-out is taken as the next round's, and `pass` sent twice gives up both turns.
5. **One machine can fill or slow the server.** One address held all of its 14,936 connections, and its next one got `The server is full.` With 1,000 rooms moving together, the last hard giant's move was seen after about 1.6 s, where NOTES.md promises a second for 50 rooms.

### A gap in the proofs

Nothing proves what a room does with the move or the departure that ends a game, except that the game is then gone. In a scratch copy, I made a room replace the game's last step with a pass. In another, a departure that ended the game named the leaver as the winner. Both times, all 192 claims were still proved. The committed program gets both right, and README.md now says that they're only tested.

The prover did refuse four other slips: a handover that keeps the person seated, and wrong answers from `Seat.is_person`, `Seat.belongs_to` and `Game.mover`.

### Tried, with no fault found

- 200 games beside test/referee.py, with the steps crowded into a corner, an edge or the middle, random departures, and 245 handovers.
- 24 clients sending 400,000 random commands to eight rooms at once, and hanging up at random. Nothing panicked, and no room was left behind.
- Lines of 255 to 257 bytes, a CRLF split in two, NUL, telnet bytes, room names at their limit, first lines that resemble HTTP, real posts with long URLs, and half a command before a hang-up.
- 3,000 games on one pair of connections, and 20,000 rooms abandoned in mid-game to a hard giant. Memory stayed at about 4 MB. With nearly 15,000 rooms, `rooms` took 6 ms.
- Shutdowns during a game, which name no false winner, and odd values of `--turn-time`.
- In simulation, a game that starts and ends at once still restarts the hour of silence.
