# Notes

## Open questions
None.

## Rules that must always hold
1. Water stands exactly as high as the lowest escape route to the board's edge allows.
2. A step moves earth without changing the total amount.
3. My footprints count for me, even when lakes merge, and nobody else's do.
4. Bathers only go to lakes that suit them, and to water of the right depth.
5. A giant alternates left and right feet.
6. Everyone who stays has one turn in each round, and a pass or a legal step on that turn is accepted. Nobody moves out of turn, or opens two rounds running.
7. Each finished round brings exactly one storm, and only a storm changes a score.
8. A command that's refused, or a step that's only tried, changes no seat, room or game, and nobody else hears of it.
9. Nobody can hold up my game by leaving, hanging up or going silent, even partway through a line.
10. Every whole line that reaches the server before I hang up is obeyed as if I'd stayed to read the replies.
11. So long as a person stays, handing over moves no foot or earth, changes no score and costs nobody a turn, and going after my last turn costs me neither points nor the win.
12. A computer giant, whether summoned or handed over, plays by just the rules that I do. A medium or hard one never has a better move, by its own measure, than the one that it makes.
13. A room is never too full for a person while a computer giant waits there, and no room or game outlives its last person.

## Other rules

### Seats
- People and computer giants get the first free name of Surt, Thrym, Wade and Ymir, and come last in joining order. They keep their seats from game to game, and nobody can join during one.
- A person who joins a full room replaces the computer giant that's last in joining order, which counts as one join.
- A room's 10 joins come from all connections together, and include the one that made it. A join stops counting once it's over 60 seconds old, or the room empties. A refused join doesn't count. A handover neither counts nor is refused for them.
- A refused `join`, `summon`, `dismiss` or `handover` gets the first reason that applies: a badly formed command, then being in no room (or for `join`, already in one), then a game under way (or for `handover`, none), then no free seat or no such computer giant, and last, too many joins.
- `rooms` lists the first 50 rooms that have fewer than four people and no game, even one that has had its 10 joins, and counts the rest. A room with computer giants shows as `fen: 1 waiting, 3 computer`.
- Whenever the `Here:` line shows someone alone, it's followed by `Type summon to play against the computer.`

### Play
- The first to have joined opens round 1. Each later round is opened by the next player who's still there, in joining order, after the last round's opener. A round's opener is whoever had the turn when it began, even if they then left without moving. The others follow in joining order, wrapping round, and a departure doesn't reorder the round under way. So with two players, each moves twice running, once on either side of a storm.
- A player who passes keeps the same foot for their next turn.
- Looking around and a refused move don't restart the mover's clock, and nor does another player's leaving or handing over.
- The first-step hint is `step g8 north` when that's legal. Otherwise it's the nearest legal step with the toes north and no part of the foot on an edge square.
- The foot that's about to step is in the air, so the map doesn't show it, and it may land where it stood.
- The plain is 14 by 14. Where its edge cuts a rim short, the earth is dealt out over the rest of the rim in reading order.
- The map always shows the water that a storm would leave now, so no water is carried over between storms.
- A lake is named after its first square in reading order. Water outside any footprint counts toward a lake's size, but its bathers score for nobody.
- However a game ends, those who stayed get the final `Score:` line once, with leavers marked, before `Game over:`. Players who tie share the win.

### Going
- A connection that either side closes counts as `leave`. A turn is over after a step, a pass or a time-out, so going during one's last turn still forfeits.
- A player who forfeits is skipped and can't win, though their footprints stay and still score. When only one player is left, that player wins at once, and the unfinished round has no storm.
- A person who hands over sees just `You leave the room.`, or after `quit` just `Goodbye.`, and the others see `Surt (hard computer) takes over.` The giant keeps its name, its seat and its place in the order of play and of joining, and isn't marked `(left)`.

### Computer giants
- Only its `joins.` or `takes over.` line and the `Here:` line mark a computer giant, as in `Thrym (hard computer)`.
- Easy takes each legal step as often as any other. Hard counts only rivals who are still there, and its lead may be negative.
- Among equal steps, medium and hard take the first that `moves` would list, and they pass only if standing still is strictly better than every step. Any level passes if it has no legal step, and easy passes only then.
- A computer giant moves within a second, and never runs out of time. If someone leaves while it's thinking, it chooses for the game as it then stands.

### Connections
- Commands ignore case. A mistyped line, or one of over 256 bytes, gets a reply that begins `Sorry:`, and the connection stays open.
- A connection is closed after an hour of silence outside a game, after a minute without reading, or when it falls 128 KiB behind. The hour runs from its last whole line or the end of its last game, whichever is later.
- An unfinished line counts as silence, however long it is. In a game it never closes the connection, and the turn timer passes the turn as usual. Once finished, it's obeyed whole, as things then stand.
- Lines after `quit` are ignored, and so is a last line with no line end. Someone who closes just their sending side has hung up, but still gets the replies. If they don't read for a minute, the rest of their lines are obeyed without any.
