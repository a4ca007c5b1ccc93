# Notes

## Open questions
None.

## Rules that must always hold
1. Water stands exactly as high as the lowest escape route to the board's edge allows.
2. A step moves earth without changing the total amount.
3. My footprints count for me, even when lakes merge, and nobody else's do.
4. Bathers only go to lakes that suit them, and to water of the right depth.
5. A giant alternates left and right feet, and nobody moves out of turn.
6. A step that's refused, or only tried, changes nothing.
7. Nobody can hold up my game by leaving, hanging up or going silent, even partway through a line.
8. Everyone who stays has one turn in each round, and a pass or a legal step on that turn is accepted.
9. Each finished round brings exactly one storm, and only a storm changes a score.
10. Nobody opens two rounds running.
11. A refused join changes nothing, for me or for the room.
12. A computer giant plays by just the rules that I do, and only on its own turn.
13. A medium or hard giant never has a better move, by its own measure, than the one that it makes.
14. A room is never too full for a person while a computer giant waits there, and no room or game outlives its last person.
15. Handing over moves no foot or earth, changes no score, and costs nobody a turn.
16. The giant that I hand over plays just as a summoned one of its level would in its place.
17. A refused handover changes nothing.
18. Every whole line that reaches the server before I hang up is obeyed as if I'd stayed to read the replies.
19. Once I've had my last turn, going costs me neither points nor the win, so long as a person stays.

## Other rules
- Players get the giants Surt, Thrym, Wade and Ymir, whichever is the first that's free.
- The first to have joined opens round 1. Each later round is opened by the next player who's still there, in joining order, after the last round's opener. A round's opener is whoever had the turn when it began, even if they then left without moving. The others follow in joining order, wrapping round, and a departure doesn't reorder the round under way. So with two players, each moves twice running, once on either side of a storm.
- The first-step hint is `step g8 north` when that's legal. Otherwise it's the nearest legal step with the toes north and no part of the foot on an edge square.
- The foot that's about to step is in the air, so the map doesn't show it, and it may land where it stood.
- Each game's plain is 14 by 14, and level apart from four low swells at random places.
- Where the edge cuts a rim short, its earth is dealt out over the rest of the rim in reading order.
- A player may always pass, and then keeps the same foot for their next turn.
- A square that several giants trod on counts in full for each, so a footprint can be drained or buried, but never stolen.
- The map always shows the water that a storm would leave now, so no water is carried over between storms.
- A lake is named after its first square in reading order. Water outside any footprint counts toward a lake's size, but its bathers score for nobody.
- Anyone in a room may start its game, and nobody can join until it ends. The players then keep their seats, and can start another.
- A room admits at most 10 joins in any 60 seconds, from all connections together, counting the one that made it and each `summon`. A join stops counting once it's over 60 seconds old. A refused join doesn't count, and nobody else hears of it. Every other refusal of a join comes first. A room that empties forgets its count.
- Once a player's turn in round 12 is over, by a step, a pass or a time-out, and until the game ends, `leave`, `quit` and a connection that either side closes all do what plain `handover` does. After `quit` they see just `Goodbye.`
- A player who leaves any earlier, even during that turn, forfeits. They're skipped and can't win, though their footprints stay and still score. When only one player is left, that player wins at once, and the unfinished round has no storm. Players who tie share the win.
- A dropped connection counts just as leaving does, and nothing outlives a restart.
- However a game ends, those who stayed get the final `Score:` line once, with leavers marked, before `Game over:`.
- Commands ignore case. A mistyped line, or one of over 256 bytes, gets a reply that begins `Sorry:`, and the connection stays open.
- A connection is closed after an hour of silence outside a game, after a minute without reading, or when it falls 128 KiB behind. The hour runs from its last whole line or the end of its last game, whichever is later.
- A hang-up counts only once the whole lines before it have been obeyed. Lines after `quit` are ignored, and so is a last line with no line end. Someone who closes just their sending side still gets the replies, and if they don't read for a minute, the rest of their lines are obeyed without any.
- An unfinished line counts as silence, however long it is. In a game it never closes the connection, and the turn timer passes the turn as usual. Once finished, it's obeyed whole, as things then stand.
- `rooms` lists the first 50 rooms that have fewer than four people and no game, even one that has had its 10 joins, and counts the rest. A room with computer giants shows as `fen: 1 waiting, 3 computer`.
- Between games, anyone seated may `summon` or `dismiss` a computer giant. It gets the first free name, comes last in joining order, and stays from game to game. Only its `joins.` or `takes over.` line and the `Here:` line mark it, as in `Thrym (hard computer)`.
- Whenever the `Here:` line shows someone alone, it's followed by `Type summon to play against the computer.`
- A refused `summon` or `dismiss` changes nothing, and nobody else hears of it. The reasons come in this order: a badly formed command, no room, a game under way, and then no free seat and too many joins, or no such computer giant.
- A person who joins a full room between games replaces the computer giant that's last in joining order, and comes last in that order. That counts as one join, and if it's refused the giant stays.
- During a game, on their turn or off it, a person may `handover` their giant, which becomes a computer giant of the level that they name, or medium. They see just `You leave the room.`, and the others see `Surt (hard computer) takes over.` The giant keeps its name and its place in the order of play and of joining, isn't marked `(left)`, can win, and stays seated after the game. Another mover's clock runs on.
- A handover isn't a join, so it neither counts toward the 10 nor is refused for them. It's refused for a badly formed command, no room or no game, in that order, and nobody else hears of that.
- Easy takes any legal step, each as likely as any other. Medium takes the step that leaves it the most points per storm. Hard takes the one that leaves the greatest lead per storm over the best rival who's still there, which may be negative.
- Among equal steps, medium and hard take the first that `moves` would list, and they pass only if standing still is strictly better than every step. Any level passes if it has no legal step.
- A computer giant moves within a second, even with 50 rooms of three hard giants, and never runs out of time. If someone leaves while it's thinking, it chooses for the game as it then stands.
- A game goes on while it has two players and one is a person. When the last person leaves, hands over or is disconnected, in any round, the room empties at once, with its computer giants and any game.
