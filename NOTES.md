# Notes

## Open questions
- **Whose is a square that two giants have trodden on?** The spec only says that a footprint still counts after a merge. Here it counts in full for both, so a footprint can be drained or buried, but never stolen.
- **Should a game outlive a dropped connection or a restart?** The spec doesn't say. Here a player who drops out forfeits, and nothing is saved.

## Rules that must always hold
1. Water stands exactly as high as the lowest escape route to the board's edge allows.
2. A step moves earth without changing the total amount.
3. My footprints count for me, even when lakes merge, and nobody else's do.
4. Bathers only go to lakes that suit them, and to water of the right depth.
5. A giant alternates left and right feet, and nobody moves out of turn.
6. A step that's refused, or only tried, changes nothing.
7. Nobody can hold up my game by going silent or leaving.
