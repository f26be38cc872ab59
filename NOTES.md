# Notes

## Open questions
- **What exactly are the author's rules?** SPEC.md says only that a claim touches the player's own
  territory and that enclosed cells change hands. Here a claim may touch by a side or a corner, and
  the edge of the board is no wall. If only sides touched, every territory would stay joined to its
  corner, and no opponent's cell could ever be enclosed.

## Rules that must always hold
1. Only the player whose turn it is can move, and only against the current board version.
2. An accepted move raises the version by exactly one, and a rejected one changes nothing.
3. I can only claim a free cell that touches my territory, and I lose a cell only if it's enclosed.
4. Every message that names a game gets one reply and never a second, however often the mailbox is
   read and whenever the referee is stopped.
5. The scores add up to the number of claimed cells.
6. Replaying the accepted moves from the start gives the board on screen.
