# Notes

## Rules that must always hold
1. Only the player whose turn it is can move, and only against the current board version.
2. An accepted move raises the version by exactly one, and a rejected one changes nothing.
3. I can only claim a free cell that touches my territory, and I lose a cell only if it's enclosed.
4. Every message that names a game, or names this one in a quotation, gets one reply and never a
   second, however often the mailbox is read and whenever the referee is stopped or upgraded.
   There are two exceptions:
   - Bounces and automatic replies get no answer, since two programs could answer each other for
     ever.
   - A rare second copy of a reply, with the same Message-ID, is better than none. It's added if the
     referee is killed after it has begun to add replies and before it has saved that they're in,
     and the host takes them before it runs again. So it is if that save keeps failing until it's
     stopped.
5. The scores add up to the number of claimed cells.
6. Replaying the accepted moves from the start gives the board on screen.
7. A fair move is always accepted, and takes every cell that it encloses.
8. Nobody who can move is passed over, and the game ends exactly when the board is full.
9. A version or a cell that I only quoted, in one of the ways that README.md lists, is never played
   as my move.

## Other rules
- A claim may touch by a side or a corner, and the edge of the board is no wall.
- One referee runs one game, and rejects mail whose sender's own words name another.
- The From line is believed.
- A bounce or an automatic reply is mail with `Auto-Submitted: auto-replied`, `Return-Path: <>` or
  the type multipart/report. An out-of-office note that's marked in any other way is ruled on.
- Messages are ruled on in the mailbox's order. A move that comes too early is rejected, not kept.
- Two messages are the same if they have the same sender and Message-ID. Without a Message-ID, they
  need the same sender, arrival time, date, subject and text, HTML blockquotes aside. So a changed
  message with an old Message-ID is a copy, and isn't played or answered.
- Addresses, names, labels and cells are compared without regard to ASCII case. A domain such as
  müller.de is the same as its `xn--` form. Invisible characters in a message's text are ignored.
- A saved game whose players share a name, or have the referee's address, still opens and plays.
- A message that names two different games, versions or cells is rejected. A Version line that
  isn't just a number doesn't count, and nor does the Claim line of the referee's own form.
- A move may be anywhere in the sender's own words. Attachments aren't read, even a forwarded
  message.
- A quoted Game line that names another game is ignored.
- If a player's own words have no Claim line and the quoted text has one, that's the reason given,
  unless their own words name another game. The form's blank Claim line counts in neither place.
- Once a `wrote:` line has introduced a marked quotation, a marked line that ends in `wrote:` is
  just part of that. An unmarked one, or a copy of a header, can still make all the rest quoted.
- A message whose only words are in HTML is read as the lines that a browser would show, with `>`
  before those of a blockquote.
- A reply goes to the From address, or to the referee's own if there isn't a single valid one. An
  accepted move's reply is copied to the other players.
- The mailbox's last message is read once the file has been still for 2 seconds, or for a minute if
  it ends in the middle of a line.
- The host holds `flock` on the incoming mailbox while it adds mail, and nothing is read meanwhile.
- The log keeps the first 8 KB of a message's subject and text, though a move may be anywhere in it.
- A pause ends when the referee quits. Looking back through the history doesn't pause the game.
- If a file can't be read or written, the screen says so and the referee keeps trying. No more mail
  is ruled on while a reply is waiting to be written.
- After a signal such as SIGTERM, the referee takes up to 5 seconds to finish with the mail in hand.
- Only one referee can run a game at a time.
