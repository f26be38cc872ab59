# Notes

## Open questions
None.

## Rules that must always hold
1. Only the player whose turn it is can move, and only against the current board version.
2. An accepted move or a missed turn raises the version by exactly one, and a rejected move changes
   nothing. A resignation is a move. It leaves the board as it was, and so does a miss.
3. I can only claim a free cell that touches my territory, and I lose a cell only if it's enclosed.
4. Every message that names a game, or names this one in a quotation, gets one reply and never a
   second, however often the mailbox is read and whenever the referee is stopped or upgraded.
   There are two exceptions:
   - Bounces and automatic replies get no answer, since two programs could answer each other for
     ever.
   - A rare second copy of a reply, with the same Message-ID, is better than none. It's added if the
     referee is killed after it has begun to add replies and before it has saved that they're in,
     and the host takes them before it runs again. So it is if that save keeps failing until it's
     stopped.
5. The scores add up to the number of claimed cells.
6. Replaying the log from the start, misses and resignations included, gives the game on screen,
   whatever the clock says.
7. A fair move is always accepted, and a claim takes every cell that it encloses.
8. Nobody who's still in and has a cell to claim is passed over. The game ends exactly when one player
   is left, or nobody who's still in has a cell to claim.
9. A version, a cell or a resignation that I only quoted, in one of the ways that README.md lists, is
   never played as my move.
10. I'm out only if I resign, or miss two of my own turns in a row. I then never have the turn again,
    and can't win or tie.
11. I never miss a turn while my fair move waits in the mailbox, before my deadline, or before I've
    had half the time since my reminder went into the outgoing mailbox. A deadline never moves
    earlier.
12. No turn is missed during a pause, or while mail can't be read or replies can't be written.
13. Each reminder, and each notice of a missed turn, is sent once, across restarts too. The only
    exception is the rare second copy in rule 4.
14. A finished game, or one that was made without `--deadline`, has no deadline, reminder or miss.
15. When I get the mail that gives me the turn, answering it with a fair Claim line is enough, across
    restarts and upgrades too.
16. A move with its own Version line is ruled on the same whatever mail it answers.
17. A move that was accepted is never lost, and a referee never changes a game other than the one it
    opened.

## Other rules
- A claim may touch by a side or a corner, and the edge of the board is no wall.
- One referee runs one game, and rejects mail whose sender's own words name another.
- The From line is believed.
- A bounce or an automatic reply is mail with `Auto-Submitted: auto-replied`, `Return-Path: <>` or
  the type multipart/report. An out-of-office note that's marked in any other way is ruled on.
- Messages are ruled on in the mailbox's order. A move that comes too early is rejected, not kept.
- Two messages are the same if they have the same sender and Message-ID. Without a Message-ID, they
  need the same sender, arrival time, date, subject and text, HTML blockquotes aside. So a changed
  message with an old Message-ID is a copy, and isn't played or answered.
- Addresses, names, labels and cells are compared without regard to ASCII case. A domain such as
  müller.de is the same as its `xn--` form, whatever is before the @. Invisible characters in a
  message's text are ignored.
- A saved game whose players share a name, or have the referee's address, still opens and plays. One
  in which two players share an address is refused.
- A message that names two different games, versions or cells is rejected, and so is one that both
  claims a cell and resigns. A Version line that isn't just a number, with or without a full stop,
  doesn't count, even in an answer. Nor does the Claim line of the referee's own form.
- A message answers a mail only if its In-Reply-To has that mail's Message-ID. References don't count.
  If it names several mails with the form, the latest version is used.
- An answer with no Version line is made against the version on the form that it answers, so an
  answer to an old form is rejected as a move with that Version line is. A mail that has no form, or
  is from another game, gives no version. But two games' replies to the same message can't be told
  apart if their referees have the same domain. And a reply in which an older release took a player
  for a stranger gives the version that the board had then.
- A game that an older release took past version 0 has no record of its first reminder. There, an
  answer to any reminder that it doesn't know is rejected as a move against version 0.
- Each mail that has the form says "Or answer this mail with just the Claim line." below it, and
  above any deadline. The invitation doesn't.
- When several reasons fit a move, "The game is over." comes first, then "You are out of this game.",
  and then "Your time for version N ran out."
- While the game goes on, a player who is out is told so even if their move is unclear or quoted.
- A move may be anywhere in the sender's own words. Attachments aren't read, even a forwarded
  message.
- A quoted Game line that names another game is ignored.
- If a player's own words have no Claim line and the quoted text has one, that's the reason given,
  unless their own words name another game. The form's blank Claim line counts in neither place.
- Only the English `wrote:` starts a quotation.
- Once a `wrote:` line has introduced a marked quotation, a marked line that ends in `wrote:` is
  just part of that. An unmarked one, or a copy of a header, can still make all the rest quoted.
- A message whose only words are in HTML is read as the lines that a browser would show, with `>`
  before those of a blockquote.
- If a message has both versions, its move is read from the plain one. A line there counts as being in
  a blockquote if the HTML has its label and first word in one, even in the middle of a sentence.
- A reply goes to the From address, or to the referee's own if there isn't a single valid one. An
  accepted move's reply is copied to the other players.
- The text of the referee's mail has no control characters but line ends and tabs. Any other that a
  sender wrote comes back as U+FFFD.
- The mailbox's last message is read once the file has been still for 2 seconds, or for a minute if
  it ends in the middle of a line.
- The host holds `flock` on the incoming mailbox while it adds mail, and nothing is read meanwhile.
- Deadlines go by the host's clock, even if that jumps, and are rounded up to a whole second.
- A reminder waits during a pause, but not because mail can't be read. It isn't sent while the
  player's fair move is seen waiting in the mailbox.
- A reminder that's held up gives the deadline as it is when it's written. So its rare second copy
  may give a later one.
- Reminders and notices are marked `Auto-Submitted: auto-replied`, as replies are, and a notice goes
  to players who are out too.
- A missing incoming mailbox is mail that can't be read.
- A miss waits until the mail that's there when the turn is found overdue has been ruled on. Mail
  that comes later holds it up only if it's a fair move, so a stream of other mail can't stall a game.
- The outgoing mailbox is opened, locked and checked before a turn is called missed. If writing the
  notice then fails, the miss stands, and the game waits for the notice.
- The log keeps the first 8 KB of a message's subject and text, though a move may be anywhere in it.
- A pause ends when the referee quits. Looking back through the history doesn't pause the game.
- If a file can't be read or written, the screen says so and the referee keeps trying. No more mail
  is ruled on while a reply, a reminder or a notice is waiting to be written.
- After a signal such as SIGTERM, the referee takes up to 5 seconds to finish with the mail in hand.
- Only one referee can run a game at a time.
- If just game.json is removed or replaced, the screen says so once there's something to save. It has
  to be a file, and not a link.
