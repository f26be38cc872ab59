# Notes

## Open questions
None.

## Rules that must always hold
1. A move is accepted exactly when it's fair: it's my turn, I name the current board version, and I
   either resign or claim a free cell that touches my territory.
2. An accepted move or a missed turn raises the version by exactly one, and a rejected move changes
   nothing.
3. Only a claim changes the board. It takes its own cell and every cell that it encloses, and no
   other.
4. Every message that names a game, or names this one in a quotation, gets one reply, unless it's a
   bounce or an automatic reply. No reply, reminder or notice is lost or sent twice, however often
   the mailbox is read and whenever the referee is stopped or upgraded. There are two exceptions:
   - A rare second copy, with the same Message-ID, is better than none. It's added if the referee is
     killed after it has begun to add mail and before it has saved that it's in, and the host takes
     that mail before it runs again. So it is if that save keeps failing until it's stopped.
   - HTML mail with no Message-ID that the very first release answered may be answered once more, if
     it's still in the incoming mailbox after an upgrade.
5. The scores add up to the number of claimed cells.
6. Replaying the log from the start, misses and resignations included, gives the game on screen,
   whatever the clock says.
7. Nobody who's still in and has a cell to claim is passed over. The game ends exactly when one
   player is left, or nobody who's still in has a cell to claim.
8. A version, a cell or a resignation that I only quoted, in one of the ways that README.md lists,
   is never played as my move.
9. I'm out only if I resign, or miss two of my own turns in a row. I then never have the turn again,
   and can't win or tie.
10. I never miss a turn before my deadline, or before I've had half the time since my reminder went
    into the outgoing mailbox. Nor do I miss one while my fair move waits in the mailbox, during a
    pause, or while mail can't be read or written.
11. A deadline never moves earlier. A finished game, or one that was made without `--deadline`, has
    no deadline, reminder or miss.
12. When I get the mail that gives me the turn, answering it with a fair Claim line is enough,
    across restarts and upgrades too. If my move has its own Version line, it's ruled on the same
    whatever mail it answers.
13. A move that was accepted is never lost, and a referee never changes a game other than the one it
    opened.

## Other rules
### Which messages are ruled on
- Messages are ruled on in the mailbox's order. A move that comes too early is rejected, not kept.
- The mailbox's last message is read once the file has been still for 2 seconds, or for a minute if
  it ends in the middle of a line.
- A bounce or an automatic reply is mail with `Auto-Submitted: auto-replied`, `Return-Path: <>` or
  the type multipart/report. Answering one could set two programs writing to each other for ever. An
  out-of-office note that's marked in any other way is ruled on.
- Two messages are the same if they have the same sender and Message-ID. Without a Message-ID, they
  need the same sender, arrival time, date, subject and text, HTML blockquotes aside. So a changed
  message with an old Message-ID is a copy, and isn't played or answered.
- Addresses, names, labels and cells are compared without regard to ASCII case. A domain such as
  müller.de is the same as its `xn--` form, whatever is before the @.

### Reading a move
- Attachments aren't read, even a forwarded message. Invisible characters are ignored.
- A message whose only words are in HTML is read as lines of text, with `>` before those of a
  blockquote. They aren't always what a browser would show, since hidden HTML is read too, and some
  elements don't break a line.
- If a message has both versions, its move is read from the plain one. A line there counts as being
  in a blockquote if the HTML has its label and first word in one, even in the middle of a sentence.
- Only the English `wrote:` starts a quotation. Once it has introduced a marked one, a marked line
  that ends in `wrote:` is just part of that. An unmarked one, or a copy of a header, can still make
  all the rest quoted.
- A Version line that isn't just a number, with or without a full stop, doesn't count, even in an
  answer. Nor does the blank Claim line of the referee's own form, whether or not it's quoted.

### Rejections
- One referee runs one game, and rejects mail whose sender's own words name another. A quoted Game
  line that names another is ignored.
- A message that names two different games, versions or cells is rejected, and so is one that both
  claims a cell and resigns. But a second Version line is ignored if its number is huge, which means
  2^63 or more.
- If a player's own words have no Claim line and the quoted text has one, that's the reason given,
  unless their own words name another game.
- When several reasons fit a clear move, "The game is over." comes first, then "You are out of this
  game.", and then "Your time for version N ran out." While the game goes on, a player who is out is
  told so even if their move is unclear or quoted.
- A game's last mail has no form. So an answer to it with no Version line is told that it names no
  board version, and not that the game is over.

### Answers
- A message answers a mail only if its In-Reply-To has that mail's Message-ID. References don't
  count. If it names several mails with the form, the latest version is used.
- An answer to an old form is rejected as a move with that Version line is. A mail that has no form,
  or is from another game, gives no version, with these exceptions:
  - Another game's reply is taken for this game's if the two have one Message-ID.
  - A reply that took a player for a stranger, before their domain's two spellings were the same,
    gives the version that the board had then.
  - A game that passed version 0 before answers were taken has no record of its first reminder.
    There, an answer to any reminder that it doesn't know is rejected as a move against version 0.

### The referee's mail
- A reply goes to the From address, or to the referee's own if there isn't a single valid one. An
  accepted move's reply is copied to the other players, and a notice goes to players who are out
  too.
- Each mail that has the form, apart from the invitation, says "Or answer this mail with just the
  Claim line." below it, and above any deadline.
- Replies, reminders and notices are all marked `Auto-Submitted: auto-replied`.
- Their text has no control characters but line ends and tabs. Any other that a sender wrote comes
  back as U+FFFD.

### Deadlines
- Deadlines go by the host's clock, even if that jumps, and are rounded up to a whole second.
- A reminder waits during a pause, and isn't sent while the player's fair move is seen waiting in
  the mailbox. It doesn't wait because mail can't be read, unless the incoming mailbox can't even be
  looked up, as when it's a link to itself.
- A reminder that's held up gives the deadline as it is when it's written. So its rare second copy
  may give a later one.
- A miss waits until the mail that's there when the turn is found overdue has been ruled on. Mail
  that comes later holds it up only if it's a fair move, so a stream of other mail can't stall a
  game.
- The outgoing mailbox is opened, locked and checked before a turn is called missed. If writing the
  notice then fails, the miss stands.

### Running
- If a file can't be read or written, the screen says so and the referee keeps trying. No more mail
  is ruled on while a reply, a reminder or a notice is waiting to be written.
- If just game.json is removed or replaced, the screen says so once there's something to save. It
  has to be a file, and not a link.
- Only one referee can run a game at a time.
- A saved game in which two players share an address is refused. One whose players share a name, or
  have the referee's address, opens and plays.
- The log keeps the first 8 KB of a message's subject and text, though a move may be anywhere in it.
- A pause ends when the referee quits. Looking back through the history doesn't pause the game.
- After a signal such as SIGTERM, the referee takes up to 5 seconds to finish with the mail in hand.
