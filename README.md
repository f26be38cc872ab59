# referee

This program referees a territory game that 2 to 4 friends play by email. One person, the host, runs
it in a terminal. It reads the players' moves from an incoming mailbox, adds a reply to each one to
an outgoing mailbox, and shows the board full-screen. Both mailboxes are files in mbox format. The
referee doesn't fetch or send mail itself, so that is one of [the host's duties](#the-hosts-duties).

## Running a game
From the top of this project, build the program, set up a game and run it:

```sh
stet build -o tmp/referee
tmp/referee new tmp/harbour --name harbour --from referee@example.org \
  'Ann <ann@example.org>' 'Bob <bob@example.org>'
touch tmp/in.mbox
tmp/referee run tmp/harbour --inbox tmp/in.mbox --outbox tmp/out.mbox
```

In another terminal, in the same folder, post Ann's first move and read the reply:

```sh
flock tmp/in.mbox cat >> tmp/in.mbox <<'END'
From ann@example.org Thu Jan  7 12:00:00 2027
From: Ann <ann@example.org>
Message-ID: <1@example.org>

Game: harbour
Version: 0
Claim: b2

END
sleep 5
cat tmp/out.mbox
```

The reply goes to Ann, with a copy to Bob. Below its header, it says:

```text
Accepted: Ann claimed b2.

   a b c d e f g
 1 X . . . . . .
 2 . X . . . . .
 3 . . . . . . .
 4 . . . . . . .
 5 . . . . . . .
 6 . . . . . . .
 7 . . . . . . O

X Ann: 2
O Bob: 1

Version 1. Bob to move, by mailing these lines to referee@example.org:

Game: harbour
Version: 1
Claim: (a cell, such as b2)

Or answer this mail with just the Claim line.
```

`new` saves the game in a folder, and prints an invitation that has the rules and the first board.
The players' names must differ by more than ASCII case, and a bare address gives the name before its
@. Each player needs an address that isn't another's or the referee's. `--size` chooses a board of 5
to 19 cells a side, in place of 7. `--deadline 3d` sets the time allowed for each turn, as a whole
number followed by s, m, h or d, from 2 seconds to 60 days.

`run` carries on wherever the game was, and looks for mail every second. The screen shows the board,
the scores, whose turn it is, and a log of the moves and the rejected messages. On the board, `[X]`
is the latest claim, and `+` is a cell that the next player may claim.

| Key | What it does |
|-|-|
| Left, Right | These step through the versions of the board. |
| Up, Down, Home, End | These move through the log, and End returns to the present. |
| r | This shows a rejected message and the reason. Left and Right reach the others, and Esc closes it. |
| p | This pauses or resumes the game. During a pause, mail waits unread and no turn is missed. |
| q | This quits. |

## The host's duties
- Send the invitation to the players.
- Give each game an incoming mailbox of its own, since a new game answers all that it finds there.
  Create that file even if it's empty, since a missing one counts as mail that can't be read.
- Fetch the players' mail into the incoming mailbox, and hold `flock` on it while you write, so that
  nothing is read meanwhile. Otherwise a message that stalls halfway may be taken for a whole one.
- Add only whole messages, each below a separator line that has a date, as in the example. Escape
  any other line that begins with "From " as ">From ", since the referee doesn't use Content-Length.
- Send the mail in the outgoing mailbox, and hold `flock` on it while you read and empty it. Leave
  each Message-ID unchanged, since that's how the referee knows which mail a player is answering.
- Empty either mailbox only once its mail has been dealt with. Don't keep rewriting the incoming
  one. Doing that every second or so stalls the game, with no warning.
- Leave the game's folder where it is while the referee runs. If it's moved, removed or replaced,
  the screen says so and the game waits. Put the folder back, or quit and run the game from where it
  now is.
- Don't take a saved game back to an older build, which may refuse it or drop some of what it holds.
- If your friends would forge a From line, have the mail server check it. The referee believes it.

## The game
- Each player starts with a corner, and they move in the order that `new` was given.
- A move claims a free cell that touches your territory by a side or a corner.
- You then take every cell that you enclose, whether it's free or an opponent's. A cell is enclosed
  if every way to the edge, by steps up, down, left and right, crosses your territory. So four cells
  in a diamond enclose one, and a cell on the edge is never enclosed.
- `Claim: resign` is a move too, and puts you out. Your cells stay yours, still count in the scores
  and can be enclosed, and you still get the copies, but you can't move, win or tie.
- A player who is out, or has nothing to claim, is passed over.
- If one player is left, they win. Otherwise the game ends when nobody who's still in has a cell to
  claim, and the most cells among them win.

### Mailing a move
A move is the three lines `Game:`, `Version:` and `Claim:`, anywhere in the sender's own words. The
version says which board the move was made against. It starts at 0, and each accepted move raises it
by one. The referee's mail gives these three lines for the next move, and this page calls them the
form.

`[harbour]` in the subject, which every reply has, can stand in for the Game line, and so can a
quoted Game line that names this game. One full stop straight after the number or the cell is
ignored. A Claim line may have nothing else on it, so `Claim: resign.` is rejected.

A player who answers one of the referee's mails that has the form, by pressing Reply, needs only the
Claim line. The move is then made against that form's version, unless it has a Version line of its
own. That goes for replies, their copies, reminders and notices, but not for the invitation.

Mail that's sent as format=flowed is read with its wrapped lines joined, as a mail reader shows it.

A quoted Version or Claim line is never played. A player whose only Claim line is quoted is told to
write the move at the top. The referee knows three kinds of quotation:
- A line is quoted if it's marked with `>`, or is in an HTML blockquote. A Version or Claim line
  that a mail's HTML version has only in a blockquote is quoted, whatever its plain version does.
- All that's below a copy of a header is quoted, as in a forward. Such a copy is a From line next to
  a Date or Sent line, in one of the languages that src/quoting.stet lists.
- All that's below a line that ends in `wrote:` is quoted. But if the next thing, blank lines aside,
  is marked with `>` or is a blockquote, only what's marked is quoted, so a move underneath still
  counts.

Any other unmarked quotation is read as the sender's own words, and a move in it can be played.

### Deadlines
In a game with `--deadline`, each mail that has the form gives the deadline, and so does the screen.
- A turn's time starts when it's given, and the first turn's when the game is first run. It goes on
  while the referee is stopped or paused.
- Halfway there, the player gets one reminder. If that's late, the deadline moves to leave half the
  time after it.
- After the deadline they miss the turn. The version rises by one, the turn passes on, and all the
  players get a notice. Whoever misses two of their own turns in a row is out.
- A fair move, which is one that the rules allow, is played however late it is, if it's in the
  incoming mailbox before the turn is called missed.
- No turn is missed while either mailbox can't be used.

## Limits
Besides the limits that the host's duties mention, the referee has these:
- Hidden HTML is read, and a move in it can be played. Some elements, such as `main` and `aside`,
  don't break a line as they do in a browser, so a Claim line in one may run into the words beside
  it.
- A message that's cut short is ruled on as it is, and its whole copy is then ignored. If the next
  message is joined on to it, or that message's separator has no date, the two are read as one. The
  second one's move can then be played as the first sender's.
- Mail that names no game gets no reply, even if it answers the referee.
- If two games have their referees at one domain, and both reply to one message, their replies have
  the same Message-ID. A mail service may then show only one of them.
- After a long stop, a reply can give a deadline that has passed.
- A message costs time and memory in proportion to its size, which has no limit. But only the first
  1 MB of a header is read, and the first 10,000 parts of a message, to a depth of 100. In text with
  uuencoded files, only the first 64 bytes of its charset's name are read.

NOTES.md has the finer rules, and the two known ways for a mail to be sent twice.

## What is proved, and what is only tested
A proof covers every game and every message, but a test covers only those that it tries.
`stet prove --thorough` checks the proofs, and `stet test --thorough --scripts` runs the tests.

### The rules of the game
These are proved:
- A move is accepted exactly when it's from the player whose turn it is, names the current version,
  and either resigns or claims a free cell that touches their territory. It then raises the version
  by one, and otherwise the game is unchanged.
- A missed turn raises the version by one too. Neither that nor a resignation changes the board.
- A player is out exactly when they've resigned or missed two of their own turns in a row, and they
  stay out.
- A claim takes its own cell and every cell that then has no way to the edge. All the others stay as
  they were.
- The first player starts, and the turn always passes to the next one who's still in and has a cell
  to claim.
- The game is over exactly when one player is left, or nobody who's still in has a cell to claim. If
  nobody is out, that's when the board is full. No game has an endless number of turns.
- The scores add up to the number of claimed cells, in every version. The leaders are exactly those
  with the most cells among the players still in.
- Replaying the log from the start gives every version of the game, whatever the time is. Any log
  that the referee has made can be replayed.
- The board that's chosen for the screen is the one at the log's selected row, or the latest if no
  row is selected.

The players' starting corners, the keys, the drawing of the board and the announcing of the winner
are only tested. So is reading a saved game back from the disk, even one that an older build saved.
Each time that a game is opened, its log is replayed, and it's refused if that fails.

### Ruling on mail
These proofs start once the referee has worked out who sent a message, what it asks for and whether
it's a copy of an earlier one:
- A new message changes the game exactly when it names this game, the current version and a move
  that's allowed, and comes from the address of the player whose turn it is. Only then does the log
  show it as accepted.
- A new message that names a game is ruled on, unless it's a bounce or an automatic reply. The log
  never has two rulings on one message.
- No game is run in which two players share an address. None is created in which two share a name,
  or one has the referee's address.
- While the game goes on, an answer to the reply or notice that gave the turn is matched with the
  current version, even after the log has been replayed.
- An answer never takes a version from a reply other than the one that the board had at that reply.
- Answering a mail makes a difference only to a message that would otherwise be rejected for naming
  no version. That includes one whose Version line isn't just a number, such as `Version: three`.

It's also proved that looking for the move in a message's text, and playing it, always finish
without a crash. That sets no limit on time or memory.

These are only tested:
- The referee finds each message in the incoming mailbox, even while the host rewrites it, and reads
  its sender, its game and its move. It recognizes bounces and automatic replies.
- It tells quoted text from the sender's own words, and so never plays a quoted move.
- It knows when two messages, or two spellings of an address, are the same, even after an upgrade.
- It recognizes which of its mails is being answered, and that mail's version fills in for a missing
  Version line. That goes for reminders too, and for mail that an older build sent. An answer to an
  old notice is rejected, and a mail that's from another game or has no form gives no version.
- No message crashes the referee as its text is taken out or its reply is written, or takes time or
  memory out of proportion to its size. The tests of cost try long headers with busy bodies.
- `new` accepts players who break none of the rules above.

### Saving the game and writing mail
These are proved of each check for mail, but the proofs don't cover what happens after a crash:
- Once a message has been taken from the incoming mailbox, it's kept until its ruling has been
  saved, even if a save fails.
- Each ruling is saved together with exactly one reply, which was written for that message. Each
  missed turn is saved together with exactly one notice.
- A reply or a notice goes into the outgoing mailbox only after it has been saved. The referee keeps
  it until it's safely on the disk in that mailbox, and rules on no more mail meanwhile.
- Before the referee writes mail, it checks that the two mailboxes aren't the same file.
- Before it saves the game, it checks that the game's file still holds what it last read or wrote
  there. It doesn't notice a file that's swapped in during the save itself.

These are only tested:
- Each reply, reminder and notice reaches the outgoing mailbox exactly once, even across a restart.
  The tests try a kill, a power cut and a disk error, one at a time, at each point of a few
  simulated deliveries. They also try a SIGTERM at each step of writing replies. `slow/faults.py`
  combines the faults for five minutes.
- Each mail says the right thing, goes to the right people and passes on no control characters.
- A referee whose folder is moved, removed or replaced leaves any other game alone, and carries on
  if the folder is put back.

### Keeping time
These are proved, by the host's clock:
- A turn's time starts when a move or a missed turn gives that turn, and rejected mail doesn't
  restart it. A reminder never moves the deadline earlier.
- A finished game has no deadline, and nor does one without `--deadline`.
- A turn is missed only after its deadline. By then the player has had the whole time, and half of
  it since the referee counted their reminder as sent. It does that only after it has written to the
  outgoing mailbox.
- Before a turn is missed, the referee has opened the outgoing mailbox and read the incoming one,
  and none of the messages that it found there was a fair move. No message can make a player miss a
  turn.

These are only tested:
- A reminder that's counted as sent was among the mail that was written.
- `--deadline` is read as the right length of time, and a turn's time outlasts a restart.
- Reminders and missed turns do come when they're due, and a pause holds them up.
- A host who takes the lock can't add a move while a missed turn is being saved.
