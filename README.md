# referee

Referees a territory game that 2 to 4 friends play by email. It reads moves from an mbox file, adds
a reply to each to another, and shows the board full-screen. Fetching and sending the mail is up to
the host.

## Running it
    stet build -o tmp/referee

    tmp/referee new tmp/harbour --name harbour --from referee@example.org \
      'Ann <ann@example.org>' 'Bob <bob@example.org>'
    tmp/referee run tmp/harbour --inbox tmp/in.mbox --outbox tmp/out.mbox

`new` saves the game in a folder, and prints the rules and the first board for you to send to the
players. The players' names must differ by more than ASCII case, and a bare address gives the name
before its @. Each needs an address that isn't another's or the referee's. `--size` chooses a board
of 5 to 19 cells a side, in place of 7. `--deadline 3d` sets the time allowed for each turn, as a whole
number followed by s, m, h or d, from 2 seconds to 60 days.

`run` carries on wherever the game was, and looks for mail every second. To try it, post a move from
another terminal:

    cat >> tmp/in.mbox <<'END'
    From ann@example.org Thu Jan  7 12:00:00 2027
    From: Ann <ann@example.org>
    Message-ID: <1@example.org>

    Game: harbour
    Version: 0
    Claim: b2

    END

| Key | What it does |
|-|-|
| Left, Right | steps through the versions of the board |
| Up, Down, Home, End | moves through the log, and End returns to the present |
| r | shows a rejected message and the reason. Left and Right reach the others, and Esc closes it |
| p | pauses or resumes. During a pause, mail waits unread and no turn is missed |
| q | quits |

On the board, `[X]` is the latest claim, and `+` is a cell that the next player may claim.

Give each game an incoming mailbox of its own, since a new game answers all that it finds there.
Either mailbox may be emptied once its mail has been dealt with. To take the replies, hold `flock` on
the outgoing one while you read and empty it. Hold it on the incoming one too while you write there,
or a message that stalls halfway may be taken for a whole one.

A message costs time and memory in proportion to its size, which has no limit. But only the first
1 MB of a header is read, and the first 10,000 parts of a message, to a depth of 100. In text with
uuencoded files, only the first 64 bytes of its charset's name are read.

If a game's folder is moved, removed or replaced while its referee runs, the screen says so, and that
referee rules on nothing more. Put the folder back, or quit and run the game from where it now is.

## The game
- Each player starts with a corner, and they move in the order that `new` was given.
- A move claims a free cell that touches your territory by a side or a corner.
- You then take every cell that you enclose, whether it's free or an opponent's. A cell is enclosed
  if every way to the edge, by steps up, down, left and right, crosses your territory. So four cells
  in a diamond enclose one, and a cell on the edge is never enclosed.
- `Claim: resign` is a move too, and puts you out. Your cells stay yours, still count in the scores
  and can be enclosed, and you still get the copies, but you can't move, win or tie.
- A player who is out, or has nothing to claim, is passed over.
- If one player is left, they win. Otherwise the game ends when nobody who's still in has a cell to
  claim, and the most cells among them win.

A move is the three lines `Game:`, `Version:` and `Claim:`, anywhere in the sender's own words.
`[harbour]` in the subject, which every reply has, can stand in for the first, and so can a quoted
Game line that names this game. One full stop straight after the number or the cell is ignored. A
Claim line may have nothing else on it, so `Claim: resign.` is rejected.

A player who answers one of the referee's mails that has the form, by pressing Reply, needs only the
Claim line. The move is then made against that form's version, unless it has a Version line of its
own. That goes for replies, their copies, reminders and notices, but not for the invitation. An answer
is known by its In-Reply-To header, so send the referee's mail on with its Message-ID unchanged.

Mail that's sent as format=flowed is read with its wrapped lines joined, as a mail reader shows it.

A quoted Version or Claim line is never played. A player whose only Claim line is quoted is told to
write the move at the top. Quoted text is:
- A line that's marked with `>`, or an HTML blockquote. A Version or Claim line that a mail's HTML
  version has only in a blockquote is quoted, whatever its plain version does.
- All that's below a copy of a header, as in a forward. That's a From line next to a Date or Sent
  line, in one of the languages in src/quoting.stet.
- All that's below a line that ends in `wrote:`. But if the next thing, blank lines aside, is marked
  with `>` or is a blockquote, only what's marked is quoted, so a move underneath still counts.

Any other unmarked quotation is read as the sender's own words, and a move in it can be played.

## Deadlines
In a game with `--deadline`, each mail that has the form gives the deadline, and so does the screen.
- A turn's time starts when it's given, and the first turn's when the game is first run. It goes on
  while the referee is stopped or paused.
- Halfway there, the player gets one reminder. If that's late, the deadline moves to leave half the
  time after it.
- After the deadline they miss the turn. The version rises by one, the turn passes on, and all the
  players get a notice. Whoever misses two of their own turns in a row is out.
- A fair move that's in the incoming mailbox before the turn is called missed is played, however late.
- No turn is missed while either mailbox can't be used. So create the incoming one, even if it's empty.

## What's proved, and what isn't
Proved of the game:
- A move is accepted exactly when it's from the player whose turn it is, names the current version,
  and either resigns or claims a free cell that touches their territory. It then raises the version by
  one, and otherwise the game is unchanged.
- A miss raises the version by one too. Neither a miss nor a resignation changes the board.
- A player is out exactly when they've resigned or missed two of their own turns in a row, and they
  stay out.
- A claim takes its own cell and every cell that then has no way to the edge. All the others stay as
  they were.
- The first player starts, and the turn always passes to the next one who's still in and has a cell to
  claim.
- The game is over exactly when one player is left, or nobody who's still in has a cell to claim. If
  nobody is out, that's when the board is full. No game has an endless number of turns.
- The scores add up to the number of claimed cells, in every version. The leaders are exactly those
  with the most cells among the players still in. Putting them into words is only tested.
- Every version of the game is what replaying the log's accepted moves and misses from the start
  gives, and no clock plays a part in that. Any log that the referee has made does replay, to the same
  game. Reading it back from disk is only tested.
- The screen is given the board at the log's selected row, or the latest if none is selected. The keys
  that select a row, and drawing the board's cells, are only tested.

Proved of the mail, once a message's sender and move have been read:
- A new message changes the game exactly when it names this game, the current version and a move
  that's allowed, and comes from the address of the player whose turn it is. Only then does the log
  show it as accepted.
- No game is run in which two players share an address.
- No game is created in which two players share a name, or one has the referee's address. It's only
  tested that `new` accepts players who break none of these rules.
- A new message that names a game is ruled on, unless it's a bounce or an automatic reply. The log
  never has two rulings on one message.
- A message that has been fetched is kept until its ruling is saved, even if a save fails.
- Each new ruling is saved together with exactly one reply, which was composed for that message.
- A reply is written only after it has been saved. It stays owed until it has been added to the
  outgoing mailbox and synced, or is found there after an attempt that was cut short. No mail is ruled
  on meanwhile.
- Replies are written only after a check that the two mailboxes aren't the same file.
- A game is saved only after a check that its file holds what this referee last read or wrote. A file
  that's swapped in during the save itself isn't noticed.
- Looking for the move in a message's text, and playing it, always finish without a panic. That sets
  no limit on time or memory, and doesn't cover getting the text out of the message.

Proved of answers, once the IDs in a message's In-Reply-To have been read:
- While the game goes on, the reply or notice that gave the turn stands for the current version, after
  a replay of the log too. It's only tested that this version then fills in for a missing Version line.
- An answer to a reply never takes any version from it but the one that the board had at that reply.
- Answering a mail makes a difference only to a message that would otherwise be rejected for naming no
  version. That includes one whose Version line isn't just a number, such as `Version: three`.

Proved of deadlines, by the host's clock:
- A turn's time starts when a move or a miss gives that turn, and rejected mail doesn't restart it. A
  reminder never moves the deadline earlier. A finished game has no deadline, and nor does one
  without `--deadline`.
- A turn is missed only after its deadline. By then the player has had the whole time, and half of it
  since the referee marked their reminder as sent. It does that only after a delivery to the outgoing
  mailbox, but it's only tested that the reminder is in that delivery.
- Before a miss, the outgoing mailbox has been opened and the incoming one read, and none of the
  messages found there was a fair move. No message can cause a miss.
- A miss is saved together with exactly one notice, which is then delivered as a reply is.

The proofs about saving and writing cover one check for mail at a time, and not what happens after a
crash.

Only tested:
- Finding the messages in the incoming mailbox, even while the host rewrites it, reading each one's
  sender and move, and telling whether two messages, or two spellings of an address, are the same.
  That includes recognizing a message that an earlier release answered.
- Telling whether a message names a game, and whether it's a bounce or an automatic reply.
- Telling quoted text from the sender's own words. So it's only tested that a quoted move is never
  played, and that a game which is named in a quotation is noticed.
- That each reply reaches the outgoing mailbox exactly once across a restart, and that finishing an
  attempt recognizes what was already written. The tests try a kill, a power cut and a disk error at
  each point where the simulator offers one in two rounds of replies, one fault at a time.
  `slow/faults.py` checks that none was left out, and then combines them for five minutes. They also
  try a SIGTERM at each file operation. NOTES.md has the known ways to get a reply twice.
- That a referee whose folder is moved, removed or replaced stops, and leaves any other game alone.
- That a message's cost is in proportion to its size, for the kinds in test/costly_mail.py.
- That `--deadline` is read as the right length of time, that reminders and misses do come when
  they're due, that a pause holds them up, and that a turn's time outlasts a restart.
- That each reminder and notice reaches the outgoing mailbox exactly once, under the same faults as
  replies, and that a host who takes the lock can't add a move while a miss is being saved.
- What the replies, reminders and notices say and where they go, that they pass on no control
  characters, and that no message makes reading it or composing its reply crash.
- That a mail's Message-ID is recognized when it comes back, even if an earlier release sent it, and
  that one from another game, or of a mail with no form, gives no version. So it's only tested that
  pressing Reply is enough.
- Answers to reminders, and that an answer to an old notice is rejected.
- That games which were saved before there were deadlines, or answers, still open.
- Which corner each player starts in.

Checked at run time: a saved game is replayed when it's opened, and refused if it doesn't replay.

The referee believes a message's From line. If your friends would forge one, have the mail server
check it.
