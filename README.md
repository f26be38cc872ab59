# referee

Referees a territory game that 2 to 4 friends play by email. It reads moves from an mbox file, adds
a reply to each to another, and shows the board full-screen. Fetching and sending the mail is up to
the host.

## Running it
    stet build -o tmp/referee

    tmp/referee new tmp/harbour --name harbour --from referee@example.org \
      'Ann <ann@example.org>' 'Bob <bob@example.org>'
    tmp/referee run tmp/harbour --inbox tmp/in.mbox --outbox tmp/out.mbox

`new` saves the game in a folder, and prints the rules and the first board for you to send to the
players. `--size` chooses a board of 5 to 19 cells a side, in place of 7. `run` carries on wherever
the game was, and looks for mail every second. To try it, post a move from another terminal:

    cat >> tmp/in.mbox <<'END'
    From ann@example.org Thu Jan  7 12:00:00 2027
    From: Ann <ann@example.org>
    Message-ID: <1@example.org>

    Game: harbour
    Version: 0
    Claim: b2

    END

| Key | What it does |
|-|-|
| Left, Right | steps through the versions of the board |
| Up, Down, Home, End | moves through the log, and End returns to the present |
| r | shows a rejected message and the reason. Left and Right reach the others, and Esc closes it |
| p | pauses or resumes. During a pause, mail waits unread |
| q | quits |

On the board, `[X]` is the latest claim, and `+` is a cell that the next player may claim.

Give each game an incoming mailbox of its own, since a new game answers all that it finds there.
Either mailbox may be emptied once its mail has been dealt with. To take the replies, hold `flock` on
the outgoing one while you read and empty it.

## The game
- Each player starts with a corner, and they move in the order that `new` was given.
- A move claims a free cell that touches your territory by a side or a corner.
- You then take every cell that you enclose, whether it's free or an opponent's. A cell is enclosed
  if every way to the edge, by steps up, down, left and right, crosses your territory. So four cells
  in a diamond enclose one, and a cell on the edge is never enclosed.
- A player with nothing to claim is passed over. When the board is full, the most cells win.

A move is the three lines `Game:`, `Version:` and `Claim:`, anywhere in a message. `[harbour]` in the
subject, which every reply has, can stand in for the first. Quoted text doesn't count.

## What's proved, and what isn't
Proved:
- A move is accepted exactly when it's from the player whose turn it is, names the current version,
  and claims a free cell that touches their territory. It then raises the version by one, and
  otherwise the game is unchanged.
- A new message changes the game exactly when it names this game and such a move, and its sender has
  the address of the player whose turn it is. The log shows it as accepted just then. `new` never
  gives two players one address.
- A claim takes its own cell and every cell that then has no way to the edge. All the others stay as
  they were.
- The first player starts, and the turn always passes to the next one who has a cell to claim.
- The game is over exactly when the board is full. Until then the player whose turn it is has a move,
  and each move uses up a free cell. The winners are those with the most cells.
- A message that names a game is ruled on if it's new, and the log never has two rulings on one.
- Each new ruling is saved together with exactly one reply, composed for its own message. A message
  that has been fetched isn't dropped until that save has succeeded, and no mail is ruled on while a
  reply is still to be written.
- A reply is written only once it has been saved with its ruling. It's owed until it has been added to
  the outgoing mailbox and synced, or is found there after an attempt that was cut short.
- Looking for the move in a message's text, and making it, can't crash or hang the referee.
- The scores add up to the number of claimed cells, in every version.
- Every version of the board is what replaying the log's accepted moves from the start gives. Any log
  that the referee has made does replay, and gives the same game.
- The only board that the screen draws is the version at the log's selected row, which is the latest
  unless the host is looking back.

Only tested:
- Reading a message's sender and move, and telling whether two messages are the same one.
- That each ruling's reply reaches the outgoing mailbox exactly once, with a kill, a power cut or a
  failing disk at each write.
- What the replies say, and that the screen draws the version that it names.

Checked at run time: a saved game is replayed when it's opened, and refused if it doesn't replay.

The referee believes a message's From line. If your friends would forge one, have the mail server
check it.
