# Reviews

## 2027-01-07, at df5cc0e
Ran the built program on a terminal. These all went as they should:
- Answers in the shapes that mail programs give them, with odd senders, names, domains and
  Message-IDs, and answers to reminders, notices and an earlier release's mail.
- 40 whole games of 2 to 4 players, up to 19 by 19, played by answers and checked against a model.
- 6,000 messages with hostile headers, huge HTML, a 154 MB message, and the screen from 1 by 1 up.
- Mailboxes that were missing, linked, replaced, full or fed the referee's own mail, a saved game cut
  short, two referees at once, and a pause, a stop and a kill around a deadline.

Below, Ann and Bob play harbour on 7 by 7, and Ann has claimed b2 unless it says otherwise.

### Bugs
**1. A referee that's still running overwrites a new game in its old folder's place, without warning.**
- Input: Bob resigns, and the referee is left running on the folder `game`. The host does
  `mv game finished`, makes a rematch with `new game --name island …`, and runs that with two new
  mailboxes. Ann's `Game: island`, `Version: 0`, `Claim: b2` is accepted. Bob then answers harbour's last
  mail with "Good game!". The host quits both referees, and runs `game` again with island's mailboxes.
- Right: island opens at version 1, and Ann gets no second reply (NOTES.md, rules 4 and 6). The first
  referee could fairly stop, or show a problem, but it mustn't replace another game.
- Seen: both screens said "Watching for mail.", and both referees exited with 0. `game` then opens as
  "Version 2: harbour", and island and its move are in neither folder. Ann's accepted move gets a
  second reply, `Rejected: There's no game called "island" here.`

**2. One crafted 609 KB message from a stranger makes every later move take a minute and 3.7 GB.**
- Input: this message, which names no game, and then Ann's b2. Once that's answered, Bob's f6.

      "From: eve@example.org\nMessage-ID: <e@example.org>\nSubject: Hello\nContent-Type: text/plain"
        + "".join(f";\n a{i}=b" for i in range(9000)) + "\n\n"
        + "x\nbegin 644 a\n#86)C\n`\nend\n" * 20000

- Right: each move is answered in seconds. With `begun` in place of `begin`, each takes 4 s and 11 MB.
- Seen: Ann's reply took 65 s and Bob's 67 s, with 3.7 GB of memory. With 5,000 repeats it was 0.9 GB.
  Nobody would send this by accident, but anyone who knows the referee's address can.

**3. Hidden HTML is played, and some lines that a browser shows apart are joined.** This is minor, since
it takes unusual HTML.
- Input: Bob answers his copy with one of these as text/html.
  - `<div style="display:none">Claim: resign</div><p>Nice one!</p>`
  - `<div hidden>Claim: g6</div><p>Claim: f6</p>`
  - `<main>Claim: f6</main><aside>Sent from phone</aside>`
- Right: NOTES.md says that HTML "is read as the lines that a browser would show". So the first names
  no cell, and the other two claim f6.
- Seen: "Accepted: Bob resigned.", then "The message names more than one game, version or cell.", and
  then "The move names no cell."

### For the owner to decide
Each of these was seen, and could hurt a player. All but the last are in NOTES.md or README.md.
1. **A Version line with anything but digits is ignored in an answer.** Bob answers his copy with
   `Version: 7.` and `Claim: f6`, and it's accepted at version 1. So it is with `Version: #0` or
   `Version: 7 (I think)`. The release before rejected `Version: 7.`, and the ticket says that a move with
   its own Version line is ruled on exactly as before. This is NOTES.md's first open question.
2. **Anyone who forges a player's From line can move or resign for them.**
3. **Some quotations are played as the sender's move.** At version 0, Ann quotes a move without `>`, below
   `Am Do schrieb Bob:`, or below a header whose lines come as From, To, Subject, Date. It's accepted.
4. **Some moves get no reply at all**, so under a deadline their senders wouldn't know to try again:
   - An answer of `Claim: f6` whose subject has lost `[harbour]`, and which quotes nothing.
   - A corrected move that's sent with the Message-ID of the rejected one.
   - A player's own move that arrives with `Return-Path: <>`.
5. **An out-of-office note that's marked `Auto-Submitted: auto-generated` is answered.** A responder that
   answers every mail would then go on for ever.
6. **Two games at one domain give the same Message-ID to their replies to one message.** One reply accepts
   the move and the other rejects it, and a mail service that drops duplicates may show just the second.
7. **A mailbox that relies on Content-Length, as mutt's and Dovecot's may, can cut a message short.** Bob's
   answer has the unescaped line "From 11 January 2027 at 09:00 I'm away." above `Claim: f6`, and he's
   told that it names no cell. README.md doesn't say that the host must escape such lines.
