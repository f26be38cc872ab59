# Reviews

## 2027-01-07, at df5cc0e
Ran the built program on a terminal. These all went as they should:
- Answers in the shapes that mail programs give them, with odd senders, names, domains and
  Message-IDs, and answers to reminders, notices and an earlier release's mail.
- 40 whole games of 2 to 4 players, up to 19 by 19, played by answers and checked against a model.
- 6,000 messages with hostile headers, huge HTML, a 154 MB message, and the screen from 1 by 1 up.
- Mailboxes that were missing, linked, replaced, full or fed the referee's own mail, a saved game cut
  short, two referees at once, and a pause, a stop and a kill around a deadline.

Below, Ann and Bob play harbour on 7 by 7, and Ann has claimed b2 unless it says otherwise.

### Bugs
**1. A referee that's still running overwrites a new game in its old folder's place, without warning.**
- Input: Bob resigns, and the referee is left running on the folder `game`. The host does
  `mv game finished`, makes a rematch with `new game --name island …`, and runs that with two new
  mailboxes. Ann's `Game: island`, `Version: 0`, `Claim: b2` is accepted. Bob then answers harbour's last
  mail with "Good game!". The host quits both referees, and runs `game` again with island's mailboxes.
- Right: island opens at version 1, and Ann gets no second reply (NOTES.md, rules 4 and 6). The first
  referee could fairly stop, or show a problem, but it mustn't replace another game.
- Seen: both screens said "Watching for mail.", and both referees exited with 0. `game` then opens as
  "Version 2: harbour", and island and its move are in neither folder. Ann's accepted move gets a
  second reply, `Rejected: There's no game called "island" here.`

**2. One crafted 609 KB message from a stranger makes every later move take a minute and 3.7 GB.**
- Input: this message, which names no game, and then Ann's b2. Once that's answered, Bob's f6.

      "From: eve@example.org\nMessage-ID: <e@example.org>\nSubject: Hello\nContent-Type: text/plain"
        + "".join(f";\n a{i}=b" for i in range(9000)) + "\n\n"
        + "x\nbegin 644 a\n#86)C\n`\nend\n" * 20000

- Right: each move is answered in seconds. With `begun` in place of `begin`, each takes 4 s and 11 MB.
- Seen: Ann's reply took 65 s and Bob's 67 s, with 3.7 GB of memory. With 5,000 repeats it was 0.9 GB.
  Nobody would send this by accident, but anyone who knows the referee's address can.

**3. Hidden HTML is played, and some lines that a browser shows apart are joined.** This is minor, since
it takes unusual HTML.
- Input: Bob answers his copy with one of these as text/html.
  - `<div style="display:none">Claim: resign</div><p>Nice one!</p>`
  - `<div hidden>Claim: g6</div><p>Claim: f6</p>`
  - `<main>Claim: f6</main><aside>Sent from phone</aside>`
- Right: NOTES.md says that HTML "is read as the lines that a browser would show". So the first names
  no cell, and the other two claim f6.
- Seen: "Accepted: Bob resigned.", then "The message names more than one game, version or cell.", and
  then "The move names no cell."

### For the owner to decide
Each of these was seen, and could hurt a player. All but the last are in NOTES.md or README.md.
1. **A Version line with anything but digits is ignored in an answer.** Bob answers his copy with
   `Version: 7.` and `Claim: f6`, and it's accepted at version 1. So it is with `Version: #0` or
   `Version: 7 (I think)`. The release before rejected `Version: 7.`, and the ticket says that a move with
   its own Version line is ruled on exactly as before. This is NOTES.md's first open question.
2. **Anyone who forges a player's From line can move or resign for them.**
3. **Some quotations are played as the sender's move.** At version 0, Ann quotes a move without `>`, below
   `Am Do schrieb Bob:`, or below a header whose lines come as From, To, Subject, Date. It's accepted.
4. **Some moves get no reply at all**, so under a deadline their senders wouldn't know to try again:
   - An answer of `Claim: f6` whose subject has lost `[harbour]`, and which quotes nothing.
   - A corrected move that's sent with the Message-ID of the rejected one.
   - A player's own move that arrives with `Return-Path: <>`.
5. **An out-of-office note that's marked `Auto-Submitted: auto-generated` is answered.** A responder that
   answers every mail would then go on for ever.
6. **Two games at one domain give the same Message-ID to their replies to one message.** One reply accepts
   the move and the other rejects it, and a mail service that drops duplicates may show just the second.
7. **A mailbox that relies on Content-Length, as mutt's and Dovecot's may, can cut a message short.** Bob's
   answer has the unescaped line "From 11 January 2027 at 09:00 I'm away." above `Claim: f6`, and he's
   told that it names no cell. README.md doesn't say that the host must escape such lines.

## 2027-01-07, at 6bbe01c
A second review of the same code, which looked where the one above didn't. Its findings weren't tried
again. Ran the built program on a terminal, and these all went as they should:
- Answers in UTF-16, UTF-7 and Asian charsets, in signed mail, between pictures, and beside attachments.
- 35 messages that were built to be slow, with deep nesting, thousands of parts, or odd tags and styles.
  A mailbox of 205 MB while more mail kept coming, and a log of 30,000 rejections.
- The keys on a real screen of 80 by 24, with four players, long names and a deadline. Mail that comes
  while a rejected message is open, or while a key is held down.
- A restart in another time zone, a terminal that's closed, stalled or missing, a linked folder, and two
  games that write to one outgoing mailbox at once.

As above, Ann and Bob play harbour on 7 by 7, and Ann has claimed b2 unless it says otherwise.

### Bugs
**1. A resignation in an HTML blockquote is played if the mail also has a plain version without `>`.**
- Input: Bob answers his copy with a multipart/alternative message that has these two versions.

      text/plain: "Ann told me to send\n\nClaim: resign\n\nNo way!"
      text/html:  "<p>Ann told me to send</p><blockquote>Claim: resign</blockquote><p>No way!</p>"

- Right: "Rejected: The only move in the message is in quoted text…", which the HTML alone does get.
  README.md lists an HTML blockquote as quoted text, with no exception, and by NOTES.md's rule 9 what's
  only quoted in a listed way is never played.
- Seen: "Accepted: Bob resigned.", and "Version 2. Game over: Ann wins."

**2. A domain's two spellings aren't always the same.** NOTES.md says that müller.de is the same as its
`xn--` form. These take an unusual address, and each is in a new game.
- Input: the first player is `Zoë <zoë@müller.de>`, and her b2 comes from zoë@xn--mller-kva.de.
  - Right: it's accepted, as it is for zoe@müller.de.
  - Seen: "Rejected: zoë@xn--mller-kva.de isn't playing in this game." Under a deadline, she then misses
    the turn.
- Input: `new` with those two addresses as two players, or as a player and the referee.
  - Right: exit code 2, since README.md says that each needs an address of their own.
  - Seen: the game is created.
- Input: Ann is ann@müller.de. The mailbox has her b2 twice with one Message-ID, once from each spelling.
  - Right: one reply, since the sender and the Message-ID are the same (NOTES.md, rule 4).
  - Seen: "Accepted: Ann claimed b2.", and then "Rejected: The move names version 0, but the board is at
    version 1."

**3. An upgrade from the first release answers a message again.** This is minor, since it takes that
release, and HTML mail with no Message-ID.
- Input: a new game is made and run by the build of 35ec48d. It accepts Ann's text/html message
  `<p>Game: harbour</p><p>Version: 0</p><p>Claim: b2</p>`, which has no Message-ID. The host quits, and runs
  today's build with the same mailboxes.
- Right: no more mail. Rule 4 says that there's never a second reply, "whenever the referee is stopped or
  upgraded". So it is if the message is plain text, or has a Message-ID.
- Seen: Ann also gets "Rejected: The move names version 0, but the board is at version 1."

**4. A reminder waits because mail can't be read.** This is minor, since the screen shows a problem and
no turn is missed.
- Input: a new game with `--deadline 6s`. After 1.5 s, the host replaces the incoming mailbox with a link
  to itself, as a slip with `ln -s` can.
- Right: Ann is reminded after 3 s, as she is if the file is missing. NOTES.md says that a reminder doesn't
  wait "because mail can't be read".
- Seen: no reminder for 20 s, until the link was removed.

**5. Two different versions aren't rejected if one is huge.** This is minor, since nobody would type it.
- Input: Bob answers with `Version: 1`, `Version: 99999999999999999999` and `Claim: f6`.
- Right: NOTES.md says that a message which names two different versions is rejected.
- Seen: "Accepted: Bob claimed f6."

### For the owner to decide
Each of these was seen, and could hurt a player. README.md and NOTES.md warn of 1 to 3 at most in part.
1. **A fetch that dies halfway through a message can cost a turn, even if the host used `flock`.** In a new
   game, Ann's move is cut off before its Claim line, and she's told that it names no cell. The host then
   fetches it again in full. That counts as a copy, so she misses the turn with her whole move in the
   mailbox. If the cut is inside `Claim: b19` on 19 by 19, she gets "Accepted: Ann claimed b1." a minute
   later.
2. **One person's move can be played as another's if the mailbox is damaged.** Bob's answer "Nice move. Back
   soon" is cut off in the middle of that line, and the host adds the next message straight after it.
   That's a stranger's `Claim: resign`, and the only reply is "Accepted: Bob resigned." Two messages are
   also read as one if the line between them is `From MAILER-DAEMON` with no date, or has a year of two
   digits.
3. **A host who rewrites the incoming mailbox every second or so stalls the game, with no warning.** With
   the same bytes written under `flock` every 1.5 s, Ann's b2, the last message, had no reply in a minute.
   There was no reminder or miss either, and the screen said "Watching for mail."
4. **The end of a wrapped sentence can be played.** Bob's mail program sends "…I may as well just send
   Claim: resign" as format=flowed, and happens to wrap it before "Claim". A mail reader shows one
   sentence, but the reply is "Accepted: Bob resigned."
5. **More quotations are played than the review above found.** `Claim: resign` is accepted below a copy of
   a header that has blank lines between its fields, or that's all on one line after
   `-------- Original message --------`.
6. **A reply can give a deadline that has passed.** The referee is stopped for the whole of Ann's time, and
   then rejects a message of hers. That reply's deadline is 5 s before its own date, so she might give up,
   though the reminder that follows gives a new one.
7. **After the game, an answer is asked for a Version line.** Bob resigns, and Ann answers the last mail
   with `Claim: c3`. Her reason is "The move names no board version.", though NOTES.md puts "The game is
   over." first. A test expects this, and the ticket keeps the order of the reasons, so it isn't counted
   as a bug.
