#!/usr/bin/env python3
"""Runs a game with deadlines through the built program, on the real clock."""
import mailbox, os, subprocess, sys, time
from datetime import datetime, timedelta, timezone
from email.utils import getaddresses, parsedate_to_datetime

sys.dont_write_bytecode = True
from helpers import PROGRAM, has_written, new_game, post, referee_until


def check_refused_deadlines():
    """`new` leaves no folder behind when it refuses the deadline."""
    for allowed in ["1s", "61d", "3", "1.5d", "3w", "99999999999999999999d", ""]:
        command = [PROGRAM, "new", "refused", "a@x.org", "b@x.org", "--name", "harbour",
                   "--from", "ref@example.org", "--deadline", allowed]
        result = subprocess.run(command, capture_output=True)
        assert result.returncode == 2 and not os.path.exists("refused")


def check_deadlines():
    """On the largest board, with a full mailbox, one player is late and the next one is silent."""
    players = ["Ann", "Bob", "Cy", "Di"]
    inbox = new_game(19, players, "--deadline", "4s")
    post(inbox, "huge", "eve", "words: and more words\n" * 500_000)
    for number in range(3000):
        post(inbox, f"chat-{number}", "eve", "Lunch?")
    inbox.flush()
    referee_until(lambda _: has_written("Reminder"))

    time.sleep(3)
    post(inbox, 0, "ann", "Game: harbour\nVersion: 0\nClaim: b2")
    inbox.flush()
    referee_until(lambda _: has_written("Bob missed a turn."))

    mails = list(mailbox.mbox("out.mbox"))[:4]
    texts = [mail.get_payload(decode=True).decode() for mail in mails]
    reminder = "Reminder: it's your turn."
    assert [text.splitlines()[0] for text in texts] == [
        reminder, "Accepted: Ann claimed b2.", reminder, "Bob missed a turn."]
    assert len({mail["Message-ID"] for mail in mails}) == 4
    assert mails[2]["To"] == "Bob <bob@example.org>" and not mails[2]["Cc"]
    assert [name for name, _ in getaddresses([mails[3]["To"]])] == players

    reminded_at, missed_at = (parsedate_to_datetime(mail["Date"]) for mail in mails[2:])
    stated = datetime.strptime(texts[2].splitlines()[-1], "Bob's deadline is %Y-%m-%d %H:%M:%S UTC.")
    assert reminded_at + timedelta(seconds=2) <= stated.replace(tzinfo=timezone.utc) <= missed_at


check_refused_deadlines()
check_deadlines()
