#!/usr/bin/env python3
"""Answers the built program's mail as a mail program does, with no Version line."""
import mailbox, sys

sys.dont_write_bytecode = True
from helpers import has_answered, has_written, new_game, post, referee_until


def answer(inbox, number, who, text, mail, others=""):
    """Presses Reply on the mail. `others` are more IDs for the In-Reply-To header."""
    inbox.add(f"From: {who}@example.org\nMessage-ID: <{number}@example.org>\n"
              f"Subject: {mail['Subject']}\nIn-Reply-To: {others}{mail['Message-ID']}\n\n{text}\n")


def text_of(mail):
    return mail.get_payload(decode=True).decode()


def check_answers():
    """On the largest board, a huge answer is played after a flood of others."""
    inbox = new_game(19, ["Ann", "Bob", "Cy", "Di"], "--deadline", "1h")
    post(inbox, 0, "ann", "Game: harbour\nVersion: 0\nClaim: b2")
    inbox.flush()
    referee_until(lambda _: has_answered(0))
    [copy] = mailbox.mbox("out.mbox")

    for number in range(5000):
        answer(inbox, f"early-{number}", "cy", "Claim: r2", copy)
    quoted = f"On Thursday, the referee wrote:\n{text_of(copy) * 5000}"
    unknown = "".join(f"<reminder-{number:032x}@example.org>\n " for number in range(15_000))
    answer(inbox, 1, "bob", f"Claim: r18\n\n{quoted}", copy, unknown)
    inbox.flush()
    referee_until(lambda _: has_answered(1))

    firsts = [text_of(mail).splitlines()[0] for mail in mailbox.mbox("out.mbox")]
    assert firsts[1:] == ["Rejected: It's Bob's turn."] * 5000 + ["Accepted: Bob claimed r18."]


def check_reminders():
    """A reminder's ID has a time in it, which has to come back from the disk exactly."""
    inbox = new_game(7, ["Ann", "Bob"], "--deadline", "4s")
    for number, (who, cell) in enumerate([("ann", "b2"), ("bob", "f6")]):
        referee_until(lambda _: has_written(f"To: {who.title()} <{who}@example.org>\nSubject"))
        reminder = list(mailbox.mbox("out.mbox"))[-1]
        assert text_of(reminder).startswith("Reminder")
        answer(inbox, number, who, f"Claim: {cell}", reminder)
        inbox.flush()
        referee_until(lambda _: has_answered(number))
        assert has_written(f"Accepted: {who.title()} claimed {cell}.")


check_answers()
check_reminders()
