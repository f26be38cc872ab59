#!/usr/bin/env python3
"""Runs the built program on a terminal, and checks its replies with Python's own mail reader."""
import fcntl, mailbox, os, pty, select, struct, subprocess, termios, time
from email.message import EmailMessage

PROGRAM = os.environ["PROGRAM"]


def post(inbox, number, who, text):
    message = EmailMessage()
    message["From"] = f"{who}@example.org"
    message["Message-ID"] = f"<{number}@example.org>"
    message.set_content(text)
    inbox.add(message)


def referee_until(is_done):
    """Runs the referee until is_done(), and then quits it with q."""
    ours, theirs = pty.openpty()
    fcntl.ioctl(theirs, termios.TIOCSWINSZ, struct.pack("4H", 24, 80, 0, 0))
    command = [PROGRAM, "run", "game", "--inbox", "in.mbox", "--outbox", "out.mbox"]
    process = subprocess.Popen(
        command, stdin=theirs, stdout=theirs, env={**os.environ, "TERM": "xterm"})

    def read_screen_until(condition):
        deadline = time.time() + 60
        while not condition():
            assert time.time() < deadline, "the referee took too long"
            if select.select([ours], [], [], 0.2)[0]:
                os.read(ours, 65536)

    try:
        read_screen_until(lambda: process.poll() is not None or is_done())
        os.write(ours, b"q")
        read_screen_until(lambda: process.poll() is not None)
        assert process.returncode == 0
    finally:
        process.kill()


def has_answered(number):
    if not os.path.exists("out.mbox"):
        return False
    with open("out.mbox") as outbox:
        return f"In-Reply-To: <{number}@example.org>" in outbox.read()


subprocess.run(
    [PROGRAM, "new", "game", "--name", "harbour", "--from", "referee@example.org",
     "Ann <ann@example.org>", "Bob <bob@example.org>"], check=True, stdout=subprocess.DEVNULL)

inbox = mailbox.mbox("in.mbox")
post(inbox, 0, "ann", "Game: harbour\nVersion: 0\nClaim: b2")
inbox.flush()
referee_until(lambda: has_answered(0))

post(inbox, 1, "bob", "Game: harbour\nVersion: 0\nClaim: f6")
inbox.flush()
referee_until(lambda: has_answered(1))

first, second = mailbox.mbox("out.mbox")
assert first["To"] == "ann@example.org" and first["Cc"] == "Bob <bob@example.org>"
assert " 2 . X . . . . ." in first.get_payload(decode=True).decode()
assert second.get_payload(decode=True).startswith(b"Rejected: The move names version 0")
