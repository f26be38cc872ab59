#!/usr/bin/env python3
"""Runs the built program on a terminal, and checks its replies with Python's own mail reader."""
import mailbox, os, random, signal, subprocess, sys, tempfile

sys.dont_write_bytecode = True
from helpers import PROGRAM, has_answered, new_game, post, referee_until


def check_two_runs():
    inbox = new_game(7, ["Ann", "Bob"])
    post(inbox, 0, "ann", "Game: harbour\nVersion: 0\nClaim: b2")
    inbox.flush()
    referee_until(lambda _: has_answered(0))

    post(inbox, 1, "bob", "Game: harbour\nVersion: 0\nClaim: f6")
    inbox.flush()
    referee_until(lambda _: has_answered(1))

    first, second = mailbox.mbox("out.mbox")
    assert first["To"] == "ann@example.org" and first["Cc"] == "Bob <bob@example.org>"
    assert " 2 . X . . . . ." in first.get_payload(decode=True).decode()
    assert second.get_payload(decode=True).startswith(b"Rejected: The move names version 0")


def check_refused_players():
    """`new` leaves no folder behind when it refuses the players."""
    for players in [["me@ann.org", "me@bob.org"], ["REF@example.org", "bob@example.org"]]:
        command = [PROGRAM, "new", "refused", "--name", "harbour", "--from", "ref@example.org"]
        result = subprocess.run(command + players, capture_output=True)
        assert result.returncode == 2 and not os.path.exists("refused")


def check_shutdown():
    """A SIGTERM comes as replies are added, and the host takes them before the next run."""
    inbox = new_game(5, ["Ann", "Bob"])
    for number in range(1000):  # A long log takes a while to save.
        post(inbox, number, "eve", "Game: harbour\n" + "words\n" * 1000)
    post(inbox, "chat", "eve", "Lunch?")
    inbox.flush()
    referee_until(lambda _: has_answered(999), signal.SIGTERM)
    os.truncate("out.mbox", 0)

    post(inbox, "move", "ann", "Game: harbour\nVersion: 0\nClaim: b2")
    inbox.flush()
    referee_until(lambda _: has_answered("move"))
    assert len(mailbox.mbox("out.mbox")) == 1


def check_named_pipe():
    """A named pipe can't be reread, so it's no mailbox."""
    new_game(6, ["Ann", "Bob"])
    os.remove("in.mbox")
    os.mkfifo("in.mbox")
    referee_until(lambda output: b"Still trying" in output)


def check_odd_files():
    """Whatever stands in for either mailbox, if it's no regular file, the screen says so."""
    for name in ["out.mbox", "in.mbox"]:
        for make in [os.mkdir, os.mkfifo, lambda path: os.symlink(os.devnull, path)]:
            os.chdir(tempfile.mkdtemp(dir="."))
            inbox = new_game(5, ["Ann", "Bob"])
            post(inbox, 0, "ann", "Game: harbour")
            post(inbox, "chat", "eve", "Lunch?")
            inbox.close()
            if os.path.exists(name):
                os.remove(name)
            make(name)
            referee_until(lambda output: f'Still trying: "{name}"'.encode() in output)


def check_huge_quotations():
    """A move is found, and a quoted one isn't played, however much a message quotes."""
    inbox = new_game(8, ["Ann", "Bob"])
    quoted = "Bob wrote:\n\n> Game: harbour\n> Claim: a2\n" * 250_000
    post(inbox, 0, "ann", "Bob wrote:" + "\n" * 1_000_000 + quoted + "Version: 0\nClaim: b1")
    post(inbox, 1, "ann", "<blockquote>" * 500_000 + "Game: harbour<br>Claim: a2", "html")
    post(inbox, 2, "ann", quoted + "Version: 0\nClaim: b2")
    inbox.flush()
    referee_until(lambda _: has_answered(2))

    first, second, third = (reply.get_payload(decode=True) for reply in mailbox.mbox("out.mbox"))
    assert b"in quoted text" in first and b"in quoted text" in second
    assert third.startswith(b"Accepted: Ann claimed b2.")


def random_game(size):
    """Plays four seats to the end by README.md's rules. Returns the moves and the final owners."""
    cells = [(x, y) for y in range(size) for x in range(size)]
    last = size - 1
    owners = {(0, 0): 0, (last, last): 1, (last, 0): 2, (0, last): 3}
    moves, seat, rng = [], 0, random.Random(1)
    while len(owners) < len(cells):
        choices = [(x, y) for x, y in cells if (x, y) not in owners and any(
            owners.get((x + dx, y + dy)) == seat for dx in (-1, 0, 1) for dy in (-1, 0, 1))]
        if choices:
            cell = rng.choice(choices)
            moves.append((seat, cell))
            owners[cell] = seat
            outside, to_visit = set(), [(-1, -1)]
            while to_visit:
                x, y = at = to_visit.pop()
                if -1 <= min(at) and max(at) <= size and at not in outside and owners.get(at) != seat:
                    outside.add(at)
                    to_visit += [(x - 1, y), (x + 1, y), (x, y - 1), (x, y + 1)]
            owners.update({each: seat for each in cells if each not in outside})
        seat = (seat + 1) % 4
    return moves, owners


def check_largest_game():
    """A whole game on the largest board, among stale moves, other mail and one huge message."""
    players = ["ann", "bob", "cy", "di"]
    inbox = new_game(19, players)
    moves, owners = random_game(19)
    post(inbox, "huge", "eve", "Game: harbour\n" + "words: and more words\n" * 500_000)
    for version, (seat, (x, y)) in enumerate(moves):
        for attempt in range(10):
            post(inbox, f"chat-{version}-{attempt}", "eve", "Lunch?")
            post(inbox, f"{version}-{attempt}", players[seat],
                 f"Game: harbour\nVersion: {version}\nClaim: {chr(97 + x)}{y + 1}")
    inbox.flush()
    referee_until(lambda _: has_answered(f"{len(moves) - 1}-9"))

    replies = list(mailbox.mbox("out.mbox"))
    assert len(replies) == len({reply["In-Reply-To"] for reply in replies}) == 10 * len(moves) + 1
    texts = [reply.get_payload(decode=True).decode() for reply in replies]
    accepted = [text for text in texts if text.startswith("Accepted")]
    assert len(accepted) == len(moves) and "Game over" in accepted[-1]
    for y in range(19):
        row = " ".join("XO#%"[owners[x, y]] for x in range(19))
        assert f"\n{y + 1:2} {row}\n" in accepted[-1]


check_two_runs()
check_refused_players()
check_shutdown()
check_named_pipe()
check_odd_files()
check_huge_quotations()
check_largest_game()
