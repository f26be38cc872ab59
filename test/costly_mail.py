#!/usr/bin/env python3
"""Measures what a stranger's message costs the built program."""
import resource, sys, time

sys.dont_write_bytecode = True
from helpers import has_written, new_game, post, referee_until

FILES = "x\nbegin 644 a\n#86)C\n`\nend\n" * 20_000
PARAMETERS = "".join(f";\n a{i}=b" for i in range(9000))


def peak_megabytes():
    """The most memory that any run of the referee has had so far."""
    return resource.getrusage(resource.RUSAGE_CHILDREN).ru_maxrss // 1024


def check_later_moves():
    """A message with a long header and many uuencoded files doesn't slow the moves after it."""
    inbox = new_game(7, ["Ann", "Bob"])
    inbox.add("From: eve@example.org\nMessage-ID: <e@example.org>\nSubject: Hello\n"
              f"Content-Type: text/plain{PARAMETERS}\n\n{FILES}")
    for version, (who, cell) in enumerate([("Ann", "b2"), ("Bob", "f6")]):
        post(inbox, version, who.lower(), f"Game: harbour\nVersion: {version}\nClaim: {cell}")
        inbox.flush()
        start = time.monotonic()
        referee_until(lambda _: has_written(f"Accepted: {who} claimed {cell}."))
        seconds = time.monotonic() - start
        assert seconds < 10 and peak_megabytes() < 200, f"{seconds:.0f} s, {peak_megabytes()} MB"

    assert not has_written("eve@")


check_later_moves()
