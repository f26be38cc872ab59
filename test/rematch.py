#!/usr/bin/env python3
"""On a real disk, a referee leaves alone a game that's made in its place while it runs."""
import mailbox, os, pathlib, shutil, subprocess, sys, tempfile

sys.dont_write_bytecode = True
from helpers import PROGRAM, new_game, post, referee_until

SAVED = pathlib.Path("game/game.json")


def check_rematch(make_room):
    """The rematch has the old game's mailboxes too, so its first move mustn't be answered."""
    os.chdir(tempfile.mkdtemp(dir="."))
    inbox, rematch = new_game(5, ["Ann", "Bob"]), None
    post(inbox, 0, "ann", "Game: harbour\nVersion: 0\nClaim: b2")
    inbox.flush()

    def has_stopped(output):
        nonlocal rematch
        if b"Bob to move" in output and not rematch:
            make_room()
            subprocess.run([PROGRAM, "new", "game", "--name", "island", "--from", "ref@example.org",
                            "bob@example.org", "ann@example.org"], check=True, capture_output=True)
            rematch = SAVED.read_bytes()
            post(inbox, 1, "bob", "Game: island\nVersion: 0\nClaim: b2")
            inbox.flush()
        return b"moved, removed or replaced" in output

    referee_until(has_stopped)
    assert SAVED.read_bytes() == rematch and len(mailbox.mbox("out.mbox")) == 1


check_rematch(lambda: os.rename("game", "finished"))
check_rematch(lambda: shutil.rmtree("game"))
check_rematch(SAVED.unlink)
