#!/usr/bin/env python3
"""Measures what a stranger's message costs the built program."""
import os, resource, sys, tempfile, time

sys.dont_write_bytecode = True
from helpers import has_written, new_game, post, referee_until

FILES = "x\nbegin 644 a\n#86)C\n`\nend\n" * 20_000
PARAMETERS = "".join(f";\n a{i}=b" for i in range(9000))


def peak_megabytes():
    """The most memory that any run of the referee has had so far."""
    return resource.getrusage(resource.RUSAGE_CHILDREN).ru_maxrss // 1024


def check_later_moves():
    """A message with a long header and many uuencoded files doesn't slow the moves after it."""
    inbox = new_game(7, ["Ann", "Bob"])
    inbox.add("From: eve@example.org\nMessage-ID: <e@example.org>\nSubject: Hello\n"
              f"Content-Type: text/plain{PARAMETERS}\n\n{FILES}")
    for version, (who, cell) in enumerate([("Ann", "b2"), ("Bob", "f6")]):
        post(inbox, version, who.lower(), f"Game: harbour\nVersion: {version}\nClaim: {cell}")
        inbox.flush()
        start = time.monotonic()
        referee_until(lambda _: has_written(f"Accepted: {who} claimed {cell}."))
        seconds = time.monotonic() - start
        assert seconds < 10 and peak_megabytes() < 200, f"{seconds:.0f} s, {peak_megabytes()} MB"

    assert not has_written("eve@")


def repeated(pattern, size=100_000):
    """About this many bytes of the pattern, with a new number each time in place of any N."""
    return "".join(pattern.replace("N", str(n)) for n in range(size // len(pattern)))


# Each of these is long in one place. TYPE stands for the body's type.
LONG_HEADERS = {
    "fields": "Content-Type: TYPE\n" + repeated("aN: b\n").rstrip(),
    "parameters": "Content-Type: TYPE" + repeated(";\n aN=b"),
    "sections": "Content-Type: TYPE" + repeated(";\n charset*N=b"),
    "spaces": f'Content-Type: TYPE; charset="{repeated(" ")}utf-8"',
    **{name: f"Content-Type: TYPE; {name}={repeated('a')}" for name in ["format", "delsp", "name"]},
    "disposition": f"Content-Type: TYPE\nContent-Disposition: {repeated('a')}",
    "file name": f"Content-Type: TYPE\nContent-Disposition: inline; filename={repeated('a')}",
    "encoding": f"Content-Type: TYPE\nContent-Transfer-Encoding: 7bit ({repeated('a')})",
    "ID": f"Content-Type: TYPE\nContent-ID: <{repeated('a')}>",
}

# Each of these has many of something.
BUSY_BODIES = [
    ("text/plain", repeated("x\nbegin 644 a\n#86)C\n`\nend\n")),
    ("text/plain", repeated("begin 644 a\n")),
    ("text/plain", repeated("Ann wrote:\n\n> Claim: aN\n")),
    ("text/plain; format=flowed", ">" * 50_000 + repeated("> a \n")),
    ("text/html", repeated("<blockquote aN=b>Claim: aN")),
    ("multipart/mixed; boundary=c", repeated("--c\n\nx\n")),
    ("multipart/related; boundary=c", repeated("--c\nContent-ID: <N>\n\nx\n")),
    ("multipart/alternative; boundary=c", "--c\n\n" + repeated("Claim: aN\n")
     + "--c\nContent-Type: text/html\n\n<blockquote>" + repeated("Claim: bN<br>")),
]


def cpu_seconds():
    usage = resource.getrusage(resource.RUSAGE_CHILDREN)
    return usage.ru_utime + usage.ru_stime


def check_proportion():
    """No long header and busy body cost much together, as a whole message or as a part of one."""
    for name, header in LONG_HEADERS.items():
        os.chdir(tempfile.mkdtemp(dir="."))
        inbox = new_game(7, ["Ann", "Bob"])
        for number, (kind, body) in enumerate(BUSY_BODIES):
            part = f"{header.replace('TYPE', kind)}\n\n{body}"
            top = f"From: eve@example.org\nSubject: [harbour] {number}\n"
            inbox.add(top + part)
            inbox.add(f"{top}Date: today\nContent-Type: multipart/mixed; boundary=b\n\n--b\n{part}")
        post(inbox, 0, "ann", "Game: harbour\nVersion: 0\nClaim: b2")
        post(inbox, "chat", "eve", "Lunch?")
        inbox.flush()

        start = cpu_seconds()
        referee_until(lambda _: has_written("Accepted: Ann claimed b2."))
        rate = (cpu_seconds() - start) / (os.path.getsize("in.mbox") / 1e6)
        assert rate < 0.5 and peak_megabytes() < 200, f"{name}: {rate:.2f} s/MB, {peak_megabytes()} MB"


check_proportion()
check_later_moves()
