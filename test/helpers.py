"""Sets up games, posts their mail and runs the built program on a terminal, for the scripts."""
import fcntl, mailbox, os, pty, select, struct, subprocess, termios, time
from email.message import EmailMessage

PROGRAM = os.environ["PROGRAM"]


def post(inbox, number, who, text, subtype="plain"):
    message = EmailMessage()
    message["From"] = f"{who}@example.org"
    message["Message-ID"] = f"<{number}@example.org>"
    message.set_content(text, subtype)
    inbox.add(message)


def referee_until(is_done, stop_signal=None):
    """Runs the referee until is_done(output), and then stops it with the signal, or else with q."""
    output = bytearray()
    ours, theirs = pty.openpty()
    fcntl.ioctl(theirs, termios.TIOCSWINSZ, struct.pack("4H", 24, 80, 0, 0))
    command = [PROGRAM, "run", "game", "--inbox", "in.mbox", "--outbox", "out.mbox"]
    process = subprocess.Popen(
        command, stdin=theirs, stdout=theirs, env={**os.environ, "TERM": "xterm"})

    def read_screen_until(condition):
        deadline = time.time() + 60
        while not condition():
            assert time.time() < deadline, "the referee took too long"
            if select.select([ours], [], [], 0.001 if stop_signal else 0.2)[0]:
                output.extend(os.read(ours, 65536))

    try:
        read_screen_until(lambda: process.poll() is not None or is_done(output))
        if stop_signal:
            process.send_signal(stop_signal)
        else:
            os.write(ours, b"q")
        read_screen_until(lambda: process.poll() is not None)
        assert process.returncode == (-stop_signal if stop_signal else 0)
    finally:
        process.kill()


def has_written(words):
    if not os.path.exists("out.mbox"):
        return False
    with open("out.mbox") as outbox:
        return words in outbox.read()


def has_answered(number):
    return has_written(f"In-Reply-To: <{number}@example.org>")


def new_game(size, players, *options):
    """Sets up a game in a folder of its own, and returns its incoming mailbox."""
    os.mkdir(f"size-{size}")
    os.chdir(f"size-{size}")
    subprocess.run(
        [PROGRAM, "new", "game", "--name", "harbour", "--from", "referee@example.org",
         "--size", str(size), *options,
         *(f"{name} <{name.lower()}@example.org>" for name in players)],
        check=True, stdout=subprocess.DEVNULL)
    return mailbox.mbox("in.mbox")
