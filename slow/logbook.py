#!/usr/bin/env python3
"""Plays whole rounds in the built program, which takes three minutes, with logbooks of every kind.

    stet build && slow/logbook.py tmp/main
"""
import os, pty, select, signal, struct, subprocess, sys, tempfile, termios, fcntl, time

PROGRAM = os.path.abspath(sys.argv[1])
WARNING = "Scores aren't being saved"
games = []


class Game:
    def __init__(self, home, *args):
        self.terminal, its_end = pty.openpty()
        fcntl.ioctl(its_end, termios.TIOCSWINSZ, struct.pack("HHHH", 24, 80, 0, 0))
        env = {"TERM": "xterm-256color", **({"HOME": home} if home else {})}
        self.process = subprocess.Popen(
            [PROGRAM, "--seed", "1", *args], stdin=its_end, stdout=its_end, stderr=its_end, env=env
        )
        self.output = b""
        games.append(self)

    def shows(self, text):
        return text.encode() in self.output

    def wait_for(self, text, seconds=10):
        deadline = time.monotonic() + seconds
        while not self.shows(text):
            assert time.monotonic() < deadline, f"{self.process.args} didn't show {text}"
            ready = select.select([game.terminal for game in games], [], [], 0.1)[0]
            for game in games:
                if game.terminal in ready:
                    game.output += os.read(game.terminal, 65536)

    def press(self, keys):
        self.output = b""
        os.write(self.terminal, keys.encode())


def check():
    os.mkdir("home")
    os.mkdir("folder")
    os.mkfifo("pipe")
    os.symlink("named", "link")
    with open("shopping", "w") as file:
        file.write("eggs\nmilk\n")
    with open("huge", "w") as file:
        file.truncate(1 << 33)

    home = os.path.abspath("home")
    saving = [Game(home), Game(home), Game(home, "--logbook", "link"), Game(None, "--logbook", "named")]
    paths = ["shopping", "huge", "folder", "pipe", "/dev/zero"]
    troubled = [Game(None)] + [Game(home, "--logbook", path) for path in paths]
    Game(home, "--logbook", "no/such/logbook")  # This one finds out only when it saves.
    for game in games:
        game.wait_for("cast off")
        assert game.shows(WARNING) == (game in troubled), game.process.args

    for index, game in enumerate(games):
        game.press(f"{index % 2 + 1}\r")
    for game in games:
        game.wait_for("carry on", 240)
        assert game.shows(WARNING) == (game not in saving), game.process.args
        game.process.send_signal(signal.SIGKILL)

    assert open("shopping").read() == "eggs\nmilk\n" and os.path.getsize("huge") == 1 << 33
    assert os.listdir("home") == [".two-tugs-logbook"]
    for game in [Game(home), Game(None, "--logbook", "named")]:
        game.wait_for("cast off")
        assert game.output.decode(errors="replace").count("☆☆☆") == 2 and not game.shows(WARNING)


with tempfile.TemporaryDirectory() as folder:
    os.chdir(folder)
    try:
        check()
    finally:
        for game in games:
            game.process.kill()
            game.process.wait()
print("passed")
