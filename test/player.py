# Plays the built program, PROGRAM, on a terminal of its own that can be stalled.
import fcntl
import json
import os
import pty
import re
import select
import struct
import subprocess
import tempfile
import termios
import time

program = os.environ["PROGRAM"]


class Player:
    def __init__(self, *arguments, home=None, **streams):
        self.home = home or tempfile.mkdtemp(dir=os.getcwd())
        self.terminal, self.far_end = pty.openpty()
        fcntl.ioctl(self.terminal, termios.TIOCSWINSZ, struct.pack("4H", 24, 80, 0, 0))
        self.output = b""
        self.child = subprocess.Popen(
            [program, "--line", "0", *arguments],
            env={"HOME": self.home, "TERM": "xterm"},
            start_new_session=True,
            **{"stdin": self.far_end, "stdout": self.far_end, "stderr": self.far_end, **streams},
        )

    def __enter__(self):
        return self

    def __exit__(self, *_):
        self.child.kill()
        self.child.wait()
        os.close(self.terminal)
        os.close(self.far_end)

    def type(self, keys):
        os.write(self.terminal, keys.encode())

    # What the full screen shows, with single spaces between its words.
    def words(self):
        cells, row, column = {}, 1, 1
        pieces = re.findall(r"\x1b\[([\d;?]*)(.)|(.)", self.output.decode(errors="ignore"))
        for numbers, command, char in pieces:
            if command == "H":
                row, column = map(int, numbers.split(";"))
            elif command in ("J", "K"):
                cells = {at: kept for at, kept in cells.items() if command == "K" and at[0] != row}
            elif char:
                cells[row, column] = char
                column += 1

        text = "".join(cells.get((row, column), " ") for row in range(25) for column in range(81))
        return " ".join(text.split())

    def watch(self, seconds):
        deadline = time.monotonic() + seconds
        while time.monotonic() < deadline:
            if select.select([self.terminal], [], [], 0.01)[0]:
                self.output += os.read(self.terminal, 65536)

    def press(self, keys, expected):
        self.type(keys)
        deadline = time.monotonic() + 20
        while expected not in self.words():
            assert time.monotonic() < deadline, f"it didn't show {expected}, but {self.words()}"
            self.watch(0.05)

    def stop_output(self):
        termios.tcflow(self.far_end, termios.TCOOFF)

    def saved(self):
        with open(f"{self.home}/.stay-on-the-line/week.json") as file:
            return json.load(file)
