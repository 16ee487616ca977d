# Plays the built program, PROGRAM, on a terminal of its own that can be stalled.
import fcntl
import json
import os
import pty
import re
import select
import struct
import subprocess
import tempfile
import termios
import time

program = os.environ["PROGRAM"]
enter_full_screen = b"\x1b[?1049h"
end_of_frame = b"\x1b[?2026l"


# Expects --letter to refuse this file. The program's home is the script's own folder.
def expect_refusal(file, reason, cwd=None):
    ended = subprocess.run(
        [program, "--letter", file],
        cwd=cwd,
        env={"HOME": os.getcwd()},
        capture_output=True,
        text=True,
        timeout=10,
    )
    refusal = f"stay-on-the-line: {file}: {reason}\n"
    assert (ended.returncode, ended.stdout, ended.stderr) == (1, "", refusal), (cwd, ended)


class Player:
    def __init__(self, *arguments, home=None, command=(program, "--line", "0"), **options):
        self.home = home or tempfile.mkdtemp(dir=os.getcwd())
        self.terminal, self.far_end = pty.openpty()
        fcntl.ioctl(self.terminal, termios.TIOCSWINSZ, struct.pack("4H", 24, 80, 0, 0))
        self.unplayed, self.rows = b"", {}
        self.child = subprocess.Popen(
            [*command, *arguments],
            env={"HOME": self.home, "TERM": "xterm", "PROGRAM": program},
            start_new_session=True,
            **{"stdin": self.far_end, "stdout": self.far_end, "stderr": self.far_end, **options},
        )

    def __enter__(self):
        return self

    def __exit__(self, *_):
        self.child.kill()
        self.child.wait()
        os.close(self.terminal)
        os.close(self.far_end)

    def type(self, keys):
        os.write(self.terminal, keys.encode())

    # Plays each frame on the cells once all of it has come.
    def take_output(self, output):
        frames, _, self.unplayed = (self.unplayed + output).rpartition(end_of_frame)
        frames = frames.rpartition(enter_full_screen)[2]  # A shell may have written before that.
        row, column = 1, 1
        for numbers, command, char in re.findall(r"\x1b\[([0-?]*)(.)|(.)", frames.decode()):
            if command == "H":
                row, column = map(int, (numbers or "1;1").split(";"))
            elif command == "J":
                self.rows.clear()
            elif command == "K":
                self.rows.pop(row, None)
            elif char:
                self.rows.setdefault(row, [" "] * 81)[column] = char
                column += 1

    # What the full screen shows, with single spaces between its words.
    def words(self):
        return " ".join("".join("".join(self.rows[row]) for row in sorted(self.rows)).split())

    # As the header shows them, in the first minute of a call that sends Monday's letter.
    def letters_and_ticks(self):
        letters, seconds = re.search(r"(\d+) of 575 letters 0:(\S+)", self.words()).groups()
        return int(letters), round(float(seconds) * 10)

    # What has been written since the last frame, as it is once the full screen has gone.
    def printed(self):
        return self.unplayed.decode(errors="replace")

    def watch(self, seconds):
        deadline = time.monotonic() + seconds
        while time.monotonic() < deadline:
            if select.select([self.terminal], [], [], 0.01)[0]:
                self.take_output(os.read(self.terminal, 65536))

    def wait_for(self, expected, look):
        deadline = time.monotonic() + 20
        while expected not in look():
            assert time.monotonic() < deadline, f"it didn't show {expected}, but {look()}"
            self.watch(0.05)

    def press(self, keys, expected):
        self.type(keys)
        self.wait_for(expected, self.words)

    def stop_output(self):
        termios.tcflow(self.far_end, termios.TCOOFF)

    def start_output(self):
        termios.tcflow(self.far_end, termios.TCOON)

    def saved(self):
        with open(f"{self.home}/.stay-on-the-line/week.json") as file:
            return json.load(file)
