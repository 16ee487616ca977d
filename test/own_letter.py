#!/usr/bin/env python3
# Gives the built program, PROGRAM, the largest letter, a pipe and a device.
import fcntl
import os
import pty
import select
import struct
import subprocess
import termios

program = os.environ["PROGRAM"]


def wait_for(terminal, text):
    output = b""
    while text.encode() not in output:
        assert select.select([terminal], [], [], 10)[0], f"it didn't show {text}, but {output}"
        output += os.read(terminal, 65536)


def send_the_largest_letter():
    # It has 2,000 letters, and spaces fill the file to a megabyte.
    with open("mine.txt", "wb") as file:
        file.write(("Chère\r\n" + "💌" * 1994).encode().ljust(1_000_000))

    terminal, far_end = pty.openpty()
    fcntl.ioctl(terminal, termios.TIOCSWINSZ, struct.pack("4H", 24, 80, 0, 0))
    child = subprocess.Popen(
        [program, "--letter", "mine.txt", "--line", "0"],
        stdin=far_end,
        stdout=far_end,
        env={"HOME": ".", "TERM": "xterm"},
    )
    try:
        wait_for(terminal, "2,000")
        os.write(terminal, b" dd ")
        wait_for(terminal, "💌")
        os.write(terminal, b"qq")
        wait_for(terminal, "of 2000 letters delivered.\r\n")
        assert child.wait(10) == 0
    finally:
        child.kill()


def refuse_without_waiting(file):
    ended = subprocess.run([program, "--letter", file], capture_output=True, text=True, timeout=10)
    refusal = f"stay-on-the-line: {file}: it isn't a plain file\n"
    assert (ended.returncode, ended.stdout, ended.stderr) == (1, "", refusal), ended


send_the_largest_letter()
os.mkfifo("pipe")
refuse_without_waiting("pipe")
refuse_without_waiting("/dev/zero")
