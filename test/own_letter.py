#!/usr/bin/env python3
# Gives the built program the largest letter, a pipe and a device.
import os

from player import Player, expect_refusal


def send_the_largest_letter():
    # It has 2,000 letters, and spaces fill the file to a megabyte.
    with open("mine.txt", "wb") as file:
        file.write(("Chère\r\n" + "💌" * 1994).encode().ljust(1_000_000))

    with Player("--letter", "mine.txt") as player:
        player.press("", "2,000")
        player.press(" dd ", "💌")
        player.type("qq")
        player.wait_for("of 2000 letters delivered.\r\n", player.printed)
        assert player.child.wait(10) == 0


send_the_largest_letter()
os.mkfifo("pipe")
for file in ("pipe", "/dev/zero"):
    expect_refusal(file, "it isn't a plain file")
