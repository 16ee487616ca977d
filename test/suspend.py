#!/usr/bin/env python3
# Stops the built program with Ctrl-Z, which takes a real shell's job control.
import fcntl
import termios

from player import Player

leave_full_screen = "\x1b[?1049l"


def claim_terminal():
    fcntl.ioctl(0, termios.TIOCSCTTY, 0)


with Player(command=["/bin/sh", "-i"], preexec_fn=claim_terminal) as player:
    player.press('"$PROGRAM" --line 0\n', "dial line")
    player.press("w ", "0:03.")
    player.type("\x1a")
    player.wait_for("Stopped", player.printed)
    assert leave_full_screen in player.printed()
    _, stopped_at = player.letters_and_ticks()

    with Player(home=player.home) as second:
        second.press("", "dial line")
        second.press("w", "The week is open in another copy of the game.")

    player.watch(10)
    player.rows.clear()
    player.press("fg\n", "of 575 letters")

    # The clock is running again as this reads it, so a slow machine gets up to 2 seconds.
    assert stopped_at <= player.letters_and_ticks()[1] <= stopped_at + 20, player.words()

    # A call that was on hold wouldn't get this far.
    player.press("", "│ Dearest Mabel, it is")
    player.press("q", "You hung up")
    assert player.saved()["credit_ticks"] == 4150 - player.letters_and_ticks()[1]
    player.type("q")
    player.wait_for("letters delivered.", player.printed)
