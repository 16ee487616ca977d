#!/usr/bin/env python3
# Stalls the built program's terminal. Only a real one blocks the whole program in a write.
import signal
import time

from player import Player


# Plays a week's first call until Mabel has 8 letters, which is at 2.0 on its clock.
def start_a_call(player):
    player.press("", "dial line")
    player.press("w ", "│ Dearest ")


def signal_in_a_stall(number):
    with Player() as player:
        start_a_call(player)
        player.stop_output()
        time.sleep(3)
        player.child.send_signal(number)
        time.sleep(3)
        saved = player.saved()
        assert saved["received"] >= 8 and saved["night_ticks"][0] >= 20, saved
        assert player.child.wait(30) == -number


signal_in_a_stall(signal.SIGTERM)
