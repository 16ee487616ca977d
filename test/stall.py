#!/usr/bin/env python3
# Stalls the built program's terminal. Only a real one blocks the whole program in a write.
import multiprocessing
import signal
import sys
import time
from concurrent.futures import ProcessPoolExecutor

from player import Player


# Plays a week's first call until Mabel has 8 letters, which is at 2.0 on its clock.
def start_a_call(player):
    player.press("", "dial line")
    player.press("w ", "│ Dearest ")


# Each thing that makes the program write to its terminal.
disturbances = {
    "nothing": lambda player: None,
    "p": lambda player: player.type("p"),
    "qq": lambda player: player.type("qq"),
    "Ctrl-C": lambda player: player.type("\x03"),
    "Ctrl-L": lambda player: player.type("\x0c"),
    "Ctrl-Z": lambda player: player.type("\x1a"),
    "SIGWINCH": lambda player: player.child.send_signal(signal.SIGWINCH),
    "SIGTSTP": lambda player: player.child.send_signal(signal.SIGTSTP),
    "SIGCONT": lambda player: player.child.send_signal(signal.SIGCONT),
}


def a_signal_saves_the_call(number, is_paused, disturbance):
    with Player() as player:
        start_a_call(player)
        if is_paused:
            player.press("p", "ON HOLD")

        player.stop_output()
        letters, ticks = player.letters_and_ticks()
        disturbances[disturbance](player)
        time.sleep(3)
        player.child.send_signal(number)
        time.sleep(3)
        saved = player.saved()
        assert saved["received"] >= letters and saved["night_ticks"][0] >= ticks, saved
        assert player.child.wait(30) == -number, player.child.returncode


def a_stall_holds_the_call(key):
    with Player() as player:
        start_a_call(player)
        player.stop_output()
        player.watch(3)
        _, ticks = player.letters_and_ticks()
        player.type(key)
        time.sleep(1)
        player.start_output()
        player.press("", "ON HOLD")
        player.watch(3)
        assert "ON HOLD" in player.words() and player.letters_and_ticks()[1] <= ticks + 20
        player.press("p", "│ Dearest Mabel, it")


# It fills up in the middle of a frame. How soon depends on the system.
def an_unread_terminal_holds_the_call():
    with Player() as player:
        start_a_call(player)
        for _ in range(100):
            player.type("\x0c")
            time.sleep(0.05)

        time.sleep(3)
        player.press("", "ON HOLD")
        player.press("q", "You hung up")
        player.type("q")
        player.watch(1)
        assert player.child.wait(10) == 0


cases = [(a_stall_holds_the_call, key) for key in ("", "p", " ")]
cases.append((an_unread_terminal_holds_the_call,))
for is_paused in (False, True):
    cases += [(a_signal_saves_the_call, signal.SIGTERM, is_paused, name) for name in disturbances]
    for number in (signal.SIGHUP, signal.SIGINT, signal.SIGQUIT):
        cases.append((a_signal_saves_the_call, number, is_paused, "nothing"))

# They mostly wait, so they run side by side.
with ProcessPoolExecutor(len(cases), multiprocessing.get_context("fork")) as pool:
    runs = [(case, pool.submit(*case)) for case in cases]

failures = [(case, run.exception()) for case, run in runs if run.exception()]
for (check, *arguments), failure in failures:
    print(f"{check.__name__}{arguments}: {failure!r}")

sys.exit(1 if failures else 0)
