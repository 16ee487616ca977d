#!/usr/bin/env python3
# Puts links in the save's folder. Only the built program enforces its limits, and says so.
import os
import subprocess
from pathlib import Path

from player import Player, program

home = Path.cwd() / "home"
folder = home / ".stay-on-the-line"
link_out = "it's a link out of the save's folder"
good_save = (
    '{"tonight":"monday","received":12,"night_ticks":[30,0,0,0,0],"dials":1,'
    '"credit_ticks":4120,"next_line":7}'
)


def expect_refusal(file, reason, cwd=home):
    ended = subprocess.run(
        [program, "--letter", file],
        cwd=cwd,
        env={"HOME": home},
        capture_output=True,
        text=True,
        timeout=10,
    )
    refusal = f"stay-on-the-line: {file}: {reason}\n"
    assert (ended.returncode, ended.stdout, ended.stderr) == (1, "", refusal), (cwd, ended)


# Presses each group of keys, waits for its words, and then quits with nothing on standard error.
def play(*steps):
    with Player("--letter", home / "mine.txt", home=home, stderr=subprocess.PIPE) as player:
        player.press("", "It has 7 letters.")
        for keys, words in steps:
            player.press(keys, words)

        player.type("q")
        assert player.child.communicate(timeout=10)[1] == b"" and player.child.returncode == 0


def links_out_are_explained():
    (folder / "letter.txt").symlink_to(home / "mine.txt")
    expect_refusal(folder / "letter.txt", link_out)

    (home / "good.json").write_text(good_save)
    (folder / "week.json").symlink_to(home / "good.json")
    expect_refusal("empty.txt", "the letter is empty")
    play(("w", link_out), ("", "link the whole folder instead"))
    assert (folder / "week.json").readlink() == home / "good.json"
    assert (home / "good.json").read_text() == good_save


def the_whole_folder_may_be_a_link():
    (home / "good.json").replace(folder / "week.json")
    folder.rename(home / "synced")
    folder.symlink_to("synced")
    play(("w", "Monday 12 of 575 letters"), (" q", "You hung up"))
    assert '"dials":2' in (home / "synced/week.json").read_text()


folder.mkdir(parents=True)
(home / "mine.txt").write_text("Be mine")
(home / "empty.txt").touch()
links_out_are_explained()
the_whole_folder_may_be_a_link()
