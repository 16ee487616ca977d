#!/usr/bin/env python3
# Puts links in the save's folder. Only the built program enforces its limits, and says so.
import subprocess
from pathlib import Path

from player import Player, expect_refusal

home = Path.cwd()
folder = home / ".stay-on-the-line"
link_out = "it's a link out of the save's folder"
good_save = (
    '{"tonight":"monday","received":12,"night_ticks":[30,0,0,0,0],"dials":1,'
    '"credit_ticks":4120,"next_line":7}'
)


# Presses each group of keys, waits for its words, and then quits with nothing on standard error.
def play(*steps):
    with Player("--letter", home / "mine.txt", home=home, stderr=subprocess.PIPE) as player:
        player.press("", "It has 7 letters.")
        for keys, words in steps:
            player.press(keys, words)

        player.type("q")
        assert player.child.communicate(timeout=10)[1] == b"" and player.child.returncode == 0


def links_out_are_explained():
    (folder / "letter.txt").symlink_to(home / "mine.txt")
    expect_refusal(folder / "letter.txt", link_out)

    (home / "good.json").write_text(good_save)
    (folder / "week.json").symlink_to(home / "good.json")
    expect_refusal("empty.txt", "the letter is empty")
    play(("w", link_out), ("", "link the whole folder instead"))
    assert (folder / "week.json").readlink() == home / "good.json"
    assert (home / "good.json").read_text() == good_save


def the_whole_folder_may_be_a_link():
    (home / "good.json").replace(folder / "week.json")
    folder.rename(home / "synced")
    folder.symlink_to("synced")
    play(("w", "Monday 12 of 575 letters"), (" q", "You hung up"))
    assert '"dials":2' in (home / "synced/week.json").read_text()


def is_outside(path):
    return not path.resolve().is_relative_to(folder.resolve())


# Each letter here is empty or missing, so that one that's looked at is refused for that.
def reason_for(path):
    if is_outside(path):
        return link_out

    return "the letter is empty" if path.exists() else "there's no such file"


def link(at, target):
    at.unlink(missing_ok=True)
    at.symlink_to(target)


# Compares the game with the system, on where each kind of link leads.
def just_the_links_that_lead_out_are_refused():
    twin = home / "dotfiles/.stay-on-the-line"
    for place in (folder, folder / "sub", home / "drafts", home / ".stay-on-the-line2", twin):
        place.mkdir(parents=True, exist_ok=True)
        (place / "empty.txt").touch()

    link(folder / "drafts", "../drafts")
    link(folder / "here", ".")
    link(folder / "hop", "../empty.txt")
    link(home / "alias", folder)
    link(home / "shortcut", folder / "link")
    link(folder / "sub/deep", "../link")
    targets = ["empty.txt", "missing", "sub/../empty.txt", "here/empty.txt", "drafts/empty.txt"]
    targets += ["hop", "../empty.txt", "../missing", "here/../empty.txt", twin / "week.json"]
    targets += ["../.stay-on-the-line/empty.txt", "../.stay-on-the-line2/empty.txt"]
    for target in targets + [folder / target for target in targets]:
        link(folder / "link", target)
        link(folder / "week.json", "unused")
        for cwd, file in [
            (home, folder / "link"),
            (home, folder.resolve() / "here/link"),
            (home, "./.stay-on-the-line//link"),
            (home, "alias/link"),
            (home, "shortcut"),
            (home / "drafts", "../.stay-on-the-line/link"),
            (folder, "link"),
            (folder / "sub", "deep"),
        ]:
            expect_refusal(file, reason_for(folder / "link"), cwd)

        link(folder / "week.json", target)
        expect_refusal("empty.txt", "the letter is empty")
        if is_outside(folder / "week.json"):
            play(("w", link_out))
        elif (folder / "week.json").exists():
            play(("w", "it's damaged"))

    expect_refusal(folder / "drafts/empty.txt", link_out)
    expect_refusal(".stay-on-the-line/drafts/empty.txt", link_out)

    # These only share a name with a link out.
    link(twin / "hop", "empty.txt")
    for file in ("drafts/empty.txt", folder / "../empty.txt", twin / "hop"):
        expect_refusal(file, "the letter is empty")

    (folder / "week.json").unlink()


folder.mkdir(parents=True)
(home / "mine.txt").write_text("Be mine")
(home / "empty.txt").touch()
links_out_are_explained()
just_the_links_that_lead_out_are_refused()
the_whole_folder_may_be_a_link()
just_the_links_that_lead_out_are_refused()
