# Reviews

## 2027-01-07, after `--letter`
I found one small bug, and none in the modems, the card or the text that arrives.

### What I tried
All of it was in the built program, on a terminal.
- Letters: the ticket's cases 1 and 2, case 6's keys without `--letter`, and each refusal of case 5. Links, pipes and odd file names. Eight letters of 2,000 code points, made of line breaks, spaces, flags, joiners, combining marks and the like, for 8 minutes each, and one that looks like the game's own text, to its delivery. Each printed an exact beginning of its letter, with no panic and under 9 seconds of CPU.
- The week: dialing with 5.0 and 5.1 seconds left, a cut-off one tick before delivery, a win with 0:00.0, and line 9999 followed by 0. I started these from saves that I wrote, and didn't play a whole week.
- The save: cut short, doubled, deeply nested, with huge numbers, behind a link, and shared by two copies.
- Interruptions: Ctrl-C, SIGTERM, Ctrl-Z, closing the terminal while suspended, and windows down to 1 by 1.

### Bugs
1. **A link in `~/.stay-on-the-line` that leads out of it gets a good letter refused, or adds a line to a refusal.** It's minor, and nothing is lost.
   - Input: with "Be mine" in ~/mine.txt, run `ln -s ~/mine.txt ~/.stay-on-the-line/l.txt`, and start with `--letter ~/.stay-on-the-line/l.txt`.
   - Right answer: the game opens. NOTES.md allows a plain file "or a link to one", and the same link works in other folders.
   - What it did: it exited with 1 and two lines. The first was "Limits: denied a read of …", with advice on editing package.stet, and the second was "… it can't be read: access is denied".
   - Also: make week.json a link to a file in another folder, as a dotfiles tool would, and start with `--letter empty.txt`. The ticket asks for one line, but that "Limits" line, about week.json, came before "the letter is empty". With a good letter, it's printed too.

### For the owner to decide
README.md or NOTES.md allows each of these, but they could hurt a player.
1. **A second copy can erase a win and the best week, with no warning.** Press `w` in two copies on Friday. Win in one, and quit. Then dial in the other. The save is back to an unfinished Friday, with no best week. Should the best week survive, or the second copy be warned?
2. **A letter of short lines can't all be read as it arrives.** Send "Roses are red,↵violets are blue.↵↵Dear Sam,↵↵I love you.↵↵Marry me?↵↵Yours,↵Alex" and some more on line 0, and announce a wide tone at once. At 80 by 24, "Marry me?" never shows whole in the live panel: it goes from "Ma" to "Yours," and "Alex". At 72 by 22, none of the first five lines of text does. The ending then has room for only the last 11 or so rows there, so the start of a long poem needs a taller window, or quitting. Should the panel hold new lines for longer, or the ending scroll?
3. **An empty letter with a byte-order mark is sent.** Some editors write that mark. A file of just the mark and CR LF "has 1 letter", and Mabel gets a blank page. With the mark, 2,000 x's are refused as 2,001. This is the second open question in NOTES.md.
4. **A save that's a link to another folder can't be played.** If week.json is a link to a good save elsewhere, `w` says "access is denied" and to "mend or remove it", though nothing is wrong with the file. Linking the whole folder works. Should the link be followed, or the message say that?

## 2027-01-07, a second look
I looked where the review above didn't. I found two bugs, and both need a terminal that has stopped taking output, as a frozen terminal or a stalled ssh link does. I found none in ordinary play, and didn't retry the findings above.

### What I tried
All of it was in the built program, on a terminal.
- Two whole weeks, both won, by a script that steered from the screen alone, without color, and quit after every call. One was at 72 by 22. The other was at 120 by 40 with `--letter`, and broke off each night's first call, by q, SIGQUIT, Ctrl-C while paused, SIGHUP or SIGINT. The credit and the save matched a ledger, the text was always an exact beginning, no noise changed as it scrolled, and the aunt kept to README.md's table.
- Keys and the clock: held keys, bursts, pastes, stray escapes, 83 dials in one week, a kill, SIGSTOP, a 500 by 150 window, dialing in too small a window, and about 11,000 random keys and resizes, with no panic.
- Starting: bad and repeated options, redirected input and output, no TERM, and a HOME that's unset, empty, relative, missing, unwritable or a link.
- How a letter looks in tmux: Japanese, Hindi, Thai, Hebrew, Persian, emoji, U+2028, indented lines and a word that's wider than the panel. tmux 3.3a showed 👍🏽 without its skin tone, but the game had sent it whole.

### Bugs
For both, start on an 80 by 24 pty with no save and `--line 0`, and press w and Space. At 20.0, Mabel has 84 letters and the credit is 6:35.0. Then stop reading the pty, keep it open, and wait 2 seconds.

1. **SIGTERM or SIGHUP loses a week's call if the terminal has stalled.**
   - Input: send either signal, and leave the pty unread. Once the game has gone, start it again and press w.
   - Right answer: Monday has at least the 84 letters that were shown, and the call's time is off the card. NOTES.md says that SIGTERM ends a call as hanging up does, and rules 10 and 11 say that nothing is taken back and that every call's time is paid for. With the pty still being read, the same signal saves 96 letters and 6:33.0.
   - What it did: it died by that signal 12 seconds later, without saving. The week showed "0 of 575 letters", 0:00.0 and 6:55.0, with no word that a call was lost.
   - Also: SIGTERM loses the call when output is stopped by `tcflow(TCOOFF)` instead, even if the call was paused first. The call was saved when I closed the stalled pty, or read it again 2 seconds after the signal.
2. **While the terminal has stalled, p, q and Ctrl-C wait, but the card keeps running down.**
   - Input: write one of those keys to the pty, wait 30 seconds, and read it again.
   - Right answer: the call pauses or ends when the key arrives, by 22.0, with at least 6:33.0 left. README.md says that p pauses, and that pausing and hanging up cost nothing.
   - What it did: the call played on unseen, and the key only worked once output flowed again. Each key left the call at 0:51.6 with 6:03.4, and q and Ctrl-C saved that. So 30 seconds were charged after the player had stopped.

### For the owner to decide
1. **Should a stalled terminal put the call on hold?** A window that's too small does, since the player can't see the noise. With no key pressed, a stall of 55 seconds cost about 55 seconds of credit, with the picture frozen.
2. **Should two messages be reworded?** A letter of just "x" ends with "all 1 letters", though the title screen says "1 letter". With standard input piped or redirected, the game refuses with "can't use the terminal: the path or the operation is invalid", which doesn't say what to change.
