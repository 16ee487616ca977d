# Reviews

## 2027-01-07, after `--letter`
I found one small bug, and none in the modems, the card or the text that arrives.

### What I tried
All of it was in the built program, on a terminal.
- Letters: the ticket's cases 1 and 2, case 6's keys without `--letter`, and each refusal of case 5. Links, pipes and odd file names. Eight letters of 2,000 code points, made of line breaks, spaces, flags, joiners, combining marks and the like, for 8 minutes each, and one that looks like the game's own text, to its delivery. Each printed an exact beginning of its letter, with no panic and under 9 seconds of CPU.
- The week: dialing with 5.0 and 5.1 seconds left, a cut-off one tick before delivery, a win with 0:00.0, and line 9999 followed by 0. I started these from saves that I wrote, and didn't play a whole week.
- The save: cut short, doubled, deeply nested, with huge numbers, behind a link, and shared by two copies.
- Interruptions: Ctrl-C, SIGTERM, Ctrl-Z, closing the terminal while suspended, and windows down to 1 by 1.

### Bugs
1. **A link in `~/.stay-on-the-line` that leads out of it gets a good letter refused, or adds a line to a refusal.** It's minor, and nothing is lost.
   - Input: with "Be mine" in ~/mine.txt, run `ln -s ~/mine.txt ~/.stay-on-the-line/l.txt`, and start with `--letter ~/.stay-on-the-line/l.txt`.
   - Right answer: the game opens. NOTES.md allows a plain file "or a link to one", and the same link works in other folders.
   - What it did: it exited with 1 and two lines. The first was "Limits: denied a read of …", with advice on editing package.stet, and the second was "… it can't be read: access is denied".
   - Also: make week.json a link to a file in another folder, as a dotfiles tool would, and start with `--letter empty.txt`. The ticket asks for one line, but that "Limits" line, about week.json, came before "the letter is empty". With a good letter, it's printed too.

### For the owner to decide
README.md or NOTES.md allows each of these, but they could hurt a player.
1. **A second copy can erase a win and the best week, with no warning.** Press `w` in two copies on Friday. Win in one, and quit. Then dial in the other. The save is back to an unfinished Friday, with no best week. Should the best week survive, or the second copy be warned?
2. **A letter of short lines can't all be read as it arrives.** Send "Roses are red,↵violets are blue.↵↵Dear Sam,↵↵I love you.↵↵Marry me?↵↵Yours,↵Alex" and some more on line 0, and announce a wide tone at once. At 80 by 24, "Marry me?" never shows whole in the live panel: it goes from "Ma" to "Yours," and "Alex". At 72 by 22, none of the first five lines of text does. The ending then has room for only the last 11 or so rows there, so the start of a long poem needs a taller window, or quitting. Should the panel hold new lines for longer, or the ending scroll?
3. **An empty letter with a byte-order mark is sent.** Some editors write that mark. A file of just the mark and CR LF "has 1 letter", and Mabel gets a blank page. With the mark, 2,000 x's are refused as 2,001. This is the second open question in NOTES.md.
4. **A save that's a link to another folder can't be played.** If week.json is a link to a good save elsewhere, `w` says "access is denied" and to "mend or remove it", though nothing is wrong with the file. Linking the whole folder works. Should the link be followed, or the message say that?
