# Notes

## Rules that must always hold
1. What Mabel has is always an exact beginning of the letter, even across a week's hang-ups and quits. Nothing is doubled, skipped or taken back.
2. Mabel moves only when your request gets through, and you move only when her acknowledgement does. Otherwise a modem only goes back to the meeting tone, which it does after a fixed silence and no sooner.
3. The modems are never lost for good. Once noise leaves your tone alone, they find each other and the letter goes on.
4. Only noise that you can see on your tone spoils a signal.
5. A dodge that's announced in time, as defined below, always works. If the marker `┊` gives no warning, and no noise up to it jams your tone or one that you've asked for, a new move has both modems on its tone by then.
6. Your latest announcement is only ever dropped when the countdown takes you off another tone and back to the meeting tone.
7. However a call ends, you're shown the text that really arrived and the time that it took.
8. Your credit is always 7 minutes, less 5 seconds for each dial and the time of the week's calls. It's never below zero.
9. Quitting between calls and coming back changes nothing in your week.
10. No copy of the game ever undoes what another has saved.
11. With `--letter`, every single call sends your letter as it was when the program started, and your file is never changed.
12. A stalled terminal costs you at most 2 seconds of credit, and nothing that Mabel has received.

### What "in time" means
A request has a round trip of 0.8 seconds from when it goes out, which is as soon as you announce it unless an earlier one is still out. It's in time just when all of these hold:
- No noise jams the tone that it goes out on, at any tick of that round trip.
- Mabel is on that tone when it reaches her, so you aren't split.
- Your countdown to the meeting pitch lasts until her answer is due. That takes 0.8 seconds or more, unless you're on the meeting tone already, or a reply that's crossing starts the countdown again.

While an earlier request is out, a new one replaces it, but waits for the rest of that round trip. Unless it's dropped meanwhile, it then goes out on the tone that you're on by then, and the same three things decide. So:
- If the earlier one is in time, the tone that it asked for has to be clear for the 0.8 seconds after the wait, and it's enough that your countdown covers the wait.
- If Mabel never hears the earlier one, your present tone has to be clear then, and it's enough that your countdown covers the wait and 0.8 seconds more.
- If she moves and her answer is lost, you're split, and the new one is late.

## Other rules
These are the ones that neither SPEC.md nor README.md gives.

### The modems
- A modem hears only a signal of its own pitch and width.
- Announcing the tone that you're on, with nothing to take back, sends nothing.
- A request is repeated until it's acknowledged. A piece of the letter that it talks over is sent again later.
- A request that's already on the line when it's dropped may still be answered. It doesn't hold up a new one, and announcing the tone that you're on takes it back.

### A call
- Every line is quiet for its first 3.5 seconds.
- A window that's too small puts the call on hold. Ctrl-Z stops the clock, and the call goes on as soon as the program does.
- The call is over as soon as Mabel has the last letter, without waiting for her reply.
- What Mabel says at the end goes by the delivery's time, which in a week is the night's time, and changes at 40, 60, 90 and 120 seconds.
- The best time on a line lasts only while you keep redialing it.
- Leaving by q, Ctrl-C or SIGTERM prints the latest call's text and time. Ctrl-C exits with 130.

### The screen
- The marker moves out only while a move is outstanding and you aim at a tone other than the last that you announced. The aim's dots and its red tag go by the marker's place.
- The marker warns just when a move to a fresh tone, announced now, would miss its first round trip even on a quiet line. That doesn't depend on your aim.
- Both of the marker's captions show whole at 72 columns, wherever it stands.
- A path's dots may cover noise, but never noise that would jam the tone that you're on, aim at or have announced, or a signal that's crossing.
- The status says SPLIT or SCREECH whenever the two tones differ, unless Mabel's answer is crossing, unspoiled so far, and you'll still be on its tone when it's due.
- While you screech and aren't split, the status names any move that's still wanted. On the meeting tone, the JAMMED sentence has no countdown.
- On the wire, a line break shows as `↵`.
- An ending doesn't scroll. If it has no room for all that arrived, it says how to read it all, and Mabel's answer and your best time stay in view.
- In a window that's too small, the ending gives the time, the count of letters and any credit, and says how to read the text.

### A stalled terminal
- The clock waits whenever the terminal hasn't taken all that was drawn, so a slow terminal slows the call.
- After a stall, the picture comes back 0.2 seconds after output flows again. Until then, no key takes the call off hold, and Ctrl-Z does nothing. Other keys work, so q hangs up, and a dial costs its fee.

### A letter of your own
- A byte-order mark that isn't at the very start is a letter. Other blanks than spaces and line breaks, such as a no-break space, stay even at the very end.
- The control characters are U+0000 to U+001F and U+007F to U+009F. A CR with no LF after it is one, even at the very end.
- A link to a plain file counts as one, and a megabyte is 1,000,000 bytes.
- The title screen gives the letter's count even after `w` has found a bad save.

### The week
- With no save, `w` starts a week on the title screen's line. Line 0 follows 9999.
- A night's letter doesn't depend on the line. Tuesday's and Thursday's are never sent in a single call.
- A call goes on from just what Mabel has, even if her last reply never arrived.
- A night's time is the sum of its calls' clocks, without the fees.
- The credit is in view throughout a call. Under 30 seconds it stands out, in words as well as color.
- A call's ending shows all that Mabel has of tonight's letter, the call's time and the credit.
- A letter that's completed on the credit's last tick is delivered, so a best week may be 0:00.0.
- A finished week's screen gives the result and a last word from Mabel, across quits too, until Space sets up a new week. That doesn't dial.

### The aunt
- Her times go by the call's clock, and she never picks up at zero.
- Her voice replaces the line's noise, so her gap is wholly clear. The first in each call is centered on 2600 Hz.
- A tag to the left of "now" names her whenever her voice is in the picture.

### Saving
- Ctrl-C, a closed terminal, SIGTERM, SIGHUP, SIGINT and SIGQUIT end a call as hanging up does. A signal saves it within 3 seconds even if the terminal has stalled, though the program then takes longer to end.
- A call waits for its dial to be saved. However slow the disk is, only its first tick falls due meanwhile.
- Killing the program loses only the call in progress. Its fee stays paid, and its line stays used.
- The week is loaded only when you press `w`. If another copy has it open, the title screen says so, nothing changes, and you can try again. A save that's refused isn't open.
- A week opens even if its folder can't be made or locked. Then, or if the folder is removed, a second copy can open one too. So saving fails while another copy has the folder, or if the save can't be read, or is a week that this copy neither opened nor saved.
- If the save can't be read or makes no sense, `w` says so, names it and leaves it untouched. There's no week until it's mended or removed, but single calls work. A copy that already has the week open replaces a save that makes no sense.
- A save can't be read if it isn't a plain file or is over a megabyte. It makes no sense if it's damaged, or has an unknown field, a number out of range, or numbers that disagree, such as a credit that doesn't match its dials and times.
- If the save is a link out of its folder, `w` says so. The link and its target are never read or changed, even if it appears during a week. A link that stays in the folder is followed, and stays a link.
- If saving fails, or there's no home folder, you're told until a save works, and can play on. Leaving between calls saves only if the last save failed, and says so if it fails again.
